// Says why a request was refused.
import ./requests { Reason }
import ./score { Entry }
import ./spots

table explanation(reason: Reason) -> Str {
  :not_joined  => "there's a rest or a mistake between them"
  :same_pitch  => "they have the same pitch"
  :no_harmonic => "no harmonic reaches both"
  :conflict    => "no positions allow it while keeping the pins and the earlier smears"
}

pub fn of_pin(entry: Entry) -> Text? {
  pin = try entry.written.pin
  if entry.is_pinned() { return none }
  name = entry.written.spelling.name()
  positions = spots.of_note(entry.written.note).map(spot => "{spot.position}")
  last = positions.size - 1
  listed = if last == 0 {
    "only position {positions[0]}"
  } else {
    "positions {positions[..last].join(", ")} and {positions[last]}"
  }

  "The pin of {name} to position {pin} is refused, since {name} has {listed}."
}

pub fn of_smear(entry: Entry, following: Entry?) -> Text? {
  :refused(reason) = entry.smear else return none
  from = "The smear from {entry.written.spelling.name()}"
  next = following else return "{from} is refused, since the score has no note after it."
  "{from} to {next.written.spelling.name()} is refused, since {explanation(reason)}."
}

pub fn of_opening_smear(entries: [Entry]) -> Text {
  first = entries.first() else return "The smear is refused, since the score has no notes."
  "The smear to {first.written.spelling.name()} is refused, since the score has no note before it."
}

// In the order of the phrase.
pub fn all(entries: [Entry], opens_with_smear: Bool) -> List<Text> {
  var found = List<Text>()
  if opens_with_smear { found.push(of_opening_smear(entries)) }
  for i, entry in entries {
    if of_pin(entry) is some(why) { found.push(why) }
    if of_smear(entry, entries.get(i + 1)) is some(why) { found.push(why) }
  }

  found
}
