// Changes one request in a phrase's text, and leaves the rest just as it was typed.
import ./phrase
import ./spellings
import ./spots { Position }
import ./words

pub fn with_pin(text: Str, note: Int, pin: Position?) -> Text {
  (start, end) = words.span(text, phrase.read(text).places[note])
  name = spellings.cut_pin(text[start..end]).0
  word: Text = if pin is some(position) { "{name}@{position}" } else { name }
  "{text[..start]}{word}{text[end..]}"
}

// Asks for the smear at a note's mark, or drops it if it's asked for.
pub fn with_smear_toggled(text: Str, from: Int) -> Text {
  typed = phrase.read(text)
  (_, start) = words.span(text, typed.places[from])
  (end, _) = words.span(text, typed.places[from + 1])
  between = text[start..end]
  changed = if typed.notes[from].asks_smear { between.replace("~", "") } else { "{between}~" }

  // The "~" may have been all that kept the two notes apart.
  "{text[..start]}{if changed.is_empty() { " " } else { changed }}{text[end..]}"
}
