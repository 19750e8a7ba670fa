import ./horn { Horn }
import ./notes
import ./phrase

fn entries_of(text: Str) -> List<Entry> {
  (score.plan(phrase.read(text).notes) else panic("it's playable")).entries
}

// Writes down each note that a horn passes through, with "!" for a crack and "," for a breath.
fn heard(take played: Performance, frame: Size = 10) -> Text {
  var trombone = Horn(Hand.on(9, 300)), words = List<Text>()
  while played.advance(F64(frame)) is some(pose) {
    if not pose.is_blowing { trombone.rest() }
    if trombone.move_to(pose.hand) { words.push("!") }
    if pose.is_blowing { trombone.blow() }
    trombone.wait(frame)
    word = if pose.is_blowing { notes.name(notes.tuning(trombone.pitch()).note) } else { "," }
    if words.last() != word { words.push(word) }
  }

  words.join(" ")
}

test "a score smears through the notes between, and tongues across rungs" {
  expect heard(of_score(entries_of("G2 Bb2 F3 F3"))) == ", G2 A♭2 A2 B♭2 , F3 , F3 ,"
  expect heard(of_score([])) == ""
}

test "a score takes a beat for each note, hold and rest" {
  played = of_score(entries_of("G2 - Bb2 . . F3"))
  expect played.gestures.sum(gesture => gesture.duration) == 120.0 + 6.0 * 400.0
}

test "a score never cracks or drops a note, at any frame rate" (picks: [u8; 6], frame: u8) {
  names = picks.map(pick => notes.name(40 + pick % 35))
  played = heard(of_score(entries_of(names.join(" "))), frame: Int(frame) + 4)
  expect not played.contains("!") and names.all(name => played.contains(name))
}

test "a move that's tried in one breath does what its mark says" {
  expect heard(of_join(entries_of("G2 Bb2"), 0)) == ", G2 A♭2 A2 B♭2"
  expect heard(of_join(entries_of("Bb2 B2"), 0)).contains("!")

  (before, after) = heard(of_join(entries_of("Bb2 F3 Bb3"), 1)).cut('!')
  expect before.starts_with(", F3")
  expect (after else "").ends_with("B♭3 , F3 G♭3 G3 A♭3 A3 B♭3")
}
