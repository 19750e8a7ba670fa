import random

test "a pin is added, changed or dropped on its own note" {
  expect with_pin("f3, Bb | D4 -", 0, 6) == "f3@6, Bb | D4 -"
  expect with_pin("B♭3@2—…b♭@1~B♭3", 1, 5) == "B♭3@2—…b♭@5~B♭3"
  expect with_pin("F3@9 F3@9", 1, none) == "F3@9 F3"
}

test "a mistake that looks like the note is left alone" {
  expect with_pin("F3F3 F3@ F3", 0, 1) == "F3F3 F3@ F3@1"
  expect with_pin("E2 Eb G3 Eb", 2, 3) == "E2 Eb G3 Eb@3"
}

test "asking for a smear adds one ~, and dropping it removes every one" {
  expect with_smear_toggled("f3@6, Bb | D4 -", 0) == "f3@6, ~Bb | D4 -"
  expect with_smear_toggled("~F3 ~-~\n~G3~A3", 0) == "~F3 -\nG3~A3"
  expect with_smear_toggled("F~~G~A", 0) == "F G~A"
}

fn any_text(edit rng: random.Rng) -> Text {
  words: List<Text> = [
    "F3", "f", "B♭", "bb3@5", "b", "G@2", "C#4@0", "Eb", "E2", "F3@", "éF3", "C2@1", "f♮", "G♮3@4",
  ]
  gaps: List<Text> = [
    " ",
    "~",
    "~~",
    " ~ ",
    "-",
    "—",
    "–~",
    "…",
    ".",
    ",",
    " | ",
    "\n",
    "\u{a0}",
    "\u{2009}",
    "\u{3000}",
  ]
  var text = ""
  for _ in 0..8 {
    for _ in 0..=rng.below(2) { text.add(gaps[rng.below(gaps.size)]) }
    text.add(words[rng.below(words.size)])
  }

  text
}

data Heard { name: Text, beats: Int, rests: Int, pin: Int?, asks_smear: Bool }

fn heard(text: Str) -> List<Heard> {
  phrase.read(text).notes.map(it => Heard {
    name: it.spelling.name(),
    beats: it.beats,
    rests: it.rests,
    pin: it.pin,
    asks_smear: it.asks_smear,
  })
}

// What's left of each text, once all that the two share at either end is taken off.
fn difference(before: Str, after: Str) -> (Text, Text) {
  start = before.common_prefix(after).size
  end = before[start..].common_suffix(after[start..]).size
  (before[start..before.size - end], after[start..after.size - end])
}

test "a choice changes only that request, in any text" {
  var rng = random.new(1)
  for _ in 0..500 {
    text = any_text(edit rng)
    before = heard(text)
    for i, note in before {
      pin = Position.of(rng.below(9))
      var expected = copy before
      expected[i].pin = pin.map(position => Int(position))
      expect heard(with_pin(text, i, pin)) == expected
      (removed, added) = difference(text, with_pin(text, i, pin))
      expect removed.size <= 2 and added.size <= 2

      if note.rests > 0 or i + 1 == before.size { continue }
      expected = copy before
      expected[i].asks_smear = not note.asks_smear
      changed = with_smear_toggled(text, i)
      expect heard(changed) == expected
      expect changed.replace("~", "") == text.replace("~", "")
        or difference(text, changed) is ("~" | "~~" | "~~~" | "~~~~", " ")
      expect note.asks_smear or with_smear_toggled(changed, i) == text
    }
  }
}
