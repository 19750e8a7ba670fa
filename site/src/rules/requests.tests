import ./phrase

fn decided(text: Str) -> List<Verdict> { decide(phrase.read(text).notes) }

test "a pin is granted just when the note has that position" {
  for digit in 0..=9 {
    pin = granted_pin(phrase.read("F3@{digit}").notes[0])
    expect if digit is 1 | 6 { pin == Position(digit) } else { pin is none }
  }
}

test "a smear is refused for the first reason that's true" {
  for (text, reason) in [
    ("F3~", Reason.not_joined),
    ("F3 . ~ F3", :not_joined),
    ("F3 ~ la G3", :not_joined),
    ("F#3 ~ Gb3", :same_pitch),
    ("F3@1 ~ F3@6", :same_pitch),
    ("Bb2@1 ~ F3@6", :no_harmonic),
    ("F3@1 ~ Bb3", :conflict),
    ("F3 ~ Bb3@5", :conflict),
  ] {
    expect decided(text)[0] == :refused(reason)
  }
}

test "an earlier smear wins over a later one, and a pin wins over both" {
  expect decided("G3~Bb3~D4") == [:granted, :refused(:conflict), :unasked]
  expect decided("G3~Bb3@5~D4") == [:refused(:conflict), :granted, :unasked]
  expect decided("G3~Bb3@2~D4") == [:granted, :refused(:conflict), :unasked]
}

test "a run of smears is held to its rung from its first note, and a refusal starts a new run" {
  run = decided("G3~{"A3~Bb3~".repeat(20)}C4~D4")
  expect run[..40].all(verdict => verdict == :granted)
  expect run[40..] == [:refused(:conflict), :granted, :unasked]
}
