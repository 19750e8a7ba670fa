fn shown(text: Str) -> Text {
  signs(phrase.read(text).notes).map(sign => sign?.on_staff else "_").join(" ")
}

test "a natural cancels the last sharp or flat on its own line or space" {
  expect shown("F#3 F3 F3 F#3 F2 Bb3 C4 . B3 Gb3 F3") == "♯ ♮ _ ♯ _ ♭ _ ♮ ♭ ♮"
  expect shown("Bb3 Bb3 B#3 C4 B3 Cb4 B3 C4") == "♭ ♭ ♯ _ ♮ ♭ _ ♮"
  expect shown("") == ""
}

test "a sign is canceled however far back it is, but a mistake's was never shown" {
  expect shown("F#3 {"G3 ".repeat(998)}F3").ends_with("_ ♮")
  expect shown("D#5 D5") == "_"
}
