test "every sign that the staff draws can be typed" {
  for accidental in Accidental.all {
    expect spell("F{accidental.on_staff}3", 53)?.accidental == accidental
  }
}

test "a letter and its flat can each be typed in either case" {
  for word in ["Bb3", "bb3", "BB3", "bB3", "B♭3", "b♭3"] { expect spell(word, 53)?.name() == "B♭3" }
}
