import ./smears { Smear }

fn planned(text: Str) -> Score { plan(phrase.read(text).notes) else panic("it's playable") }

test "each mark describes the move to the next note" {
  score = planned("A2 Bb2 F3 F3 Bb3")
  from_sixth = Smear {
    from: Spot { harmonic: 4, position: 6 },
    to: Spot { harmonic: 4, position: 1 },
  }

  marks: List<Join?> = [:smear, :crack, :repeat, :elsewhere(from_sixth), none]
  expect score.entries.map(entry => entry.join) == marks
  expect score.smear_count() == 1
}

test "a note has its mark however long it's held" {
  for holds in 0..=8 {
    marks: List<Join?> = [:smear, none]
    score = planned("A2 {"- ".repeat(holds)} Bb2")
    expect score.entries.map(entry => entry.join) == marks and score.smear_count() == 1
  }
}

test "nothing smears across a rest, but the arm still travels" {
  score = planned("A2 . Bb2")
  expect score.smear_count() == 0 and score.travel == 88
}

test "an empty phrase has an empty score" {
  expect planned("") == Score { entries: [], travel: 0, travel_by_habit: 0 }
}
