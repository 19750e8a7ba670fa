expect [28, 46, 59, 60].map(note => name(note)) == ["E1", "B♭2", "B3", "C4"]
expect [45, 69, 81].map(note => pitch(note)) == [110_000, 440_000, 880_000]

test "a tuner finds every note in tune" {
  for note in 0..=127 { expect tuning(pitch(note)) == Tuning { note, cents: 0 } }
}

test "a tuner tells sharp from flat" {
  expect tuning(445_000) == Tuning { note: 69, cents: 20 }
  expect tuning(430_000) == Tuning { note: 69, cents: -40 }
}
