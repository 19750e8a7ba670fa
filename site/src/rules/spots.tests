fn positions(note: Note) -> List<Int> { of_note(note).map(spot => Int(spot.position)) }

test "the positions are those of a trombonist's chart" {
  expect positions(40) == [7]        // E2
  expect positions(46) == [1]        // B♭2
  expect positions(47) == [7]        // B2
  expect positions(53) == [1, 6]     // F3
  expect positions(58) == [1, 5]     // B♭3
  expect positions(62) == [1, 4, 7]  // D4
  expect positions(65) == [1, 4, 6]  // F4
  expect positions(68) == [3, 5, 7]  // A♭4, which is too flat in first position
}

test "the notes from B1 to E♭2 fall in the gap above the pedal notes" {
  for note in 0..=127 {
    expect of_note(note).is_empty() == not (28 <= note <= 34 or 40 <= note <= 74)
  }
}

test "the positions get further apart as the slide goes out" {
  expect of_harmonic(4).map(spot => Int(spot.slide())) == [0, 88, 180, 279, 383, 493, 610]
}

test "every spot is in tune, but for the Ds that would need the slide to close further" {
  for harmonic in 1..=10 {
    for spot in of_harmonic(harmonic) {
      heard = notes.tuning(tube.rung(harmonic, spot.slide()))
      expect heard.note == spot.note()
      if harmonic % 5 == 0 and spot.position == 1 {
        expect heard.cents == -14
      } else {
        expect heard.cents.abs() <= 1
      }
    }
  }
}

test "a step goes to the next note, even from a little to one side of this one" {
  expect next_stop(4, 85, :outward) == 180 and next_stop(4, 92, :inward) == 0
  expect next_stop(4, 134, :outward) == 180 and next_stop(4, 134, :inward) == 88
  expect next_stop(4, 610, :outward) == 610 and next_stop(4, 0, :inward) == 0
}
