import ./notes
import ./tube { Harmonic }

fn at(harmonic: Harmonic, position: spots.Position) -> Spot { Spot { harmonic, position } }

test "two spots on one rung smear, in either direction" {
  expect join(at(4, 6), at(4, 1)) == :smear
  expect join(at(4, 1), at(4, 7)) == :smear
}

test "B♭2 and B2 are a semitone apart, and still can't be smeared" {
  expect join(at(2, 1), at(3, 7)) == :crack
}

test "F3 in first position can't smear to B♭3, but it can from sixth" {
  expect join(at(3, 1), at(4, 1)) == :elsewhere(Smear { from: at(4, 6), to: at(4, 1) })
}

test "of two other ways to smear, the one with the shorter slide is named" {
  // F4 to G4 can also be smeared from sixth position to fourth.
  expect join(at(6, 1), at(7, 2)) == :elsewhere(Smear { from: at(7, 4), to: at(7, 2) })
}

test "a note that's played again isn't a smear, wherever it's played" {
  expect join(at(3, 1), at(3, 1)) == :repeat
  expect join(at(3, 1), at(4, 6)) == :repeat
}

// This asks the tube itself, and knows nothing of positions.
fn is_on(harmonic: Harmonic, note: Note) -> Bool {
  tube.rung(harmonic, tube.reach) <= notes.pitch(note) <= tube.rung(harmonic, 0) * 101 / 100
}

test "a pair of notes is marked as cracking just when no harmonic of the tube has both" {
  all = List.filled_by(10, i => spots.of_harmonic(i + 1)).flat_map(rung => rung)
  for from in all {
    for to in all {
      is_possible = all.any(it => is_on(it.harmonic, from.note()) and is_on(it.harmonic, to.note()))
      expect (join(from, to) is :crack) == not is_possible
    }
  }
}
