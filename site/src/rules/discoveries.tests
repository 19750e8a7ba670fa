import ./horn { Hand }

// Plays in one breath, holding each hand for so many frames of 100 ms.
fn found_by(holds: [(Hand, Int)]) -> List<Discovery> {
  var trombone = Horn(holds[0].0), progress = Progress()
  trombone.blow()
  for (hand, frames) in holds {
    _ = trombone.move_to(hand)
    progress.watch(trombone, 0)
    for _ in 0..frames {
      trombone.wait(100)
      progress.watch(trombone, 100)
    }
  }

  progress.found
}

test "a note has to stay settled for 0.4 seconds to count as locked" {
  expect found_by([(Hand.on(2, 0), 3)]) == []
  expect found_by([(Hand.on(2, 0), 4)]) == [:lock]
  expect found_by([(Hand { slide: 0, lips: 130_000 }, 5)]) == []
  expect found_by([(Hand.on(1, 0), 3)]) == []
  expect found_by([(Hand.on(1, 0), 4)]) == [:lock, :pedal]
}

test "a bend counts once it has come back, and the scoop at the start of a note doesn't" {
  sharp = Hand { slide: 0, lips: 250_000 }
  expect found_by([(Hand.on(4, 0), 1), (sharp, 3)]) == []
  expect found_by([(Hand.on(4, 0), 1), (sharp, 4)]) == [:bend]
  expect found_by([(sharp, 10)]) == [:lock]
}

test "a bugle call takes four rungs" {
  rungs = List.filled_by(4, i => (Hand.on(3 + i, 0), 1))
  expect found_by(rungs[..3]) == [:crack]
  expect found_by(rungs) == [:crack, :bugle]
}

test "rungs that were jumped over aren't part of a bugle call" {
  expect found_by([(Hand.on(2, 0), 1), (Hand.on(5, 0), 1)]) == [:crack]
}

test "a bugle call counts when the slide has only just come to rest" {
  hands = [Hand.on(2, 130), Hand.on(2, 180), Hand.on(3, 185), Hand.on(4, 191), Hand.on(5, 185)]
  expect found_by(hands.map(hand => (hand, 1))) == [:crack, :bugle]
}

test "five semitones aren't the longest smear, even if the slide goes on to its end" {
  // D♭4 is in second position, at 75 mm.
  expect found_by([(Hand.on(5, 75), 1), (Hand.on(5, 620), 1)]) == []
}

fn is_bugle_call(hands: [Hand]) -> Bool {
  is_steady = hands.all(a => hands.all(b => a.slide - b.slide <= 60))
  is_steady and Set.of(hands.map(hand => Horn(hand).harmonic)).size >= 4
}

test "a bugle call is found just when some stretch of the breath is one" (
  moves: [(Harmonic, u8); 12],
) {
  hands = moves.map(((harmonic, drift)) => Hand.on(harmonic, drift / 2))
  var has_call = false
  for end in 0..=hands.size {
    for start in 0..end { has_call = has_call or is_bugle_call(hands[start..end]) }
  }

  expect found_by(hands.map(hand => (hand, 1))).has(:bugle) == has_call
}

test "the longest smear is found just when its ends are the notes of positions 1 and 7" (
  harmonic: Harmonic,
  from: u8,
  short_by: u8,
) {
  first_position = [34, 46, 53, 58, 62, 65, 68, 70, 72, 74][harmonic - 1]
  hands = [Hand.on(harmonic, from / 2), Hand.on(harmonic, tube.reach - Int(short_by) / 2)]
  ends = hands.map(hand => Int(notes.tuning(hand.lips).note))
  holds = hands.map(hand => (hand, 1))
  for played in [holds, holds.reversed()] {
    expect found_by(played).has(:smear) == (ends == [first_position, first_position - 6])
  }
}

test "twins are the same note, held on two rungs" {
  expect found_by([(Hand.on(3, 0), 4), (Hand.on(4, 493), 4)]) == [:lock, :crack, :twin]
  expect found_by([(Hand.on(3, 0), 4), (Hand.on(4, 493), 3)]) == [:lock, :crack]
  expect found_by([(Hand.on(3, 0), 4), (Hand.on(4, 383), 4)]) == [:lock, :crack]
}
