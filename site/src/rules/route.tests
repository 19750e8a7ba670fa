fn positions_for(goals: [Goal]) -> List<Int> {
  (shortest(goals) else panic("they can be met")).spots.map(spot => Int(spot.position))
}

fn positions(tune: [Note]) -> List<Int> { positions_for(freely(tune)) }

test "F3 is played in sixth between two Cs, and in first between two B flats" {
  expect positions([48, 53, 48]) == [6, 6, 6]
  expect positions([46, 53, 46]) == [1, 1, 1]
}

test "a note at the end of a tune can decide where it starts" {
  expect positions([62, 58, 53, 46]) == [1, 1, 1, 1]
  expect positions([62, 58, 53, 47]) == [4, 5, 6, 7]
}

test "a tie goes to the shorter slide" {
  expect positions([62]) == [1]
  expect positions([58, 58, 58]) == [1, 1, 1]

  // F3 B♭4 E♭4 takes just as much travel in positions 1, 3 and 3.
  expect positions([53, 70, 63]) == [1, 1, 3]
}

test "an empty tune takes no travel, and one with an unplayable note has no route" {
  expect shortest([]) == Route {}
  expect shortest(freely([46, 37, 46])) is none
  expect by_habit([46, 37, 46]) is none
}

test "habit goes all the way in for F3, and all the way out again" {
  expect by_habit([48, 53, 48])?.travel_for(:one_way) == 2 * (495 - 2)
}

test "habit takes the positions of a beginner's chart, all the way up" {
  chart = "7654321 7654321 54321 4321 321 32 321 21 21"  // From E2 to D5, a rung at a time.
  route = by_habit(List.filled_by(35, i => Note(40 + i))) else panic("it's playable")
  expect route.spots.map(spot => "{spot.position}").join("") == chart.replace(" ", "")
}

// Tries every way of playing the rest of a tune.
fn least_travel(from: Spot?, tune: [Note]) -> Int {
  note = tune.first() else return 0
  totals = spots.of_note(note).map(spot => {
    ((from else spot).slide() - spot.slide()).abs() + least_travel(spot, tune[1..])
  })

  totals.min() else panic("it's playable")
}

test "no way of playing a tune is shorter" (picks: [u8; 7]) {
  tune = picks.map(pick => Note(40 + pick % 35))
  expect shortest(freely(tune))?.travel_for(:one_way) == least_travel(none, tune)
}

// The score would mark it as the same note again, though the move cracks.
test "with no requests, a note that's played again stays in its position" (before: u8, after: u8) {
  for note in 40..=74 {
    chosen = positions([40 + before % 35, note, note, 40 + after % 35])
    expect chosen[1] == chosen[2]
  }
}

test "a set position or a smear is met, whatever travel it takes" {
  expect positions_for([Goal { note: 65, position: 1 }, Goal { note: 67 }]) == [1, 2]
  expect positions_for([Goal { note: 53 }, Goal { note: 58, is_smeared_into: true }]) == [6, 1]
}

test "goals that can't be met have no route" {
  expect shortest([Goal { note: 53, position: 2 }]) is none
  expect shortest([Goal { note: 53, is_smeared_into: true }]) is none
  expect shortest([Goal { note: 53, position: 1 }, Goal { note: 58, is_smeared_into: true }])
    is none
}

fn lap_of(tune: [Note]) -> Route {
  shortest(freely(tune), course: :lap) else panic("it's playable")
}

test "a loop counts the way back, which can change a position" {
  // E3 is nearer to C3 in seventh position, but its second is on the way back to B♭2.
  expect positions([46, 48, 52]) == [1, 6, 7]
  lap = lap_of([46, 48, 52])
  expect lap.spots.map(spot => Int(spot.position)) == [1, 6, 2] and lap.travel_for(:lap) == 2 * 495
}

test "a loop of one note or none takes no travel, and goals that can't be met have no lap" {
  expect lap_of([]).travel_for(:lap) == 0 and lap_of([53]).travel_for(:lap) == 0
  expect shortest([Goal { note: 53, position: 2 }], course: :lap) is none
  expect shortest([Goal { note: 53, is_smeared_into: true }], course: :lap) is none
}

test "a lap takes the same travel whichever of its notes comes first" (picks: [u8; 7]) {
  tune = picks.map(pick => Note(40 + pick % 35))
  for at in 1..tune.size {
    expect lap_of(tune[at..] + tune[..at]).travel_for(:lap) == lap_of(tune).travel_for(:lap)
  }
}
