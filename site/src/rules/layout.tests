test "pointing at where a hand is drawn gives that hand" (hand: Hand) {
  expect hand_at(Point { x: x(hand.slide), y: y(hand.lips) }) == hand
}

test "the slide goes out to the right, the lips tighten upward, and both stop at the edges" {
  expect hand_at(Point { x: 140.0, y: -20.0 }) == Hand { slide: tube.reach, lips: horn.tightest }
  expect hand_at(Point { x: -5.0, y: 300.0 }) == Hand { slide: 0, lips: horn.loosest }
}

test "a rung's curve passes through its notes" {
  on_rung = spots.of_harmonic(3)
  line = curve(3000, from: on_rung[1].slide(), to: on_rung[5].slide())
  expect line.first() == of_spot(on_rung[1]) and line.last() == of_spot(on_rung[5])
}
