// With the slide closed, the rungs are 58,273 millihertz apart, so the fourth is at 233,092.
fn blown_on_fourth() -> Horn {
  var horn = Horn(Hand.on(4, 0))
  horn.blow()
  horn
}

test "a note that's started off center scoops to its rung" {
  var horn = Horn(Hand { slide: 0, lips: 215_000 })
  horn.blow()
  expect horn.harmonic == 4 and 215_000 < horn.pitch() < 233_092
  horn.wait(399)
  expect not horn.is_settled()
  horn.wait(1)
  expect horn.is_settled() and horn.pitch() == 233_092
}

test "a second breath doesn't bend a note that has settled off center" {
  var horn = Horn(Hand { slide: 0, lips: 215_000 })
  horn.blow()
  horn.wait(400)
  horn.blow()
  expect horn.is_settled() and horn.pitch() == 233_092
}

test "tightening the lips bends a note sharp, and then it locks in again" {
  var horn = blown_on_fourth()
  expect not horn.move_to(Hand { slide: 0, lips: 265_000 })
  bent = horn.pitch()
  expect 240_000 < bent < 242_000
  horn.wait(200)
  expect 233_092 < horn.pitch() < bent
  horn.wait(200)
  expect horn.pitch() == 233_092
}

// Tightens the lips by so many millihertz over 0.64 seconds, and gives how sharp the note then is.
fn nudged(tighter: Int, frame: Size) -> Int {
  var horn = blown_on_fourth()
  for time in frame..=640 by frame {
    _ = horn.move_to(Hand { slide: 0, lips: 233_092 + tighter * time / 640 })
    horn.wait(frame)
  }

  horn.pitch() - 233_092
}

test "a gentle nudge bends a note on a screen with 125 frames a second" {
  // The note is pulled up at 10 Hz a second, and loses 2% of its bend in each frame.
  expect 3100 < nudged(26_000, 8) < 3300
}

test "a nudge bends a note just as far at any frame rate" (amount: i8) {
  tighter = 280 * Int(amount)
  usual = nudged(tighter, 16)
  for frame in [2, 4, 8, 32] {
    // That's to within 4% of the bend, and half a cent.
    expect (nudged(tighter, frame) - usual).abs() <= usual.abs() / 25 + 67
  }
}

test "a note cracks once, and doesn't flutter back when the hand trembles" {
  var horn = blown_on_fourth()
  expect horn.move_to(Hand { slide: 0, lips: 270_000 })
  expect not horn.move_to(Hand { slide: 0, lips: 260_000 })
  expect horn.harmonic == 5
  expect horn.move_to(Hand { slide: 0, lips: 254_000 })
  expect horn.harmonic == 4
}

test "sliding out with still lips cracks upward" {
  var horn = blown_on_fourth(), cracks = 0
  for slide in 0..=tube.reach {
    if horn.move_to(Hand { slide, lips: 233_092 }) { cracks += 1 }
  }

  expect cracks == 2 and horn.harmonic == 6
}

test "following a rung smears without a crack or a bend" (harmonic: Harmonic) {
  var horn = Horn(Hand.on(harmonic, 0))
  horn.blow()
  for slide in 0..=tube.reach {
    expect not horn.move_to(Hand.on(harmonic, slide))
    expect horn.is_settled() and horn.harmonic == harmonic
  }
}

test "a silent horn doesn't crack, and a new breath takes the nearest rung" {
  var horn = blown_on_fourth()
  expect not horn.move_to(Hand { slide: 0, lips: 265_000 })
  horn.rest()
  expect horn.harmonic == 5
  expect not horn.move_to(Hand.on(2, 0))
  expect horn.harmonic == 2
}

test "lips that are past an end of the ladder play its last rung" {
  expect Horn(Hand { slide: tube.reach, lips: tightest }).harmonic == 10
  expect Horn(Hand { slide: 0, lips: loosest }).harmonic == 1
}
