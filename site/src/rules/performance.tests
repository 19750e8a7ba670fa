import ./horn { Horn }
import ./notes
import ./phrase
import ./route { Course }
import ./smears

fn planned(text: Str, course: Course = :one_way) -> Score {
  score.plan(phrase.read(text).notes, course: course) else panic("it's playable")
}

// Writes down each note that a horn passes through, with "!" for a crack and "," for a breath.
fn heard(take played: Performance, frame: Size = 10, most_frames: Int = Int.max_value()) -> Text {
  var trombone = Horn(Hand.on(9, 300)), words = List<Text>()
  for _ in 0..most_frames {
    pose = played.advance(frame) else break
    if not pose.is_blowing { trombone.rest() }
    if trombone.move_to(pose.hand) { words.push("!") }
    if pose.is_blowing { trombone.blow() }
    trombone.wait(frame)
    word = if pose.is_blowing { notes.name(notes.tuning(trombone.pitch()).note) } else { "," }
    if words.last() != word { words.push(word) }
  }

  words.join(" ")
}

test "a score smears through the notes between, and tongues across rungs" {
  expect heard(of_score(planned("G2~Bb2 F3 F3"))) == ", G2 A♭2 A2 B♭2 , F3 , F3 ,"
  expect heard(of_score(planned(""))) == ""
}

test "a smear that's not asked for, or is refused, is tongued" {
  for text in ["F3 G3 - ~ A3", "F3 G3 ~ - A3"] {
    played = of_score(planned(text))
    expect heard(played) == ", F3 , G3 A♭3 A3 ,"
    expect played.gestures.sum(gesture => gesture.duration) == 120 + 4 * 400
  }

  expect heard(of_score(planned("G3~Bb3~D4"))) == ", G3 A♭3 A3 B♭3 , D4 ,"
  expect heard(of_score(planned("F3@1~F3@6~.G3"))) == ", F3 , F3 , G3 ,"
}

test "a score takes a beat for each note, hold and rest" {
  played = of_score(planned("G2 - Bb2 . . F3"))
  expect played.gestures.sum(gesture => gesture.duration) == 120 + 6 * 400
}

test "a score never cracks or drops a note, at any frame rate" (picks: [u8; 6], frame: u8) {
  names = picks.map(pick => notes.name(40 + pick % 35))
  for gap in [" ", "~"] {
    played = heard(of_score(planned(names.join(gap))), frame: Int(frame) + 4)
    expect not played.contains("!") and names.all(name => played.contains(name))
  }
}

test "a move that's tried in one breath does what its mark says" {
  expect heard(of_join(planned("G2 Bb2").entries, 0)) == ", G2 A♭2 A2 B♭2"
  expect heard(of_join(planned("Bb2 B2").entries, 0)).contains("!")

  (before, after) = heard(of_join(planned("Bb2 F3 Bb3").entries, 1)).cut('!')
  expect before.starts_with(", F3")
  expect (after else "").ends_with("B♭3 , F3 G♭3 G3 A♭3 A3 B♭3")
}

fn every_spot() -> List<Spot> {
  List.filled_by(10, i => spots.of_harmonic(i + 1)).flat_map(rung => rung)
}

// Every semitone from one note to another, as `heard` writes them.
fn scale(from: Int, to: Int) -> Text {
  step = if to < from { -1 } else { 1 }
  List.filled_by((to - from).abs() + 1, i => notes.name(from + i * step)).join(" ")
}

test "from any spot to any other, the horn does what the mark says" {
  for from in every_spot() {
    for to in every_spot().filter(it => it.note() != from.note()) {
      (first, last) = (notes.name(from.note()), notes.name(to.note()))
      written = phrase.read("{first} {last}").notes
      mark = smears.join(from, to)
      entries = [
        Entry { written: written[0], spot: from, join: mark },
        Entry { written: written[1], spot: to, join: none },
      ]

      played = heard(of_join(entries, 0), frame: 60)
      smear = ", {scale(from.note(), to.note())}"
      expect played.starts_with(", {first}") and played.contains("!") == (mark != :smear)
      match mark {
        :smear => expect played == smear
        :elsewhere(_) => expect played.ends_with("{last} {smear}")
        else => expect played.ends_with(last) and played.find_last(',') == 0
      }
    }
  }
}

test "any two positions on one rung can be asked for, and Play smears them in one breath" {
  for from in every_spot() {
    for to in spots.of_harmonic(from.harmonic).filter(it => it != from) {
      text = [from, to].map(it => "{notes.name(it.note())}@{it.position}").join("~")
      expect heard(of_score(planned(text))) == ", {scale(from.note(), to.note())} ,"
    }
  }
}

test "each beat of a score sounds its own note at its spot, or is silent for a rest" (
  picks: [(Spot, u8, u8, Bool); 5],
) {
  var text = "", beats = List<Int?>()
  for i, (spot, holds, rests, asks_smear) in picks {
    text.add("{notes.name(spot.note())} {"- ".repeat(holds % 5)}{". ".repeat(rests % 3)}")
    if asks_smear { text.add("~") }
    beats.grow_by(1 + holds % 5, i)
    beats.grow_by(rests % 3, none)
  }

  plan = planned(text)
  var played = of_score(plan), poses = List<Pose>()
  while played.advance(10) is some(pose) { poses.push(pose) }

  // There are 12 frames before the first beat, and 40 in each. This looks 10 into a beat.
  expect poses.size == 12 + 40 * beats.size
  for count, sounding in beats {
    pose = poses[22 + 40 * count]
    if sounding is some(i) {
      spot = plan.entries[i].spot
      expect pose == Pose { entry: i, hand: Hand.on(spot.harmonic, spot.slide()), is_blowing: true }
    } else {
      expect not pose.is_blowing
    }
  }

  expect not heard(of_score(plan), frame: 175).contains("!")
}

fn loop_of(text: Str) -> Performance { of_score(planned(text, course: :lap)) }

test "a loop tongues its first note on every lap, even where it could smear back" {
  for (text, beats, lap) in [
    ("G3", 1, "G3"),
    ("~ Eb3 ~ C3 ~", 2, "E♭3 D3 D♭3 C3"),
    ("F3 - ~ Bb3 - - -", 6, "F3 G♭3 G3 A♭3 A3 B♭3"),
    (". Bb2 D3 - .", 4, "B♭2 , D3"),
  ] {
    expect heard(loop_of(text), most_frames: 12 + 3 * 40 * beats) == ",{" {lap} ,".repeat(3)}"
  }

  expect heard(loop_of(". -")) == ""
}

test "every lap is the same as the first, frame for frame, and the slide never jumps back" {
  var played = loop_of(". Bb2 F3~G3 - C3 la -"), poses = List<Pose>()
  for _ in 0..12 + 20 * 280 {
    poses.push(played.advance(10) else panic("a loop never ends"))
  }

  for at in 12 + 280..poses.size {
    expect poses[at] == poses[at - 280]
    if poses[at].entry == 0 and poses[at - 1].entry != 0 {
      expect poses[at].hand == poses[at - 1].hand and not poses[at - 1].is_blowing
    }
  }
}

test "each lap starts on its beat, at any speed and however uneven the frames" (frames: [u8; 7]) {
  for speed in [25, 85, 175] {
    var played = loop_of("Bb2 D3 - ."), now = 0, laps = 0, entry = 1, count = 0
    while laps < 50 {
      frame = 4 + frames[count % 7] % 97
      pose = played.advance(frame, speed: speed) else panic("a loop never ends")
      now += frame
      count += 1
      if not pose.is_blowing { continue }
      if pose.entry == 0 and entry == 1 {
        // One frame ends the silence, and the next begins the note.
        due = (120 + laps * 1600) * 100 / speed
        expect due <= now <= due + 2 * 100
        laps += 1
      }

      entry = pose.entry
    }
  }
}

test "after a stall of an hour, a loop is back on its beat within a few frames" {
  var stalled = loop_of("Bb2 D3 - ."), steady = loop_of("Bb2 D3 - .")
  _ = stalled.advance(3_600_500)
  for _ in 0..360_050 { _ = steady.advance(10) }
  for frame in 0..200 {
    is_together = stalled.advance(10) == steady.advance(10)
    expect is_together or frame < 8
  }
}
