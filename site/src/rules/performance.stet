// The page's own playing. It only moves the hand and the breath, as a person does, so it's the horn
// that decides whether a move smears or cracks.
import ./horn { Hand }
import ./phrase
import ./score { Entry, Score }
import ./spots { Spot }
import ./tube { Slide }

// All in milliseconds.
const beat = 400
const smear_time = 220
const tongue_time = 90
const lead_in = 120
const slow_move = 900

// A speed is in percent, so time that's counted this finely is never rounded.
const ticks_per_millisecond = 100

// A phrase's first gesture is its silent lead-in. A lap begins with the gesture after it.
const lap_start = 1

// `entry` is the note of the score that this belongs to.
data Gesture { entry: Int, from: Spot, to: Spot, duration: Int, is_blowing: Bool }

pub data Pose { entry: Int, hand: Hand, is_blowing: Bool }

fn blown(entry: Int, from: Spot, to: Spot, duration: Int) -> Gesture {
  Gesture { entry, from, to, duration, is_blowing: true }
}

fn silent(entry: Int, from: Spot, to: Spot, duration: Int) -> Gesture {
  Gesture { entry, from, to, duration, is_blowing: false }
}

fn Gesture.ticks(self) -> Int { @duration * ticks_per_millisecond }

fn between(from: Int, to: Int, fraction: F64) -> Int {
  from + (F64(to - from) * fraction).round().to_int_clamped()
}

// The lips move in rungs and not in hertz, which keeps them on the curve all through a smear.
fn Gesture.pose(self, fraction: F64) -> Pose {
  eased = fraction * fraction * (3.0 - 2.0 * fraction)
  slide = Slide(between(@from.slide(), @to.slide(), eased))
  height = between(@from.harmonic * horn.rung_gap, @to.harmonic * horn.rung_gap, eased)
  hand = Hand { slide, lips: tube.fundamental(slide) * height / horn.rung_gap }
  Pose { entry: @entry, hand, is_blowing: @is_blowing }
}

pub type Performance {
  gestures: List<Gesture>,
  pub readonly is_whole_phrase: Bool = false,
  // After the last gesture comes the one at `lap_start` again.
  is_looped: Bool = false,
  at: Size = 0,
  // In ticks, since the present gesture was due.
  elapsed: Size = 0,
}
  claim @at <= @gestures.size
  claim if @is_looped {
    @at < @gestures.size and @gestures.size > 2 and lap_ticks(@gestures) > 0
  }

spec fn ticks_in(gestures: [Gesture]) -> Int {
  gestures.sum(gesture => gesture.duration) * ticks_per_millisecond
}

// The time since the start, in ticks, less any whole laps.
spec fn clock(played: Performance) -> Int {
  ticks_in(played.gestures[..played.at]) + played.elapsed
}

spec fn lap_ticks(gestures: [Gesture]) -> Int {
  require gestures.size >= lap_start

  ticks_in(gestures[lap_start..])
}

// Once a loop has had its lead-in, someone may be playing along.
pub fn Performance.has_beat_to_keep(self) -> Bool { @is_looped and @at >= lap_start }

// Returns none once it's over. No gesture is skipped, however long a frame takes, since missing
// the silence between two notes would crack the second.
pub fn Performance.advance(edit self, milliseconds: Size, speed: Size = 100) -> Pose? {
  spec due = clock(old self) + milliseconds * speed

  // A loop never ends, and every lap has the same gestures in the same order.
  claim (result is none) == (not @is_looped and old @at == @gestures.size)
  claim @gestures == old @gestures and @is_looped == old @is_looped
  claim @at == old @at
    or @at == if @is_looped and old @at + 1 == @gestures.size { lap_start } else { old @at + 1 }

  // The present gesture is what's played, and it ends just when its time is up.
  claim if result is some(pose) {
    present = @gestures[old @at]
    (pose.entry, pose.is_blowing) == (present.entry, present.is_blowing)
      and (@at != old @at) == (due >= ticks_in(@gestures[..old @at + 1]))
  }

  // The beat never slips, since no time is lost or gained but whole laps.
  claim if @is_looped { (due - clock(self)) % lap_ticks(@gestures) == 0 }
  claim if result is not none and @at >= old @at { clock(self) == due }

  gesture = try @gestures.get(@at)
  @elapsed += milliseconds * speed
  if @elapsed < gesture.ticks() { return gesture.pose(F64(@elapsed) / F64(gesture.ticks())) }
  @elapsed -= gesture.ticks()
  @at += 1
  if @is_looped and @at == @gestures.size {
    @at = lap_start

    // Whole laps that a stall has missed are left out, and not hurried through.
    @elapsed %= @gestures[lap_start..].sum(it => it.duration) * ticks_per_millisecond
  }

  gesture.pose(1.0)
}

// After the lead-in, each note is blown at its spot and then moves to the next note's, which for
// the last of a loop is the first's. The breath lasts through that move just if the smear is
// granted.
spec fn plays_entry(gestures: [Gesture], planned: Score, i: Int) -> Bool {
  require 0 <= i < planned.entries.size and 2 * i + 2 < gestures.size

  entries = planned.entries
  (held, move, here) = (gestures[2 * i + 1], gestures[2 * i + 2], entries[i].spot)
  next = if planned.course == :lap { (i + 1) % entries.size } else { min(i + 1, entries.size - 1) }
  (held.from, held.to, held.is_blowing) == (here, here, true)
    and (move.from, move.to) == (here, entries[next].spot)
    and move.is_blowing == (entries[i].smear == :granted)
}

spec fn beats_in(entries: [Entry]) -> Int {
  entries.sum(entry => entry.written.beats + entry.written.rests)
}

// Smears just the granted smears, and tongues every other note.
pub fn of_score(planned: Score) -> Performance {
  require every entry in planned.entries {
    if entry.smear == :granted { entry.written.rests == 0 }
  }

  claim result.gestures.size
    == if planned.entries.is_empty() { 0 } else { 1 + 2 * planned.entries.size }
  claim every i in 0..planned.entries.size { plays_entry(result.gestures, planned, i) }
  claim result.is_looped == (planned.course == :lap and not planned.entries.is_empty())

  // A lap takes just the phrase's beats, with its closing rests and without the lead-in.
  claim if result.is_looped {
    lap_ticks(result.gestures) == beats_in(planned.entries) * beat * ticks_per_millisecond
  }

  entries = planned.entries
  is_looped = planned.course == :lap and not entries.is_empty()
  var gestures = List<Gesture>()
  for i, entry in entries {
    invariant gestures.size == if i == 0 { 0 } else { 1 + 2 * i }

    // Each note so far has its two gestures, which take just its beats.
    invariant every done in 0..i { plays_entry(gestures, planned, done) }
    invariant if i > 0 {
      lap_ticks(gestures) == beats_in(entries[..i]) * beat * ticks_per_millisecond
    }

    here = entry.spot
    next = entries.get(i + 1)?.spot else if is_looped { entries[0].spot } else { here }
    length = entry.written.beats * beat
    if i == 0 { gestures.push(silent(i, here, here, lead_in)) }
    if entry.smear == :granted {
      gestures.push(blown(i, here, here, length - smear_time))
      gestures.push(blown(i, here, next, smear_time))
    } else {
      gestures.push(blown(i, here, here, length - tongue_time))
      gestures.push(silent(i, here, next, tongue_time + entry.written.rests * beat))
    }
  }

  Performance { gestures, is_whole_phrase: true, is_looped }
}

// Whatever is typed, the breath stops before the slide goes back, so no lap begins with a crack.
pub proof fn tongues_each_lap(text: Str) {
  claim if score.plan(phrase.read(text).notes, course: :lap) is some(planned)
      and of_score(planned).gestures.last() is some(way_back) {
    not way_back.is_blowing and way_back.to == planned.entries[0].spot
  }
}

pub fn of_note(entries: [Entry], i: Int) -> Performance {
  spot = entries[i].spot
  Performance { gestures: [silent(i, spot, spot, 0), blown(i, spot, spot, 3 * beat / 2)] }
}

// Tries one move slowly and in one breath. If it smears in other positions, that's played next.
pub fn of_join(entries: [Entry], i: Int) -> Performance {
  var gestures = attempt(i, entries[i].spot, entries[i + 1].spot, lead_in)
  if entries[i].join is some(:elsewhere(other)) {
    gestures += attempt(i, other.from, other.to, beat)
  }

  Performance { gestures }
}

fn attempt(i: Int, from: Spot, to: Spot, pause: Int) -> List<Gesture> {
  [
    silent(i, from, from, pause),
    blown(i, from, from, beat),
    blown(i, from, to, slow_move),
    blown(i + 1, to, to, beat),
  ]
}
