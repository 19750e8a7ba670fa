// How the horn answers its player. The slide sets a ladder, the lips lean toward a height on it,
// and the note holds to one rung until the lips pull so far that it cracks to another.
import ./tube { Harmonic, Slide }

must not panic

pub const loosest = 10_000
pub const tightest = 620_000

// Heights on the ladder are counted in thousandths of the gap between two rungs.
pub const rung_gap = 1000

// How far the lips can stray before a note cracks. It's over half the gap, so a hand that trembles
// between two rungs doesn't flutter between them.
pub const grip = 620

// Bends are counted in millionths of the gap. One frame changes a bend so little that anything
// coarser would round it away.
pub const bend_per_rung = 1_000_000

// The note follows this fraction of the lips' movement, up to a limit.
const stiffness = 4
const widest_bend = 150_000

// A bent note is back on its rung once the hand has been still for this many milliseconds.
const settling_time = 400

// The pitch that the lips would buzz at by themselves, in millihertz.
pub type Lips = Int where loosest <= it <= tightest

pub data Hand { slide: Slide, lips: Lips }

// The hand that plays the very center of a rung.
pub fn Hand.on(harmonic: Harmonic, slide: Slide) -> Hand {
  claim result.slide == slide and result.strain(harmonic) == 0

  Hand { slide, lips: tube.rung(harmonic, slide) }
}

// Past either end of the ladder there's nothing to crack to, so the height stops there.
fn Hand.height(self) -> Int {
  height = @lips * rung_gap / tube.fundamental(@slide)
  height.clamp(rung_gap - grip, tube.top_harmonic * rung_gap + grip)
}

fn Hand.nearest_harmonic(self) -> Harmonic {
  claim every other: Harmonic { @strain(result).abs() <= @strain(other).abs() }

  ((@height() + rung_gap / 2) / rung_gap).clamp(1, tube.top_harmonic)
}

fn Hand.strain(self, harmonic: Harmonic) -> Int {
  spec step = tube.fundamental(@slide)
  spec stray = (@lips - harmonic * step) * rung_gap

  // It's past the grip just when the lips' own pitch is, on a side that has another rung.
  claim (result > grip) == (harmonic < tube.top_harmonic and stray >= (grip + 1) * step)
  claim (result < -grip) == (harmonic > 1 and stray < -grip * step)

  // Within the grip, it's how far their pitch is from the rung's, rounded down.
  claim if stray.abs() <= grip * step { result * step <= stray < (result + 1) * step }

  @height() - harmonic * rung_gap
}

type Bend = Int where -widest_bend <= it <= widest_bend
type Countdown = Int where 0 <= it <= settling_time

pub type Horn {
  pub readonly hand: Hand,
  pub readonly harmonic: Harmonic,
  pub readonly is_blowing: Bool = false,
  pub readonly bend: Bend = 0,
  pub readonly settles_in: Countdown = 0,
}
  claim if @settles_in == 0 { @bend == 0 }
  // The horn never stays on a rung that the lips have left.
  claim @hand.strain(@harmonic).abs() <= grip
  // A silent horn remembers nothing of the last note.
  claim if not @is_blowing { @settles_in == 0 and @harmonic == @hand.nearest_harmonic() }

pub fn Horn.new(hand: Hand) -> Horn { Horn { hand, harmonic: hand.nearest_harmonic() } }

pub fn Horn.is_settled(self) -> Bool { @settles_in == 0 }

// How far the lips are above the rung that the note is on.
pub fn Horn.strain(self) -> Int { @hand.strain(@harmonic) }

// The pitch that the horn sounds when it's blown, in millihertz.
pub fn Horn.pitch(self) -> Int {
  spec step = tube.fundamental(@hand.slide)

  // A settled note lies on a whole-numbered harmonic of the current tube.
  claim if @is_settled() { result == @harmonic * step }

  // Even a bent note is never so far from its rung that it could be taken for another.
  claim (result - @harmonic * step).abs() * 6 < step

  tube.rung(@harmonic, @hand.slide) + tube.fundamental(@hand.slide) * @bend / bend_per_rung
}

// Returns true if the move cracked the note.
pub fn Horn.move_to(edit self, hand: Hand) -> Bool {
  claim @hand == hand and @is_blowing == old @is_blowing
  claim result == (@is_blowing and @harmonic != old @harmonic)
  claim result == (@is_blowing and hand.strain(old @harmonic).abs() > grip)
  claim if result { @harmonic == hand.nearest_harmonic() }

  // A hand that's held still doesn't bend the note, or put off the settling.
  claim if hand == old @hand { identical(self, old self) }

  // A note never bends against the lips.
  claim if @is_blowing and not result { (@bend - old @bend) * (@strain() - old @strain()) >= 0 }

  // No pull is too gentle to count, so a slow hand or a fast screen still bends the note.
  claim if @is_blowing and not result and @strain() != old @strain() {
    not @is_settled() and (@bend != old @bend or @bend.abs() == widest_bend)
  }

  if not @is_blowing {
    self = Horn(hand)
    return false
  }

  strain = hand.strain(@harmonic)
  if strain.abs() > grip {
    self = Horn(hand)
    @blow()
    return true
  }

  pull = strain - @strain()
  @hand = hand
  @bend_by(pull)
  false
}

// A note that's started off center scoops to its rung.
pub fn Horn.blow(edit self) {
  spec bend_to_lips = (old @strain()) * (bend_per_rung / rung_gap)

  claim @is_blowing and @hand == old @hand and @harmonic == old @harmonic

  // A second source of breath leaves the note alone.
  claim if old @is_blowing { identical(self, old self) }

  // A new note starts between the lips and the rung, and is settled at once if they agree.
  claim if not old @is_blowing { min(0, bend_to_lips) <= @bend <= max(0, bend_to_lips) }
  claim if not old @is_blowing and @strain() == 0 { @is_settled() }

  if @is_blowing { return }
  @is_blowing = true
  @bend_by(@strain())
}

pub fn Horn.rest(edit self) {
  claim not @is_blowing and @hand == old @hand

  self = Horn(@hand)
}

fn Horn.bend_by(edit self, pull: Int) {
  proved require @is_blowing and pull.abs() <= 2 * grip

  if pull == 0 { return }
  @bend = (@bend + pull * (bend_per_rung / rung_gap / stiffness)).clamp(-widest_bend, widest_bend)
  @settles_in = settling_time
}

// Lets time pass, in which the tube draws the note back to its rung.
pub fn Horn.wait(edit self, milliseconds: Size) {
  // Every note settles if it's left alone, however the time is divided into frames.
  claim @settles_in == max(0, old @settles_in - milliseconds)
  claim if milliseconds >= 400 { @is_settled() }
  claim @harmonic == old @harmonic and @hand == old @hand and @is_blowing == old @is_blowing

  // On its way, it never drifts further off, or swings past the rung.
  claim min(0, old @bend) <= @bend <= max(0, old @bend)

  left = max(0, @settles_in - milliseconds)
  @bend = if left == 0 { 0 } else { @bend * left / @settles_in }
  @settles_in = left
}
