// Whether the slide alone can carry one note into the next.
import ./notes { Note }
import ./spots { Spot }

// Both ends are spots, so both are within the slide's reach.
pub data Smear { from: Spot, to: Spot } where from.harmonic == to.harmonic

pub type Join =
  | repeat
  | smear
  // The two spots are on different rungs, but their notes share a rung at other positions.
  | elsewhere(Smear)
  | crack

pub spec fn share_a_harmonic(from: Note, to: Note) -> Bool {
  any start: Spot {
    any end: Spot {
      start.note() == from and end.note() == to and start.harmonic == end.harmonic
    }
  }
}

// The smear between two notes that's nearest to the closed end of the slide.
pub fn find(from: Note, to: Note) -> Smear? {
  claim (result is not none) == share_a_harmonic(from, to)

  ends = spots.of_note(to)
  start = try spots.of_note(from).first_where(it => ends.any(end => end.harmonic == it.harmonic))
  Smear { from: start, to: try ends.first_where(end => end.harmonic == start.harmonic) }
}

pub fn join(from: Spot, to: Spot) -> Join {
  claim (result is :repeat) == (from.note() == to.note())
  claim (result is :smear) == (from.harmonic == to.harmonic and from.position != to.position)
  claim if result is :elsewhere(other) {
    other.from.note() == from.note()
      and other.to.note() == to.note()
      and other.from.harmonic == other.to.harmonic
  }

  // Nobody is told that a smear can't be done, when it can.
  claim if result is :crack {
    every start: Spot {
      every end: Spot {
        if start.note() == from.note() and end.note() == to.note() {
          start.harmonic != end.harmonic
        }
      }
    }
  }

  if from.note() == to.note() { return :repeat }
  if from.harmonic == to.harmonic { return :smear }
  if find(from.note(), to.note()) is some(smear) { :elsewhere(smear) } else { :crack }
}
