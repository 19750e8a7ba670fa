// Where things are on the chart, in percent of its width and height. Pitch runs up it in hertz and
// not in semitones, which spaces the rungs of every ladder evenly.
import ./horn { Hand }
import ./spots { Spot }
import ./tube { Slide }

const left = 9.0
const right = 95.0
const top = 1.0
const bottom = 94.0

pub data Point { x: F64, y: F64 }

pub fn x(slide: Slide) -> F64 { left + (right - left) * F64(slide) / F64(tube.reach) }

pub fn y(pitch: Int) -> F64 {
  bottom - (bottom - top) * F64(pitch - horn.loosest) / F64(horn.tightest - horn.loosest)
}

pub fn point(slide: Slide, pitch: Int) -> Point {
  Point { x: x(slide).round_to(2), y: y(pitch).round_to(2) }
}

pub fn of_spot(spot: Spot) -> Point { point(spot.slide(), tube.rung(spot.harmonic, spot.slide())) }

// A pointer that's dragged off the chart holds the slide or the lips at their limit.
pub fn hand_at(at: Point) -> Hand {
  slide = (at.x - left) / (right - left) * F64(tube.reach)
  lips = F64(horn.loosest) + (bottom - at.y) / (bottom - top) * F64(horn.tightest - horn.loosest)
  Hand {
    slide: slide.round().to_int_clamped(0, tube.reach),
    lips: lips.round().to_int_clamped(horn.loosest, horn.tightest),
  }
}

// The line that one height on the ladder follows as the slide moves. The height is in thousandths
// of a rung.
pub fn curve(height: Int, from: Slide = 0, to: Slide = tube.reach) -> List<Point> {
  pieces = 16
  List.filled_by(pieces + 1, i => {
    slide = Slide(from + (to - from) * i / pieces)
    point(slide, tube.fundamental(slide) * height / horn.rung_gap)
  })
}

// Writes points as a <polyline> takes them.
pub fn listed(points: [Point]) -> Text { points.map(it => "{it.x},{it.y}").join(" ") }
