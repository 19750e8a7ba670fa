// The path that the sounding note has just taken across the chart.
import ./horn { Horn }
import ./layout { Point }
import ./tube { Harmonic }

// In milliseconds.
const lifetime = 1800

pub data Stroke {
  key id: Int,
  from: Point,
  to: Point,
  harmonic: Harmonic,
  is_crack: Bool,
  age: Int = 0,
}

// This runs down from 1 to 0 over a stroke's life.
pub fn Stroke.freshness(self) -> F64 { (1.0 - F64(@age) / F64(lifetime)).round_to(2) }

pub type Trail { pub readonly strokes: List<Stroke> = [], pen: Point? = none, next_id: Int = 0 }

pub fn Trail.new() -> Trail { Trail {} }

pub fn Trail.follow(edit self, trombone: Horn, is_crack: Bool = false) {
  if not trombone.is_blowing {
    @pen = none
    return
  }

  to = layout.point(trombone.hand.slide, trombone.pitch())
  if @pen is some(from) and from != to {
    @strokes.push(Stroke { id: @next_id, from, to, harmonic: trombone.harmonic, is_crack })
    @next_id += 1
  }

  @pen = to
}

pub fn Trail.wait(edit self, milliseconds: Int) {
  for edit stroke in @strokes { stroke.age += milliseconds }
  @strokes.retain(stroke => stroke.age < lifetime)
}
