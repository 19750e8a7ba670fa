// The fading marks that a note leaves on the chart.
import ../rules/trail { Stroke }
import ./colors { hue }

pub view TrailLines(strokes: [Stroke]) {
  for stroke in strokes {
    <line
      class="trail"
      class.crack={stroke.is_crack}
      style.--hue={hue(stroke.harmonic)}
      stroke-width={9.0 * stroke.freshness()}
      x1="{stroke.from.x}%"
      y1="{stroke.from.y}%"
      x2="{stroke.to.x}%"
      y2="{stroke.to.y}%"
    />
  }
}

// Only the latest crack is labeled, since a quick rip makes several.
pub view CrackLabel(strokes: [Stroke]) {
  crack = strokes.last_where(stroke => stroke.is_crack) else return

  <text
    class="crack-label"
    key={crack.id}
    opacity={min(1.0, 2.0 * crack.freshness())}
    x="{crack.to.x}%"
    y="{(crack.from.y + crack.to.y) / 2.0}%"
    dx={if crack.to.x > 50.0 { -54 } else { 54 }}
  >
    "crack!"
  </text>
}
