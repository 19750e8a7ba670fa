// One note's share of a bass staff.
import ../rules/notation { height }
import ../rules/phrase { Written }
import ../rules/score { Entry }
import ../rules/spellings { Accidental }
import ./colors { hue }

const middle_line = 22
const pixels_per_step = 3.5
const head_x = 20.0

fn y(at: Int) -> F64 { F64(middle_line - at) * pixels_per_step }

// How many pixels the notes need on each side of the middle line.
pub data Headroom { above: F64, below: F64 }

pub fn headroom(entries: [Entry]) -> Headroom {
  ys = entries.map(entry => y(height(entry.written)))
  Headroom {
    above: max(26.0, 12.0 - (ys.min() else 0.0)),
    below: max(26.0, 8.0 + (ys.max() else 0.0)),
  }
}

pub view Staff(entry: Entry, sign: Accidental?, next: Written?, room: Headroom, has_clef: Bool) {
  <svg class="staff" height={room.above + room.below} aria-hidden="true">
    <g transform="translate(0 {room.above})">
      for line in -2..=2 {
        <line
          class="rule"
          x1={if has_clef { -28 } else { 0 }}
          x2="101%"
          y1={7 * line}
          y2={7 * line}
        />
      }
      if has_clef { <Clef/> }
      if entry.smear == :granted and next is some(target) { <SmearLine from={entry} to={target}/> }
      <NoteSymbol written={entry.written} sign={sign}/>
    </g>
  </svg>
}

view Clef() {
  <path class="clef" d="M -23 -7 c -1 -9 13 -9 13 1 c 0 7 -6 12 -14 16"/>
  <circle cx="-21.5" cy="-7" r="2.6"/>
  <circle cx="-5.5" cy="-10.5" r="1.3"/>
  <circle cx="-5.5" cy="-3.5" r="1.3"/>
}

view SmearLine(from: Entry, to: Written) {
  <line
    class="smear-line"
    style.--hue={hue(from.spot.harmonic)}
    x1={head_x + 12.0}
    y1={y(height(from.written))}
    x2="100%"
    y2={y(height(to))}
  />
}

view NoteSymbol(written: Written, sign: Accidental?) {
  at = height(written)

  for ledger in min(at, middle_line)..=max(at, middle_line) {
    if ledger % 2 == 0 and (ledger - middle_line).abs() > 4 {
      <line class="ledger" x1={head_x - 8.0} x2={head_x + 8.0} y1={y(ledger)} y2={y(ledger)}/>
    }
  }
  <g class="symbol" transform="translate({head_x} {y(at)})">
    <text x="-11" y="3.5">{sign?.on_staff else ""}</text>
    <ellipse class.hollow={written.beats > 1} rx="4.4" ry="2.9" transform="rotate(-20)"/>
    if written.beats < 4 {
      <path class="stem" d={if at < middle_line { "M 4.3 -1 v -22" } else { "M -4.3 1 v 22" }}/>
    }
    if written.beats == 3 { <circle cx="9" cy="-2" r="1.4"/> }
  </g>
}
