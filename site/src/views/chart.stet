// The chart of curved ladders, which is also the surface that the horn is played on.
import ../rules/horn { Hand, Horn }
import ../rules/layout { Point }
import ../rules/notes
import ../rules/score { Entry }
import ../rules/spots
import ../rules/tube { Harmonic }
import ../state/player
import ../state/sheet
import ./colors { hue }
import ./keys
import ./trail_marks { CrackLabel, TrailLines }

fn hand_of(event: PointerEvent) -> Hand {
  layout.hand_at(Point { x: 100.0 * event.x / event.width, y: 100.0 * event.y / event.height })
}

// Someone who comes back from a button or a slider expects Space to blow. But a mouse can drift
// here while they type, and one that arrives with its button down is in the middle of a drag.
fn arrive(event: PointerEvent) {
  if not keys.is_typing and event.pressure == 0.0 { keys.give_to_chart() }
}

fn press(event: PointerEvent) {
  keys.give_to_chart()
  if event.button == 0 { player.press_at(hand_of(event), event.id) }
}

pub view Chart() {
  <div
    id="chart"
    role="application"
    tabindex="0"
    aria-label="Trombone. Space blows, left and right move the slide, and up and down change the harmonic. With Shift, they nudge."
    class.blowing={player.trombone.is_blowing}
    on.keydown={keys.steer(event)}
    on.pointerenter={arrive(event)}
    on.pointerdown={press(event)}
    on.pointermove={player.point_at(hand_of(event), event.id)}
    on.pointerup={player.end_breath(:pointer(event.id))}
    on.pointercancel={player.end_breath(:pointer(event.id))}
    // A menu would swallow the release, and leave the note stuck on.
    on.contextmenu={if player.trombone.is_blowing { event.prevent_default() }}
  >
    <svg aria-hidden="true">
      <Positions/>
      // Curves stretch with the chart. Everything else is placed by percent, and keeps its shape.
      <svg viewBox="0 0 100 100" preserveAspectRatio="none">
        <Rungs current={player.trombone.harmonic}/>
        <Route entries={sheet.planned.entries}/>
      </svg>
      <Ladder trombone={player.trombone}/>
      <TrailLines strokes={player.recent.strokes}/>
      <Cursor trombone={player.trombone}/>
      for harmonic in 1..=tube.top_harmonic {
        <NotesOfRung harmonic={harmonic} entries={sheet.planned.entries}/>
      }
      <CrackLabel strokes={player.recent.strokes}/>
    </svg>
  </div>
}

// The fourth harmonic is in tune as it stands, so its notes show where the plain positions are.
view Positions() {
  for spot in spots.of_harmonic(4) key spot.position {
    x = layout.of_spot(spot).x
    <g class="position">
      <line
        x1="{x}%"
        x2="{x}%"
        y1="{layout.y(tube.rung(tube.top_harmonic, spot.slide()))}%"
        y2="94%"
      />
      <text x="{x}%" y="97%">"{spot.position}"</text>
    </g>
  }
}

view Rungs(current: Harmonic) {
  center = current * horn.rung_gap
  edges = layout.curve(center + horn.grip) + layout.curve(center - horn.grip).reversed()

  <polygon class="grip" style.--hue={hue(current)} points={layout.listed(edges)}/>
  for harmonic in 1..=tube.top_harmonic {
    <polyline
      class="rung"
      class.current={harmonic == current}
      style.--hue={hue(harmonic)}
      points={layout.listed(layout.curve(harmonic * horn.rung_gap))}
    />
  }
}

// The phrase's moves. A smear runs along its rung, and any other move hops straight across.
view Route(entries: [Entry]) {
  for i, entry in entries key i {
    from = entry.spot
    to = entries.get(i + 1)?.spot else continue
    if entry.join == :smear {
      along = layout.curve(from.harmonic * horn.rung_gap, from: from.slide(), to: to.slide())
      <polyline class="route-smear" style.--hue={hue(from.harmonic)} points={layout.listed(along)}/>
    } else {
      <polyline
        class="route-hop"
        points={layout.listed([layout.of_spot(from), layout.of_spot(to)])}
      />
    }
  }
}

view NotesOfRung(harmonic: Harmonic, entries: [Entry]) {
  <g class="notes" style.--hue={hue(harmonic)}>
    <text class="harmonic" x="2.8%" y="{layout.y(tube.rung(harmonic, 0))}%">"{harmonic}"</text>
    for spot in spots.of_harmonic(harmonic) key spot.position {
      at = layout.of_spot(spot)
      <g
        class="spot"
        class.planned={entries.any(entry => entry.spot == spot)}
        data-spot="{harmonic}/{spot.position}"
      >
        <circle cx="{at.x}%" cy="{at.y}%" r="13"/>
        <text x="{at.x}%" y="{at.y}%">{notes.name(spot.note())}</text>
      </g>
    }
  </g>
}

// The ladder that the slide sets right now.
view Ladder(trombone: Horn) {
  slide = trombone.hand.slide
  top = layout.y(tube.rung(tube.top_harmonic, slide)) - 4.0

  <svg class="ladder" x="{layout.x(slide)}%">
    for side in [-20, 20] { <line x1={side} x2={side} y1="{top}%" y2="93%"/> }
    for harmonic in 1..=tube.top_harmonic {
      y = layout.y(tube.rung(harmonic, slide))
      <line class="step" style.--hue={hue(harmonic)} x1="-20" x2="20" y1="{y}%" y2="{y}%"/>
    }
  </svg>
}

// The ring is the note, and the lips are tied to it by a line that stretches until it cracks.
view Cursor(trombone: Horn) {
  note = layout.point(trombone.hand.slide, trombone.pitch())
  lips = layout.point(trombone.hand.slide, trombone.hand.lips)

  <g style.--hue={hue(trombone.harmonic)}>
    <line class="tether" x1="{note.x}%" y1="{note.y}%" x2="{lips.x}%" y2="{lips.y}%"/>
    <circle class="ring" cx="{note.x}%" cy="{note.y}%" r="17"/>
    <circle class="lips" cx="{lips.x}%" cy="{lips.y}%" r="4"/>
  </g>
}
