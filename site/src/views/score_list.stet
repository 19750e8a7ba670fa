// The score: each note on a staff, above its slide position and the mark that leads to the next.
import icons { Icon }
import ../rules/notation
import ../rules/performance
import ../rules/phrase { Written }
import ../rules/score { Entry }
import ../rules/smears { Join }
import ../state/player
import ./colors { hue }
import ./staff { Staff }

const notes_in_a_row = 5

pub view ScoreList(entries: [Entry]) {
  room = staff.headroom(entries)
  signs = notation.signs(entries.map(entry => entry.written))

  <ol class="score" aria-label="Suggested positions" style.--columns={notes_in_a_row}>
    for i, entry in entries key i {
      next = entries.get(i + 1)?.written
      <li
        id="entry-{i}"
        aria-current={player.current_entry == i}
        style.--hue={hue(entry.spot.harmonic)}
      >
        <Staff
          entry={entry}
          sign={signs[i]}
          next={next}
          room={room}
          has_clef={i % notes_in_a_row == 0}
        />
        <div class="marks">
          <PositionMark entry={entry} on.click={player.perform(performance.of_note(entries, i))}/>
          if entry.join is some(join) and next is some(target) {
            <JoinMark
              join={join}
              description={describe(join, entry, target)}
              on.click={player.perform(performance.of_join(entries, i))}
            />
          } else if entry.written.rests > 0 {
            <span class="rest">"rest"</span>
          }
        </div>
      </li>
    }
  </ol>
  <Legend/>
}

view PositionMark(entry: Entry, ...button) {
  name = entry.written.spelling.name()
  description = "{name} in position {entry.spot.position}, on harmonic {entry.spot.harmonic}"

  <button class="plain note" aria-label={description} data-tip={description} ...>
    <b>"{entry.spot.position}"</b>
    <small>{name}</small>
  </button>
}

fn describe(join: Join, from: Entry, to: Written) -> Text {
  move = "{from.written.spelling.name()} to {to.spelling.name()}"
  match join {
    :repeat => "{move} is the same note again"
    :smear => "{move} smears along harmonic {from.spot.harmonic}"
    :elsewhere(other) =>
      "{move} cracks here, but smears from position {other.from.position} to {other.to.position}"
    :crack => "{move} always cracks, since no harmonic reaches both"
  }
}

view JoinMark(join: Join, description: Str, ...button) {
  <button class="plain join" aria-label={description} data-tip={description} ...>
    match join {
      :repeat => <span class="repeat"><Icon name={icons.equal}/></span>
      :smear => <SmearSign/>
      :elsewhere(_) => <ElsewhereSign/>
      :crack => <CrackSign/>
    }
  </button>
}

view Wave() {
  <svg viewBox="0 0 24 12" aria-hidden="true"><path d="M 2 8 q 5 -9 10 -2 t 10 -2"/></svg>
}

view SmearSign() { <span class="smear"><Wave/></span> }

view ElsewhereSign() { <span class="elsewhere"><Wave/></span> }

view CrackSign() { <span class="crack"><Icon name={icons.zap}/></span> }

view Legend() {
  <ul class="legend" aria-label="What the marks mean">
    <li><SmearSign/>"true smear"</li>
    <li><ElsewhereSign/>"only in other positions"</li>
    <li><CrackSign/>"cracks"</li>
  </ul>
  <p class="hint">
    "A number is a slide position, in its harmonic's color. Press one to hear its note, or press a mark to hear that move tried in one breath."
  </p>
}
