// The score: each note on a staff, above its slide position and the mark that leads to the next.
import icons { Icon }
import widgets/menus
import ../rules/notation
import ../rules/performance
import ../rules/refusals
import ../rules/score { Entry }
import ../rules/smears { Join }
import ../state/player
import ../state/sheet
import ./choices { PinChoices, SmearChoice }
import ./colors { hue }
import ./staff { Staff }

const notes_in_a_row = 5

pub view ScoreList(entries: [Entry], opens_with_smear: Bool) {
  room = staff.headroom(entries)
  signs = notation.signs(entries.map(entry => entry.written))

  <ol class="score" aria-label="Suggested positions" style.--columns={notes_in_a_row}>
    for i, entry in entries key i {
      next = entries.get(i + 1)
      <li
        id="entry-{i}"
        aria-current={player.current_entry == i}
        style.--hue={hue(entry.spot.harmonic)}
      >
        <Staff
          entry={entry}
          sign={signs[i]}
          next={next?.written}
          room={room}
          has_clef={i % notes_in_a_row == 0}
        />
        <div class="marks">
          if i == 0 and opens_with_smear {
            <span class="opening"><StraySmear why={refusals.of_opening_smear(entries)}/></span>
          }
          <PositionMark at={i} entry={entry}/>
          if entry.join is some(join) and next is some(target) {
            <JoinMark at={i} join={join} from={entry} to={target}/>
          } else {
            <div class="gap">
              if entry.written.rests > 0 { <span class="rest">"rest"</span> }
              if refusals.of_smear(entry, next) is some(why) { <StraySmear why={why}/> }
            </div>
          }
        </div>
      </li>
    }
  </ol>
  <Legend/>
}

fn describe_note(entry: Entry) -> Text {
  name = entry.written.spelling.name()
  place = "{name} in position {entry.spot.position}, on harmonic {entry.spot.harmonic}"
  if refusals.of_pin(entry) is some(why) { return "{place}. {why}" }
  if entry.is_pinned() { "{place}. It's pinned there." } else { place }
}

view PositionMark(at: Int, entry: Entry) {
  name = entry.written.spelling.name()
  description = describe_note(entry)

  <menus.Popover
    popup_label="Position of {name}"
    popup_class="offer"
    class="plain note"
    aria-label={description}
    data-tip={description}
    on.click={player.perform(performance.of_note(sheet.planned.entries, at))}
  >
    view label() {
      <b>"{entry.spot.position}"</b>
      <small>{name}</small>
      if entry.is_pinned() { <PinnedSign/> } else if entry.has_refused_pin() { <RefusedSign/> }
    }
    <PinChoices at={at} entry={entry}/>
  </menus.Popover>
}

fn describe_move(join: Join, from: Entry, to: Entry) -> Text {
  move = "{from.written.spelling.name()} to {to.written.spelling.name()}"
  match join {
    :repeat if from.spot == to.spot => "{move} is the same note again"
    :repeat => "{move} is the same note again, but cracks on the way to position {to.spot.position}"
    :smear => "{move} smears along harmonic {from.spot.harmonic}"
    :elsewhere(other) =>
      "{move} cracks here, but smears from position {other.from.position} to {other.to.position}"
    :crack => "{move} always cracks, since no harmonic reaches both"
  }
}

fn describe_mark(join: Join, from: Entry, to: Entry) -> Text {
  move = describe_move(join, from, to)
  if refusals.of_smear(from, to) is some(why) { return "{move}. {why}" }
  if from.smear == :granted { "{move}. The smear is granted." } else { move }
}

view JoinMark(at: Int, join: Join, from: Entry, to: Entry) {
  description = describe_mark(join, from, to)

  <menus.Popover
    popup_label="Smear from {from.written.spelling.name()} to {to.written.spelling.name()}"
    popup_class="offer"
    class="plain join"
    aria-label={description}
    data-tip={description}
    on.click={player.perform(performance.of_join(sheet.planned.entries, at))}
  >
    view label() {
      match join {
        :repeat => <span class="repeat"><Icon name={icons.equal}/></span>
        :smear => <SmearSign/>
        :elsewhere(_) => <ElsewhereSign/>
        :crack => <CrackSign/>
      }
      if from.smear == :granted { <GrantedSign/> } else if from.smear != :unasked { <RefusedSign/> }
    }
    <SmearChoice at={at} from={from} to={to}/>
  </menus.Popover>
}

// A smear that doesn't join two notes has no mark to go under.
view StraySmear(why: Str) {
  <span class="stray" role="img" tabindex="0" aria-label={why} data-tip={why}><RefusedSign/></span>
}

view Wave() {
  <svg viewBox="0 0 24 12" aria-hidden="true"><path d="M 2 8 q 5 -9 10 -2 t 10 -2"/></svg>
}

view SmearSign() { <span class="smear"><Wave/></span> }

view ElsewhereSign() { <span class="elsewhere"><Wave/></span> }

view CrackSign() { <span class="crack"><Icon name={icons.zap}/></span> }

view PinnedSign() {
  <span class="request pinned"><Icon name={icons.pin}/></span>
}

view GrantedSign() {
  <span class="request granted"><Icon name={icons.check}/></span>
}

view RefusedSign() {
  <span class="request refused"><Icon name={icons.x}/></span>
}

view Legend() {
  <ul class="legend" aria-label="What the marks mean">
    <li><SmearSign/>"true smear"</li>
    <li><ElsewhereSign/>"only in other positions"</li>
    <li><CrackSign/>"cracks"</li>
    <li><PinnedSign/>"pinned"</li>
    <li><GrantedSign/>"smear granted"</li>
    <li><RefusedSign/>"request refused"</li>
  </ul>
  <p class="hint">
    "A number is a slide position, in its harmonic's color. Press one to hear its note or pin it. Press a mark to hear that move tried in one breath, or to ask for the smear."
  </p>
}
