// What the score offers when a note or a mark is pressed.
import widgets/menus
import ../rules/refusals
import ../rules/score { Entry }
import ../rules/spots { Position }
import ../state/sheet

fn pin(at: Int, position: Position?) {
  menus.close_popover()
  sheet.pin(at, position)
}

fn toggle_smear(at: Int) {
  menus.close_popover()
  sheet.toggle_smear(at)
}

pub view PinChoices(at: Int, entry: Entry) {
  <Choices refusal={refusals.of_pin(entry)}>
    <small>"Position"</small>
    for spot in spots.of_note(entry.written.note) key spot.position {
      <button aria-pressed={entry.written.pin == spot.position} on.click={pin(at, spot.position)}>
        "{spot.position}"
      </button>
    }
    <button aria-pressed={entry.written.pin is none} on.click={pin(at, none)}>"any"</button>
  </Choices>
}

pub view SmearChoice(at: Int, from: Entry, to: Entry) {
  <Choices refusal={refusals.of_smear(from, to)}>
    <button on.click={toggle_smear(at)}>
      if from.written.asks_smear { "Drop this smear" } else { "Ask for this smear" }
    </button>
  </Choices>
}

// The focus starts ahead of the buttons, so a second Enter can't change the phrase by accident.
// Space would scroll the page from there.
view Choices(refusal: Text?, children: view()) {
  <div
    class="start"
    tabindex="-1"
    autofocus
    on.keydown.space={if event.target_is_self { event.prevent_default() }}
  >
    if refusal is some(why) { <p>{why}</p> }
    <div class="choices">children()</div>
  </div>
}
