// Two fingers, the Space key and the page's own playing all share the one horn.
import random
import test_tabs { BrowserTab, css, wait }
import ./helpers { QuietSpeaker, dot, is_blowing, note, open_page }
import ./sound/speaker { Speaker }

with test_tabs, Speaker = QuietSpeaker {}

table Place | harmonic: Int | position: Int | label: Str | millihertz: Int {
  low       | 2             | 4             | "G2"       | 97_999
  near      | 4             | 2             | "A3"       | 220_000
  far       | 4             | 7             | "E3"       | 164_814
  high      | 9             | 4             | "A4"       | 440_000
}

// A finger that's already down moves to the place.
type Step =
  | touch(finger: Int, Place)
  | lift(finger: Int)
  | toggle_space
  | play_or_stop
  | switch_loop
  | leave

// Who has the horn. A key or a finger that was down before a performance no longer counts.
data Model {
  place: Place = :near,
  fingers: List<Int> = [],
  has_space: Bool = false,
  is_performing: Bool = false,
}

data Session {
  tab: BrowserTab,
  model: Model = Model {},
  touching: Set<Int> = Set(),
  is_space_down: Bool = false,
}

fn Session.touch(edit self, finger: Int, place: Place) {
  (x, y) = dot(@tab, place.harmonic, place.position)
  if @touching.has(finger) {
    // It goes by way of the next pixel, since a finger that stays put sends no event.
    for offset in [1.0, 0.0] {
      @tab.finger_move(css("#chart"), x + offset, y, finger: finger)
    }

    if not @model.is_performing and (@model.fingers.last() else finger) == finger {
      @model.place = place
    }
  } else {
    @tab.finger_down(css("#chart"), x, y, finger: finger)
    @touching.add(finger)
    @model = Model { place, fingers: @model.fingers + [finger], has_space: @model.has_space }
  }
}

fn Session.act(edit self, step: Step) {
  match step {
    :touch(finger, place) => @touch(finger, place)
    :lift(finger) => if @touching.swap_remove(finger) {
      @tab.finger_up(finger: finger)
      @model.fingers.retain(other => other != finger)
    }
    :toggle_space => {
      @tab.focus(css("#chart"))
      @is_space_down = not @is_space_down
      if @is_space_down { @tab.key_down("space") } else { @tab.key_up("space") }
      @model.has_space = @is_space_down
      if @is_space_down { @model.is_performing = false }
    }
    :play_or_stop => {
      @tab.press_in(css(".transport button"), "enter")
      @model = Model { place: :low, is_performing: not @model.is_performing }
    }
    :switch_loop => {
      @tab.click("Loop")
      @model = Model { place: @model.place }
    }
    :leave => {
      @tab.hide()
      @tab.show()
      @model = Model { place: @model.place }
    }
  }
}

fn any_step(edit rng: random.Rng) -> Step {
  match rng.below(13) {
    0..=4 => :touch(1 + rng.below(2), Place.all[rng.below(4)])
    5..=7 => :lift(1 + rng.below(2))
    8..=9 => :toggle_space
    10 => :play_or_stop
    11 => :switch_loop
    else => :leave
  }
}

test "however the players overlap, the right one's note sounds, and none sticks on" {
  set_time_limit(4m)
  var rng = random.new(each(1, 2))
  var session = Session { tab: open_page("G2{"-".repeat(100)}", frame_rate: 10) }
  session.touch(1, :near)
  for _ in 0..40 {
    session.act(any_step(edit rng))
    wait(600ms)

    model = session.model
    has_breath = model.has_space or model.is_performing or not model.fingers.is_empty()
    expect (note(session.tab), is_blowing(session.tab)) == (model.place.label, has_breath)
    expect session.tab.is_visible("Stop") == model.is_performing

    tone = Speaker.play.calls.last()?.args.tone else panic("the page starts with a silence")
    expect (tone.breath > 0) == has_breath
    if has_breath {
      expect tone.harmonic == model.place.harmonic and tone.pitch % tone.harmonic == 0
      expect (tone.pitch - model.place.millihertz).abs() * 1000 < tone.pitch
    }
  }
}
