import test_tabs { BoundingBox, BrowserTab, css, open_blank_tab, wait }
import ./sound/speaker { Speaker }
import ./sound/synth { Tone }

pub data QuietSpeaker {}

pub QuietSpeaker is Speaker {
  fn prepare(self) {}
  fn wait_for_sound(self) -> Speaker.wait_for_sound { :ok }
  fn play(self, _tone: Tone) {}
}

// The window's size is in pixels.
pub data Device { width: Int, height: Int, has_touch: Bool = false }

pub const phone = Device { width: 390, height: 800, has_touch: true }

// Opens the address, types the phrase if there is one, and then switches Loop on if that's asked
// for. Every key and every frame takes time, so put a long phrase in the address, and ask for a low
// frame rate before a long wait.
pub fn open_page(
  phrase: Str? = none,
  is_looped: Bool = false,
  address: Str = "/",
  device: Device? = none,
  frame_rate: Int = 60,
) -> BrowserTab {
  tab = open_blank_tab()
  if device is some(it) {
    if it.has_touch { tab.add_touch_screen() }
    tab.resize(it.width, it.height)
  }

  tab.visit(address)
  tab.set_frame_rate(frame_rate)
  if phrase is some(typed) { tab.type("Phrase", typed) }
  if is_looped { tab.click("Loop") }
  tab
}

pub fn text(tab: BrowserTab, selector: Str) -> Text { tab.texts(css(selector)).join(" | ") }

pub fn positions(tab: BrowserTab) -> Text { tab.texts(css(".score .note b")).join(" ") }

pub fn is_blowing(tab: BrowserTab) -> Bool { text(tab, ".readout .state b") != "Silent" }

pub fn note(tab: BrowserTab) -> Text { text(tab, ".readout .name") }

// The note that's sounding, or "," for a stop in the breath.
pub fn sound(tab: BrowserTab) -> Text {
  if is_blowing(tab) { note(tab) } else { "," }
}

// Listens for this long, a step at a time, and gives each sound in turn.
pub fn heard(tab: BrowserTab, time: Duration, step: Duration = 50ms) -> Text {
  var sounds = List<Text>()
  for _ in 0..time.ms() / step.ms() {
    wait(step)
    now = sound(tab)
    if sounds.last() != now { sounds.push(now) }
  }

  sounds.join(" ")
}

pub fn play_for(tab: BrowserTab, time: Duration) {
  tab.click("Play")
  wait(time)
}

pub fn is_in_window(box: BoundingBox, width: Int, height: Int) -> Bool {
  box.x >= 0.0
    and box.y >= 0.0
    and box.x + box.width <= F64(width)
    and box.y + box.height <= F64(height)
}

// The middle of something that's drawn on the chart, in pixels from the chart's corner.
pub fn middle(tab: BrowserTab, selector: Str) -> (F64, F64) {
  frame = tab.bounding_box(css("#chart"))
  box = tab.bounding_box(css(selector))
  (box.x + box.width / 2.0 - frame.x, box.y + box.height / 2.0 - frame.y)
}

pub fn dot(tab: BrowserTab, harmonic: Int, position: Int) -> (F64, F64) {
  middle(tab, "[data-spot='{harmonic}/{position}'] circle")
}

pub fn is_near(a: (F64, F64), b: (F64, F64)) -> Bool { (a.0 - b.0).hypot(a.1 - b.1) < 1.5 }

pub fn point_at_dot(tab: BrowserTab, harmonic: Int, position: Int, above: F64 = 0.0) {
  (x, y) = dot(tab, harmonic, position)
  tab.point_at(css("#chart"), x, y - above)
}

// Every way to stop what the page is playing. Two of them blow a note of the player's own.
pub table Interruption | is_a_breath: Bool {
  stop_button          | false
  typing               | false
  example              | false
  loop_switch          | false
  arrow_key            | false
  leaving              | false
  back                 | false
  clearing             | false
  space                | true
  chart_press          | true
}

pub fn interrupt(tab: BrowserTab, way: Interruption) {
  match way {
    :stop_button => tab.click("Stop")
    :typing => tab.type("Phrase", "A3")
    :example => tab.click("Taps")
    :loop_switch => tab.click("Loop")
    :arrow_key => tab.press_in(css("#chart"), "up")
    :leaving => {
      tab.hide()
      tab.show()
    }
    :back => tab.back()
    :clearing => tab.type("Phrase", "")
    :space => tab.press_in(css("#chart"), "space")
    :chart_press => {
      point_at_dot(tab, 6, 1)
      tab.pointer_down()
      tab.pointer_up()
    }
  }
}

pub type Means = touch | mouse | keyboard

// The keyboard gets there by Tab alone.
pub fn press(tab: BrowserTab, target: Str, means: Means, key: Str = "enter") {
  match means {
    :touch => tab.tap(target)
    :mouse => tab.click(target)
    :keyboard => {
      for _ in 0..12 {
        if not tab.is_focused(target) { tab.press("tab") }
      }

      expect tab.is_focused(target)
      tab.press(key)
    }
  }
}
