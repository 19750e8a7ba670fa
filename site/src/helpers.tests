import test_tabs { BoundingBox, BrowserTab, css, open_blank_tab }
import ./sound/speaker { Speaker }
import ./sound/synth { Tone }

pub data QuietSpeaker {}

pub QuietSpeaker is Speaker {
  fn prepare(self) {}
  fn wait_for_sound(self) -> Speaker.wait_for_sound { :ok }
  fn play(self, _tone: Tone) {}
}

pub fn text(tab: BrowserTab, selector: Str) -> Text { tab.texts(css(selector)).join(" | ") }

pub fn positions(tab: BrowserTab) -> Text { tab.texts(css(".score .note b")).join(" ") }

pub fn is_blowing(tab: BrowserTab) -> Bool { text(tab, ".readout .state b") != "Silent" }

pub fn note(tab: BrowserTab) -> Text { text(tab, ".readout .name") }

pub fn is_in_window(box: BoundingBox, width: Int, height: Int) -> Bool {
  box.x >= 0.0
    and box.y >= 0.0
    and box.x + box.width <= F64(width)
    and box.y + box.height <= F64(height)
}

// The middle of something that's drawn on the chart, in pixels from the chart's corner.
pub fn middle(tab: BrowserTab, selector: Str) -> (F64, F64) {
  frame = tab.bounding_box(css("#chart"))
  box = tab.bounding_box(css(selector))
  (box.x + box.width / 2.0 - frame.x, box.y + box.height / 2.0 - frame.y)
}

pub fn dot(tab: BrowserTab, harmonic: Int, position: Int) -> (F64, F64) {
  middle(tab, "[data-spot='{harmonic}/{position}'] circle")
}

pub fn is_near(a: (F64, F64), b: (F64, F64)) -> Bool { (a.0 - b.0).hypot(a.1 - b.1) < 1.5 }

pub fn point_at_dot(tab: BrowserTab, harmonic: Int, position: Int, above: F64 = 0.0) {
  (x, y) = dot(tab, harmonic, position)
  tab.point_at(css("#chart"), x, y - above)
}

pub type Means = touch | mouse | keyboard

pub fn phone_with(phrase: Str) -> BrowserTab {
  tab = open_blank_tab()
  tab.add_touch_screen()
  tab.resize(390, 800)
  tab.visit("/")
  tab.set_frame_rate(10)
  tab.type("Phrase", phrase)
  tab
}

// The keyboard gets there by Tab alone.
pub fn press(tab: BrowserTab, target: Str, means: Means, key: Str = "enter") {
  match means {
    :touch => tab.tap(target)
    :mouse => tab.click(target)
    :keyboard => {
      for _ in 0..12 {
        if not tab.is_focused(target) { tab.press("tab") }
      }

      expect tab.is_focused(target)
      tab.press(key)
    }
  }
}
