// The page's own playing, while its sound is late.
import test_tabs { BrowserTab, css, wait }
import ./helpers { Interruption, interrupt, is_blowing, is_in_window, note, open_page, phone, text }
import ./sound/speaker { Speaker }
import ./sound/synth { Tone }

const loading = "The sound is loading…"
const phrase = "Bb2 D3 F3 Bb3"

data LateSpeaker { is_ready: Bool = false }

LateSpeaker is Speaker {
  fn prepare(self) {}

  // From a fake, :timed_out means that there's no answer yet.
  fn wait_for_sound(self) -> Speaker.wait_for_sound {
    if @is_ready { :ok } else { :timed_out }
  }

  fn play(self, _tone: Tone) {}
}

type Start = play | lap | one_note | one_mark

fn begin(tab: BrowserTab, start: Start) {
  tab.click(match start {
    :play | :lap => "Play"
    :one_note => css("#entry-2 .note")
    :one_mark => css("#entry-0 .join")
  })
}

fn tones_sounded() -> Int { Speaker.play.calls.count(call => call.args.tone.breath > 0) }

fn lit_note(tab: BrowserTab) -> Text { text(tab, "[aria-current=true] .note small") }

// The speaker's pitch and the score's lit note, at each frame from the first sound on.
fn frames(tab: BrowserTab) -> List<(Int?, Text)> {
  for _ in 0..10 {
    if not is_blowing(tab) { wait(100ms) }
  }

  expect is_blowing(tab)
  var seen = List<(Int?, Text)>()
  for _ in 0..20 {
    seen.push((Speaker.play.calls.last()?.args.tone.pitch, lit_note(tab)))
    wait(100ms)
  }

  seen
}

test "however late the sound is, what's played is frame for frame the same as a second time"
    with test_tabs, Speaker = LateSpeaker {} {
  set_time_limit(120s)
  start = each(Start.all)
  tab = open_page(phrase, is_looped: start == :lap, frame_rate: 10)
  begin(tab, start)
  wait(10s)
  expect tab.is_visible(loading) and tab.is_visible("Stop")
  expect tones_sounded() == 0 and lit_note(tab) == ""
  Speaker.is_ready = true
  first = frames(tab)
  expect not tab.is_visible(loading)

  if start == :lap { tab.click("Stop") }
  wait(1s)
  begin(tab, start)
  expect frames(tab) == first
}

test "whatever stops a phrase cancels one that's waiting" with test_tabs, Speaker = LateSpeaker {} {
  set_time_limit(120s)
  way = each(Interruption.all)

  // Every pair would take too long, so the ways to start take turns.
  start = Start.all[Int(way) % Start.all.size]
  tab = open_page(phrase, is_looped: start == :lap, frame_rate: 10)
  begin(tab, start)
  wait(1s)
  expect tab.is_visible(loading) and tones_sounded() == 0
  interrupt(tab, way)
  expect tab.is_visible("Play") and not tab.is_visible(loading)
  by_the_player = if way.is_a_breath { tones_sounded() } else { 0 }
  Speaker.is_ready = true
  wait(5s)
  expect tones_sounded() == by_the_player and tab.is_visible("Play")
}

test "a breath takes the horn from a phrase that's waiting"
    with test_tabs, Speaker = LateSpeaker {} {
  tab = open_page(phrase, frame_rate: 10)
  tab.click("Play")
  tab.focus(css("#chart"))
  tab.key_down("space")
  Speaker.is_ready = true
  wait(500ms)
  expect is_blowing(tab) and note(tab) == "B♭3" and tab.is_visible("Play")
}

test "a phone sees that the sound is loading, with Stop at either edge of the window"
    with test_tabs, Speaker = LateSpeaker {} {
  set_time_limit(120s)
  tab = open_page("C3 ".repeat(60), device: phone, frame_rate: 10)
  tab.tap("Play")
  for distance in [-220.0, 1100.0] {
    tab.scroll_by("Stop", 0.0, distance)
    wait(500ms)
    (notice, stop) = (tab.bounding_box(css(".waiting p")), tab.bounding_box("Stop"))
    expect is_in_window(stop, 390, 800) and (stop.y > 740.0 or stop.y < 10.0)
    expect is_in_window(notice, 390, 800) and not notice.overlaps(stop)
  }
}
