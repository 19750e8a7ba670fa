import test_tabs { BrowserTab, css, wait }
import ./helpers { Device, QuietSpeaker, is_blowing, is_in_window, open_page, play_for }
import ./sound/speaker { Speaker }

with test_tabs, Speaker = QuietSpeaker {}

const sounding = ".score li[aria-current=true]"
const upright = Device { width: 390, height: 800 }
const sideways = Device { width: 844, height: 390 }
const laptop = Device { width: 1280, height: 800 }

data Screen { tab: BrowserTab, device: Device }

// Gives a screen that's sounding the first of 48 notes.
fn playing(device: Device, is_looped: Bool = false) -> Screen {
  phrase = if is_looped { "Bb2,C3,D3,".repeat(16) } else { "C3,D3,E3,F3,G3,A3,".repeat(8) }
  tab = open_page(
    is_looped: is_looped,
    address: "/#phrase={phrase}",
    device: device,
    frame_rate: 10,
  )
  play_for(tab, 400ms)
  Screen { tab, device }
}

fn Screen.shows(self, selector: Str) -> Bool {
  is_in_window(@tab.bounding_box(css(selector)), @device.width, @device.height)
}

fn Screen.shows_note_and_stop(self) -> Bool {
  @shows(sounding)
    and @shows(".transport button")
    and not @tab.bounding_box(css(sounding)).overlaps(@tab.bounding_box(css(".transport")))
}

fn Screen.top_of_score(self) -> F64 { @tab.bounding_box(css(".score")).y }

test "each note is in the window while it sounds, and so is Stop" {
  set_time_limit(120s)
  screen = playing(each(laptop, upright, sideways))
  for entry in 0..48 {
    expect screen.tab.attribute(css("#entry-{entry}"), "aria-current") == "true"
    expect screen.shows_note_and_stop() and screen.tab.is_visible("Stop")
    wait(400ms)
  }

  // Play is still at hand, and goes back to the first note.
  expect screen.shows(".transport button")
  play_for(screen.tab, 400ms)
  expect screen.shows("#entry-0") and screen.shows_note_and_stop()
}

test "a player who scrolls up to the chart stays there, until they next press Play" {
  set_time_limit(120s)
  screen = playing(upright)
  wait(8s)
  screen.tab.scroll_by(css(sounding), 0.0, -3000.0)
  for _ in 0..30 {
    wait(400ms)
    expect screen.shows("#chart")
  }

  expect not is_blowing(screen.tab)
  play_for(screen.tab, 16s)
  expect screen.shows_note_and_stop()
}

type Scroller = wheel | finger | arrow_key

test "a small scroll by the wheel, a finger or a key is left alone too" {
  set_time_limit(120s)
  screen = playing(upright)
  wait(12s)
  followed = screen.top_of_score()
  match each(Scroller.all) {
    :wheel => screen.tab.scroll_by(css(sounding), 0.0, -30.0)
    :finger => {
      screen.tab.finger_down(css(sounding), 10.0, 10.0)
      screen.tab.finger_move(css(sounding), 10.0, 70.0)
      screen.tab.finger_up()
    }
    :arrow_key => screen.tab.press("up")
  }

  wait(6s)
  expect screen.top_of_score() > followed and not screen.shows(sounding)
}

test "turning the phone doesn't count as scrolling by hand" {
  set_time_limit(120s)
  tab = playing(upright).tab
  wait(8s)
  tab.resize(sideways.width, sideways.height)
  turned = Screen { tab, device: sideways }
  for _ in 0..4 {
    wait(2s)
    expect turned.shows_note_and_stop()
  }
}

test "a note or a mark that's pressed doesn't scroll the page, even during a phrase" {
  screen = playing(laptop)
  before = screen.top_of_score()
  expect screen.shows("#entry-19") and not screen.shows("#entry-20")
  screen.tab.click(css("#entry-19 {each(".note", ".join")}"))
  wait(2s)
  expect screen.top_of_score() == before
}

test "Play, Loop and Speed fit a phone side by side" {
  set_time_limit(120s)
  tab = playing(upright, is_looped: true).tab
  for width in [390, 320] {
    tab.resize(width, 800)
    boxes = tab.bounding_boxes(css(".transport button, .transport input"))
    expect boxes.size == 3 and not tab.overflows_horizontally(css("html"))
    for i, box in boxes {
      expect is_in_window(box, width, 800) and not boxes[..i].any(other => other.overlaps(box))
    }
  }
}

test "each new lap is followed back to the first row, until the player scrolls by hand" {
  set_time_limit(4m)
  screen = playing(upright, is_looped: true)
  for _ in 0..2 {
    wait(47 * 400ms)
    expect screen.tab.attribute(css("#entry-47"), "aria-current") == "true"
    expect screen.shows_note_and_stop() and not screen.shows("#entry-0")
    wait(400ms)
    expect screen.tab.attribute(css("#entry-0"), "aria-current") == "true"
    expect screen.shows_note_and_stop() and screen.tab.is_visible("Stop")
  }

  screen.tab.scroll_by(css(sounding), 0.0, 150.0)
  wait(400ms)
  left = screen.top_of_score()
  expect not screen.shows("#entry-0")
  for _ in 0..8 {
    wait(12 * 400ms)
    expect screen.top_of_score() == left and screen.tab.is_visible("Stop")
  }
}
