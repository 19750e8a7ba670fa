import test_tabs { becomes_true, css, open_tab, wait }
import ./helpers {
  Interruption, QuietSpeaker, interrupt, is_blowing, note, open_page, play_for, point_at_dot, text,
}
import ./sound/speaker { Speaker }

with test_tabs, Speaker = QuietSpeaker {}

test "Play sounds each note at its suggested spot, lights it in the score, and ends" {
  tab = open_page("C3 F3 - G3")
  play_for(tab, 250ms)
  expect is_blowing(tab) and note(tab) == "C3"
  wait(500ms)
  expect text(tab, ".readout .sum") == "4 × 43.6 = 174.6 Hz"
  expect text(tab, "[aria-current=true] small") == "F3"
  wait(750ms)
  expect note(tab) == "G3" and text(tab, "[aria-current=true] small") == "G3"
  expect tab.count(css(".crack-label")) == 0
  wait(400ms)
  expect not is_blowing(tab) and tab.is_visible("Play") and text(tab, "[aria-current=true]") == ""
}

test "the speed can be changed in the middle of a phrase" {
  tab = open_page("C3 - F3")
  play_for(tab, 250ms)
  tab.type("Speed", "25")
  wait(2s)
  expect is_blowing(tab) and note(tab) == "C3"
  wait(1200ms)
  expect note(tab) == "F3"
}

test "each way to stop a phrase ends a performance" {
  set_time_limit(120s)
  tab = open_page("C3 - - - - - - -")
  play_for(tab, 250ms)
  expect is_blowing(tab)
  interrupt(tab, each(Interruption.all))
  wait(100ms)
  expect not is_blowing(tab) and tab.is_visible("Play")
}

test "a passing pointer leaves a performance alone, and a press takes the horn back" {
  tab = open_page("C3 - - - - - - -")
  play_for(tab, 250ms)
  point_at_dot(tab, 6, 1)
  expect note(tab) == "C3"
  tab.pointer_down()
  wait(100ms)
  expect is_blowing(tab) and note(tab) == "F4" and tab.is_visible("Play")
  expect tab.count(css(".crack-label")) == 0
}

test "Space or an arrow key takes the horn back too" {
  (key, name) = each(("space", "C3"), ("up", "F3"), ("left", "D♭3"), ("shift+up", "C3"))
  tab = open_page("C3 - - - - - - -")
  play_for(tab, 250ms)
  tab.press_in(css("#chart"), key)
  wait(300ms)
  expect not is_blowing(tab) and note(tab) == name and tab.is_visible("Play")
}

test "a note in the score can be heard by itself, even during a performance" {
  tab = open_page("C3 - - F3")
  play_for(tab, 250ms)
  tab.click("F3 in position 6, on harmonic 4")
  wait(200ms)
  expect is_blowing(tab) and note(tab) == "F3" and tab.count(css(".crack-label")) == 0
  wait(600ms)
  expect not is_blowing(tab)
}

test "a note that's pressed is blown for a beat and a half, at the speed that's set" {
  set_time_limit(120s)
  (speed, due) = each((100, 600ms), (25, 2400ms))
  frame = 20ms
  tab = open_tab("/#phrase=F3")
  tab.set_frame_rate(50)
  tab.type("Speed", "{speed}")
  tab.click(css("#entry-0 .note"))
  var blown = 0ms
  for _ in 0..150 {
    wait(frame)
    if is_blowing(tab) { blown += frame }
  }

  expect due - 2 * frame <= blown <= due + 2 * frame
}

test "pressing a mark tries that move, which cracks only if the mark says so" {
  set_time_limit(120s)
  tab = open_page("G2 Bb2 B2")
  play_for(tab, 250ms)
  tab.click("G2 to B♭2 smears along harmonic 2")
  expect not becomes_true(2s, () => tab.count(css(".crack-label")) == 1)
  expect note(tab) == "B♭2"
  tab.click("B♭2 to B2 always cracks, since no harmonic reaches both")
  expect becomes_true(2s, () => tab.count(css(".crack-label")) == 1)
}

test "a tongued leap doesn't crack on a slow screen" {
  tab = open_page("Bb2 Bb4 - -")
  play_for(tab, 250ms)
  tab.set_frame_rate(10)
  wait(800ms)
  expect note(tab) == "B♭4" and tab.count(css(".crack-label")) == 0
}
