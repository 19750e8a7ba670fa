import test_tabs { BrowserTab, open_tab, wait }
import ./helpers { QuietSpeaker, open_page, point_at_dot, text }
import ./sound/speaker { Speaker }

with test_tabs, Speaker = QuietSpeaker {}

fn latest(tab: BrowserTab) -> Text { text(tab, ".lesson b, .tally") }

fn visit_dots(tab: BrowserTab, dots: [(Int, Int)], stay: Duration = 50ms) {
  for (harmonic, position) in dots {
    point_at_dot(tab, harmonic, position)
    wait(stay)
  }
}

test "doing what the coach says makes each discovery in turn" {
  set_time_limit(120s)
  tab = open_tab("/")
  expect text(tab, ".task") == "Try this. Blow, and hold still for a moment."
  tab.key_down("space")
  wait(600ms)
  expect latest(tab) == "✓ Lock in. | 1 of 7 discovered"

  point_at_dot(tab, 4, 1, above: 15.0)
  wait(600ms)
  expect latest(tab) == "✓ Bend. | 2 of 7 discovered"
  visit_dots(tab, [(5, 1), (5, 6)])
  expect latest(tab) == "✓ Crack. | 3 of 7 discovered"
  visit_dots(tab, [(5, 7)])
  expect latest(tab) == "✓ Smear. | 4 of 7 discovered"
  visit_dots(tab, [(4, 7), (3, 7), (2, 7)])
  expect latest(tab) == "✓ Bugle. | 5 of 7 discovered"
  visit_dots(tab, [(3, 1), (4, 6)], stay: 1s)
  expect latest(tab) == "✓ Twins. | 6 of 7 discovered"
  visit_dots(tab, [(1, 3)], stay: 1s)
  expect latest(tab) == "✓ Pedal. | 7 of 7 discovered"
  expect text(tab, ".task b") == "You've found them all."
}

test "the keyboard can bend a note, so the coach goes on past that task" {
  tab = open_tab("/")
  tab.key_down("space")
  wait(600ms)
  tab.press("shift+up")
  expect text(tab, ".readout .state b, .readout .sum") == "Bending | 4.06 × 58.3 = 236.7 Hz"
  wait(600ms)
  expect latest(tab) == "✓ Bend. | 2 of 7 discovered"
}

test "the keyboard alone can make every discovery" {
  tab = open_tab("/")
  tab.set_frame_rate(20)
  tab.key_down("space")
  for (key, times) in [
    ("shift+down", 1), ("down", 1), ("right", 6), ("up", 1), ("left", 1), ("down", 3),
  ] {
    wait(1s)
    for _ in 0..times { tab.press(key) }
  }

  wait(1s)
  expect text(tab, ".task b") == "You've found them all."
}

test "a smear with a breath in it doesn't count, and nor does a bugle call that moves the slide" {
  tab = open_tab("/")
  tab.key_down("space")
  visit_dots(tab, [(4, 4)])
  tab.key_up("space")
  tab.key_down("space")
  visit_dots(tab, [(4, 7), (5, 5), (6, 3), (8, 1)])
  expect latest(tab) == "✓ Crack. | 1 of 7 discovered"
}

test "what the page plays isn't a discovery" {
  tab = open_page("Bb1 - - E1 - -")
  tab.click("Play")
  wait(3s)
  expect latest(tab) == "0 of 7 discovered"
}
