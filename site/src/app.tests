import test_tabs { css, open_tab, wait }
import ./helpers {
  Device, QuietSpeaker, dot, is_blowing, is_in_window, is_near, middle, note, open_page,
  point_at_dot, text,
}
import ./sound/speaker { Speaker }

with test_tabs, Speaker = QuietSpeaker {}

test "Space blows for as long as it's held" {
  tab = open_tab("/")
  expect not is_blowing(tab)
  tab.key_down("space")
  tab.key_repeat("space")
  expect text(tab, ".readout p") == "Locked in · in tune | 4 × 58.3 = 233.1 Hz | B♭3"
  tab.key_up("space")
  expect not is_blowing(tab)
}

test "pointing at a note's dot plays the note that's written on it" {
  tab = open_tab("/")
  for (harmonic, position, name) in [
    (1, 1, "B♭1"), (2, 7, "E2"), (3, 6, "C3"), (7, 2, "G4"), (10, 7, "A♭4"),
  ] {
    point_at_dot(tab, harmonic, position)
    expect text(tab, "[data-spot='{harmonic}/{position}']") == name
    expect note(tab) == name and text(tab, ".readout .state") == "Silent · in tune"
    expect is_near(middle(tab, ".ring"), dot(tab, harmonic, position))
  }
}

test "tightening the lips bends a note, which locks in again, and then cracks" {
  tab = open_tab("/")
  point_at_dot(tab, 4, 1)
  tab.key_down("space")
  gap = dot(tab, 4, 1).1 - dot(tab, 5, 1).1

  point_at_dot(tab, 4, 1, above: gap * 0.56)
  expect text(tab, ".readout .state b") == "Bending"
  expect text(tab, ".readout .sum").starts_with("4.14 × 58.3 = 241.")
  wait(500ms)
  expect text(tab, ".readout p") == "Locked in · in tune | 4 × 58.3 = 233.1 Hz | B♭3"

  point_at_dot(tab, 4, 1, above: gap * 0.7)
  wait(500ms)
  expect text(tab, ".readout p") == "Locked in · 14¢ flat | 5 × 58.3 = 291.4 Hz | D4"
  expect is_near(middle(tab, ".ring"), dot(tab, 5, 1))
}

test "the breath lasts until both the key and the button have been let go" {
  tab = open_tab("/")
  point_at_dot(tab, 3, 1)
  tab.pointer_down()
  tab.press("space")
  expect is_blowing(tab)
  tab.point_at(css("#chart"), -20.0, -20.0)
  tab.pointer_up()
  expect not is_blowing(tab)
}

test "a second source of breath comes and goes without bending a settled note" {
  tab = open_tab("/")
  locked = "Locked in · in tune | 4 × 58.3 = 233.1 Hz | B♭3"
  point_at_dot(tab, 4, 1, above: 12.0)
  tab.key_down("space")
  expect text(tab, ".readout .state b") == "Bending"
  wait(500ms)
  tab.pointer_down()
  expect text(tab, ".readout p") == locked
  tab.key_up("space")
  expect text(tab, ".readout p") == locked
  tab.key_down("space")
  expect text(tab, ".readout p") == locked
}

test "a finger plays, until the touch is interrupted" {
  tab = open_tab("/")
  (x, y) = dot(tab, 3, 4)
  tab.finger_down(css("#chart"), x, y)
  expect is_blowing(tab) and note(tab) == "D3"
  tab.cancel_touch()
  expect not is_blowing(tab)
}

test "leaving the tab ends the breath" {
  tab = open_tab("/")
  tab.key_down("space")
  tab.hide()
  tab.show()
  expect not is_blowing(tab)
}

test "the browser's shortcuts don't play, and letting go of Command ends the breath" {
  tab = open_tab("/")
  tab.press("ctrl+up")
  for key in ["ctrl", "space"] { tab.key_down(key) }
  expect not is_blowing(tab) and note(tab) == "B♭3"
  for key in ["ctrl", "space"] { tab.key_up(key) }

  tab.key_down("space")
  tab.key_down("meta")
  expect is_blowing(tab)
  tab.key_up("meta")
  expect not is_blowing(tab)
}

test "a note between two positions is still on a whole harmonic, and reads as sharp" {
  tab = open_tab("/")

  // D♭4 has the slide at 75 mm, which is short of the 88 mm that A3 needs on the rung below.
  for key in ["up", "right", "down"] {
    tab.press(key)
    wait(200ms)
  }

  tab.key_down("space")
  expect text(tab, ".readout p") == "Locked in · 14¢ sharp | 4 × 55.4 = 221.8 Hz | A3"
}

test "the trombone and the ladder follow the slide, and the tube shows the harmonic" {
  tab = open_tab("/")
  expect text(tab, ".caption") == "2.94 m of tube holds 4 half-waves"
  expect tab.count(css(".wave")) == 0

  // G2 is 98 Hz, so a whole wave of it is 343 / 98 = 3.5 m long.
  point_at_dot(tab, 2, 4)
  tab.pointer_down()
  expect text(tab, ".caption") == "3.50 m of tube holds 2 half-waves"
  expect tab.attribute(css(".wave"), "pathLength") == "20"
  hand = middle(tab, ".outer-slide rect")
  expect hand.0.is_near(middle(tab, ".instrument text:nth-of-type(4)").0, 1.5)
  expect is_near(middle(tab, ".ladder line:nth-child(8 of .step)"), dot(tab, 8, 4))
}

test "following a rung leaves a clean trail, and sliding straight across leaves a crack" {
  tab = open_tab("/")
  point_at_dot(tab, 4, 5)
  tab.key_down("space")
  for position in reverse 1..5 { point_at_dot(tab, 4, position) }
  expect tab.count(css(".trail")) > 0 and not tab.is_visible(css(".crack-label"))

  point_at_dot(tab, 5, 5)
  expect note(tab) == "B♭3" and tab.is_visible(css(".crack-label"))
  expect tab.count(css(".trail.crack")) == 1

  tab.key_up("space")
  wait(2s)
  point_at_dot(tab, 2, 2)
  tab.press("space")
  expect tab.count(css(".trail")) == 0
}

test "the arrow keys smear along a rung, and step between rungs" {
  tab = open_tab("/")
  if each(false, true) { tab.focus(css("#chart")) }
  tab.key_down("space")
  for _ in 0..3 { tab.press("right") }
  wait(500ms)
  expect note(tab) == "G3" and tab.count(css(".crack-label")) == 0
  tab.press("down")
  tab.press("left")
  wait(500ms)
  expect note(tab) == "E♭3" and tab.count(css(".crack-label")) == 1
  for _ in 0..9 { tab.press("up") }
  expect note(tab) == "C5"
}

test "with Shift the slide moves under still lips, and both stop at their ends" {
  tab = open_tab("/")
  tab.key_down("space")

  // The lips stay at 233.1 Hz, which is 4.60 rungs with the slide at 220 mm, and 4.65 at 240.
  for _ in 0..11 { tab.press("shift+right") }
  expect text(tab, ".caption") == "3.38 m of tube holds 4 half-waves"
  tab.press("shift+right")
  expect text(tab, ".caption") == "3.42 m of tube holds 5 half-waves"

  for (key, times, caption) in [
    ("shift+left", 14, "2.94 m of tube holds 4 half-waves"),
    ("shift+down", 18, "2.94 m of tube holds 1 half-wave"),
    ("shift+up", 44, "2.94 m of tube holds 10 half-waves"),
    ("shift+right", 33, "4.18 m of tube holds 10 half-waves"),
  ] {
    for _ in 0..times { tab.press(key) }
    expect text(tab, ".caption") == caption
  }
}

test "the breath's slider keeps its arrow keys, and Space still blows" {
  tab = open_tab("/")
  tab.press_in("Breath", "right")
  tab.key_down("space")
  wait(500ms)
  expect is_blowing(tab) and note(tab) == "B♭3" and tab.value("Breath") == "71"
}

test "Tab reaches every tooltip on the page" {
  tab = open_tab("/?phrase=C3,F3")
  var tips = Set<Text>()
  for _ in 0..tab.count(css("button, input, textarea, [tabindex]")) {
    tab.press("tab")
    wait(400ms)
    for tip in tab.texts(css("[role=tooltip]")) { tips.add(tip) }
  }

  expect tips.size == tab.count(css("[data-tip]"))
}

test "the page fits a phone, and the readout covers none of the top rung" {
  tab = open_tab("/")
  tab.resize(each(340, 390, 800), 740)
  expect not tab.overflows_horizontally(css("html"))
  readout = tab.bounding_box(css(".readout"))
  expect not tab.bounding_boxes(css("[data-spot^='10/']")).any(box => box.overlaps(readout))
}

const phone_on_its_side = Device { width: 844, height: 390, has_touch: true }

test "a phone on its side shows every note, the positions and the readout, all apart" {
  tab = if each(false, true) { open_page(device: phone_on_its_side) } else { open_tab("/") }

  // The browser's own bars can take some of the height.
  for (width, height) in [(844, 390), (844, 340), (667, 375), (568, 320), (932, 430), (1280, 500)] {
    tab.resize(width, height)
    boxes = tab.bounding_boxes(css(".spot, .harmonic, .position text, .readout"))
    expect boxes.size == 69 + 10 + 7 + 1
    for i, box in boxes {
      expect is_in_window(box, width, height) and not boxes[..i].any(other => other.overlaps(box))
    }

    for part in ["header", ".coach"] {
      expect is_in_window(tab.bounding_box(css(part)), width, height)
    }

    expect not tab.overflows_horizontally(css("html"))
  }
}

test "a phone on its side plays the notes in the chart's corners" {
  tab = open_page(device: phone_on_its_side)
  for (harmonic, position, name) in [(1, 1, "B♭1"), (1, 7, "E1"), (10, 1, "D5")] {
    (x, y) = dot(tab, harmonic, position)
    tab.finger_down(css("#chart"), x, y)
    expect is_blowing(tab) and note(tab) == name
    expect is_in_window(tab.bounding_box(css("#chart")), 844, 390)
    tab.finger_up()
  }
}

test "of two fingers the later one plays, and the breath lasts until both have lifted" {
  tab = open_tab("/")
  (low, high) = (dot(tab, 2, 4), dot(tab, 6, 1))
  tab.finger_down(css("#chart"), low.0, low.1)
  tab.finger_down(css("#chart"), high.0, high.1, finger: 2)
  tab.finger_move(css("#chart"), low.0 + 20.0, low.1)
  expect note(tab) == "F4"
  tab.finger_up(finger: 2)
  tab.finger_move(css("#chart"), low.0, low.1)
  expect is_blowing(tab) and note(tab) == "G2"
  tab.finger_up()
  expect not is_blowing(tab)
}

test "the curves and the position numbers line up with the notes" {
  tab = open_tab("/")
  frame = tab.bounding_box(css("#chart"))
  curve = tab.bounding_box(css(".rung.current"))
  expect (curve.y - frame.y).is_near(dot(tab, 4, 1).1, 2.0)
  expect text(tab, ".position:nth-of-type(6)") == "6"
  expect middle(tab, ".position:nth-of-type(6) text").0.is_near(dot(tab, 2, 6).0, 1.5)
}

test "a note cracks at the edge of the band that's drawn" {
  tab = open_tab("/")
  edge = tab.bounding_box(css(".grip")).y - tab.bounding_box(css("#chart")).y
  tab.key_down("space")
  tab.point_at(css("#chart"), 5.0, edge + 2.0)
  expect tab.count(css(".crack-label")) == 0
  tab.point_at(css("#chart"), 5.0, edge - 2.0)
  expect tab.count(css(".crack-label")) == 1
}
