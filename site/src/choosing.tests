// Pins and smears that are chosen in the score.
import test_tabs { css, open_tab, wait }
import ./helpers {
  Means, QuietSpeaker, is_blowing, is_in_window, note, open_page, phone, point_at_dot, positions,
  press, text,
}
import ./sound/speaker { Speaker }

with test_tabs, Speaker = QuietSpeaker {}

test "a pin and a smear can be chosen by touch, mouse or keyboard, and Back undoes each" {
  set_time_limit(120s)
  means = each(Means.touch, Means.mouse, Means.keyboard)
  tab = open_page("f3, Bb | D4 -", device: phone, frame_rate: 10)
  expect positions(tab) == "1 1 1"

  press(tab, css("#entry-0 .note"), means)
  wait(300ms)
  expect is_blowing(tab) and note(tab) == "F3" and text(tab, ".choices button") == "1 | 6 | any"
  expect is_in_window(tab.bounding_box(css(".offer")), 390, 800)
  press(tab, "6", means)
  expect tab.value("Phrase") == "f3@6, Bb | D4 -" and positions(tab) == "6 5 4"
  expect tab.count(css(".offer")) == 0 and tab.is_focused(css("#entry-0 .note"))

  press(tab, css("#entry-0 .join"), means)
  wait(400ms)
  expect is_blowing(tab)
  press(tab, "Ask for this smear", means)
  expect tab.value("Phrase") == "f3@6, ~Bb | D4 -" and positions(tab) == "6 1 1"
  expect not tab.overflows_horizontally(css("html"))

  tab.back()
  expect tab.value("Phrase") == "f3@6, Bb | D4 -"
  tab.back()
  expect tab.value("Phrase") == "f3, Bb | D4 -" and positions(tab) == "1 1 1"
}

test "a request can be dropped, and a refused one is explained where it's offered" {
  tab = open_tab("/#phrase=F3@2~G3@4~G3")
  tab.click(css("#entry-0 .note"))
  expect text(tab, ".offer p").ends_with("since F3 has positions 1 and 6.")
  tab.click("any")
  tab.click(css("#entry-1 .join"))
  expect text(tab, ".offer p").ends_with("since they have the same pitch.")
  tab.click("Drop this smear")
  expect tab.value("Phrase") == "F3~G3@4 G3"

  tab.click(css("#entry-1 .note"))
  expect text(tab, ".choices [aria-pressed=true]") == "4" and tab.count(css(".offer p")) == 0
  tab.click("any")
  tab.click(css("#entry-0 .join"))
  tab.click("Drop this smear")
  expect tab.value("Phrase") == "F3 G3 G3"
}

test "a choice between two runs of typing is its own step, and one that changes nothing is none" {
  tab = open_tab("/#phrase=F3")
  tab.press_in("Phrase", "end")
  tab.press("-")
  for choice in ["any", "6", "6"] {
    tab.press_in(css(".note"), "enter")
    tab.press("enter")
    press(tab, choice, :keyboard)
  }

  tab.press_in("Phrase", "end")
  tab.press(".")
  for expected in ["F3@6-.", "F3@6-", "F3-", "F3"] {
    expect tab.value("Phrase") == expected
    if expected != "F3" { tab.back() }
  }
}

test "an open offer doesn't get in the way of another note, of Stop or of the chart" {
  tab = open_tab("/#phrase=C3,F3")
  tab.click(css("#entry-0 .note"))
  tab.click(css("#entry-1 .note"))
  wait(200ms)
  expect note(tab) == "F3" and text(tab, ".choices button") == "1 | 6 | any"
  tab.click("Stop")
  expect not is_blowing(tab) and tab.count(css(".offer")) == 0

  tab.click(css("#entry-0 .join"))
  tab.press("escape")
  expect tab.count(css(".offer")) == 0 and tab.is_focused(css("#entry-0 .join"))

  tab.click(css("#entry-0 .join"))
  point_at_dot(tab, 3, 1)
  wait(100ms)
  tab.key_down("space")
  expect tab.is_focused(css("#chart")) and tab.value("Phrase") == "C3,F3"
}

test "an offer fits a phone wherever its note is, and a choice leaves the score where it was" {
  set_time_limit(120s)
  tab = open_page("F#4 ".repeat(100), device: phone, frame_rate: 10)
  for entry in [60, 64] {
    tab.tap(css("#entry-{entry} .note"))
    expect is_in_window(tab.bounding_box(css(".offer")), 390, 800)
    before = tab.bounding_box(css("#entry-{entry}"))
    tab.press("space")
    tab.tap("7")
    wait(200ms)
    expect tab.bounding_box(css("#entry-{entry}")) == before
  }
}

test "Back to a shorter phrase takes the offer away with its note" {
  tab = open_tab("/#phrase=F3")
  tab.click("Taps")
  tab.click(css("#entry-3 {each(".note", ".join")}"))
  tab.back()
  expect tab.count(css(".offer")) == 0 and positions(tab) == "1"
}
