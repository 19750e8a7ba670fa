// The Loop switch, and what it does to the score, to Play and to the address.
import test_tabs { BrowserTab, css, open_tab, role, wait }
import ./helpers {
  Interruption, Means, QuietSpeaker, heard, interrupt, is_blowing, open_page, phone, play_for,
  positions, press, sound, text,
}
import ./sound/speaker { Speaker }

with test_tabs, Speaker = QuietSpeaker {}

const beat = 400ms

fn figures(tab: BrowserTab) -> Text { text(tab, ".summary dd") }

test "with Loop on the distances are per lap, and switched off it's all as before" {
  set_time_limit(120s)
  once = "least arm travel | 71 cm | beginner's way | 71 cm | true smears | 1"
  tab = open_page("Bb2 C3 D3", frame_rate: 20)
  expect not tab.is_checked("Loop") and text(tab, ".summary dt, .summary dd") == once
  expect positions(tab) == "1 6 4"

  tab.click("Loop")
  expect positions(tab) == "1 6 4" and tab.count(css(".join")) == 2
  expect text(tab, ".summary dt, .summary dd")
    == "least arm travel per lap | 99 cm | beginner's way per lap | 99 cm | true smears | 1"

  tab.click("Loop")
  expect text(tab, ".summary dt, .summary dd") == once
  tab.click("Play")
  expect heard(tab, 5 * beat) == ", B♭2 , C3 , D3 ," and tab.is_visible("Play")
}

test "the positions take the least travel for the whole lap" {
  tab = open_page("Bb2 C3 E3", is_looped: true, frame_rate: 20)
  expect positions(tab) == "1 6 2" and figures(tab) == "99 cm | 99 cm | 1"
  tab.click("Loop")
  expect positions(tab) == "1 6 7" and figures(tab) == "61 cm | 90 cm | 0"
}

test "a pin that costs nothing once through can cost something in a lap" {
  tab = open_page("Bb2 C3 E3@7", is_looped: true, frame_rate: 20)
  expect positions(tab) == "1 6 7" and figures(tab) == "122 cm | 99 cm | 0 | 23 cm"
  tab.click("Loop")
  expect positions(tab) == "1 6 7" and figures(tab) == "61 cm | 90 cm | 0 | 0 cm"
}

test "a lap has its closing rest but not its opening one, and stays on the beat" {
  set_time_limit(120s)
  tab = open_page(". Bb2 D3 - .", is_looped: true, frame_rate: 20)
  expect figures(tab) == "56 cm | 56 cm | 0"
  tab.click("Play")
  for _ in 0..20 {
    if not is_blowing(tab) { wait(50ms) }
  }

  // This looks at the first frame of each beat, and at the last before the eleventh lap.
  for count in 0..40 {
    expect sound(tab) == ["B♭2", "D3", "D3", ","][count % 4]
    wait(if count < 39 { beat } else { beat - 50ms })
  }

  expect sound(tab) == ","
  wait(50ms)
  expect sound(tab) == "B♭2"

  wait(500ms)
  tab.click("Stop")
  expect heard(tab, beat) == ","
  tab.click("Play")
  expect heard(tab, beat) == ", B♭2"
}

test "an example leaves Loop on, and every lap smears and then stops the breath" {
  set_time_limit(120s)
  tab = open_page("", is_looped: true, frame_rate: 20)
  tab.click("Glissando")
  expect tab.is_checked("Loop") and positions(tab) == "6 1"
  expect figures(tab) == "99 cm | 0 cm | 1 | 98 cm"
  expect tab.texts(css(".summary dt")).last() == "requests cost per lap"
  tab.click("Play")

  // A frame is too long here to catch every note of the smear.
  laps = heard(tab, 13 * beat).split_text(", ").list()
  expect laps.size == 4 and laps[1] == laps[2] and laps[3] == "F3"
  expect laps[1].starts_with("F3 ") and laps[1].contains("A3") and laps[1].ends_with("B♭3 ")
  expect tab.count(css(".crack-label")) == 0
}

test "a ~ at either end is still refused, and a mark or a note still plays once" {
  set_time_limit(120s)
  tab = open_page("~ Eb3 ~ C3 ~", is_looped: true, frame_rate: 20)
  expect positions(tab) == "3 6" and figures(tab) == "63 cm | 63 cm | 1 | 0 cm"
  expect tab.count(css(".join")) == 1 and tab.count(css(".smear-line")) == 1
  expect tab.texts(css(".refusals p")) == [
    "The smear to E♭3 is refused, since the score has no note before it.",
    "The smear from C3 is refused, since the score has no note after it.",
  ]

  smear = "E♭3 D3 D♭3 C3"
  tab.click("Play")
  expect heard(tab, 4 * beat) == ", {smear} , {smear}"
  tab.click(css(".join"))
  expect heard(tab, 7 * beat) == ", {smear} ," and tab.is_visible("Play")
  tab.click(css("#entry-1 .note"))
  expect heard(tab, 4 * beat).ends_with("C3 ,") and tab.is_visible("Play")
}

test "one note is tongued on every beat, and an empty field can't be played" {
  set_time_limit(120s)
  tab = open_page("G3", is_looped: true, frame_rate: 20)
  expect figures(tab) == "0 cm | 0 cm | 0"
  tab.click("Play")
  expect heard(tab, 4 * beat) == ", G3 , G3 , G3 , G3"
  tab.type("Phrase", "")
  expect tab.is_disabled("Play") and tab.is_checked("Loop") and not is_blowing(tab)
}

test "a later lap stops in each way that a phrase does, and at the switch" {
  set_time_limit(120s)
  tab = open_page(frame_rate: 20)
  for way in Interruption.all {
    // Loop is switched on last, so that's what Back undoes.
    if tab.is_checked("Loop") { tab.click("Loop") }
    tab.type("Phrase", "G3")
    tab.click("Loop")
    play_for(tab, 700ms)
    expect is_blowing(tab)
    interrupt(tab, way)
    expect heard(tab, beat) == "," and tab.is_visible("Play")
  }
}

type Sounding = phrase | one_note | one_mark | own_breath

test "switching Loop on stops a phrase, a note, a mark or the player's own breath" {
  set_time_limit(120s)
  tab = open_tab("/#phrase=C3---F3")
  match each(Sounding.all) {
    :phrase => tab.click("Play")
    :one_note => tab.click(css("#entry-0 .note"))
    :one_mark => tab.click(css(".join"))
    :own_breath => tab.key_down("space")
  }

  wait(200ms)
  expect is_blowing(tab)
  tab.click("Loop")
  expect tab.is_checked("Loop") and not is_blowing(tab) and tab.is_visible("Play")
}

test "the address keeps the switch, and switching it is one step for Back" {
  tab = open_page("Bb2 C3 D3", is_looped: true, frame_rate: 20)
  tab.back()
  expect tab.value("Phrase") == "Bb2 C3 D3" and not tab.is_checked("Loop")
  expect figures(tab) == "71 cm | 71 cm | 1"
  tab.forward()
  tab.reload()
  for shown in [tab, open_tab(tab.address(), browser: "friend")] {
    expect shown.value("Phrase") == "Bb2 C3 D3" and shown.is_checked("Loop")
    expect figures(shown) == "99 cm | 99 cm | 1"
  }
}

test "typing and a choice in the score leave Loop on, and Back undoes each in turn" {
  set_time_limit(120s)
  tab = open_tab("/#phrase=F3,G3")
  tab.press_in("Phrase", "end")
  tab.press("-")
  tab.press_in("Loop", "space")
  tab.press_in("Phrase", "end")
  tab.press(".")
  tab.click(css("#entry-0 .note"))
  tab.click("6")
  tab.click(css(".join"))
  tab.click("Ask for this smear")
  for phrase in ["F3@6,~G3-.", "F3@6,G3-.", "F3,G3-.", "F3,G3-"] {
    expect tab.value("Phrase") == phrase and tab.is_checked("Loop")
    tab.back()
  }

  expect tab.value("Phrase") == "F3,G3-" and not tab.is_checked("Loop")
}

test "Loop is a switch that works by touch, mouse or keyboard" {
  set_time_limit(120s)
  means = each(Means.touch, Means.mouse, Means.keyboard)
  tab = open_page("Bb2 C3 D3", device: phone, frame_rate: 10)
  for is_on in [true, false] {
    press(tab, role(:switch, "Loop"), means, key: "space")
    expect tab.is_checked(role(:switch, "Loop")) == is_on and not is_blowing(tab)
    expect text(tab, ".summary .best") == if is_on { "99 cm" } else { "71 cm" }
  }
}

test "a loop is still on the beat after the page has stalled" {
  set_time_limit(120s)
  tab = open_page("Bb2 D3 - .", is_looped: true, frame_rate: 20)
  tab.click("Play")
  wait(400ms)
  tab.set_frame_rate(1)
  wait(3s)
  tab.set_frame_rate(20)
  wait(3400ms)

  // The fifth lap began at about 6.6 seconds.
  for expected in ["B♭2", "D3", "D3", ",", "B♭2"] {
    expect sound(tab) == expected
    wait(400ms)
  }

  expect tab.count(css(".crack-label")) == 0
}

test "a stall before a loop's first note doesn't cut that note short" {
  set_time_limit(120s)
  tab = open_page("Bb2 D3 - .", is_looped: true, frame_rate: 20)
  tab.set_frame_rate(1)
  tab.click("Play")
  wait(900ms)
  tab.set_frame_rate(20)
  expect not is_blowing(tab)
  for _ in 0..5 {
    wait(50ms)
    expect sound(tab) == "B♭2"
  }
}
