// Pins and smears that are typed in the field.
import test_tabs { BrowserTab, css, open_tab, wait }
import ./helpers { QuietSpeaker, is_blowing, note, text }
import ./sound/speaker { Speaker }

with test_tabs, Speaker = QuietSpeaker {}

fn typing(phrase: Str) -> BrowserTab {
  tab = open_tab("/?phrase=")
  tab.type("Phrase", phrase)
  tab
}

fn positions(tab: BrowserTab) -> Text { tab.texts(css(".score .note b")).join(" ") }

test "Play and the staff smear only what's granted, and the marks show every true smear" {
  set_time_limit(120s)
  tab = typing(each("F3 G3 - ~ A3", "F3 G3 ~ - A3"))
  expect positions(tab) == "6 4 2" and tab.count(css(".score .smear")) == 2
  expect tab.count(css(".smear-line")) == 1 and tab.count(css("#entry-1 .smear-line")) == 1

  var heard = List<Text>()
  tab.click("Play")
  for _ in 0..90 {
    wait(20ms)
    sound = if is_blowing(tab) { note(tab) } else { "," }
    if heard.last() != sound { heard.push(sound) }
  }

  expect heard.join(" ") == ", F3 , G3 A♭3 A3 ," and tab.is_visible("Play")
}

test "the staff has no slanted line for a smear that's refused" {
  for phrase in ["G3 ~ . A3", "G3~G3", "F#3~Gb3", "Bb2~F3", "F3@1~Bb3", "~G3 A3~"] {
    expect typing(phrase).count(css(".smear-line")) == 0
  }
}

test "the hint explains both signs, and three examples have smears" {
  tab = open_tab("/")
  expect text(tab, "#phrase-hint")
    .ends_with("F3~Bb3 asks for a smear, and F4@1 pins a note to position 1.")
  for (title, smears) in [("Blues lick", 6), ("Sad trombone", 3), ("Glissando", 1)] {
    tab.click(title)
    expect tab.count(css(".smear-line")) == smears
  }

  expect positions(tab) == "6 1"
}
