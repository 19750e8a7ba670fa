// Pins and smears that are typed in the field.
import test_tabs { BrowserTab, becomes_true, css, open_tab }
import ./helpers { QuietSpeaker, heard, open_page, positions, text }
import ./sound/speaker { Speaker }

with test_tabs, Speaker = QuietSpeaker {}

fn refusals(tab: BrowserTab) -> List<Text> { tab.texts(css(".refusals p")) }

test "a smear is planned whatever it costs, and with no request there's no cost" {
  tab = open_page(each("F3 ~ Bb3", "F3~~Bb3"))
  expect positions(tab) == "6 1" and tab.is_visible(css("#entry-0 .smear"))
  expect text(tab, ".summary dt, .summary dd")
    == "least arm travel | 49 cm | beginner's way | 0 cm | true smears | 1 | requests cost | 49 cm"
  expect refusals(tab) == []

  tab.type("Phrase", "F3 Bb3")
  expect positions(tab) == "1 1" and text(tab, ".summary dd") == "0 cm | 0 cm | 0"
}

test "a pin is planned around, and its cost is rounded after subtracting" {
  tab = open_page("F4@1 G4")
  expect positions(tab) == "1 2" and text(tab, ".summary dd") == "6 cm | 6 cm | 0 | 5 cm"
  expect tab.is_visible(css("#entry-0 .elsewhere"))
}

test "a pin that a note doesn't have is refused, and its positions are listed" {
  tab = open_page("")
  for pin in [2, 9] {
    tab.type("Phrase", "F3@{pin} G3")
    expect positions(tab) == "6 4" and tab.count(css(".summary dd")) == 3
    expect refusals(tab)
      == ["The pin of F3 to position {pin} is refused, since F3 has positions 1 and 6."]
  }

  tab.type("Phrase", "C3@0 f#4@1")
  expect refusals(tab) == [
    "The pin of C3 to position 0 is refused, since C3 has only position 6.",
    "The pin of F♯4 to position 1 is refused, since F♯4 has positions 3, 5 and 7.",
  ]
}

test "a word with any other @ is a mistake and a beat of rest" {
  tab = open_page("F3 G3@ A3")
  expect positions(tab) == "6 6" and tab.is_visible(css("#entry-0 .rest"))
  expect text(tab, ".mistakes b") == "G3@" and refusals(tab) == []
}

test "a run of smears moves to a rung that has all of its notes" {
  tab = open_page("C4~D4")
  expect positions(tab) == "3 1"
  tab.type("Phrase", "C4~D4~E4")
  expect positions(tab) == "6 4 2" and tab.count(css(".smear-line")) == 2
  expect text(tab, ".summary dd") == "41 cm | 26 cm | 2 | 29 cm"
}

test "a smear gives way to an earlier smear, or to a pin" {
  why = "is refused, since no positions allow it while keeping the pins and the earlier smears."
  tab = open_page("G3~Bb3~D4")
  expect positions(tab) == "4 1 1" and text(tab, ".summary .best") == "28 cm"
  expect refusals(tab) == ["The smear from B♭3 to D4 {why}"]
  expect tab.count(css("#entry-0 .smear-line")) == 1

  tab.type("Phrase", "G3~Bb3@5~D4")
  expect positions(tab) == "4 5 1" and text(tab, ".summary .best") == "46 cm"
  expect refusals(tab) == ["The smear from G3 to B♭3 {why}"]
  expect tab.count(css("#entry-1 .smear-line")) == 1
}

test "each refusal is explained with its notes, and changes no figure" {
  tab = open_page("Bb2 F3 F3 . G3 C2 A3")
  plain = text(tab, ".summary dd, .mistakes p")
  tab.type("Phrase", "~ Bb2 ~ F3 ~ F3 ~ . G3 ~ C2 A3 ~")
  expect positions(tab) == "1 1 1 4 2" and text(tab, ".summary dd, .mistakes p") == plain
  expect refusals(tab) == [
    "The smear to B♭2 is refused, since the score has no note before it.",
    "The smear from B♭2 to F3 is refused, since no harmonic reaches both.",
    "The smear from F3 to F3 is refused, since they have the same pitch.",
    "The smear from F3 to G3 is refused, since there's a rest or a mistake between them.",
    "The smear from G3 to A3 is refused, since there's a rest or a mistake between them.",
    "The smear from A3 is refused, since the score has no note after it.",
  ]
}

test "a long list of refusals ends with a count, and a ~ alone is explained" {
  tab = open_page("F3~".repeat(7))
  expect refusals(tab)[6..] == ["1 other request is refused too."]
  tab.type("Phrase", "F3@2~".repeat(10))
  expect refusals(tab)[6..] == ["14 other requests are refused too."]
  tab.type("Phrase", "~ . ~")
  expect refusals(tab) == ["The smear is refused, since the score has no notes."]
}

test "a pin and a smear each have a sign and words for whether they're granted" {
  tab = open_page("G3@4~Bb3@2~D4 C4")
  for (target, sign, words) in [
    ("#entry-0 .note", ".pinned", "G3 in position 4, on harmonic 4. It's pinned there."),
    ("#entry-0 .join", ".granted", "G3 to B♭3 smears along harmonic 4. The smear is granted."),
    ("#entry-1 .note", ".refused", "B♭3 in position 1, on harmonic 4. {refusals(tab)[0]}"),
    (
      "#entry-1 .join",
      ".refused",
      "B♭3 to D4 cracks here, but smears from position 5 to 1. {refusals(tab)[1]}",
    ),
  ] {
    expect tab.is_visible(css("{target} {sign}")) and tab.name_of(css(target)) == words
  }

  expect tab.count(css(".score .request")) == 4
  expect tab.name_of(css("#entry-2 .join")) == "D4 to C4 smears along harmonic 5"
}

test "a refused smear is in the score even where there's no mark" {
  tab = open_page("~ Bb2 ~ F3 ~ F3 ~ . G3 ~ C2 A3 ~")
  expect tab.count(css(".score .refused")) == 6 and tab.count(css(".score .request")) == 6
  for (entry, refusal) in [(0, 0), (2, 3), (3, 4), (4, 5)] {
    expect tab.name_of(css("#entry-{entry} .stray")) == refusals(tab)[refusal]
  }
}

test "a repeated note that requests put in another position says that the move cracks" {
  tab = open_page("C3~F3 F3~Bb3")
  expect positions(tab) == "6 1 6 1" and tab.is_visible(css("#entry-1 .repeat"))
  tab.click("F3 to F3 is the same note again, but cracks on the way to position 6")
  expect becomes_true(2s, () => tab.count(css(".crack-label")) == 1)
}

test "Play and the staff smear only what's granted, and the marks show every true smear" {
  set_time_limit(120s)
  tab = open_page(each("F3 G3 - ~ A3", "F3 G3 ~ - A3"))
  expect positions(tab) == "6 4 2" and tab.count(css(".score .smear")) == 2
  expect text(tab, ".summary dd") == "41 cm | 47 cm | 2 | 0 cm"
  expect tab.count(css(".smear-line")) == 1 and tab.count(css("#entry-1 .smear-line")) == 1

  tab.click("Play")
  expect heard(tab, 1800ms, step: 20ms) == ", F3 , G3 A♭3 A3 ," and tab.is_visible("Play")
}

test "the staff has no slanted line for a smear that's refused" {
  for phrase in ["G3 ~ . A3", "G3~G3", "F#3~Gb3", "Bb2~F3", "F3@1~Bb3", "~G3 A3~"] {
    expect open_page(phrase).count(css(".smear-line")) == 0
  }
}

test "the hint explains both signs, and three examples have smears" {
  tab = open_tab("/")
  expect text(tab, "#phrase-hint")
    .ends_with("F3~Bb3 asks for a smear, and F4@1 pins a note to position 1.")
  for (title, smears) in [("Blues lick", 6), ("Sad trombone", 3), ("Glissando", 1)] {
    tab.click(title)
    expect tab.count(css(".smear-line")) == smears and refusals(tab) == []
  }

  expect positions(tab) == "6 1"
}
