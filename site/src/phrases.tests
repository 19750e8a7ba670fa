// What the score and the chart make of a typed phrase.
import test_tabs { css, open_tab }
import ./helpers { QuietSpeaker, dot, middle, open_page, positions, text }
import ./sound/speaker { Speaker }
import ./state/sheet { Example }

with test_tabs, Speaker = QuietSpeaker {}

test "a typed phrase gets the positions that save travel" {
  tab = open_page("c3 f3 g3 bb3")
  expect text(tab, ".score .note small") == "C3 | F3 | G3 | B♭3"
  expect text(tab, ".score .note b") == "6 | 6 | 4 | 5"

  // The slide is at 495, 493, 279 and 368 mm, where a beginner's is at 495, 2, 279 and 0.
  expect text(tab, ".summary dd") == "31 cm | 105 cm | 1"
  expect tab.name_of(css("#entry-3 .note")) == "B♭3 in position 5, on harmonic 5"
}

test "the examples in README.md run as they're shown" {
  tab = open_page("C3 F3 G3 - Bb3")
  expect positions(tab) == "6 6 4 5" and text(tab, ".summary dd") == "31 cm | 105 cm | 1"
  expect tab.is_visible(css("#entry-1 .smear"))
  tab.type("Phrase", "C3 F3 G3 - ~ Bb3")
  expect positions(tab) == "6 6 4 1" and text(tab, ".summary dd") == "50 cm | 105 cm | 2 | 19 cm"
  tab.type("Phrase", "C3 F3@1 G3 - Bb3")
  expect positions(tab) == "6 1 4 5" and text(tab, ".summary dd") == "86 cm | 105 cm | 1 | 55 cm"
}

test "narrow, thin and ideographic spaces part notes, and a pin leaves them as they are" {
  tab = open_page("Bb2\u{202f}D3\u{2009}F3\u{3000}Bb3")
  expect text(tab, ".mistakes p") == ""
  expect text(tab, ".score .note b") == "1 | 4 | 1 | 1" and text(tab, ".best") == "56 cm"

  tab.click(css("#entry-2 .note"))
  tab.click(css(".choices button", text: "6"))
  expect tab.value("Phrase") == "Bb2\u{202f}D3\u{2009}F3@6\u{3000}Bb3"
  expect text(tab, ".score .note b") == "1 | 4 | 6 | 5" and text(tab, ".best") == "62 cm"
}

test "each kind of move has its own sign and its own words" {
  tab = open_page("A2 Bb2 F3 F3 Bb3 . A3")
  for i, (sign, words) in [
    (".smear", "A2 to B♭2 smears along harmonic 2"),
    (".crack", "B♭2 to F3 always cracks, since no harmonic reaches both"),
    (".repeat", "F3 to F3 is the same note again"),
    (".elsewhere", "F3 to B♭3 cracks here, but smears from position 6 to 1"),
  ] {
    expect tab.is_visible(css("#entry-{i} {sign}"))
    expect tab.name_of(css("#entry-{i} .join")) == words
  }

  expect tab.texts(css("#entry-4 .rest")) == ["rest"] and tab.count(css(".join")) == 4
  expect tab.count(css(".smear-line")) == 0
  tab.type("Phrase", "A2~Bb2~F3~F3 Bb3 . A3")
  expect tab.count(css(".smear-line")) == 1 and tab.count(css("#entry-0 .smear-line")) == 1
}

test "nothing is drawn or counted as a smear across a rest, a repeat or a change of rung" {
  tab = open_tab("/")
  for (phrase, smears) in [
    ("G3 - - - A3", 1), ("G3 . A3", 0), ("G3 G3", 0), ("F#3 Gb3", 0), ("Bb2 F3 Bb3", 0),
  ] {
    tab.type("Phrase", phrase)
    for sign in [".score .smear", ".route-smear"] { expect tab.count(css(sign)) == smears }
    expect tab.texts(css(".summary dd")).last() == "{smears}"
    expect tab.count(css(".smear-line")) == 0
  }
}

test "each sign and each figure is beside its own label" {
  tab = open_page("C3 F3 G3 Bb3")
  for i, (sign, label) in [
    (".smear", "true smear"),
    (".elsewhere", "only in other positions"),
    (".crack", "cracks"),
    (".pinned", "pinned"),
    (".granted", "smear granted"),
    (".refused", "request refused"),
  ] {
    row = ".legend li:nth-child({i + 1})"
    expect text(tab, row) == label and tab.count(css("{row} {sign}")) == 1
  }

  expect text(tab, ".summary dt, .summary dd")
    == "least arm travel | 31 cm | beginner's way | 105 cm | true smears | 1"
}

test "mistakes are explained, and the rest of the phrase is still planned" {
  tab = open_page("Bb2 C2 F5 la F3 H2")
  expect tab.texts(css(".mistakes p")) == [
    "C2 falls in the gap between the first two rungs, where the slide can't reach.",
    "F5 is above D5, the top of this chart.",
    "la isn't a note. Write one like F3, Bb2 or C#4, with a space after it.",
    "The score also leaves out 1 other word.",
  ]
  expect text(tab, ".score .note small") == "B♭2 | F3"
}

test "a mistake and its holds are rests, and nothing smears across them" {
  tab = open_page("F3 C2 - - - G3")
  expect text(tab, ".score .note b, .score .note small, .score .rest") == "6 | F3 | rest | 4 | G3"
  expect tab.count(css(".join, .smear-line, .route-smear, .hollow")) == 0
  expect text(tab, ".summary dd") == "21 cm | 28 cm | 0"
  expect text(tab, ".mistakes b") == "C2"
}

test "a mistake before the first note takes no time, and a repeated one is explained once" {
  tab = open_page("C2 - F3 G3 la la A")
  expect text(tab, ".score .note b, .score .note small, .score .rest")
    == "6 | F3 | 4 | G3 | rest | 2 | A3"
  expect tab.count(css(".join")) == 1 and tab.is_visible(css("#entry-0 .smear"))
  expect text(tab, ".summary dd") == "41 cm | 47 cm | 1"
  expect text(tab, ".mistakes b") == "C2 | la"
}

test "a word that's left out for two reasons is given both" {
  tab = open_page("E2 Eb D5 Eb")
  expect tab.texts(css(".mistakes p")) == [
    "Eb falls in the gap between the first two rungs, where the slide can't reach.",
    "Eb is above D5, the top of this chart.",
  ]
}

test "text from a web page or a phone keeps its notes and its holds" {
  tab = open_tab("/?phrase=")
  tab.paste("Phrase", "F3\u{a0}G3")
  expect text(tab, ".score .note small") == "F3 | G3" and tab.count(css(".hollow")) == 0
  tab.type("Phrase", "F3 – G3")
  expect tab.count(css("#entry-0 .hollow")) == 1 and tab.is_visible(css("#entry-0 .smear"))
}

test "a long paste isn't cut off, or read as another note" {
  tab = open_tab("/?phrase=")
  long = "F3 {"- ".repeat(998)}Bb2"
  tab.paste("Phrase", long)
  expect text(tab, ".score .note small") == "F3 | B♭2" and tab.value("Phrase") == long
}

test "an empty field invites a phrase, and every example fills it without a mistake" {
  tab = open_page("")
  expect tab.is_visible("Type a few notes to see where the slide should go.")
  for example in Example.all {
    tab.click(example.title)
    expect tab.value("Phrase") == example.text and tab.count(css(".mistakes p")) == 0
    expect text(tab, ".examples [aria-pressed=true]") == example.title
  }
}

fn is_midway(at: (F64, F64), a: (F64, F64), b: (F64, F64)) -> Bool {
  helpers.is_near(at, ((a.0 + b.0) / 2.0, (a.1 + b.1) / 2.0))
}

test "the chart lights the phrase's spots, and joins them" {
  tab = open_page("C3 F3 G3")
  expect text(tab, ".planned") == "C3 | G3 | F3"
  expect tab.count(css(".planned[data-spot='4/6']")) == 1
  expect is_midway(middle(tab, ".route-hop"), dot(tab, 3, 6), dot(tab, 4, 6))
  expect is_midway(middle(tab, ".route-smear"), dot(tab, 4, 6), dot(tab, 4, 4))
}
