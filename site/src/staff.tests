// How a phrase's notes are drawn on the staff.
import test_tabs { css }
import ./helpers { QuietSpeaker, open_page, positions, text }
import ./sound/speaker { Speaker }

with test_tabs, Speaker = QuietSpeaker {}

test "the staff puts each note on its own line" {
  tab = open_page("D3 F#3 Gb3 - E2 G4")
  for i, (y, ledgers) in [(0.0, 0), (-7.0, 0), (-10.5, 0), (21.0, 1), (-35.0, 3)] {
    expect tab.attribute(css("#entry-{i} .symbol"), "transform") == "translate(20 {y})"
    expect tab.count(css("#entry-{i} .ledger")) == ledgers
  }

  expect tab.count(css(".hollow")) == 1 and tab.count(css("#entry-2 .hollow")) == 1
}

test "the staff shows a note's beats up to four, and a rest of any length as one word" {
  tab = open_page("C3 - D3 - - E3 - - - F3 - - - - . . G3")
  parts: List<Text> = [".hollow", ".stem", ".symbol circle", ".rest"]
  for i, expected in [[1, 1, 0, 0], [1, 1, 1, 0], [1, 0, 0, 0], [1, 0, 0, 1], [0, 1, 0, 0]] {
    expect parts.map(part => tab.count(css("#entry-{i} {part}"))) == expected
  }

  expect text(tab, ".score .note small, .score .rest") == "C3 | D3 | E3 | F3 | rest | G3"
}

test "an accidental applies only to its own note, and the staff cancels it for the next" {
  tab = open_page("F#2 F Bb B")
  expect text(tab, ".score .note b") == "5 | 6 | 1 | 7"
  for i, sign in ["♯", "♮", "♭", "♮"] {
    expect tab.texts(css("#entry-{i} .symbol text")).join("") == sign
  }
}

test "a natural is drawn only where it's needed, and is no part of the note's name" {
  tab = open_page("F#3 F3 F3 F#3 F2 Bb3 C4 . B3 Gb3 F3")
  for i, sign in ["♯", "♮", "", "♯", "", "♭", "", "♮", "♭", "♮"] {
    expect tab.texts(css("#entry-{i} .symbol text")).join("") == sign
  }

  expect text(tab, ".score .note small") == "F♯3 | F3 | F3 | F♯3 | F2 | B♭3 | C4 | B3 | G♭3 | F3"
}

test "a ♮ means the plain note, and is only on the staff where it cancels a sign" {
  tab = open_page("F#3 f♮@6 ~ G3")
  expect text(tab, ".score .note small") == "F♯3 | F3 | G3"
  expect text(tab, ".score .note b") == "5 | 6 | 4" and text(tab, ".best") == "32 cm"
  expect tab.count(css(".score .pinned, .score .granted")) == 2
  expect text(tab, ".mistakes p, .refusals p") == ""
  expect tab.texts(css(".symbol text")).join("") == "♯♮"

  tab.type("Phrase", "F♮3 G3")
  expect text(tab, ".score .note small") == "F3 | G3"
  expect tab.texts(css(".symbol text")).join("") == ""

  tab.type("Phrase", "F♮♯3 F3 ♮")
  expect text(tab, ".mistakes b") == "F♮♯3 | ♮" and text(tab, ".score .note small") == "F3"
}

test "a sharp or a flat that lands on a plain note keeps its own name and sign" {
  tab = open_page("B#3 Cb4 E#3 Fb3")
  expect text(tab, ".score .note small") == "B♯3 | C♭4 | E♯3 | F♭3"
  expect text(tab, ".symbol text") == "♯ | ♭ | ♯ | ♭"
  expect positions(tab) == "6 7 6 7" and text(tab, ".summary dd") == "35 cm | 45 cm | 2"
  tab.click("Loop")
  expect positions(tab) == "6 7 6 7" and text(tab, ".summary dd") == "47 cm | 53 cm | 2"
}
