import random
import test_tabs { BrowserTab, css, open_tab, wait }
import ./helpers { QuietSpeaker, dot, is_blowing, middle, open_page, point_at_dot, positions, text }
import ./sound/speaker { Speaker }
import ./state/sheet { Example }

with test_tabs, Speaker = QuietSpeaker {}

fn in_entry(number: Int, selector: Str) -> Text { css(".score li:nth-child({number}) {selector}") }

test "a typed phrase gets the positions that save travel" {
  tab = open_page("c3 f3 g3 bb3")
  expect text(tab, ".score .note small") == "C3 | F3 | G3 | B♭3"
  expect text(tab, ".score .note b") == "6 | 6 | 4 | 5"

  // The slide is at 495, 493, 279 and 368 mm, where a beginner's is at 495, 2, 279 and 0.
  expect text(tab, ".summary dd") == "31 cm | 105 cm | 1"
  expect tab.name_of(in_entry(4, ".note")) == "B♭3 in position 5, on harmonic 5"
}

test "narrow, thin and ideographic spaces part notes, and a pin leaves them as they are" {
  tab = open_page("Bb2\u{202f}D3\u{2009}F3\u{3000}Bb3")
  expect text(tab, ".mistakes p") == ""
  expect text(tab, ".score .note b") == "1 | 4 | 1 | 1" and text(tab, ".best") == "56 cm"

  tab.click(in_entry(3, ".note"))
  tab.click(css(".choices button", text: "6"))
  expect tab.value("Phrase") == "Bb2\u{202f}D3\u{2009}F3@6\u{3000}Bb3"
  expect text(tab, ".score .note b") == "1 | 4 | 6 | 5" and text(tab, ".best") == "62 cm"
}

test "a ♮ means the plain note, and is only on the staff where it cancels a sign" {
  tab = open_page("F#3 f♮@6 ~ G3")
  expect text(tab, ".score .note small") == "F♯3 | F3 | G3"
  expect text(tab, ".score .note b") == "5 | 6 | 4" and text(tab, ".best") == "32 cm"
  expect tab.count(css(".score .pinned, .score .granted")) == 2
  expect text(tab, ".mistakes p, .refusals p") == ""
  expect tab.texts(css(".symbol text")).join("") == "♯♮"

  tab.type("Phrase", "F♮3 G3")
  expect text(tab, ".score .note small") == "F3 | G3"
  expect tab.texts(css(".symbol text")).join("") == ""

  tab.type("Phrase", "F♮♯3 F3 ♮")
  expect text(tab, ".mistakes b") == "F♮♯3 | ♮" and text(tab, ".score .note small") == "F3"
}

test "each kind of move has its own sign and its own words" {
  tab = open_page("A2 Bb2 F3 F3 Bb3 . A3")
  for i, (sign, words) in [
    (".smear", "A2 to B♭2 smears along harmonic 2"),
    (".crack", "B♭2 to F3 always cracks, since no harmonic reaches both"),
    (".repeat", "F3 to F3 is the same note again"),
    (".elsewhere", "F3 to B♭3 cracks here, but smears from position 6 to 1"),
  ] {
    expect tab.is_visible(in_entry(i + 1, sign))
    expect tab.name_of(in_entry(i + 1, ".join")) == words
  }

  expect tab.texts(in_entry(5, ".rest")) == ["rest"] and tab.count(css(".join")) == 4
  expect tab.count(css(".smear-line")) == 0
  tab.type("Phrase", "A2~Bb2~F3~F3 Bb3 . A3")
  expect tab.count(css(".smear-line")) == 1 and tab.count(in_entry(1, ".smear-line")) == 1
}

test "nothing is drawn or counted as a smear across a rest, a repeat or a change of rung" {
  tab = open_tab("/")
  for (phrase, smears) in [
    ("G3 - - - A3", 1), ("G3 . A3", 0), ("G3 G3", 0), ("F#3 Gb3", 0), ("Bb2 F3 Bb3", 0),
  ] {
    tab.type("Phrase", phrase)
    for sign in [".score .smear", ".route-smear"] { expect tab.count(css(sign)) == smears }
    expect tab.texts(css(".summary dd")).last() == "{smears}"
    expect tab.count(css(".smear-line")) == 0
  }
}

test "each sign and each figure is beside its own label" {
  tab = open_page("C3 F3 G3 Bb3")
  for i, (sign, label) in [
    (".smear", "true smear"),
    (".elsewhere", "only in other positions"),
    (".crack", "cracks"),
    (".pinned", "pinned"),
    (".granted", "smear granted"),
    (".refused", "request refused"),
  ] {
    row = ".legend li:nth-child({i + 1})"
    expect text(tab, row) == label and tab.count(css("{row} {sign}")) == 1
  }

  expect text(tab, ".summary dt, .summary dd")
    == "least arm travel | 31 cm | beginner's way | 105 cm | true smears | 1"
}

test "the keyboard can find out what the beginner's way is" {
  tab = open_tab("/")
  tab.press_in("Speed", "tab")
  wait(400ms)
  expect text(tab, "[role=tooltip]").starts_with("The travel if every note")
}

test "an accidental applies only to its own note, and the staff cancels it for the next" {
  tab = open_page("F#2 F Bb B")
  expect text(tab, ".score .note b") == "5 | 6 | 1 | 7"
  for i, sign in ["♯", "♮", "♭", "♮"] {
    expect tab.texts(in_entry(i + 1, ".symbol text")).join("") == sign
  }
}

test "a natural is drawn only where it's needed, and is no part of the note's name" {
  tab = open_page("F#3 F3 F3 F#3 F2 Bb3 C4 . B3 Gb3 F3")
  for i, sign in ["♯", "♮", "", "♯", "", "♭", "", "♮", "♭", "♮"] {
    expect tab.texts(in_entry(i + 1, ".symbol text")).join("") == sign
  }

  expect text(tab, ".score .note small") == "F♯3 | F3 | F3 | F♯3 | F2 | B♭3 | C4 | B3 | G♭3 | F3"
}

test "a sharp or a flat that lands on a plain note keeps its own name and sign" {
  tab = open_page("B#3 Cb4 E#3 Fb3")
  expect text(tab, ".score .note small") == "B♯3 | C♭4 | E♯3 | F♭3"
  expect text(tab, ".symbol text") == "♯ | ♭ | ♯ | ♭"
  expect positions(tab) == "6 7 6 7" and text(tab, ".summary dd") == "35 cm | 45 cm | 2"
  tab.click("Loop")
  expect positions(tab) == "6 7 6 7" and text(tab, ".summary dd") == "47 cm | 53 cm | 2"
}

test "the staff shows a note's beats up to four, and a rest of any length as one word" {
  tab = open_page("C3 - D3 - - E3 - - - F3 - - - - . . G3")
  parts: List<Text> = [".hollow", ".stem", ".symbol circle", ".rest"]
  for i, expected in [[1, 1, 0, 0], [1, 1, 1, 0], [1, 0, 0, 0], [1, 0, 0, 1], [0, 1, 0, 0]] {
    expect parts.map(part => tab.count(css("#entry-{i} {part}"))) == expected
  }

  expect text(tab, ".score .note small, .score .rest") == "C3 | D3 | E3 | F3 | rest | G3"
}

test "the staff puts each note on its own line" {
  tab = open_page("D3 F#3 Gb3 - E2 G4")
  for i, (y, ledgers) in [(0.0, 0), (-7.0, 0), (-10.5, 0), (21.0, 1), (-35.0, 3)] {
    expect tab.attribute(in_entry(i + 1, ".symbol"), "transform") == "translate(20 {y})"
    expect tab.count(in_entry(i + 1, ".ledger")) == ledgers
  }

  expect tab.count(css(".hollow")) == 1 and tab.count(in_entry(3, ".hollow")) == 1
}

test "mistakes are explained, and the rest of the phrase is still planned" {
  tab = open_page("Bb2 C2 F5 la F3 H2")
  expect tab.texts(css(".mistakes p")) == [
    "C2 falls in the gap between the first two rungs, where the slide can't reach.",
    "F5 is above D5, the top of this chart.",
    "la isn't a note. Write one like F3, Bb2 or C#4, with a space after it.",
    "The score also leaves out 1 other word.",
  ]
  expect text(tab, ".score .note small") == "B♭2 | F3"
}

test "a mistake and its holds are rests, and nothing smears across them" {
  tab = open_page("F3 C2 - - - G3")
  expect text(tab, ".score .note b, .score .note small, .score .rest") == "6 | F3 | rest | 4 | G3"
  expect tab.count(css(".join, .smear-line, .route-smear, .hollow")) == 0
  expect text(tab, ".summary dd") == "21 cm | 28 cm | 0"
  expect text(tab, ".mistakes b") == "C2"
}

test "a mistake before the first note takes no time, and a repeated one is explained once" {
  tab = open_page("C2 - F3 G3 la la A")
  expect text(tab, ".score .note b, .score .note small, .score .rest")
    == "6 | F3 | 4 | G3 | rest | 2 | A3"
  expect tab.count(css(".join")) == 1 and tab.is_visible(in_entry(1, ".smear"))
  expect text(tab, ".summary dd") == "41 cm | 47 cm | 1"
  expect text(tab, ".mistakes b") == "C2 | la"
}

test "a word that's left out for two reasons is given both" {
  tab = open_page("E2 Eb D5 Eb")
  expect tab.texts(css(".mistakes p")) == [
    "Eb falls in the gap between the first two rungs, where the slide can't reach.",
    "Eb is above D5, the top of this chart.",
  ]
}

test "text from a web page or a phone keeps its notes and its holds" {
  tab = open_tab("/?phrase=")
  tab.paste("Phrase", "F3\u{a0}G3")
  expect text(tab, ".score .note small") == "F3 | G3" and tab.count(css(".hollow")) == 0
  tab.type("Phrase", "F3 – G3")
  expect tab.count(in_entry(1, ".hollow")) == 1 and tab.is_visible(in_entry(1, ".smear"))
}

test "a long paste isn't cut off, or read as another note" {
  tab = open_tab("/?phrase=")
  long = "F3 {"- ".repeat(998)}Bb2"
  tab.paste("Phrase", long)
  expect text(tab, ".score .note small") == "F3 | B♭2" and tab.value("Phrase") == long
}

test "an empty field invites a phrase, and every example fills it without a mistake" {
  tab = open_page("")
  expect tab.is_visible("Type a few notes to see where the slide should go.")
  for example in Example.all {
    tab.click(example.title)
    expect tab.value("Phrase") == example.text and tab.count(css(".mistakes p")) == 0
    expect text(tab, ".examples [aria-pressed=true]") == example.title
  }
}

test "Space types in the field and presses a button, until the chart is pressed" {
  tab = open_tab("/")
  tab.press_in("Taps", "space")
  expect tab.value("Phrase") == Example.taps.text

  tab.type("Phrase", "F3")
  tab.key_down("space")
  expect not is_blowing(tab)
  tab.key_up("space")

  point_at_dot(tab, 3, 1)
  tab.pointer_down()
  tab.pointer_up()
  tab.key_down("space")
  expect is_blowing(tab) and tab.value("Phrase") == "F3 "
}

test "after a button, hovering over the chart is enough for Space to blow" {
  tab = open_tab("/")
  tab.click("Taps")
  point_at_dot(tab, 3, 1)
  tab.key_down("space")
  expect is_blowing(tab)
}

test "typing goes on when the mouse drifts onto the chart, until Escape is pressed" {
  tab = open_page("F3 G3")
  point_at_dot(tab, 3, 1)
  for key in ["space", "A", "3"] {
    tab.key_down(key)
    expect not is_blowing(tab)
    tab.key_up(key)
  }

  expect tab.value("Phrase") == "F3 G3 A3"
  tab.press("escape")
  tab.key_down("space")
  expect is_blowing(tab) and tab.value("Phrase") == "F3 G3 A3"
}

test "a selection that's dragged too far, onto the chart, can still be typed over" {
  tab = open_tab("/?phrase=F3")
  tab.point_at("Phrase", 4.0, 20.0)
  tab.pointer_down()
  point_at_dot(tab, 10, 7)
  tab.pointer_up()
  tab.press("g")
  expect tab.value("Phrase") == "g"
}

test "a control keeps the keys during its drag, and the field does until the chart is pressed" {
  control = each("Phrase", "Speed", "Breath")
  tab = open_tab("/?phrase=F3")
  tab.hover(control)
  tab.pointer_down()
  point_at_dot(tab, 10, 7)
  expect tab.is_focused(control)
  tab.pointer_up()
  expect tab.is_focused(if control == "Phrase" { "Phrase" } else { css("#chart") })

  tab.finger_down(css("#chart"), 100.0, 100.0)
  expect tab.is_focused(css("#chart"))
}

fn is_midway(at: (F64, F64), a: (F64, F64), b: (F64, F64)) -> Bool {
  helpers.is_near(at, ((a.0 + b.0) / 2.0, (a.1 + b.1) / 2.0))
}

test "the chart lights the phrase's spots, and joins them" {
  tab = open_page("C3 F3 G3")
  expect text(tab, ".planned") == "C3 | G3 | F3"
  expect tab.count(css(".planned[data-spot='4/6']")) == 1
  expect is_midway(middle(tab, ".route-hop"), dot(tab, 3, 6), dot(tab, 4, 6))
  expect is_midway(middle(tab, ".route-smear"), dot(tab, 4, 6), dot(tab, 4, 4))
}

test "the address keeps the phrase, for a reload or for a friend" {
  tab = open_page("F#3 - B♭3 & .")
  wait(1s)
  friend = open_tab(tab.address(), browser: "friend")
  expect friend.value("Phrase") == "F#3 - B♭3 & ."
  tab.reload()
  expect text(tab, ".score .note small") == "F♯3 | B♭3"
}

test "a phrase that was cleared is still empty after a reload" {
  tab = open_tab("/?phrase=F3")
  tab.type("Phrase", "")
  wait(1s)
  tab.reload()
  expect tab.value("Phrase") == ""
}

test "a phrase that has only just been typed survives a reload" {
  tab = open_page("F3 G3 A3")
  tab.reload()
  expect tab.value("Phrase") == "F3 G3 A3"
}

test "Back returns to a phrase that an example replaced" {
  tab = open_page("F3 G3 A3")
  wait(1s)
  tab.click("Taps")
  wait(1s)
  tab.back()
  expect tab.value("Phrase") == "F3 G3 A3" and text(tab, ".score .note small") == "F3 | G3 | A3"
}

// Hosts refuse a request of over 8 or 16 KB, and then a reload shows an error for the page.
test "a long phrase doesn't lengthen what a reload asks of the host" {
  tab = open_tab("/?phrase=F3")
  tab.paste("Phrase", "—".repeat(1998))
  wait(1s)
  expect tab.address().cut('#').0.size <= "/?".size
}

type Edit = write(Text) | press(Example) | press_by_key(Example) | pause | reload

fn any_edit(edit rng: random.Rng) -> Edit {
  awkward: List<Text> = ["#3 ", "♭\n", "+", " %41", "&phrase=", "?😀"]
  match rng.below(7) {
    0..=2 => :write(awkward[rng.below(awkward.size)])
    3 => :press(Example.all[rng.below(Example.all.size)])
    4 => :press_by_key(Example.all[rng.below(Example.all.size)])
    5 => :pause
    else => :reload
  }
}

test "whatever is done to it, the phrase survives a reload, and Back undoes an example" {
  set_time_limit(120s)
  var rng = random.new(each(1, 2))
  tab = open_tab("/?phrase=F3")
  for _ in 0..40 {
    step = any_edit(edit rng)
    before = tab.value("Phrase")
    match step {
      :write(more) => tab.paste("Phrase", "G{more}")
      :press(example) => tab.click(example.title)
      :press_by_key(example) => tab.press_in(example.title, "enter")
      :pause => wait(1s)
      :reload => tab.reload()
    }

    if step is :pause | :reload { expect tab.value("Phrase") == before }
    if step is :press(example) | :press_by_key(example) and example.text != before {
      tab.back()
      expect tab.value("Phrase") == before
      tab.forward()
      expect tab.value("Phrase") == example.text
    }
  }
}
