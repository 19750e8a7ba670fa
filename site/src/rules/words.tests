// All that have Unicode's White_Space property.
pub const spaces = "\t\n\u{b}\u{c}\r \u{85}\u{a0}\u{1680}\u{2028}\u{2029}\u{202f}\u{205f}\u{3000}"
  + "\u{2000}\u{2001}\u{2002}\u{2003}\u{2004}\u{2005}\u{2006}\u{2007}\u{2008}\u{2009}\u{200a}"

// What a character that ends a word adds to the phrase, or none if it's part of a word. This is
// kept apart from `respellings`, so that a slip there can't change it too.
fn meaning(character: Char) -> List<Text>? {
  if spaces.contains("{character}") { return some([]) }
  match character {
    '|' | ',' => some([])
    '-' | '–' => some(["-"])
    '—' => some(["-", "-"])
    '.' => some(["."])
    '…' => some([".", ".", "."])
    '~' => some(["~"])
    else => none
  }
}

fn words_by_character(text: Str) -> List<Text> {
  var found = List<Text>(), word = ""
  for character in "{text} ".chars {
    if meaning(character) is some(signs) {
      if not word.is_empty() { found.push(replace(edit word, "")) }
      found += signs
    } else {
      word.push_char(character)
    }
  }

  found
}

test "every character is a space, a hold, a rest, a smear or part of its word" {
  for code in 0..=0x10ffff {
    character = Char.of(code) else continue
    text = "F3{character}G3"
    expect split(text) == words_by_character(text)
  }
}

const pieces_of_phrases: List<Text> = [
  "F3",
  "Bb",
  "la",
  " ",
  "\n",
  "\u{a0}",
  "\u{3000}",
  "|",
  ",",
  "-",
  "–",
  "—",
  ".",
  "…",
  "~",
]

test "no word or beat is lost, whatever is next to it" {
  var texts: List<Text> = [""]
  for _ in 0..4 {
    texts = texts.flat_map(text => pieces_of_phrases.map(piece => "{text}{piece}"))
    for text in texts { expect split(text) == words_by_character(text) }
  }

  long = "{texts.join("")}{"la".repeat(5000)}"
  expect split(long) == words_by_character(long)
}

test "no word or beat is lost from any text" (parts: List<(Text, u8)>) {
  text =
    parts.map(((part, pick)) => part + pieces_of_phrases[pick % pieces_of_phrases.size]).join("")
  expect split(text) == words_by_character(text)
}

test "a word is found in its text, however the signs before it were typed" {
  text = "F3—~…B♭3@1 |\u{3000}F3"
  expect split(text) == ["F3", "-", "-", "~", ".", ".", ".", "B♭3@1", "F3"]
  expect [0, 7, 8].map(place => span(text, place)) == [(0, 2), (9, 16), (21, 23)]
}
