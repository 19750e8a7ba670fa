// Splits a phrase's text into words, and tells the signs among them from the notes.
import unicode

// A sign is a word by itself, even with no spaces around it.
pub type Sign = hold | rest | smear

// Any word that isn't a sign is tried as a note.
pub table sign_of(word: Str) -> Sign? {
  "-"  => :hold
  "."  => :rest
  "~"  => :smear
  else => none
}

// Bar lines and commas are only for the eye. A phone turns "--" and "..." into one character each.
const respellings: List<(Text, Text)> = [
  ("|", " "),
  (",", " "),
  ("–", "-"),
  ("—", "--"),
  ("…", "..."),
  ("-", " - "),
  (".", " . "),
  ("~", " ~ "),
]

pub fn split(text: Str) -> List<Text> {
  var spaced: Text = text
  for (from, to) in respellings { spaced = spaced.replace(from, to) }
  var found = List<Text>()
  for word in unicode.split_where(spaced, character => character.is_space()) {
    if not word.is_empty() { found.push(word) }
  }

  found
}

// The bytes at which a word that isn't a sign begins and ends. `place` counts the words from 0.
pub fn span(text: Str, place: Size) -> (Int, Int) {
  var start = 0, end = 0
  for word in split(text)[..place + 1] {
    // A sign may have been typed some other way, and no other word can match inside one.
    if sign_of(word) is not none { continue }
    start = end + (text[end..].find_bytes(word) else panic("a word comes from its text"))
    end = start + word.size
  }

  (start, end)
}
