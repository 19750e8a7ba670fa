// Tells which note and which pin a word spells, such as "Bb2" or "f♯@5".
import ./notes { Note }

const letters = "CDEFGAB"
const semitones_above_c = [0, 2, 4, 5, 7, 9, 11]

pub table Accidental | shift: Int | in_name: Str | on_staff: Str {
  flat               | -1         | "♭"          | "♭"
  natural            | 0          | ""           | "♮"
  sharp              | 1          | "♯"          | "♯"
}

type Letter = Int where 0 <= it < 7

// An octave is written as one digit.
type Octave = Int where 0 <= it <= 9

// A note as it was written, since F♯ and G♭ are on different lines of the staff.
pub data Spelling { letter: Letter, accidental: Accidental, octave: Octave }

pub fn Spelling.name(self) -> Text { "{Char(letters[@letter])}{@accidental.in_name}{@octave}" }

pub fn Spelling.number(self) -> Int {
  12 * (@octave + 1) + semitones_above_c[@letter] + @accidental.shift
}

// Takes an "@" and one digit off the end of a word. Any other "@" stays, and spoils the spelling.
pub fn cut_pin(word: Str) -> (Str, Int?) {
  (name, after) = word.cut('@')
  if after is some(digit) and digit.size == 1 and digit.to_int() is some(pin) { return (name, pin) }

  (word, none)
}

// A word with no octave is given the one that's nearest to `near`.
pub fn spell(word: Str, near: Note) -> Spelling? {
  letter = try letters.find(try word.upper_ascii().bytes.first())
  (accidental, digits) = cut_accidental(word[1..])
  lowest = Spelling { letter, accidental, octave: 0 }
  octave = match digits.size {
    0 => (near - lowest.number() + 6) / 12
    1 => try digits.to_int()
    else => return none
  }

  Spelling { ..lowest, octave: try Octave.of(octave) }
}

// A word can be typed in either case, so "BB3" is B♭3, as "bb3" is.
const typed_accidentals: List<(Text, Accidental)> = [
  ("♭", :flat),
  ("b", :flat),
  ("B", :flat),
  ("♯", :sharp),
  ("#", :sharp),
  ("♮", :natural),
]

fn cut_accidental(text: Str) -> (Accidental, Str) {
  for (typed, accidental) in typed_accidentals {
    if text.strip_prefix(typed) is some(rest) { return (accidental, rest) }
  }

  (:natural, text)
}
