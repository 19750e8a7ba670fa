// How a phrase is written on the staff: each note's line or space, and the sign before it.
import ./phrase { Written }
import ./spellings { Accidental }

// Counts lines and spaces up from C0.
pub fn height(written: Written) -> Int { 7 * written.spelling.octave + written.spelling.letter }

// The pitch that a musician reads at one note. There are no bar lines, so a sign lasts on its line
// or space until the next one there.
spec fn pitch_read(notes: [Written], shown: [Accidental?], at: Int) -> Int {
  require 0 <= at < notes.size == shown.size

  line = height(notes[at])
  12 * (line / 7 + 1)
    + [0, 2, 4, 5, 7, 9, 11][line % 7]
    + shift_in_force(notes, shown, line, at + 1)
}

spec fn shift_in_force(notes: [Written], shown: [Accidental?], line: Int, end: Int) -> Int {
  require end <= notes.size == shown.size

  if end <= 0 { return 0 }
  if height(notes[end - 1]) == line and shown[end - 1] is some(sign) { return sign.shift }
  shift_in_force(notes, shown, line, end - 1)
}

pub fn signs(notes: [Written]) -> List<Accidental?> {
  claim never panics
  claim result.size == notes.size

  // The staff never shows a different pitch from the one that's played.
  claim every i, written in notes { pitch_read(notes, result, i) == written.note }

  // Every sharp and flat has its sign.
  claim every i, written in notes {
    if written.spelling.accidental != :natural { result[i] == written.spelling.accidental }
  }

  // A plain note has a sign just when the last earlier note on its line or space wasn't plain.
  claim every i, written in notes {
    if written.spelling.accidental == :natural {
      (result[i] is not none) == any j in 0..i {
        height(notes[j]) == height(written)
          and notes[j].spelling.accidental != :natural
          and every between in j + 1..i { height(notes[between]) != height(written) }
      }
    }
  }

  shown = List.filled_by(notes.size, i => sign_for(notes[i], notes[..i]))
  prove every i, written in notes {
    shift_in_force(notes, shown, height(written), i + 1) == written.spelling.accidental.shift
  } by {
    last_is_in_force(notes, shown, height(written), i + 1)
  }

  shown
}

fn sign_for(written: Written, earlier: [Written]) -> Accidental? {
  own = written.spelling.accidental
  if own == :natural and last_on(height(written), earlier) == :natural { none } else { own }
}

fn last_on(line: Int, notes: [Written]) -> Accidental {
  notes.last_where(written => height(written) == line)?.spelling.accidental else :natural
}

proof fn last_is_in_force(notes: [Written], shown: [Accidental?], line: Int, end: Int) {
  require 0 <= end <= notes.size == shown.size
  require every i, written in notes { shown[i] == sign_for(written, notes[..i]) }
  claim shift_in_force(notes, shown, line, end) == last_on(line, notes[..end]).shift

  if end > 0 { last_is_in_force(notes, shown, line, end - 1) }
}
