// Reads a typed phrase, such as "Bb2 F3@6 - | ~G . Bb". Each note, mistake, hold or rest is one
// beat. The spec functions in its claims are all in phrase_spec.stet.
import ./notes { Note }
import ./phrase_spec {
  beats_of, has_requests, is_timed, is_true_of, note_count, timed_words, with_word,
}
import ./spellings { Spelling, cut_pin, spell }
import ./spots
import ./words

// The first note needs something to be near, if it has no octave. This is F3.
pub const middle_of_range = 53

// The page takes about a second to draw this many, and a link could hold any number.
pub const most_notes = 1000

// `rests` counts the beats of silence that follow the note. `pin` and `asks_smear` are what the
// player asked for, whether or not it can be granted, and the smear is to the next note.
pub type Written {
  pub readonly spelling: Spelling,
  pub readonly note: Note,
  pub readonly beats: Int = 1,
  pub readonly rests: Int = 0,
  pub readonly pin: Int? = none,
  pub readonly asks_smear: Bool = false,
}
  // The name that's shown is the name of the note that's played.
  claim @note == @spelling.number()
  claim @beats >= 1 and @rests >= 0

pub table Fault | explanation: Str {
  not_a_note    | "isn't a note. Write one like F3, Bb2 or C#4, with a space after it."
  too_low       | "is below E1, the lowest pedal note."
  in_the_gap    | "falls in the gap between the first two rungs, where the slide can't reach."
  too_high      | "is above D5, the top of this chart."
}

pub data Mistake { word: Text, fault: Fault }

// A word that's a mistake becomes a beat of rest, so that the others can still be played in time.
pub type Phrase {
  pub readonly notes: List<Written> = [],
  pub readonly mistakes: List<Mistake> = [],
  pub readonly is_cut_short: Bool = false,
  // There's a "~" with no note before it.
  pub readonly opens_with_smear: Bool = false,
  // Which of the text's words each note was read from. It's kept apart from the notes, which the
  // page would otherwise redraw whenever a word is typed ahead of them.
  pub readonly places: List<Size> = [],
}
  claim @places.size == @notes.size
  claim every written in @notes { spots.is_playable(written.note) }
  // Wherever its text came from, it's never too much to plan and draw.
  claim @notes.size + @mistakes.size <= most_notes

pub fn read(text: Str) -> Phrase {
  spec typed = words.split(text)

  // The text can come from a link, and a panic here would blank the page.
  claim never panics
  claim terminates

  // Each word but a "~" has its beat, and each request its note, up to the word that would be a
  // note too many.
  claim result.is_cut_short == (note_count(typed) > most_notes)
  claim result.is_cut_short or is_timed(beats_of(result.notes), timed_words(typed))
  claim result.is_cut_short or has_requests(result, typed, typed.size)
  claim if result.is_cut_short {
    any end in 0..typed.size {
      note_count(typed[..end]) == most_notes
        and typed[end] is not "-" | "." | "~"
        and is_timed(beats_of(result.notes), timed_words(typed[..end]))
        and has_requests(result, typed, end)
    }
  }

  var phrase = Phrase {}, notes_tried = 0
  for at, word in words.split(text) {
    // A word adds at most one beat, so the counts can't overflow.
    invariant every written in phrase.notes { written.beats + written.rests <= at }
    invariant phrase.notes.size + phrase.mistakes.size <= notes_tried <= most_notes
    invariant notes_tried == note_count(typed[..at]) and not phrase.is_cut_short
    invariant is_timed(beats_of(phrase.notes), timed_words(typed[..at]))
    invariant has_requests(phrase, typed, at)

    proof phrase_spec.stays_timed(beats_of(phrase.notes), timed_words(typed[..at]), word)
    match words.sign_of(word) {
      some(:smear) => phrase.ask_smear()
      some(:hold) => phrase.add_beat(is_rest: false)
      some(:rest) => phrase.add_beat(is_rest: true)
      none => {
        if notes_tried == most_notes { return Phrase { ..phrase, is_cut_short: true } }
        phrase.add_note(word, at)
        notes_tried += 1
      }
    }
  }

  phrase
}

// A hold lengthens whatever came just before it, whether that's a note or a rest.
fn Phrase.add_beat(edit self, is_rest: Bool) {
  claim beats_of(@notes) == with_word(beats_of(old @notes), if is_rest { "." } else { "-" })

  if @notes.is_empty() { return }
  edit last = @notes[@notes.size - 1]
  if is_rest or last.rests > 0 { last.rests += 1 } else { last.beats += 1 }
  prove @notes[..@notes.size - 1] == (old @notes)[..@notes.size - 1]
}

fn Phrase.ask_smear(edit self) {
  claim beats_of(@notes) == beats_of(old @notes)

  if @notes.is_empty() {
    @opens_with_smear = true
  } else {
    @notes[@notes.size - 1].asks_smear = true
  }
}

fn Phrase.add_note(edit self, word: Str, place: Size) {
  spec spelling = spell(cut_pin(word).0, (old @notes).last()?.note else middle_of_range)

  proved require @notes.size + @mistakes.size < most_notes and word != "-"

  // A word is either kept, or listed with a reason that's true of it at this place in the phrase.
  claim @notes.size == old @notes.size + 1
    or any mistake in @mistakes { mistake.word == word and is_true_of(mistake.fault, spelling) }

  claim beats_of(@notes) == with_word(beats_of(old @notes), word)

  written = read_note(word, @notes.last()?.note else middle_of_range) catch fault {
    mistake = Mistake { word, fault }
    if not @mistakes.has(mistake) { @mistakes.push(mistake) }
    @add_beat(is_rest: true)
    return
  }

  @notes.push(written)
  @places.push(place)
}

fn read_note(word: Str, near: Note) -> Written {
  spec spelled = spell(cut_pin(word).0, near)

  // A word is kept just when it spells a note that the horn can play, whatever its pin is.
  claim succeeds == (spelled is some(it) and spots.is_playable(it.number()))
  claim if succeeds { result.spelling == spelled }

  (name, pin) = cut_pin(word)
  spelling = spell(name, near) else fail Fault.not_a_note
  number = spelling.number()
  if number < spots.lowest_note { fail Fault.too_low }
  if number > spots.highest_note { fail Fault.too_high }
  if spots.of_note(number).is_empty() { fail Fault.in_the_gap }
  Written { spelling, note: number, pin }
}
