// What the phrase reader has to do: its beats, its requests and its mistakes. It's only used in the
// reader's claims. It spells out the signs for itself, so that a slip in `words.sign_of` is caught.
import ./notes { Note }
import ./phrase { Fault, Phrase, Written, middle_of_range }
import ./spellings { Spelling, cut_pin, spell }
import ./spots

// Counts the words that are tried as notes, so mistakes too.
pub spec fn note_count(typed: [Text]) -> Int { typed.count(word => word is not "-" | "." | "~") }

// The words that take a beat.
pub spec fn timed_words(typed: [Text]) -> [Text] { typed.filter(word => word != "~") }

type Sound = begun | held | silent

// Even a silent beat has the latest note, since the next may have to be near it.
pub data Beat { note: Note, sound: Sound }

spec fn opening_silence() -> Beat { Beat { note: middle_of_range, sound: :silent } }

pub spec fn beats_of(written: [Written]) -> [Beat] {
  claim result.last()?.note == written.last()?.note
  claim every it in written { it.beats + it.rests <= result.size }

  last = written.last() else return []
  beats_of(written[..written.size - 1]) + range_list(0, last.beats + last.rests).map(i => Beat {
    note: last.note,
    sound: if i == 0 { :begun } else if i < last.beats { :held } else { :silent },
  })
}

// A playable note begins, pinned or not. A dash carries on the beat before, and any other word is
// silence.
spec fn beat_for(word: Str, before: Beat) -> Beat {
  name = cut_pin(word).0
  if spell(name, before.note) is some(spelled) and spots.is_playable(spelled.number()) {
    return Beat { note: spelled.number(), sound: :begun }
  }

  Beat { ..before, sound: if word == "-" and before.sound != :silent { :held } else { :silent } }
}

// From the first playable note on, each word has exactly one beat, which is what the word says.
pub spec fn is_timed(heard: [Beat], typed: [Text]) -> Bool {
  start = typed.size - heard.size
  start >= 0
    and (every word in typed[..start] { beat_for(word, opening_silence()).sound == :silent })
    and (heard.is_empty() or heard[0].sound == :begun)
    and every i, beat in heard {
      beat == beat_for(typed[start + i], if i == 0 { opening_silence() } else { heard[i - 1] })
    }
}

// A word adds its beat, unless that would be a silence before the first note.
pub spec fn with_word(heard: [Beat], word: Str) -> [Beat] {
  beat = beat_for(word, heard.last() else opening_silence())
  if heard.is_empty() and beat.sound == :silent { [] } else { heard + [beat] }
}

pub proof fn stays_timed(heard: [Beat], typed: [Text], word: Text) {
  require is_timed(heard, typed)
  claim is_timed(with_word(heard, word), typed + [word])
}

spec fn has_tilde(typed: [Text], from: Int, to: Int) -> Bool {
  any at in from..to { typed.get(at) == "~" }
}

// In the words up to `end`, each note has its own word's pin, and asks for a smear just if there's
// a "~" between that word and the next note's.
pub spec fn has_requests(phrase: Phrase, typed: [Text], end: Int) -> Bool {
  require end <= typed.size

  phrase.opens_with_smear == has_tilde(typed, 0, phrase.places.first() else end)
    and every i, written in phrase.notes {
      (own, next) = (phrase.places[i], phrase.places.get(i + 1) else end)
      near = if i == 0 { middle_of_range } else { phrase.notes[i - 1].note }
      own < next <= end
        and spell(cut_pin(typed[own]).0, near) == written.spelling
        and cut_pin(typed[own]).1 == written.pin
        and written.asks_smear == has_tilde(typed, own, next)
    }
}

// The reason that's given for a mistake is true of the word that was spelled this way.
pub spec fn is_true_of(fault: Fault, spelling: Spelling?) -> Bool {
  spelled = spelling else return fault == :not_a_note
  match fault {
    :not_a_note => false
    :too_low => spelled.number() < 28
    :in_the_gap => 34 < spelled.number() < 40
    :too_high => spelled.number() > 74
  }
}
