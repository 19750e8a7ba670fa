// What a phrase should sound like, beat by beat. It's only used in the phrase reader's claims.
import ./notes { Note }
import ./phrase { Written }
import ./spellings { cut_pin, spell }
import ./spots

type Sound = begun | held | silent

// Even a silent beat has the latest note, since the next may have to be near it.
pub data Beat { note: Note, sound: Sound }

spec fn opening_silence() -> Beat { Beat { note: phrase.middle_of_range, sound: :silent } }

pub spec fn beats_of(written: [Written]) -> [Beat] {
  claim result.last()?.note == written.last()?.note
  claim every it in written { it.beats + it.rests <= result.size }

  last = written.last() else return []
  beats_of(written[..written.size - 1]) + range_list(0, last.beats + last.rests).map(i => Beat {
    note: last.note,
    sound: if i == 0 { :begun } else if i < last.beats { :held } else { :silent },
  })
}

// A playable note begins, pinned or not. A dash carries on the beat before, and any other word is
// silence.
spec fn beat_for(word: Str, before: Beat) -> Beat {
  name = cut_pin(word).0
  if spell(name, before.note) is some(spelled) and spots.is_playable(spelled.number()) {
    return Beat { note: spelled.number(), sound: :begun }
  }

  Beat { ..before, sound: if word == "-" and before.sound != :silent { :held } else { :silent } }
}

// From the first playable note on, each word has exactly one beat, which is what the word says.
pub spec fn is_timed(heard: [Beat], typed: [Text]) -> Bool {
  start = typed.size - heard.size
  start >= 0
    and (every word in typed[..start] { beat_for(word, opening_silence()).sound == :silent })
    and (heard.is_empty() or heard[0].sound == :begun)
    and every i, beat in heard {
      beat == beat_for(typed[start + i], if i == 0 { opening_silence() } else { heard[i - 1] })
    }
}

// A word adds its beat, unless that would be a silence before the first note.
pub spec fn with_word(heard: [Beat], word: Str) -> [Beat] {
  beat = beat_for(word, heard.last() else opening_silence())
  if heard.is_empty() and beat.sound == :silent { [] } else { heard + [beat] }
}

pub proof fn stays_timed(heard: [Beat], typed: [Text], word: Text) {
  require is_timed(heard, typed)
  claim is_timed(with_word(heard, word), typed + [word])
}
