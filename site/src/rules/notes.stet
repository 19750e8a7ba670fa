// Notes in equal temperament. A note is its MIDI number, so middle C is 60.

pub type Note = Int where 0 <= it <= 127

// The octave from middle C, in millihertz, with A at 440 Hz.
const middle_octave = [
  261_626, 277_183, 293_665, 311_127, 329_628, 349_228,
  369_994, 391_995, 415_305, 440_000, 466_164, 493_883,
]

// Brass players mostly think in flats.
const names: List<Text> = ["C", "D♭", "D", "E♭", "E", "F", "G♭", "G", "A♭", "A", "B♭", "B"]

pub fn pitch(note: Note) -> Int { (middle_octave[note % 12] << (note / 12)) / 32 }

// A4 is 440 Hz, and each note is the twelfth root of two above the last, to a quarter of a cent.
pub proof fn is_equal_tempered(note: Note) {
  claim pitch(69) == 440_000
  claim if note > 0 {
    105_931 * pitch(note - 1) < 100_000 * pitch(note) < 105_961 * pitch(note - 1)
  }
}

pub fn name(note: Note) -> Text { "{names[note % 12]}{note / 12 - 1}" }

// What a tuner would show: the nearest note, and how many cents sharp of it a pitch is.
pub data Tuning { note: Note, cents: Int }

pub fn tuning(millihertz: Int) -> Tuning {
  semitones = 69.0 + 12.0 * (F64(millihertz) / 440_000.0).log2()
  note = semitones.round().to_int_clamped(0, 127)
  Tuning { note, cents: ((semitones - F64(note)) * 100.0).round().to_int_clamped() }
}
