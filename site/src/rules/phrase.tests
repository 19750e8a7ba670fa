fn names(text: Str) -> Text { read(text).notes.map(it => it.spelling.name()).join(" ") }
fn numbers(text: Str) -> List<Int> { read(text).notes.map(it => Int(it.note)) }
fn rhythm(text: Str) -> List<(Int, Int)> { read(text).notes.map(it => (it.beats, it.rests)) }
fn faults(text: Str) -> List<Fault> { read(text).mistakes.map(it => it.fault) }

test "notes are read in either case, and keep their spelling" {
  expect names("bb2 B3, f#3 | G♭3\nC♯4") == "B♭2 B3 F♯3 G♭3 C♯4"
  expect numbers("bb2 B3, f#3 | G♭3\nC♯4") == [46, 59, 54, 54, 61]
  expect numbers("Cb4 B#3") == [59, 60]
}

test "every spelling of every note is read at its own pitch, or refused for the right reason" {
  keyboard = "C.D.EF.G.A.B"
  for number in 12..=131 {
    letter = Char(keyboard[number % 12])
    if letter == '.' { continue }
    for (sign, shift) in [("", 0), ("♮", 0), ("b", -1), ("♭", -1), ("#", 1), ("♯", 1)] {
      word = "{letter}{sign}{number / 12 - 1}"
      match number + shift {
        0..=27 => expect faults(word) == [:too_low]
        28..=34 | 40..=74 => expect numbers(word) == [number + shift]
        35..=39 => expect faults(word) == [:in_the_gap]
        else => expect faults(word) == [:too_high]
      }
    }
  }
}

test "a note with no octave is the nearest to the one before it" {
  expect names("C D E F G A B C") == "C3 D3 E3 F3 G3 A3 B3 C4"
  expect names("C4 b bb F") == "C4 B3 B♭3 F3"
  expect names("C3 F#") == "C3 F♯3"
  expect names("B") == "B3" and names("C") == "C3"
}

test "with no octave, a note is at most five semitones down or six up, past any rest or mistake" {
  for before in 45..=68 {
    for next in before - 5..=before + 6 {
      name = notes.name(next)
      expect numbers("{notes.name(before)} . C9 {name[..name.size - 1]}") == [before, next]
    }
  }
}

test "a flat sign that has strayed from its letter isn't the note B" {
  expect names("A ♭ G3") == "A3 G3"
  for word in ["♭", "♭3", "♭♭3", "♭#3"] { expect faults(word) == [:not_a_note] }
}

test "a note takes at most one sign, straight after its letter" {
  signs: List<Text> = ["♮", "♯", "#", "♭", "b"]
  for first in signs {
    for second in signs {
      for octave in ["", "3"] { expect faults("F{first}{second}{octave}") == [:not_a_note] }
    }
  }

  for word in ["♮", "♮3", "♮F3", "F3♮", "F@1♮"] { expect faults(word) == [:not_a_note] }
}

test "a dash holds and a dot rests" {
  expect rhythm("- . F3 - - G3 . - A3-.") == [(3, 0), (1, 2), (2, 1)]
  expect rhythm("F3— G3…") == [(3, 0), (1, 3)]
}

test "a no-break space separates words, and a phone's dash is a hold" {
  expect rhythm("F3\u{a0}G3") == [(1, 0), (1, 0)]
  expect rhythm("F3 – G3") == [(2, 0), (1, 0)]
}

test "a mistake is a beat of rest, and so is each dash or dot after it" {
  expect rhythm("F3 C2 - - - G3") == [(1, 4), (1, 0)]
  expect rhythm("C2 - F3 G3 la la A") == [(1, 0), (1, 2), (1, 0)]
  expect rhythm("F3 - H . -") == [(2, 3)]
}

test "each mistake is reported once, and the rest of the phrase is kept" {
  expect faults("H3 Eb1 C2 Eb5 H3") == [:not_a_note, :too_low, :in_the_gap, :too_high]
  expect names("E1 H3 D5") == "E1 D5"
  for word in ["F33", "F+3", "Fbb3", "#", "é", "Bé", "F3G3", "C99999999999999999999"] {
    expect faults(word) == [:not_a_note]
  }
}

test "a thousand notes are read with their holds, and any more are said to be left out" {
  full = "F ".repeat(999) + "G - ."
  expect not read(full).is_cut_short and read("{full} A").is_cut_short
  for text in [full, "{full} A - -"] {
    expect rhythm(text).size == 1000 and rhythm(text).last() == (2, 1)
  }

  // A mistake counts as a note, even if it's a repeat.
  expect read("H ".repeat(1000) + "F").is_cut_short
}

test "whatever is typed, every note that's kept can be played" (text: Text, picks: List<u8>) {
  pieces: List<Text> = [
    "C",
    "e",
    "B",
    "b",
    "#",
    "♭",
    "0",
    "2",
    "9",
    " ",
    " ",
    "-",
    ".",
    "~",
    "@",
    text,
  ]
  for written in read(picks.map(pick => pieces[pick % pieces.size]).join("")).notes {
    expect not spots.of_note(written.note).is_empty()
  }
}

fn pins(text: Str) -> List<Int?> { read(text).notes.map(it => it.pin) }
fn smears(text: Str) -> List<Bool> { read(text).notes.map(it => it.asks_smear) }

test "a pin is one digit straight after a note, with or without its octave" {
  expected: List<Int?> = [1, none, 5, 0, 9]
  expect pins("F4@1 G4 b♭@5-F3@0~f#@9") == expected
  expect names("F4@1 G4 b♭@5-F3@0~f#@9") == "F4 G4 B♭4 F3 F♯3"
}

test "any other word with an @ is a mistake" {
  for word in [
    "G3@", "G@", "@", "@1", "G3@12", "G3@1@2", "G@@1", "G@13", "G3@+", "G3@x", "G3@١", "H@1",
  ] {
    expect faults("F3 {word} A3") == [:not_a_note] and rhythm("F3 {word} A3") == [(1, 1), (1, 0)]
  }

  expect pins("F3 @1 G3-@4").all(pin => pin is none)
  expect read("C2@1").mistakes == [Mistake { word: "C2@1", fault: :in_the_gap }]
}

test "a ~ anywhere between two notes is one request, and takes no time" {
  for text in ["F3 G3 - ~ A3", "F3 G3 ~ - A3", "F3 G3~-~~A3", "F3|G3–,~\nA3"] {
    expect smears(text) == [false, true, false] and rhythm(text) == [(1, 0), (2, 0), (1, 0)]
    expect not read(text).opens_with_smear
  }

  expect smears("F3 . ~ G3 la ~ A3 ~") == [true, true, true]
  expect read("~").opens_with_smear and read("la ~ - F3").opens_with_smear
  expect smears("la ~ - F3") == [false]
}

test "a ~ doesn't count toward the thousand notes" {
  full = "~F3~Bb3".repeat(500)
  expect read("{full}~~").notes.size == 1000 and not read("{full}~~").is_cut_short
  expect smears("{full}~F3").last() == true and smears("{full} F3~").last() == false
}

test "no request changes a phrase's pitches, beats or mistakes" (picks: List<(u8, u8, u8)>) {
  pieces: List<Text> = ["F3", "Bb", "c#", "D5", "E2", "Eb", "C2", "la", "-", "."]
  var plain = "", asking = ""
  for (pick, pin, gap) in picks {
    word = pieces[pick % pieces.size]
    plain.add(" {word}")
    asking.add("{[" ", "~", " ~ ", "~,~"][gap % 4]}{word}")
    if word is not "-" | "." and pin % 20 < 10 { asking.add("@{pin % 10}") }
  }

  expect names(asking) == names(plain) and rhythm(asking) == rhythm(plain)
  expect read(asking).mistakes.is_empty() == read(plain).mistakes.is_empty()
}

test "no kind of space, and no ♮ on a plain note, changes what's read" (
  picks: List<(u8, u8, Bool)>,
) {
  pieces: List<Text> = ["F♮3", "F#3", "b♮", "Bb", "f♮@6", "D♮5@2", "E♮", "C♮2", "la", "-", ".", "~"]
  var kinds = List<Char>(), plain = "", varied = ""
  for space in words.spaces.chars { kinds.push(space) }
  for (pick, kind, has_sign) in picks {
    word = pieces[pick % pieces.size]
    plain.add(" {word.replace("♮", "")}")
    varied.add("{kinds[kind % kinds.size]}{word.replace("♮", if has_sign { "♮" } else { "" })}")
  }

  // The plan and the staff are made from these notes alone.
  expect read(varied).notes == read(plain).notes
  expect read(varied).mistakes.is_empty() == read(plain).mistakes.is_empty()
}
