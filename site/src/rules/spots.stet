// The places on the horn where a written note can be played.
import ./notes { Note }
import ./tube { Harmonic, Slide }

pub const last_position = 7
pub const lowest_note = note_with_slide_closed(1) - (last_position - 1)
pub const highest_note = note_with_slide_closed(tube.top_harmonic)

// Each position is a semitone lower than the one before it.
pub type Position = Int where 1 <= it <= last_position

pub data Spot { harmonic: Harmonic, position: Position } where is_in_reach(harmonic, position)

// The seventh harmonic is a third of a semitone flat. Players shorten the slide to correct it, and
// in first position there's no slide left to shorten.
pub fn is_in_reach(harmonic: Int, position: Int) -> Bool { harmonic != 7 or position != 1 }

table note_with_slide_closed(harmonic: Harmonic) -> Note {
  1  => 34
  2  => 46
  3  => 53
  4  => 58
  5  => 62
  6  => 65
  7  => 68
  8  => 70
  9  => 72
  10 => 74
}

pub fn Spot.note(self) -> Note { note_with_slide_closed(@harmonic) - (@position - 1) }

// Where the slide has to be to play the note in tune, which differs a little on each harmonic.
pub fn Spot.slide(self) -> Slide { tube.slide_for(@harmonic, notes.pitch(@note())) }

// At every spot, the tube really does sound that spot's note, to within 1%, or a sixth of a
// semitone.
pub proof fn sounds_its_note(spot: Spot) {
  spec written = notes.pitch(spot.note())
  claim (tube.rung(spot.harmonic, spot.slide()) - written).abs() * 100 < written
}

// No spot is missing. If any slide brings a harmonic that close to a note, it has a spot for it.
pub proof fn has_a_spot(harmonic: Harmonic, slide: Slide, note: Note) {
  spec written = notes.pitch(note)

  require (tube.rung(harmonic, slide) - written).abs() * 100 < written

  claim any spot: Spot { spot.harmonic == harmonic and spot.note() == note }

  position = note_with_slide_closed(harmonic) - note + 1
  prove 1 <= position <= last_position and is_in_reach(harmonic, position)
  prove Spot { harmonic, position }.note() == note
}

// The horn plays E1 to B♭1, and E2 to D5.
pub spec fn is_playable(note: Int) -> Bool { 28 <= note <= 34 or 40 <= note <= 74 }

// Every way to play a note, with the shortest slide first.
pub fn of_note(note: Note) -> List<Spot> {
  claim every spot: Spot { result.has(spot) == (spot.note() == note) }
  claim result.is_empty() == not is_playable(note)
  claim every spot in result { result[0].slide() <= spot.slide() }

  var found = List<Spot>()
  for harmonic in 1..=tube.top_harmonic {
    position = note_with_slide_closed(harmonic) - note + 1
    if 1 <= position <= last_position and is_in_reach(harmonic, position) {
      found.push(Spot { harmonic, position })
    }
  }

  found
}

// Every spot along one rung, with the shortest slide first.
pub fn of_harmonic(harmonic: Harmonic) -> List<Spot> {
  var found = List<Spot>()
  for position in 1..=last_position {
    if is_in_reach(harmonic, position) { found.push(Spot { harmonic, position }) }
  }

  found
}

pub type Way = inward | outward

// A slide that's within this many millimeters of a spot counts as being there already.
const near_enough = 35

// The slide for the next note along a rung, or for the rung's end if there's none.
pub fn next_stop(harmonic: Harmonic, from: Slide, way: Way) -> Slide {
  stops = of_harmonic(harmonic).map(spot => spot.slide())
  end = Spot { harmonic, position: last_position }.slide()
  match way {
    :inward => stops.last_where(stop => stop < from - near_enough) else 0
    :outward => stops.first_where(stop => stop > from + near_enough) else max(end, from)
  }
}
