// The trombone as a tube whose length the slide changes. Lengths are whole millimeters and pitches
// are whole millihertz, so that "on a harmonic" is exact and can be proved.

// In millimeters a second.
const speed_of_sound = 343_000

// The acoustic length of a tenor trombone with its slide closed, which puts it in B flat.
const closed_length = 2943

pub const reach = 620
pub const top_harmonic = 10

// How far the slide is pushed out.
pub type Slide = Int where 0 <= it <= reach
pub type Harmonic = Int where 1 <= it <= top_harmonic

// The slide is a U, so the air travels its extension twice.
pub fn length(slide: Slide) -> Int { closed_length + 2 * slide }

pub fn fundamental(slide: Slide) -> Int {
  // Half a wave fits the tube, to within a millihertz.
  claim result * 2 * length(slide) <= speed_of_sound * 1000 < (result + 1) * 2 * length(slide)
  claim 40_000 <= result <= 60_000

  speed_of_sound * 1000 / (2 * length(slide))
}

// The pitch of one rung of the ladder that this slide sets.
pub fn rung(harmonic: Harmonic, slide: Slide) -> Int { harmonic * fundamental(slide) }

// The slide that brings a harmonic closest to a pitch.
pub fn slide_for(harmonic: Harmonic, pitch: Size) -> Slide {
  require pitch > 0

  wanted_length = harmonic * speed_of_sound * 1000 / (2 * pitch)
  ((wanted_length - closed_length + 1) / 2).clamp(0, reach)
}
