import ../rules/tube { Harmonic }

// A harmonic has the same hue wherever it's drawn, so notes of one color can be smeared together.
pub fn hue(harmonic: Harmonic) -> Int { (300 + 36 * harmonic) % 360 }
