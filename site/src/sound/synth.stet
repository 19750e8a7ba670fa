// Makes the trombone's sound, a sample at a time.
import math { tau }
import random
import ../rules/horn { Horn }
import ../rules/tube
import ./room { Room }

// How long each change takes to get most of the way, in seconds.
const attack_time = 0.016
const release_time = 0.028
const glide_time = 0.012
const crack_time = 0.05

// In hertz. The overtones thin out above `brightness`, and the bell holds in what's below its
// cutoff.
const brightness = 1150.0
const bell_cutoff = 420.0

const inaudible = 0.0001

// What the horn should be sounding. The pitch is in millihertz, and the breath is in percent.
pub data Tone { pitch: Int = 0, harmonic: Int = 0, breath: Int = 0 }

pub fn tone_of(trombone: Horn, force: Int) -> Tone {
  claim result.breath == if trombone.is_blowing { force } else { 0 }

  // What's sent to be sounded for a settled note is a whole-numbered harmonic of the current tube.
  claim if trombone.is_blowing and trombone.is_settled() {
    result.pitch == trombone.harmonic * tube.fundamental(trombone.hand.slide)
  }

  if not trombone.is_blowing { return Tone {} }
  Tone { pitch: trombone.pitch(), harmonic: trombone.harmonic, breath: force }
}

// The air in the tube, vibrating on one harmonic.
data Vibration { hertz: F64, phase: F64 = 0.0, level: F64 = 0.0 }

// This is the closed form of a sum of overtones, each `ratio` times as strong as the one before.
// The ratio grows with the level, and that brightening is what makes the sound brassy.
fn Vibration.next(edit self, step: F64) -> F64 {
  @phase = (@phase + tau * @hertz * step).floor_mod(tau)
  ratio = (-@hertz / (brightness * (0.15 + @level))).exp()
  wave = @phase.sin() / (1.0 - 2.0 * ratio * @phase.cos() + ratio * ratio)

  // A low note has many more overtones, which would otherwise pile up and clip.
  @level * wave * (1.0 - ratio * ratio).pow(0.8)
}

pub type Synth {
  // The seconds between two samples.
  step: F64,
  tone: Tone = Tone {},
  current: Vibration? = none,
  // A cracked note dies away under its successor, and the two beat against each other.
  dying: List<Vibration> = [],
  splutter: F64 = 0.0,
  hiss: F64 = 0.0,
  held_in: F64 = 0.0,
  noise: random.Rng,
  room: Room,
}

pub fn Synth.new(sample_rate: F64) -> Synth {
  Synth { step: 1.0 / sample_rate, noise: random.new(1), room: Room(sample_rate) }
}

pub fn Synth.play(edit self, tone: Tone) {
  if tone.breath == 0 or tone.harmonic != @tone.harmonic {
    if @current.take() is some(ended) {
      @dying.push(ended)
      if tone.breath > 0 { @splutter = 1.0 }
    }
  }

  if tone.breath > 0 and @current is none {
    @current = Vibration { hertz: F64(tone.pitch) / 1000.0 }
  }

  @tone = tone
}

pub fn Synth.fill(edit self, edit block: [F32]) {
  for edit sample in block {
    inside = @next_in_tube() * @next_roughness()
    @held_in += (inside - @held_in) * tau * bell_cutoff * @step
    sample = F32((0.55 * @room.next(inside - @held_in)).tanh())
  }

  @dying.retain(vibration => vibration.level > inaudible)
  if @splutter < inaudible { @splutter = 0.0 }
}

fn Synth.next_in_tube(edit self) -> F64 {
  var total = 0.0
  if edit @current is some(vibration) {
    vibration.hertz += (F64(@tone.pitch) / 1000.0 - vibration.hertz) * @step / glide_time
    vibration.level += (F64(@tone.breath) / 100.0 - vibration.level) * @step / attack_time
    total += vibration.next(@step)
  }

  fade_time = if @splutter > 0.1 { crack_time } else { release_time }
  for edit vibration in @dying {
    vibration.level -= vibration.level * @step / fade_time
    total += vibration.next(@step)
  }

  total
}

// The lips never buzz quite evenly, and for a moment after a crack they're far from it.
fn Synth.next_roughness(edit self) -> F64 {
  @hiss += (2.0 * @noise.float() - 1.0 - @hiss) * 0.1
  @splutter -= @splutter * @step / crack_time
  1.0 + @hiss * (0.1 + 2.5 * @splutter)
}
