fn listen(edit synth: Synth, seconds: F64) -> List<F64> {
  var block = List.filled((seconds / synth.step).to_int_clamped(low: 0), F32(0.0))
  synth.fill(edit block)
  block.map(sample => F64(sample))
}

fn peak(samples: [F64]) -> F64 { samples.map(sample => sample.abs()).max() else 0.0 }

// The amplitude of one frequency, which is one term of a Fourier transform.
fn strength(samples: [F64], hertz: F64, rate: F64 = 48_000.0) -> F64 {
  var real = 0.0, imaginary = 0.0
  for i, sample in samples {
    real += sample * (tau * hertz * F64(i) / rate).cos()
    imaginary += sample * (tau * hertz * F64(i) / rate).sin()
  }

  2.0 * real.hypot(imaginary) / F64(samples.size)
}

fn holding(pitch: Int, breath: Int = 80, rate: F64 = 48_000.0) -> Synth {
  var synth = Synth(rate)
  synth.play(Tone { pitch, harmonic: 4, breath })
  _ = listen(edit synth, 0.3)
  synth
}

test "a held note has its pitch and its overtones, and nothing between them" {
  rate = each(44_100.0, 48_000.0)
  var synth = holding(232_000, rate: rate)
  heard = listen(edit synth, 0.5)
  for hertz in [232.0, 464.0, 696.0, 928.0] { expect strength(heard, hertz, rate: rate) > 0.05 }
  for hertz in [116.0, 230.0, 234.0, 348.0] { expect strength(heard, hertz, rate: rate) < 0.002 }
}

test "a smear ends exactly on its pitch, even on the lowest note, where a hertz is 42 cents" {
  var synth = holding(58_273)
  synth.play(Tone { pitch: 41_203, harmonic: 4, breath: 80 })
  _ = listen(edit synth, 0.5)

  // The twentieth overtone is at 824.06 Hz, and the other two pitches are two cents from it.
  heard = listen(edit synth, 1.0)
  for off in [823.1, 825.0] { expect strength(heard, 824.06) > 5.0 * strength(heard, off) }
}

test "it's silent before the breath, and dies away after it" {
  var unplayed = Synth(48_000.0)
  expect peak(listen(edit unplayed, 0.1)) == 0.0

  var synth = holding(232_000)
  synth.play(Tone {})
  _ = listen(edit synth, 1.0)
  expect peak(listen(edit synth, 0.1)) < 0.001 and synth.dying.is_empty()
}

test "a crack sounds both notes for a moment, and a smear doesn't" {
  var cracked = holding(200_000), smeared = holding(200_000)
  cracked.play(Tone { pitch: 250_000, harmonic: 5, breath: 80 })
  smeared.play(Tone { pitch: 250_000, harmonic: 4, breath: 80 })
  _ = (listen(edit cracked, 0.02), listen(edit smeared, 0.02))
  old_note = strength(listen(edit cracked, 0.04), 200.0)
  expect old_note > 2.0 * strength(listen(edit smeared, 0.04), 200.0)
  expect strength(listen(edit cracked, 0.2), 250.0) > 0.05
  expect strength(listen(edit smeared, 0.2), 250.0) > 0.05
}

fn edge(breath: Int) -> F64 {
  var synth = holding(200_000, breath: breath)
  heard = listen(edit synth, 0.1)
  strength(heard, 2000.0) / strength(heard, 200.0)
}

test "a harder breath is brighter" { expect edge(100) > 3.0 * edge(30) }

test "the loudest notes leave room to spare, at both ends of the range" {
  var synth = holding(each(41_000, 583_000), breath: 100)
  expect 0.2 < peak(listen(edit synth, 0.1)) < 0.9
}
