// A small room to play in, made of a few echoes that dull as they repeat.

// In seconds. No two are in a simple ratio, so that they don't ring at any one pitch.
const delays = [0.0297, 0.0371, 0.0411, 0.0437, 0.0533, 0.0619]
const feedback = 0.68
const echo_level = 0.045

data Echo { samples: List<F64>, at: Int = 0, dulled: F64 = 0.0 }

pub type Room { echoes: List<Echo> }

pub fn Room.new(sample_rate: F64) -> Room {
  sizes = delays.map(delay => (delay * sample_rate).to_int_clamped(low: 1))
  Room { echoes: sizes.map(size => Echo { samples: List.filled(size, 0.0) }) }
}

pub fn Room.next(edit self, direct: F64) -> F64 {
  var heard = direct
  for edit echo in @echoes {
    echo.dulled += (echo.samples[echo.at] - echo.dulled) * 0.35

    // Numbers that fade forever become so small that a processor is slow to work with them.
    if echo.dulled.abs() < 1e-12 { echo.dulled = 0.0 }
    echo.samples[echo.at] = direct + echo.dulled * feedback
    echo.at = (echo.at + 1) % echo.samples.size
    heard += echo.dulled * echo_level
  }

  heard
}
