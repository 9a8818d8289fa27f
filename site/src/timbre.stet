// Makes the sounds, sample by sample. Each is a sum of sine waves that die away at their own rates.
import math { tau }
import random
import ./caravan { Voice }

// `ratio` multiplies the note's frequency, and `life` is the seconds that it takes to fade by 1/e.
data Partial { ratio: F64, level: F64, life: F64 }

// A stone bar's overtones aren't harmonics, and are gone almost at once. They make the clink, and
// leave the note itself to ring on. The second partial beats slowly against the first.
const ring_partials = [
  Partial { ratio: 1.0, level: 0.15, life: 0.36 },
  Partial { ratio: 1.004, level: 0.04, life: 0.5 },
  Partial { ratio: 2.756, level: 0.08, life: 0.09 },
  Partial { ratio: 3.93, level: 0.035, life: 0.05 },
  Partial { ratio: 5.404, level: 0.04, life: 0.03 },
  Partial { ratio: 8.933, level: 0.025, life: 0.012 },
  Partial { ratio: 0.47, level: 0.06, life: 0.012 },
]

// The hum's harmonics let a small speaker suggest a note that's too low for it.
const hum_partials = [
  Partial { ratio: 1.0, level: 0.04, life: 1.3 },
  Partial { ratio: 2.0, level: 0.018, life: 1.1 },
  Partial { ratio: 2.006, level: 0.009, life: 1.4 },
  Partial { ratio: 3.0, level: 0.01, life: 0.8 },
  Partial { ratio: 4.0, level: 0.006, life: 0.7 },
]

pub table duration(voice: Voice) -> F64 {
  :ring => 1.8
  :hum  => 5.0
}

table attack(voice: Voice) -> F64 {
  :ring => 0.001
  :hum  => 0.09
}

// The samples of one note, at `rate` samples a second.
pub fn render(voice: Voice, frequency: F64, rate: F64) -> List<F32> {
  var wave = List.filled(sample_count(duration(voice), rate), 0.0)
  partials = if voice == :ring { ring_partials[..] } else { hum_partials[..] }
  for partial in partials { add_partial(edit wave, partial, frequency, rate) }

  // A note that didn't begin and end in silence would click.
  (fade_in, fade_out) = (attack(voice) * rate, 0.3 * F64(wave.size))
  List.filled_by(wave.size, i => {
    F32(wave[i] * min(F64(i) / fade_in, 1.0) * min(F64(wave.size - 1 - i) / fade_out, 1.0))
  })
}

// Turning and shrinking a point is much quicker than taking a sine for every sample.
fn add_partial(edit wave: [F64], partial: Partial, frequency: F64, rate: F64) {
  turns = frequency * partial.ratio / rate

  // A partial that's too high for this rate would be heard as a wrong note.
  if turns >= 0.5 { return }
  decay = (-1.0 / (partial.life * rate)).exp()
  (sine, cosine) = (decay * (tau * turns).sin(), decay * (tau * turns).cos())
  var x = partial.level, y = 0.0
  for edit sample in wave {
    sample += y
    (x, y) = (x * cosine - y * sine, x * sine + y * cosine)
  }
}

pub const echo_level = 0.4

// Each ear has its own echo.
pub fn echoes(rate: F64) -> [List<F32>; 2] { [echo(1, rate), echo(2, rate)] }

// The echo of a wide, open place, which is dull noise that fades.
pub fn echo(seed: u64, rate: F64) -> List<F32> {
  var rng = random.new(seed), samples = List<F32>(), noise = 0.0
  for i in 0..sample_count(2.6, rate) {
    noise += 0.25 * (rng.float() - 0.5 - noise)
    samples.push(F32(noise * (-2.6 * F64(i) / rate).exp()))
  }

  samples
}

fn sample_count(seconds: F64, rate: F64) -> Int { (seconds * rate).to_int_clamped(low: 0) }
