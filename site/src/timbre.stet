// Makes the sounds, sample by sample. Each is a sum of sine waves that die away at their own rates.
import math { tau }
import random
import ./caravan { Voice }

// `ratio` multiplies the note's frequency, and `life` is the seconds that it takes to fade by 1/e.
data Partial { ratio: F64, level: F64, life: F64 }

// A stone bar's overtones aren't harmonics, and are gone almost at once. They make the clink, and
// leave the note itself to ring on. The second partial beats slowly against the first.
const ring_partials = [
  Partial { ratio: 1.0, level: 0.15, life: 0.36 },
  Partial { ratio: 1.004, level: 0.04, life: 0.5 },
  Partial { ratio: 2.756, level: 0.08, life: 0.09 },
  Partial { ratio: 3.93, level: 0.035, life: 0.05 },
  Partial { ratio: 5.404, level: 0.04, life: 0.03 },
  Partial { ratio: 8.933, level: 0.025, life: 0.012 },
  Partial { ratio: 0.47, level: 0.06, life: 0.012 },
]

// The hum's harmonics let a small speaker suggest a note that's too low for it.
const hum_partials = [
  Partial { ratio: 1.0, level: 0.04, life: 1.3 },
  Partial { ratio: 2.0, level: 0.018, life: 1.1 },
  Partial { ratio: 2.006, level: 0.009, life: 1.4 },
  Partial { ratio: 3.0, level: 0.01, life: 0.8 },
  Partial { ratio: 4.0, level: 0.006, life: 0.7 },
]

pub table duration(voice: Voice) -> F64 {
  :ring => 1.8
  :hum  => 5.0
}

table attack(voice: Voice) -> F64 {
  :ring => 0.001
  :hum  => 0.09
}

// The samples of one note, at `rate` samples a second.
pub fn render(voice: Voice, frequency: F64, rate: F64) -> List<F32> {
  var wave = List.filled(sample_count(duration(voice), rate), 0.0)
  partials = if voice == :ring { ring_partials[..] } else { hum_partials[..] }
  for partial in partials { add_partial(edit wave, partial, frequency, rate) }

  // A note that didn't begin and end in silence would click.
  (fade_in, fade_out) = (attack(voice) * rate, 0.3 * F64(wave.size))
  List.filled_by(wave.size, i => {
    F32(wave[i] * min(F64(i) / fade_in, 1.0) * min(F64(wave.size - 1 - i) / fade_out, 1.0))
  })
}

// Turning and shrinking a point is much quicker than taking a sine for every sample.
fn add_partial(edit wave: [F64], partial: Partial, frequency: F64, rate: F64) {
  turns = frequency * partial.ratio / rate

  // A partial that's too high for this rate would be heard as a wrong note.
  if turns >= 0.5 { return }
  decay = (-1.0 / (partial.life * rate)).exp()
  (sine, cosine) = (decay * (tau * turns).sin(), decay * (tau * turns).cos())
  var x = partial.level, y = 0.0
  for edit sample in wave {
    sample += y
    (x, y) = (x * cosine - y * sine, x * sine + y * cosine)
  }
}

// Each ear has its own echo. Web Audio scales the two by their root mean square, and `level` is the
// gain to give them after that.
pub data Echo { ears: [List<F32>; 2], level: F64 }

const echo_level = 0.4
const echo_seconds = 2.6

// The echo makes some pitches louder and others softer, by the luck of its noise. So it's always
// drawn at this rate, and then fitted to the device's.
const echo_rate = 44_100.0

pub fn echo_at(rate: F64) -> Echo {
  drawn = [noise(1), noise(2)]
  ears = [resample(drawn[0], rate), resample(drawn[1], rate)]

  // Resampling takes off some hiss, and Web Audio would turn the rest up to make up for that.
  Echo { ears, level: echo_level * (root_mean_square(ears) / root_mean_square(drawn)) }
}

pub fn root_mean_square(ears: [List<F32>; 2]) -> F64 {
  var sum = 0.0
  for ear in ears {
    for sample in ear { sum += F64(sample) * F64(sample) }
  }

  (sum / F64(ears[0].size + ears[1].size)).sqrt()
}

// The echo of a wide, open place, which is dull noise that fades.
fn noise(seed: u64) -> List<F32> {
  var rng = random.new(seed), samples = List<F32>(), level = 0.0
  for i in 0..sample_count(echo_seconds, echo_rate) {
    level += 0.25 * (rng.float() - 0.5 - level)
    samples.push(F32(level * (-2.6 * F64(i) / echo_rate).exp()))
  }

  samples
}

// Each new sample is the mean of the old ones over the time that it stands for, which is centered
// on its own moment. Picking or interpolating would fold the hiss down onto the notes at a low
// rate.
fn resample(drawn: [F32], rate: F64) -> List<F32> {
  step = echo_rate / rate
  var samples = List.filled(sample_count(echo_seconds, rate), F32(0.0))

  // Times are counted in old samples, and the one at `i` lasts from `i` to `i + 1`.
  var i = 0, from = max(0.5 - 0.5 * step, 0.0)
  for place, edit sample in samples {
    var sum = 0.0
    end = (F64(place) + 0.5) * step + 0.5
    while from < end and i < drawn.size {
      to = min(end, F64(i + 1))
      sum += F64(drawn[i]) * (to - from)
      from = to
      if to == F64(i + 1) { i += 1 }
    }

    sample = F32(sum / step)
  }

  samples
}

fn sample_count(seconds: F64, rate: F64) -> Int { (seconds * rate).to_int_clamped(low: 0) }
