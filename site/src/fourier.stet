// Convolution by the fast Fourier transform, which is how a saved note gets its echo.
import math { tau }

pub data Stereo { left: List<F32>, right: List<F32> }

// A list of complex numbers, whose length is a power of two.
data Wave { real: List<F64>, imaginary: List<F64> }

// What each ear hears of a sound, given what it hears of a single click. The two ears go through
// together, as the real and the imaginary parts.
pub fn convolve(sound: [F32], response: Stereo) -> Stereo {
  length = sound.size + response.left.size - 1
  var size = 2
  while size < length { size *= 2 }
  turns = Wave {
    real: List.filled_by(size / 2, i => (tau * F64(i) / F64(size)).cos()),
    imaginary: List.filled_by(size / 2, i => (tau * F64(i) / F64(size)).sin()),
  }

  var wave = Wave { real: padded(sound, size), imaginary: padded([], size) }
  var ears = Wave { real: padded(response.left, size), imaginary: padded(response.right, size) }
  wave.transform(turns)
  ears.transform(turns)
  for i in 0..size {
    wave.multiply(i, ears.real[i] / F64(size), ears.imaginary[i] / F64(size))
  }

  wave.transform_back(turns)
  Stereo {
    left: List.filled_by(length, i => F32(wave.real[i])),
    right: List.filled_by(length, i => F32(wave.imaginary[i])),
  }
}

fn padded(samples: [F32], size: Int) -> List<F64> {
  List.filled_by(size, i => if i < samples.size { F64(samples[i]) } else { 0.0 })
}

// This leaves the frequencies shuffled, in just the order that `transform_back` takes them.
fn Wave.transform(edit self, turns: Wave) {
  var span = turns.real.size
  while span >= 1 {
    stride = turns.real.size / span
    for start in 0..@real.size by 2 * span {
      for i in 0..span {
        @add_and_subtract(start + i, start + i + span)
        @multiply(start + i + span, turns.real[i * stride], -turns.imaginary[i * stride])
      }
    }

    span /= 2
  }
}

// Undoes each step of `transform`, and leaves the wave larger by a factor of its length.
fn Wave.transform_back(edit self, turns: Wave) {
  var span = 1
  while span <= turns.real.size {
    stride = turns.real.size / span
    for start in 0..@real.size by 2 * span {
      for i in 0..span {
        @multiply(start + i + span, turns.real[i * stride], turns.imaginary[i * stride])
        @add_and_subtract(start + i, start + i + span)
      }
    }

    span *= 2
  }
}

fn Wave.add_and_subtract(edit self, one: Int, other: Int) {
  (x, y) = (@real[other], @imaginary[other])
  @real[other] = @real[one] - x
  @imaginary[other] = @imaginary[one] - y
  @real[one] += x
  @imaginary[one] += y
}

fn Wave.multiply(edit self, at: Int, real: F64, imaginary: F64) {
  (x, y) = (@real[at], @imaginary[at])
  @real[at] = x * real - y * imaginary
  @imaginary[at] = x * imaginary + y * real
}

test "each ear gets what adding up every product would give" (
  sound: List<i8>,
  ears: List<(i8, i8)>,
) {
  response = Stereo {
    left: ears.map(it => F32(it.0)) + [1.0],
    right: ears.map(it => F32(it.1)) + [0.0],
  }

  heard = convolve(sound.map(it => F32(it)), response)
  for (ear, clicked) in [(heard.left, response.left), (heard.right, response.right)] {
    var sums = List.filled(sound.size + ears.size, 0.0)
    for i, sample in sound {
      for delay, share in clicked { sums[i + delay] += F64(sample) * F64(share) }
    }

    expect ear.size == sums.size
    for i, sum in sums { expect F64(ear[i]).is_near(sum, 0.01) }
  }
}
