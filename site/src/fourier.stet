// Convolution by the fast Fourier transform, which is how a saved note gets its echo.
import math { pi }

pub data Stereo { left: List<F32>, right: List<F32> }

// What each ear hears of a sound, given what it hears of a single click. The two ears go through
// together, as the real and the imaginary parts of one wave.
pub fn convolve(sound: [F32], response: Stereo) -> Stereo {
  length = sound.size + response.left.size - 1
  var size = 1
  while size <= length { size *= 2 }
  var real = padded(sound, size), imaginary = padded([], size)
  var left = padded(response.left, size), right = padded(response.right, size)
  transform(edit real, edit imaginary)
  transform(edit left, edit right)
  for i in 0..size {
    (x, y) = (real[i] / F64(size), imaginary[i] / F64(size))
    (left[i], right[i]) = (left[i] * x - right[i] * y, left[i] * y + right[i] * x)
  }

  transform_back(edit left, edit right)
  Stereo { left: left[..length].map(it => F32(it)), right: right[..length].map(it => F32(it)) }
}

fn padded(samples: [F32], size: Int) -> List<F64> {
  var wave = List.filled(size, 0.0)
  for i, sample in samples { wave[i] = F64(sample) }
  wave
}

// The size is a power of two. The frequencies come out shuffled, as `transform_back` takes them.
fn transform(edit real: [F64], edit imaginary: [F64]) {
  var span = real.size / 2
  while span >= 1 {
    (cosine, sine) = ((pi / F64(span)).cos(), -(pi / F64(span)).sin())
    for start in 0..real.size by 2 * span {
      var x = 1.0, y = 0.0
      for one in start..start + span {
        other = one + span
        (across, up) = (real[one] - real[other], imaginary[one] - imaginary[other])
        real[one] += real[other]
        imaginary[one] += imaginary[other]
        real[other] = across * x - up * y
        imaginary[other] = across * y + up * x
        (x, y) = (x * cosine - y * sine, x * sine + y * cosine)
      }
    }

    span /= 2
  }
}

// Undoes each step of `transform`, but leaves the wave multiplied by its size.
fn transform_back(edit real: [F64], edit imaginary: [F64]) {
  var span = 1
  while span < real.size {
    (cosine, sine) = ((pi / F64(span)).cos(), (pi / F64(span)).sin())
    for start in 0..real.size by 2 * span {
      var x = 1.0, y = 0.0
      for one in start..start + span {
        other = one + span
        across = real[other] * x - imaginary[other] * y
        up = real[other] * y + imaginary[other] * x
        real[other] = real[one] - across
        imaginary[other] = imaginary[one] - up
        real[one] += across
        imaginary[one] += up
        (x, y) = (x * cosine - y * sine, x * sine + y * cosine)
      }
    }

    span *= 2
  }
}

test "each ear gets what adding up every product would give" (
  sound: List<i8>,
  ears: List<(i8, i8)>,
) {
  response = Stereo {
    left: ears.map(it => F32(it.0)) + [1.0],
    right: ears.map(it => F32(it.1)) + [0.0],
  }

  heard = convolve(sound.map(it => F32(it)), response)
  for (ear, clicked) in [(heard.left, response.left), (heard.right, response.right)] {
    var sums = List.filled(sound.size + ears.size, 0.0)
    for i, sample in sound {
      for delay, share in clicked { sums[i + delay] += F64(sample) * F64(share) }
    }

    expect ear.size == sums.size
    for i, sum in sums { expect F64(ear[i]).is_near(sum, 0.01) }
  }
}
