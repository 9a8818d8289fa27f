import ./helpers { peak }
import ./scale { Key, Rung, Scale, frequency_of }
import ./wav

const test_rate = 8000.0

// How much of one frequency there is in a sound.
fn strength(samples: [F32], frequency: F64) -> F64 {
  var x = 0.0, y = 0.0
  for i, sample in samples {
    angle = tau * frequency * F64(i) / test_rate
    x += F64(sample) * angle.cos()
    y += F64(sample) * angle.sin()
  }

  x.hypot(y)
}

test "a note sounds at its own pitch, and not a quarter tone to either side" {
  frequency = frequency_of(Scale.dusk.pitch(:d, each(1, 9, 19)))
  samples = render(each(Voice.ring, Voice.hum), frequency, test_rate)
  for ratio in [0.97, 1.03] {
    expect strength(samples, frequency) > 4.0 * strength(samples, frequency * ratio)
  }
}

test "a note begins and ends in silence" {
  samples = render(each(Voice.ring, Voice.hum), 440.0, test_rate)
  expect samples[0] == 0.0 and samples[samples.size - 1] == 0.0
}

test "a ring is struck, and a hum swells softly and lingers" {
  (ring, hum) = (render(:ring, 587.0, test_rate), render(:hum, 147.0, test_rate))
  expect peak(ring[..80]) == peak(ring) and peak(hum[..80]) < peak(hum) / 5.0
  expect peak(hum) < peak(ring) / 2.0
  expect peak(hum[12_000..]) > 5.0 * peak(ring[12_000..])
}

test "the echo dies away" {
  samples = echo_at(test_rate).ears[0]
  expect peak(samples[20_000..]) < peak(samples) / 100.0
}

// Hums overlap, so a low peak isn't enough to make the ghost quieter than the tune.
test "a whole hum has less than a third of a ring's energy" {
  (ring, hum) = (render(:ring, 587.0, test_rate), render(:hum, 147.0, test_rate))
  expect math.dot(hum, hum) < math.dot(ring, ring) / 3.0
}

// What one ear's echo does to a steady tone, as the parts that are in step with it and a quarter
// turn behind. Web Audio scales an echo by the root mean square of both ears, and by the rate.
fn echo_of_tone(frequency: F64, rate: F64, ear: Int) -> (F64, F64) {
  Echo { ears, level } = echo_at(rate)
  power = ears.sum(all => all.sum(it => F64(it) * F64(it))) / F64(2 * ears[0].size)
  scale = level * 0.00125 / power.sqrt() * 44_100.0 / rate
  var x = 0.0, y = 0.0
  for i, sample in ears[ear] {
    angle = tau * frequency * F64(i) / rate
    x += F64(sample) * angle.cos()
    y += F64(sample) * angle.sin()
  }

  (scale * x, scale * y)
}

// A headset may play at 16,000 Hz, and a studio's sound card at 192,000.
type DeviceRate = Int where 16_000 <= it <= 192_000

test "at any rate, the echo does to each note just what it does in a saved file" (
  rate: DeviceRate,
  scale: Scale,
  key: Key,
  rung: Rung,
  is_right: Bool,
) {
  (frequency, ear) = (frequency_of(scale.pitch(key, rung)), if is_right { 1 } else { 0 })
  (x, y) = echo_of_tone(frequency, F64(rate), ear)
  (saved_x, saved_y) = echo_of_tone(frequency, F64(wav.rate), ear)

  // This is a share of the note's own amplitude.
  expect (x - saved_x).hypot(y - saved_y) < 0.02
}
