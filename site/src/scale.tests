fn first_octave(scale: Scale) -> List<Int> {
  var semitones = List<Int>()
  for rung in 0..=5 { semitones.push(scale.semitones(rung)) }
  semitones
}

test "each scale has its own five notes" {
  expect first_octave(:dusk) == [0, 3, 5, 7, 10, 12]
  expect first_octave(:noon) == [0, 2, 4, 7, 9, 12]
  expect first_octave(:haze) == [0, 2, 5, 7, 10, 12]
}

test "every scale is tuned to concert A" (scale: Scale) {
  expect frequency_of(scale.pitch(:d, 13)).is_near(440.0, 0.01)
  expect frequency_of(scale.pitch(:d, 3)).is_near(110.0, 0.01)
}

test "every note is in equal temperament" (scale: Scale, key: Key, rung: Rung) {
  from_concert_a = F64(scale.semitones(rung) + key.shift - 31)
  expect (12.0 * (frequency_of(scale.pitch(key, rung)) / 440.0).log2()).is_near(
    from_concert_a,
    0.001,
  )
}

test "a note's MIDI number is that of its frequency" (scale: Scale, key: Key, rung: Rung) {
  number = 69.0 + 12.0 * (frequency_of(scale.pitch(key, rung)) / 440.0).log2()
  expect number.is_near(F64(scale.pitch(key, rung)), 0.001)
}

test "the keys go up by semitones, from five below D to six above" (scale: Scale) {
  expect Key.all.map(key => scale.pitch(key, 15)) == List.filled_by(12, i => 69 + i)
}

test "a note in D has just the frequency that it had before there were keys" {
  (scale, rung) = (each(Scale.dusk, Scale.noon, Scale.haze), each(0..20))
  expect frequency_of(scale.pitch(:d, rung)) == 73.416 * (F64(scale.semitones(rung)) / 12.0).exp2()
}
