// The scales and the keys. The scales were chosen for this page, and stand for no tradition.

pub const rungs_per_octave = 5

// The picture is an unseen ladder with one note of the scale on each rung. Rung 0 is the lowest.
pub type Rung = Int where 0 <= it <= 19

// A pitch is a MIDI number, so it counts semitones.
pub type Pitch = Int where 0 <= it <= 127

// This is rung 0 in D, in hertz and as a MIDI number.
const lowest_frequency = 73.416
const lowest_pitch = 38

pub table Scale | label: Str {
  dusk          | "Dusk"
  noon          | "Noon"
  haze          | "Haze"
}

// A key moves every note by `shift` semitones from where it is in D.
pub table Key | label: Str | shift: Int {
  a           | "A"        | -5
  bb          | "B♭"       | -4
  b           | "B"        | -3
  c           | "C"        | -2
  cs          | "C♯"       | -1
  d           | "D"        | 0
  eb          | "E♭"       | 1
  e           | "E"        | 2
  f           | "F"        | 3
  fs          | "F♯"       | 4
  g           | "G"        | 5
  ab          | "A♭"       | 6
}

table semitones_in_octave(scale: Scale, degree: Int) -> Int {
  _     | 0 => 0
  :dusk | 1 => 3
  _     | 1 => 2
  :noon | 2 => 4
  _     | 2 => 5
  _     | 3 => 7
  :noon | _ => 9
  _     | _ => 10
}

// How many semitones a rung is above the lowest one.
pub fn Scale.semitones(self, rung: Rung) -> Int {
  12 * (rung / rungs_per_octave) + semitones_in_octave(self, rung % rungs_per_octave)
}

pub fn Scale.pitch(self, key: Key, rung: Rung) -> Pitch {
  lowest_pitch + key.shift + @semitones(rung)
}

pub fn frequency_of(pitch: Pitch) -> F64 {
  lowest_frequency * (F64(pitch - lowest_pitch) / 12.0).exp2()
}

// The keys are a semitone apart, from five below D to six above, and D's rung 0 is still MIDI's 38.
pub proof fn keys_go_up_by_semitones(scale: Scale, key: Key, rung: Rung) {
  claim scale.pitch(:d, rung) == 38 + scale.semitones(rung)
  claim scale.pitch(key, rung) == scale.pitch(:d, rung) + Int(key) - 5
}

pub proof fn higher_rungs_sound_higher(scale: Scale, low: Rung, high: Rung) {
  claim if low < high { scale.semitones(low) < scale.semitones(high) }
}

pub proof fn ten_rungs_are_two_octaves(scale: Scale, low: Rung, high: Rung) {
  claim if high == low + 10 { scale.semitones(high) == scale.semitones(low) + 24 }
}

// No two notes are a semitone or a tritone apart, in any octave, so any of them can sound together.
pub proof fn no_two_notes_clash(scale: Scale, one: Rung, other: Rung) {
  claim (scale.semitones(one) - scale.semitones(other)).floor_mod(12) is not (1 | 6 | 11)
}
