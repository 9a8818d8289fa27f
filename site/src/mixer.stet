// Pans sounds and gives them their echo, as the speaker's mix does, but in plain numbers, so that a
// worker can do it. Building the browser's own echo would hold up the page for long enough to make
// a beat late.
import math { tau }
import ./air { Sound }
import ./caravan { Voice }
import ./fourier { Stereo }
import ./timbre
import ./wav { frames_in, rate }

// `tones` has each note with its echo, from the first time that it's needed.
pub type Mixer { sounds: List<Sound>, response: Stereo, tones: Map<(Voice, u64), Stereo> = Map() }

pub fn Mixer.new(take sounds: List<Sound>) -> Mixer { Mixer { sounds, response: room_response() } }

// What the ears hear of one click, which is the click itself and then its echo.
fn room_response() -> Stereo {
  echo = timbre.echo_at(F64(rate))
  [left, right] = echo.ears

  // Web Audio scales every echo to this root mean square, at this rate.
  scale = F32(echo.level * 0.00125 / timbre.root_mean_square(echo.ears))
  var response = Stereo { left: left.map(it => it * scale), right: right.map(it => it * scale) }
  response.left[0] += 1.0
  response.right[0] += 1.0
  response
}

// The samples from `from` up to `to`.
pub fn Mixer.mix(edit self, from: Int, to: Int) -> Stereo {
  var mixed = Stereo {
    left: List.filled(to - from, F32(0.0)),
    right: List.filled(to - from, F32(0.0)),
  }

  for sound in @sounds {
    start = frames_in(sound.due)
    if start >= to { continue }
    name = (sound.voice, sound.frequency.bits())
    if not @tones.has(name) {
      @tones[name] =
        fourier.convolve(timbre.render(sound.voice, sound.frequency, F64(rate)), @response)
    }

    // The two ears' shares of the power add up to one, as with Web Audio's panner.
    angle = (sound.pan + 1.0) * tau / 8.0
    tone = @tones.get(name) else panic("the tone has just been made")
    add(edit mixed.left, tone.left, start - from, angle.cos())
    add(edit mixed.right, tone.right, start - from, angle.sin())
  }

  mixed
}

// The tone begins at `start`, which may be before the ear's first sample.
fn add(edit ear: [F32], tone: [F32], start: Int, share: F64) {
  for i in max(start, 0)..min(start + tone.size, ear.size) {
    ear[i] += tone[i - start] * F32(share)
  }
}
