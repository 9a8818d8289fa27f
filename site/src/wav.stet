// Plans the recording of a score, and writes its samples as a WAV file.
import ./air { Sound, sound_of }
import ./score { Score, dying_seconds }

pub const rate = 44_100

// These are the two ears, at two bytes each.
const frame_size = 4

// The limiter takes a moment to settle after it's made, and would turn the first note down.
const settling_frames = rate

// The sounds to record, and the stretch of that recording which goes in the file.
pub data Take { sounds: List<Sound>, start: Int, frames: Int }

// A loop is played until its first pass has died away. The next pass then has all that rings on
// from the earlier ones, so that's the one that is kept. One more follows it, as the limiter looks
// ahead.
pub fn take_of(score: Score) -> Take {
  frames = frames_in(score.seconds())
  earlier = if score.part.is_loop { frames_in(dying_seconds).ceil_div(frames) } else { 0 }
  later = if score.part.is_loop { 1 } else { 0 }
  var sounds = List<Sound>()
  for pass in 0..=earlier + later {
    for strike in score.strikes {
      frame = settling_frames + pass * frames + frames_in(score.times[strike.step])
      sounds.push(sound_of(strike.note, F64(frame) / F64(rate)))
    }
  }

  Take { sounds, start: settling_frames + earlier * frames, frames }
}

pub fn frames_in(seconds: F64) -> Int { (seconds * F64(rate)).round().to_int_clamped() }

pub fn header(frames: Int) -> List<u8> {
  var bytes = concat(["RIFF"])
  bytes.put_le32(u32(36 + frames * frame_size))
  bytes.extend("WAVEfmt ")
  bytes.put_le32(16)

  // The samples are plain integers, in two channels.
  bytes.put_le16(1)
  bytes.put_le16(2)
  bytes.put_le32(rate)
  bytes.put_le32(rate * frame_size)
  bytes.put_le16(frame_size)
  bytes.put_le16(16)
  bytes.extend("data")
  bytes.put_le32(u32(frames * frame_size))
  bytes
}

pub fn encode(left: [F32], right: [F32]) -> List<u8> {
  var bytes = List<u8>()
  for i in 0..left.size {
    bytes.put_le16(u16.wrap(level_of(left[i])))
    bytes.put_le16(u16.wrap(level_of(right[i])))
  }

  bytes
}

// The limiter is the browser's, and promises no ceiling. So any peak that it lets past the shoulder
// is rounded off, short of full scale.
const shoulder = 0.9
const headroom = 0.09

fn level_of(sample: F32) -> Int {
  if sample.is_nan() { return 0 }
  size = F64(sample).abs()
  rounded = if size <= shoulder {
    size
  } else {
    shoulder + headroom * ((size - shoulder) / headroom).tanh()
  }

  (32768.0 * rounded.copysign(F64(sample))).round().to_int_clamped()
}
