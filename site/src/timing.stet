// Frames come unevenly, and each finds the notes that fell due since the last. Playing them all a
// fixed moment late, by the audio's own clock, puts them back in even time.

// These are in seconds.
const usual_lead = 0.04
const longest_lead = 0.12

// The usual lead has room for a buffer of this size, and a frame.
const ordinary_buffer = usual_lead - 1.0 / 60.0

// A hidden tab gets no frames, so a longer gap than this holds the light.
pub const longest_frame = 0.25

// This is enough to tell a slow machine, and few enough that one stall is soon forgotten.
const frames_remembered = 32

pub type Timing {
  // This is what turns a time on the page's clock into one on the audio's.
  offset: F64? = none,
  latest_start: F64 = 0.0,
  recent_frames: List<F64> = [],
}

pub fn Timing.new() -> Timing { Timing {} }

pub fn Timing.add_frame(edit self, seconds: F64) {
  @recent_frames.insert(0, min(seconds, longest_frame))
  @recent_frames.truncate(frames_remembered)
}

// When to start a note that was due at `due` on the page's clock. The device takes its sound
// `buffer_seconds` at a time.
pub fn Timing.start_time(edit self, due: F64, audio_now: F64, buffer_seconds: F64 = 0.0) -> F64 {
  // Catching up after a stall mustn't put a note ahead of an earlier one, which may be what damps
  // an old key.
  @latest_start = max(@on_audio_clock(due, audio_now, buffer_seconds), @latest_start)
  @latest_start
}

// If the two clocks have drifted apart, as they do after a stall, this lines them up afresh.
fn Timing.on_audio_clock(edit self, due: F64, audio_now: F64, buffer_seconds: F64 = 0.0) -> F64 {
  // The audio's clock moves a whole buffer at a time. It may be about to jump as the two are lined
  // up, so a large buffer is added to the lead.
  is_buffer_large = buffer_seconds > ordinary_buffer
  extra_lead = if is_buffer_large { buffer_seconds } else { 0.0 }

  // A note is found up to a frame after it's due, so that much difference in its lead isn't drift.
  // With a large buffer, no slow frame is made up for, since any later note might be the one to be
  // rushed. And if the clock had just jumped, later notes have up to another buffer's lead.
  slowest_frame = if is_buffer_large { longest_frame } else { @recent_frames.max() else 0.0 }
  allowed_lead = max(longest_lead, slowest_frame + 2.0 * usual_lead) + 2.0 * extra_lead
  if @offset is some(offset) and audio_now <= due + offset <= audio_now + allowed_lead {
    return due + offset
  }

  start = audio_now + usual_lead + extra_lead
  @offset = start - due
  start
}
