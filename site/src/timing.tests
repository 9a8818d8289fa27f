test "notes keep their spacing when frames are uneven" {
  var timing = Timing()
  expect timing.start_time(10.0, 1.0).is_near(1.04, 1e-9)
  expect timing.start_time(10.2, 1.23).is_near(1.24, 1e-9)
  expect timing.start_time(10.6, 1.585).is_near(1.64, 1e-9)
}

test "a note is never in the past or far behind its light" (times: List<(u16, u16)>) {
  var timing = Timing()
  for (due, now) in times {
    audio_now = F64(now) / 100.0
    expect audio_now <= timing.on_audio_clock(F64(due) / 100.0, audio_now) <= audio_now + 0.12
  }
}

test "a note that catches up after a stall waits for the one before it" {
  var timing = Timing()
  timing.add_frame(0.25)
  expect timing.start_time(10.0, 1.0).is_near(1.04, 1e-9)
  expect timing.start_time(10.2, 1.0).is_near(1.24, 1e-9)

  // Once the stall is forgotten, lining up the clocks would start the next note at 1.14.
  for _ in 0..frames_remembered { timing.add_frame(0.003) }
  expect timing.start_time(10.3, 1.1).is_near(1.24, 1e-9)
  expect timing.start_time(10.6, 1.4).is_near(1.44, 1e-9)
}

test "no note starts before an earlier one, in the past, or far behind its light" (
  notes: List<(u16, u8)>,
) {
  var timing = Timing(), audio_now = 0.0, latest = 0.0
  for (due, milliseconds_later) in notes {
    audio_now += F64(milliseconds_later) / 1000.0
    start = timing.start_time(F64(due % 100) / 100.0, audio_now)
    expect max(latest, audio_now) <= start <= audio_now + 0.12
    latest = start
  }
}

type FrameMilliseconds = Int where 5 <= it <= 250

test "however slow the frames are, no beat is rushed, and all slips add up to one frame at most" (
  frames: [FrameMilliseconds; 6],
) {
  slowest = F64(frames.max() else 0) / 1000.0
  var timing = Timing(), now = 0.0, due = 0.125, last_lag = 0.0
  for i in 0..120 {
    seconds = F64(frames[i % 6]) / 1000.0
    now += seconds
    timing.add_frame(seconds)
    while due <= now {
      lag = timing.start_time(due, now) - due
      expect last_lag - 1e-9 <= lag <= 0.04 + slowest + 1e-9
      last_lag = lag
      due += 0.125
    }
  }
}

type BufferMilliseconds = Int where 1 <= it <= 200

// How long after it's due each note starts. The audio's clock stays up to a buffer ahead of the
// page's, and began `head_start` before it.
fn lags(frames: [F64], buffer: F64, head_start: F64) -> List<F64> {
  var timing = Timing(), now = 0.0, due = 0.125, found = List<F64>()
  for i in 0..600 {
    now += frames[i % frames.size]
    timing.add_frame(frames[i % frames.size])
    audio_now = ((head_start + now) / buffer).ceil() * buffer
    while due <= now {
      found.push(timing.start_time(due, audio_now, buffer_seconds: buffer) - due - head_start)
      due += 0.125
    }
  }

  found
}

test "with any buffer, at an ordinary frame rate, the sound is late by a steady amount" (
  milliseconds: BufferMilliseconds,
  head_start: u8,
) {
  buffer = F64(milliseconds) / 1000.0
  all = lags([1.0 / each(60.0, 144.0)], buffer, F64(head_start) / 1000.0)
  for lag in all { expect lag.is_near(all[0], 1e-9) }

  // Only a large buffer is a reason to wait longer than usual.
  expect all[0] <= 0.04 + 1.0 / 60.0 + buffer + (if milliseconds > 23 { buffer } else { 0.0 })
}

test "with any buffer and any frames, no beat is rushed, and the sound stays near the light" (
  frames: [FrameMilliseconds; 6],
  milliseconds: BufferMilliseconds,
  head_start: u8,
) {
  (seconds, buffer) = (frames.map(it => F64(it) / 1000.0), F64(milliseconds) / 1000.0)
  all = lags(seconds, buffer, F64(head_start) / 1000.0)
  for i in 1..all.size {
    expect all[i - 1] - 1e-9 <= all[i] <= 0.04 + (seconds.max() else 0.0) + 2.0 * buffer + 1e-9
  }
}

// The first Play holds up the page while the audio is made, so the first note is found late.
test "with a large buffer, a slow frame at the start leaves the beat even afterward" (
  slow: FrameMilliseconds,
  milliseconds: BufferMilliseconds,
  head_start: u8,
) {
  if milliseconds <= 23 { return }
  frames = [0.124, F64(slow) / 1000.0] + List.filled(600, 1.0 / 60.0)
  all = lags(frames, F64(milliseconds) / 1000.0, F64(head_start) / 1000.0)
  for lag in all { expect lag.is_near(all[0], 1e-9) }
}
