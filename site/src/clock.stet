// Moves the caravan on as the frames come, and strikes the slabs that the light reaches.
import ./audio
import ./session
import ./speaker { Speaker }
import ./timing { longest_frame }
import ./tune { Slab }

// The light waits for the first touch, since a browser would keep it silent until then.
type Light = waiting | moving | held

var light = Light.waiting
pub live is_playing = @light == :moving

// These are the times of the latest frame and of the caravan's latest step, in seconds.
var frame_time = 0.0
var step_time = 0.0

task keep_time {
  var last_frame = await Window.next_frame()
  loop {
    now = await Window.next_frame()
    pass_time((now - last_frame) / 1000.0)
    last_frame = now
  }
}

fn pass_time(seconds: F64) {
  // Notes ring on through a long gap between frames, though the light waits.
  audio.pass_time(seconds)
  @frame_time += min(seconds, longest_frame)
  check_audio()
  while @step_time + session.caravan.step_seconds() <= @frame_time {
    @step_time += session.caravan.step_seconds()

    // The light also waits while the audio is waking, and only goes on without it once it's mute.
    if @is_playing and not audio.is_waking {
      for note in session.advance() { audio.strike(note, @step_time) }
    } else {
      session.idle()
    }
  }
}

// A hidden tab gets no frames, and its audio may have gone and come back before the next.
task watch_audio {
  restart on speaker.state_changes

  check_audio()
}

// If the browser takes the audio away, the page pauses, and Play asks for it back.
fn check_audio() {
  was_taken_away = audio.check(@frame_time)
  if was_taken_away { @light = :held }
}

fn wake_audio() {
  check_audio()
  audio.wake(@frame_time)
}

fn play() {
  wake_audio()
  @light = :moving
}

pub fn play_at_first_touch() {
  if @light == :waiting { play() }
}

pub fn toggle_playing() {
  if @is_playing { @light = :held } else { play() }
}

pub fn toggle_arrival() {
  if session.caravan.is_arriving() { return session.call_back() }
  session.arrive()
  play()
}

// Strikes a slab without waiting for the light.
pub action knock(slab: Slab) {
  restart if running

  wake_audio()
  if not Speaker.is_running() { _ = await Speaker.finish_waking() }
  if session.caravan.tune.slabs.has(slab) { audio.strike(session.caravan.note(slab), @step_time) }
}
