// All that the page does with Web Audio. `Speaker` plays sounds, and is a port so that a test can
// listen in. `Tape` holds sound that's to be saved, and records it through the speaker's limiter.
import browser
import ./air { Sound }
import ./caravan { Voice }
import ./fourier { Stereo }
import ./timbre
import ./timing { Timing }
import ./wav

pub port Speaker {
  // A browser only allows this after a click or a key press. It's false if there can be no sound.
  wake() -> Bool

  // It's false until a while after `wake`, and whenever the browser suspends the audio.
  is_running() -> Bool
  finish_waking() within 2s
  play(sound: Sound)

  // Ends every sound and its echo, even one that hasn't begun.
  silence()
}

pub data WebSpeaker {}

pub WebSpeaker is Speaker {
  fn wake(self) -> Bool { wake_audio() }
  fn is_running(self) -> Bool { is_audio_running() }
  fn play(self, sound: Sound) { start(sound) }
  fn silence(self) { replace_output() }

  fn finish_waking(self) -> Speaker.finish_waking {
    await resume_audio()
    :ok
  }
}

// A sound that stopped any more suddenly would click.
const damping_seconds = 0.02

// Sounds go in at `input`, and come out through `fader` with their echo.
data Mix { input: AudioNode, fader: GainNode }
data Output { context: AudioContext, limiter: AudioNode, mix: Mix }

var output: Output? = none

// A damped mix is silent from `end`, by the audio's clock.
data Fading { fader: GainNode, end: F64 }
var fading = List<Fading>()

var timing = Timing()
var synthesized_notes = Map<(Voice, u64), AudioBuffer>()
var synthesized_echo: (AudioBuffer, F64)? = none

// This counts the times that the browser has started or suspended the audio.
pub var state_changes = 0

task count_state_changes {
  run while @output is not none

  (@output else return).context.on_statechange(_ => @state_changes += 1)
}

task follow_frames {
  var last_frame = await Window.next_frame()
  loop {
    now = await Window.next_frame()
    @timing.add_frame((now - last_frame) / 1000.0)
    last_frame = now
    close_faded()
  }
}

fn wake_audio() -> Bool {
  if @output is none and window.supports("AudioContext") { @output = open_output(AudioContext()) }
  resume()
  @output is not none
}

fn is_audio_running() -> Bool { (@output else return false).context.state == :running }

// A phone suspends the audio for a call, and doesn't always start it again.
action resume() {
  overlap if running

  await resume_audio()
}

fn resume_audio() {
  context = (@output else return).context
  await context.resume() catch _ {}
}

// The limiter holds a few milliseconds of sound too, so it goes with the mix.
fn replace_output() {
  earlier = @output else return
  earlier.limiter.disconnect()
  @output = open_output(earlier.context)

  // The audio's clock stands still while it's suspended, so the two have to be lined up afresh.
  @timing = Timing()
}

fn open_output(context: AudioContext) -> Output {
  limiter = open_limiter(context)
  Output { context, limiter, mix: open_mix(context, limiter) }
}

// This keeps a caravan with every peg loaded from distorting.
fn open_limiter(context: BaseAudioContext) -> AudioNode {
  limiter = DynamicsCompressorNode(context, threshold: -12, knee: 8, ratio: 16, attack: 0.001)
  limiter.connect(context.destination)
  limiter
}

fn open_mix(context: AudioContext, limiter: AudioNode) -> Mix {
  (input, fader) = (GainNode(context), GainNode(context))
  input.connect(fader)
  fader.connect(limiter)

  (samples, level) = echo_samples(context)
  echo = ConvolverNode(context, buffer: samples)
  echo_level = GainNode(context, gain: level)
  input.connect(echo)
  echo.connect(echo_level)
  echo_level.connect(fader)
  Mix { input, fader }
}

fn start(sound: Sound) {
  Output { context, limiter, mix: earlier } = @output else return

  // An echo can't be emptied, so a sound that damps the others takes a new mix, and fades theirs.
  mix = if sound.damps_others { open_mix(context, limiter) } else { earlier }
  source = wire_note(context, sound, mix)

  // Making a mix or a note takes a while, so the audio's clock is only read now.
  time =
    @timing.start_time(sound.due, context.current_time, buffer_seconds: buffer_seconds(context))
  source.start(time)
  if sound.damps_others { swap_mix(mix, time) }
}

fn wire_note(context: AudioContext, sound: Sound, mix: Mix) -> AudioBufferSourceNode {
  source = AudioBufferSourceNode(context, buffer: note_samples(context, sound))
  panner = StereoPannerNode(context, pan: sound.pan)
  source.connect(panner)
  panner.connect(mix.input)
  source
}

// How much sound the device takes at a time, if the browser says.
fn buffer_seconds(context: AudioContext) -> F64 {
  if context.supports("baseLatency") { context.base_latency } else { 0.0 }
}

// Later sounds go to `mix`, and the earlier one is silent by `time`, if there's still time.
fn swap_mix(mix: Mix, time: F64) {
  earlier = @output else return
  fade_out(earlier.mix, max(time - damping_seconds, earlier.context.current_time))
  @output = Output { ..earlier, mix }
}

fn fade_out(mix: Mix, from: F64) {
  mix.fader.gain.set_value_at_time(1, from)
  mix.fader.gain.linear_ramp_to_value_at_time(0, from + damping_seconds)
  @fading.push(Fading { fader: mix.fader, end: from + damping_seconds })
}

// The browser would go on working out a damped mix's notes and echo for seconds, unheard, and a few
// changes of key would leave it no time for the rest.
fn close_faded() {
  if @fading.is_empty() { return }
  now = (@output else return).context.current_time
  for faded in @fading.filter(it => it.end <= now) { faded.fader.disconnect() }
  @fading.retain(it => it.end > now)
}

// Each note is synthesized the first time that it's needed, and then kept.
fn note_samples(context: AudioContext, sound: Sound) -> AudioBuffer {
  name = (sound.voice, sound.frequency.bits())
  if @synthesized_notes.get(name) is some(kept) { return kept }
  samples =
    audio_buffer_of(context, [timbre.render(sound.voice, sound.frequency, context.sample_rate)])
  @synthesized_notes[name] = samples
  samples
}

// So is the echo, which every new scale or key needs again. It comes with its level.
fn echo_samples(context: AudioContext) -> (AudioBuffer, F64) {
  if @synthesized_echo is some(kept) { return kept }
  echo = timbre.echo_at(context.sample_rate)
  made = (audio_buffer_of(context, echo.ears), echo.level)
  @synthesized_echo = made
  made
}

fn audio_buffer_of(context: AudioContext, channels: [List<F32>]) -> AudioBuffer {
  buffer = context.create_buffer(channels.size, channels[0].size, context.sample_rate)
  for channel, samples in channels { buffer.copy_to_channel(samples, channel) }
  buffer
}

// Sound that's to be saved. Nothing on a tape reaches the speaker. Its first sample is `delay` in.
pub type Tape { buffer: AudioBuffer, delay: Int = 0 }

// Web Audio's limiter lets a sound out 6 ms after it went in.
pub const limiter_delay = wav.rate * 6 / 1000

// It's none in a browser that has no sound, or no room.
pub fn Tape.blank(frames: Int) -> Tape? {
  if not window.supports("OfflineAudioContext") { return none }
  buffer = AudioBuffer(length: frames, number_of_channels: 2, sample_rate: wav.rate) catch _ {
    return none
  }

  Tape { buffer }
}

pub fn Tape.write(self, from: Int, samples: Stereo) {
  @buffer.copy_to_channel(samples.left, 0, @delay + from)
  @buffer.copy_to_channel(samples.right, 1, @delay + from)
}

pub fn Tape.read(self, from: Int, to: Int) -> Stereo {
  (left, right) = (Float32Array(to - from), Float32Array(to - from))
  @buffer.copy_from_channel(left, 0, @delay + from)
  @buffer.copy_from_channel(right, 1, @delay + from)
  Stereo { left: left.list(), right: right.list() }
}

// A copy, made through a limiter like the page's, which is what gives it the page's loudness.
pub fn Tape.limited(self) -> Tape? {
  context = OfflineAudioContext(2, @buffer.length, wav.rate) catch _ { return none }
  source = AudioBufferSourceNode(context, buffer: @buffer)
  source.connect(open_limiter(context))
  source.start()
  buffer = await context.start_rendering() catch _ { return none }
  Tape { buffer, delay: @delay + limiter_delay }
}
