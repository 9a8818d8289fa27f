// The page's state, and everything that a person can do to it.
import ./caravan { Caravan, Note, Voice }
import ./layout { picture_width, slab_x }
import ./loads
import ./speaker { Sound, Speaker }
import ./timbre
import ./tune { Camel, Slab }

// The light waits for the first touch, since a browser would keep it silent until then.
type Light = waiting | moving | held

// `age` goes from 0, when a slab is struck, to 1 when its sound has ended.
pub data Sounding { voice: Voice, age: F64 }

// A hidden tab gets no frames, so a longer gap than this many seconds counts as a pause.
const longest_frame = 0.25

pub var caravan = Caravan(loads.opening_tune())
pub var sounding = Map<Slab, Sounding>()
pub var is_mute = false
var light = Light.waiting
pub live is_playing = @light == :moving

// The ink leaves the page as the salt leaves the camels. This goes from 1 to 0.
pub live ink = (1.0 - @caravan.share_unloaded()).round_to(3)

// These are the times of the latest frame and of the caravan's latest step, in seconds.
var frame_time = 0.0
var step_time = 0.0

task keep_time {
  var last_frame = await Window.next_frame()
  loop {
    now = await Window.next_frame()
    pass_time(min((now - last_frame) / 1000.0, longest_frame))
    last_frame = now
  }
}

fn pass_time(seconds: F64) {
  for _, edit sound in @sounding { sound.age += seconds / timbre.duration(sound.voice) }
  @sounding.retain((_, sound) => sound.age < 1.0)

  @frame_time += seconds
  while @step_time + @caravan.step_seconds() <= @frame_time {
    @step_time += @caravan.step_seconds()
    if @is_playing {
      for note in @caravan.advance() { strike(note) }
    } else {
      @caravan.idle()
    }
  }
}

// This is the only way to make a sound or a glow, so there's never one without the other.
pub fn strike(note: Note) {
  @sounding[note.slab] = Sounding { voice: note.voice, age: 0.0 }
  Speaker.play(Sound {
    voice: note.voice,
    frequency: @caravan.tune.scale.frequency(note.rung),
    pan: F64(slab_x(note.slab)) / F64(picture_width) - 0.5,
    due: @step_time,
  })
}

fn play() {
  @is_mute = not Speaker.wake()
  @light = :moving
}

pub fn toggle_playing() {
  if @is_playing { @light = :held } else { play() }
}

pub fn toggle_arrival() {
  if @caravan.is_arriving() { return @caravan.call_back() }
  @caravan.arrive()
  play()
}

// While the light is still, a slab is knocked as it's hung, so that its note can be heard.
pub fn toggle_slab(slab: Slab) {
  was_still = not @is_playing
  if @light == :waiting { play() }
  @caravan.toggle_slab(slab)
  if was_still and @caravan.tune.slabs.has(slab) { strike(@caravan.note(slab)) }
}

pub fn toggle_kneeling(camel: Camel) {
  if @light == :waiting { play() }
  @caravan.toggle_kneeling(camel)
}
