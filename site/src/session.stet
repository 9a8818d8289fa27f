// The page's state, and everything that a person can do to it.
import router
import widgets/toasts
import ./air { Air }
import ./caravan { Caravan, Note }
import ./keeping
import ./loads
import ./scale { Key, Scale }
import ./speaker { Speaker }
import ./timing { longest_frame }
import ./tune { Camel, Slab, Tempo, Tune }
import ./visit { Change, Move }
import ./waybill

// The light waits for the first touch, since a browser would keep it silent until then.
type Light = waiting | moving | held

// The light also waits while the audio is waking, and only goes on without it once it's found mute.
type Audio = asleep | waking(since: F64) | awake | mute
const longest_waking_seconds = 2.0

pub var caravan = Caravan(keeping.kept_tune())
pub var air = Air()
var audio = Audio.asleep
pub live is_mute = @audio is :mute
var light = Light.waiting
pub live is_playing = @light == :moving

pub live can_undo = keeping.visit.can_undo() and not @caravan.is_arriving()
pub live can_redo = keeping.visit.can_redo() and not @caravan.is_arriving()

// The ink leaves the page as the salt leaves the camels. This goes from 1 to 0.
pub live ink = (1.0 - @caravan.share_unloaded()).round_to(3)

// These are the times of the latest frame and of the caravan's latest step, in seconds.
var frame_time = 0.0
var step_time = 0.0

task keep_time {
  var last_frame = await Window.next_frame()
  loop {
    now = await Window.next_frame()
    pass_time((now - last_frame) / 1000.0)
    last_frame = now
  }
}

fn pass_time(seconds: F64) {
  // Notes ring on through a long gap between frames, though the light waits.
  @air.pass_time(seconds)
  @frame_time += min(seconds, longest_frame)
  check_audio()
  while @step_time + @caravan.step_seconds() <= @frame_time {
    @step_time += @caravan.step_seconds()
    if @is_playing and @audio is not :waking(_) {
      for note in @caravan.advance() { strike(note) }
    } else {
      @caravan.idle()
    }
  }
}

// A hidden tab gets no frames, and its audio may have gone and come back before the next.
task watch_audio {
  restart on speaker.state_changes

  check_audio()
}

// If the browser takes the audio away, as for a phone call, the page pauses, and Play asks for it
// back. The notes end, or the rest of them would be heard then, with no slab being struck.
fn check_audio() {
  claim before Speaker.silence() { last Speaker.is_running returned false }

  if Speaker.is_running() {
    @audio = :awake
  } else if @audio is :awake {
    @audio = :asleep
    @light = :held
    @air = Air()
    Speaker.silence()
  } else if @audio is :waking(since) and @frame_time - since > longest_waking_seconds {
    @audio = :mute
  }
}

// This is the only way to make a sound or a glow, so there's never one without the other.
fn strike(note: Note) {
  claim before Air.strike(_, struck, _) { struck == note }
  claim before Speaker.play(sound) { last Air.strike returned made and identical(made, sound) }
  claim Air.strike.calls.size == Speaker.play.calls.size
  claim Speaker.play.calls.size == 1 or Speaker.is_running returned false

  // Otherwise the slab would glow in silence, and its note would wait for the audio to start again.
  claim before Air.strike(_, _, _) { last Speaker.is_running returned true }

  if Speaker.is_running() { Speaker.play(@air.strike(note, @step_time)) }
}

fn wake_speaker() {
  check_audio()
  if @audio is :awake { return }
  @audio = if Speaker.wake() { :waking(@frame_time) } else { :mute }
}

fn play() {
  wake_speaker()
  @light = :moving
}

pub fn toggle_playing() {
  if @is_playing { @light = :held } else { play() }
}

pub fn toggle_arrival() {
  if @caravan.is_arriving() { return @caravan.call_back() }
  @caravan.arrive()
  play()
}

// While the light is still, a slab is knocked as it's hung, so that its note can be heard.
pub fn toggle_slab(slab: Slab) {
  was_still = not @is_playing
  if @light == :waiting { play() }
  change(it => it.toggle_slab(slab))
  if was_still and @caravan.tune.slabs.has(slab) { knock(slab) }
}

action knock(slab: Slab) {
  restart if running

  wake_speaker()
  if not Speaker.is_running() { _ = await Speaker.finish_waking() }
  if @caravan.tune.slabs.has(slab) { strike(@caravan.note(slab)) }
}

pub fn toggle_kneeling(camel: Camel) {
  if @light == :waiting { play() }
  change(it => it.toggle_kneeling(camel))
}

pub fn set_scale(scale: Scale) { change(it => it.set_scale(scale)) }
pub fn set_key(key: Key) { change(it => it.set_key(key)) }
pub fn set_tempo(tempo: Tempo) { change(it => it.set_tempo(tempo), kind: :slide) }

pub fn clear() {
  change(it => it.reload(loads.emptied(it.tune)), kind: :clear)
}

pub fn load_at_random() {
  if @light == :waiting { play() }
  seed = Random.bytes(8).load_le64(0)
  change(it => it.reload(loads.random_tune(it.tune, seed)), kind: :new_load)
}

fn change(make_change: pure fn(edit Caravan), kind: Change = :touch) {
  before = copy @caravan.tune
  make_change(edit @caravan)
  if @caravan.tune == before { return }
  keeping.make_move(:change(waybill.write(@caravan.tune), kind))
  update_address()
}

pub fn undo_change() {
  if @can_undo { restore(:undo) }
}

pub fn redo_change() {
  if @can_redo { restore(:redo) }
}

fn restore(move: Move) {
  keeping.make_move(move)
  @caravan.reload(waybill.parse(keeping.visit.tune()) else panic("the page wrote this waybill"))
  update_address()
}

// A reload opens the address's link, or else the latest tune. Either has to be the one on show.
fn update_address() {
  if keeping.visit.is_on_link() and @caravan.tune != keeping.kept_tune() {
    router.replace("#{waybill.write_link(@caravan.tune)}")
  } else if not router.fragment().is_empty() {
    router.replace("#")
  }
}

task open_link {
  restart on router.fragment()

  if router.fragment().is_empty() {
    // A change empties the address too, but straight after a link, it was Back that did.
    if keeping.visit.is_on_link() { listen_to(keeping.kept_tune()) }
    return
  }

  linked = waybill.parse_link(router.fragment()) else return toasts.show(
    "That link has no tune in it. It may have been cut short.",
    kind: :warning,
  )

  listen_to(linked)
}

fn listen_to(linked: Tune) {
  if linked == @caravan.tune { return }
  keeping.open(linked)
  @caravan = Caravan(linked)
}
