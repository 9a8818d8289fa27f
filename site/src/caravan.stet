// The whole instrument. `slab_y` says where each slab is, and both the picture and the notes are
// made from that, so they have nothing to disagree about.
import ./layout { left_margin, nearest_rung, pass_width, rung_y, slab_x, standing_rung }
import ./motion { Motion, at_home, gone, unloading_time }
import ./scale { Key, Pitch, Rung, Scale }
import ./tune { Camel, Slab, Tempo, Tune, camel_count }

// A slab rings while it hangs, and hums once it lies on the sand.
pub type Voice = ring | hum
pub data Note { slab: Slab, scale: Scale, key: Key, rung: Rung, voice: Voice }

pub fn Note.pitch(self) -> Pitch { @scale.pitch(@key, @rung) }

// By this time, every camel has been sent on its way.
const arrival_length = pass_width * (camel_count - 1)
type ArrivalTime = Int where 0 <= it <= arrival_length
type Light = Int where 0 <= it < pass_width

pub type Caravan {
  pub readonly tune: Tune,
  pub readonly motions: [Motion; camel_count],
  light: Light = 0,
  // This counts the steps since the caravan was told to arrive.
  arrival: ArrivalTime? = none,
}
  // Only a person's edits change the tune, so it's always there to come back to.
  claim every method except [toggle_slab, toggle_kneeling, set_scale, set_key, set_tempo, reload] {
    identical(@tune, old @tune)
  }
  // Only time moves the light or a camel, so no touch makes either jump.
  claim every method except [advance] { @light == old @light }
  claim every method except [advance, idle] { @motions == old @motions }
  // No edit starts, hurries or ends the arrival, unless it replaces the whole tune.
  claim every method except [advance, arrive, call_back, reload] { @arrival == old @arrival }

pub fn Caravan.new(take tune: Tune) -> Caravan {
  claim identical(result.tune, tune) and result.light == 0 and result.arrival is none
  claim every camel: Camel { result.motions[camel] == at_home(tune.kneeling.has(camel)) }

  var motions = [at_home(false); camel_count]
  for camel in tune.kneeling { motions[camel] = at_home(true) }
  Caravan { tune, motions }
}

// The caravan as its arrival leaves it, with the light at the left edge.
pub fn Caravan.set_down(take tune: Tune) -> Caravan {
  claim identical(result.tune, tune) and result.light == 0 and result.has_arrived()

  Caravan { tune, motions: [gone; camel_count], arrival: arrival_length }
}

pub fn Caravan.light_x(self) -> Int { left_margin + @light }

pub fn Caravan.slab_y(self, slab: Slab) -> Int {
  claim rung_y(19) <= result <= rung_y(1)

  drop = @motions[slab.camel].drop(slab, @tune.kneeling.has(slab.camel))
  rung_y(standing_rung + slab.peg) + drop
}

pub fn Caravan.note(self, slab: Slab) -> Note {
  claim result.slab == slab and result.scale == @tune.scale and result.key == @tune.key
  claim 2 * (rung_y(result.rung) - @slab_y(slab)).abs() <= layout.rung_height

  is_on_sand = @motions[slab.camel].percent_set_down(slab) == 100
  voice: Voice = if is_on_sand { :hum } else { :ring }
  Note { slab, scale: @tune.scale, key: @tune.key, rung: nearest_rung(@slab_y(slab)), voice }
}

pub fn Caravan.is_arriving(self) -> Bool { @arrival is not none }

pub fn Caravan.has_arrived(self) -> Bool {
  claim result
    == (@arrival is not none and every camel: Camel { @motions[camel].steps_to_leave() == 0 })

  @is_arriving() and @motions.all(it => it == gone)
}

// The leader, on the right, is sent first, and one more camel follows on each pass.
pub fn Caravan.sent_count(self) -> Int { (@arrival else return 0) / pass_width + 1 }
fn Caravan.is_sent(self, camel: Camel) -> Bool { camel >= camel_count - @sent_count() }

// In the arrival, a camel waits one pass for each camel that's ahead of it.
spec fn Caravan.is_due_to_leave(self, camel: Camel) -> Bool {
  @arrival is some(time) and time >= (7 - camel) * pass_width
}

// Only a camel that's in the line can be loaded or told to kneel.
pub fn Caravan.is_in_line(self, camel: Camel) -> Bool {
  claim result == (@motions[camel] is :loaded(_) and not @is_due_to_leave(camel))

  not @is_sent(camel) and @motions[camel] is :loaded(_)
}

// How much of the caravan has been unloaded, from 0 to 1.
pub fn Caravan.share_unloaded(self) -> F64 {
  F64(@motions.sum(it => Int(it.time_unloading()))) / F64(camel_count * unloading_time)
}

// The light slows as the salt comes down, and ends at half the tune's tempo.
pub fn Caravan.beats_a_minute(self) -> F64 { F64(@tune.tempo) / (1.0 + @share_unloaded()) }
pub fn Caravan.step_seconds(self) -> F64 { 60.0 / @beats_a_minute() / F64(layout.beat_width) }

// Lets one step of time pass, and returns the notes of the slabs that the light has reached.
pub fn Caravan.advance(edit self) -> List<Note> {
  claim identical(@tune, old @tune)
  claim @light == (old @light + 1) % pass_width and @light_x() == left_margin + @light
  claim @is_arriving() == old @is_arriving()
  claim 0 <= @sent_count() - old @sent_count() <= 1
  claim if old @arrival is some(time) { @arrival == min(time + 1, 7 * pass_width) }
  claim every camel: Camel { @motions[camel] == (old self).next_motion(camel) }

  // Every slab under the light sounds once, as it's drawn, and nothing else sounds.
  claim every slab in @tune.slabs {
    if slab_x(slab) == @light_x() { result.has(@note(slab)) }
  }

  claim every note in result {
    @tune.slabs.has(note.slab) and slab_x(note.slab) == @light_x() and note == @note(note.slab)
  }

  claim every later in 0..result.size {
    every earlier in 0..later { result[earlier].slab != result[later].slab }
  }

  @motions = @next_motions()
  @light = (@light + 1) % pass_width
  if @arrival is some(time) { @arrival = min(time + 1, arrival_length) }
  @lit_notes()
}

fn Caravan.lit_notes(self) -> List<Note> {
  var notes = List<Note>()
  for slab in @tune.slabs {
    if slab_x(slab) == @light_x() { notes.push(@note(slab)) }
  }

  notes
}

// A step of time while the light is held. The arrival waits, but the other camels still obey.
pub fn Caravan.idle(edit self) {
  claim identical(self, Caravan { ..old self, motions: @motions })
  claim every camel: Camel {
    @motions[camel]
      == if @is_sent(camel) { old @motions[camel] } else { (old self).next_motion(camel) }
  }

  for camel in 0..camel_count - @sent_count() { @motions[camel] = @next_motion(camel) }
}

fn Caravan.next_motions(self) -> [Motion; camel_count] {
  var motions = @motions
  for camel in 0..camel_count { motions[camel] = @next_motion(camel) }
  motions
}

fn Caravan.next_motion(self, camel: Camel) -> Motion {
  // Until its turn, and once it's called back, a camel makes for the posture that it was loaded in.
  claim if @is_due_to_leave(camel) {
    result == @motions[camel].leaving()
  } else {
    result == @motions[camel].returning(@tune.kneeling.has(camel))
  }

  if @is_sent(camel) { return @motions[camel].leaving() }
  @motions[camel].returning(@tune.kneeling.has(camel))
}

pub fn Caravan.arrive(edit self) {
  claim @is_arriving() and identical(self, Caravan { ..old self, arrival: @arrival })
  claim @arrival == ((old @arrival) else 0)

  if @arrival is none { @arrival = 0 }
}

pub fn Caravan.call_back(edit self) {
  claim identical(self, Caravan { ..old self, arrival: none })

  @arrival = none
}

pub fn Caravan.toggle_slab(edit self, slab: Slab) {
  claim (@tune.slabs.has(slab) != (old @tune).slabs.has(slab)) == old @is_in_line(slab.camel)
  claim every other: Slab {
    other == slab or @tune.slabs.has(other) == (old @tune).slabs.has(other)
  }

  claim identical(@tune, Tune { ..old @tune, slabs: @tune.slabs })
  claim if not old @is_in_line(slab.camel) { identical(self, old self) }

  if @is_in_line(slab.camel) { @tune.toggle_slab(slab) }
}

pub fn Caravan.toggle_kneeling(edit self, camel: Camel) {
  claim (@tune.kneeling.has(camel) != (old @tune).kneeling.has(camel)) == old @is_in_line(camel)
  claim every other: Camel {
    other == camel or @tune.kneeling.has(other) == (old @tune).kneeling.has(other)
  }

  claim identical(@tune, Tune { ..old @tune, kneeling: @tune.kneeling })
  claim if not old @is_in_line(camel) { identical(self, old self) }

  if @is_in_line(camel) { @tune.toggle_kneeling(camel) }
}

pub fn Caravan.set_scale(edit self, scale: Scale) {
  claim identical(@tune, Tune { ..old @tune, scale })

  @tune.scale = scale
}

pub fn Caravan.set_key(edit self, key: Key) {
  claim identical(@tune, Tune { ..old @tune, key })

  @tune.key = key
}

pub fn Caravan.set_tempo(edit self, tempo: Tempo) {
  claim identical(@tune, Tune { ..old @tune, tempo })

  @tune.tempo = tempo
}

// A whole new tune needs every camel, so this calls them back too.
pub fn Caravan.reload(edit self, take tune: Tune) {
  claim identical(@tune, tune) and @arrival is none

  @tune = tune
  @call_back()
}

// This holds in the middle of any movement, and between slabs on different camels.
pub proof fn higher_slabs_sound_higher(caravan: Caravan, high: Slab, low: Slab) {
  spec gap = caravan.slab_y(low) - caravan.slab_y(high)
  claim if gap >= 0 { caravan.note(high).rung >= caravan.note(low).rung }
  claim if gap >= layout.rung_height { caravan.note(high).rung > caravan.note(low).rung }
}

// Kneeling takes a note four rungs down, and its ghost on the sand is ten rungs below the note.
pub proof fn the_ghost_is_the_melody(caravan: Caravan, slab: Slab) {
  spec kneels = caravan.tune.kneeling.has(slab.camel)
  spec as_loaded = slab.peg + (if kneels { 11 } else { 15 })
  spec note = caravan.note(slab)
  claim if caravan.motions[slab.camel] == at_home(kneels) {
    note.rung == as_loaded and note.voice == :ring
  }

  claim if caravan.motions[slab.camel] is (:bare(_) | :walking(_, _)) {
    note.rung == as_loaded - 10 and note.voice == :hum
  }
}

// In another key, a slab is in the same place and has the same voice, and only its pitch moves.
pub proof fn a_key_moves_every_note_alike(caravan: Caravan, key: Key, slab: Slab) {
  spec moved = caravan.in_key(key)
  spec semitones = Int(key) - Int(caravan.tune.key)
  claim moved.note(slab).pitch() == caravan.note(slab).pitch() + semitones
  claim moved.note(slab).voice == caravan.note(slab).voice
  claim moved.slab_y(slab) == caravan.slab_y(slab)
}

// It makes no difference whether the key is changed before a step or after it. So, step by step,
// the light and the camels go just as they would have in the first key.
pub proof fn a_key_keeps_the_beat(caravan: Caravan, key: Key) {
  claim caravan.in_key(key).advanced() == caravan.advanced().in_key(key)
  claim identical(caravan.in_key(key).step_seconds(), caravan.step_seconds())
}

spec fn Caravan.in_key(self, key: Key) -> Caravan {
  var moved = self
  moved.set_key(key)
  moved
}

spec fn Caravan.advanced(self) -> Caravan {
  var later = self
  _ = later.advance()
  later
}

// A slab hums just when it's drawn in its place on the sand, and never while it's in the air.
pub proof fn only_slabs_on_the_sand_hum(caravan: Caravan, slab: Slab) {
  spec lowest_y = if caravan.tune.kneeling.has(slab.camel) { rung_y(1) } else { rung_y(5) }
  spec is_on_sand = caravan.slab_y(slab) == lowest_y - slab.peg * layout.rung_height
  claim (caravan.note(slab).voice == :hum) == is_on_sand
}

// A slab never hides another, so each one that sounds can be seen.
pub proof fn slabs_never_overlap(caravan: Caravan, one: Slab, other: Slab) {
  claim one == other
    or (slab_x(one) - slab_x(other)).abs() >= 64
    or (caravan.slab_y(one) - caravan.slab_y(other)).abs() >= layout.rung_height
}
