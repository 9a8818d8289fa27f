// The changes that a person can make to the tune on show. Each is kept, and can be undone.
import ./caravan { Caravan }
import ./clock
import ./keeping
import ./links
import ./loads
import ./scale { Key, Scale }
import ./session
import ./tune { Camel, Slab, Tempo }
import ./visit { Change }
import ./waybill

// While the light is still, a slab is knocked as it's hung, so that its note can be heard.
pub fn toggle_slab(slab: Slab) {
  was_still = not clock.is_playing
  clock.play_at_first_touch()
  change(it => it.toggle_slab(slab))
  if was_still and session.caravan.tune.slabs.has(slab) { clock.knock(slab) }
}

pub fn toggle_kneeling(camel: Camel) {
  clock.play_at_first_touch()
  change(it => it.toggle_kneeling(camel))
}

pub fn set_scale(scale: Scale) { change(it => it.set_scale(scale)) }
pub fn set_key(key: Key) { change(it => it.set_key(key)) }
pub fn set_tempo(tempo: Tempo) { change(it => it.set_tempo(tempo), kind: :slide) }

pub fn clear() {
  change(it => it.reload(loads.emptied(it.tune)), kind: :clear)
}

pub fn load_at_random() {
  clock.play_at_first_touch()
  seed = Random.bytes(8).load_le64(0)
  change(it => it.reload(loads.random_tune(it.tune, seed)), kind: :new_load)
}

fn change(make_change: pure fn(edit Caravan), kind: Change = :touch) {
  before = copy session.caravan.tune
  session.change(make_change)
  if session.caravan.tune == before { return }
  keeping.make_move(:change(waybill.write(session.caravan.tune), kind))
  links.update_address()
}
