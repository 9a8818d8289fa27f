// The page's state, and everything that a person can do to it.
import router
import widgets/toasts
import ./caravan { Caravan, Note }
import ./clock
import ./keeping
import ./loads
import ./scale { Key, Scale }
import ./tune { Camel, Slab, Tempo, Tune }
import ./visit { Change, Move }
import ./waybill

pub var caravan = Caravan(keeping.kept_tune())

pub live can_undo = keeping.visit.can_undo() and not @caravan.is_arriving()
pub live can_redo = keeping.visit.can_redo() and not @caravan.is_arriving()

// The ink leaves the page as the salt leaves the camels. This goes from 1 to 0.
pub live ink = (1.0 - @caravan.share_unloaded()).round_to(3)

pub fn advance() -> List<Note> { @caravan.advance() }
pub fn idle() { @caravan.idle() }
pub fn arrive() { @caravan.arrive() }
pub fn call_back() { @caravan.call_back() }

// While the light is still, a slab is knocked as it's hung, so that its note can be heard.
pub fn toggle_slab(slab: Slab) {
  was_still = not clock.is_playing
  clock.play_at_first_touch()
  change(it => it.toggle_slab(slab))
  if was_still and @caravan.tune.slabs.has(slab) { clock.knock(slab) }
}

pub fn toggle_kneeling(camel: Camel) {
  clock.play_at_first_touch()
  change(it => it.toggle_kneeling(camel))
}

pub fn set_scale(scale: Scale) { change(it => it.set_scale(scale)) }
pub fn set_key(key: Key) { change(it => it.set_key(key)) }
pub fn set_tempo(tempo: Tempo) { change(it => it.set_tempo(tempo), kind: :slide) }

pub fn clear() {
  change(it => it.reload(loads.emptied(it.tune)), kind: :clear)
}

pub fn load_at_random() {
  clock.play_at_first_touch()
  seed = Random.bytes(8).load_le64(0)
  change(it => it.reload(loads.random_tune(it.tune, seed)), kind: :new_load)
}

fn change(make_change: pure fn(edit Caravan), kind: Change = :touch) {
  before = copy @caravan.tune
  make_change(edit @caravan)
  if @caravan.tune == before { return }
  keeping.make_move(:change(waybill.write(@caravan.tune), kind))
  update_address()
}

pub fn undo_change() {
  if @can_undo { restore(:undo) }
}

pub fn redo_change() {
  if @can_redo { restore(:redo) }
}

fn restore(move: Move) {
  keeping.make_move(move)
  @caravan.reload(waybill.parse(keeping.visit.tune()) else panic("the page wrote this waybill"))
  update_address()
}

// A reload opens the address's link, or else the latest tune. Either has to be the one on show.
fn update_address() {
  if keeping.visit.is_on_link() and @caravan.tune != keeping.kept_tune() {
    router.replace("#{waybill.write_link(@caravan.tune)}")
  } else if not router.fragment().is_empty() {
    router.replace("#")
  }
}

task open_link {
  restart on router.fragment()

  if router.fragment().is_empty() {
    // A change empties the address too, but straight after a link, it was Back that did.
    if keeping.visit.is_on_link() { listen_to(keeping.kept_tune()) }
    return
  }

  linked = waybill.parse_link(router.fragment()) else return toasts.show(
    "That link has no tune in it. It may have been cut short.",
    kind: :warning,
  )

  listen_to(linked)
}

fn listen_to(linked: Tune) {
  if linked == @caravan.tune { return }
  keeping.open(linked)
  @caravan = Caravan(linked)
}
