// Holds this tab's visit, and has the shelf in the browser's storage. visit.stet says when a tune
// is kept or dropped.
import router
import storage
import widgets/toasts
import ./caption { title_of }
import ./loads
import ./shelf { Shelf, put_first }
import ./tune { Tune }
import ./visit { Move, Visit }
import ./waybill

pub var shelved = read_tunes()
live _other_tabs = storage.watch("tune", on.outside_change: @shelved = read_tunes())

var this_tab: Int? = none
pub var visit = Visit(read_shelf(), waybill.write(kept_tune()))
var has_warned = false

pub fn kept_tune() -> Tune {
  waybill.parse(Storage.get(:local, "tune") else "") else loads.opening_tune()
}

pub fn open(tune: Tune) { @visit.open(read_shelf(), waybill.write(tune)) }

pub fn make_move(move: Move) {
  var shelf = read_shelf()
  @visit.make_move(edit shelf, move)
  write_shelf(shelf)
}

fn read_shelf() -> Shelf {
  Shelf {
    tunes: read_tunes(),
    sole_keepers: read_sole_keepers(),
    this_tab: @this_tab,
    tab_count: Storage.get(:local, "tabs")?.to_int() else 0,
  }
}

// "tunes" has them all. "tune" is the latest, which is all that an older page reads or writes.
fn read_tunes() -> List<Text> {
  all: List<Text> = (Storage.get(:local, "tunes") else "").words().map(word => copy word)
  put_first(all, Storage.get(:local, "tune") else return all, none)
}

// Each word of "makers" is a tune, "=" and a tab's number.
fn read_sole_keepers() -> Map<Text, Int> {
  var keepers = Map<Text, Int>()
  for word in (Storage.get(:local, "makers") else "").words() {
    (tune, tab) = word.cut('=')
    if tab?.to_int() is some(number) { keepers[tune] = number }
  }

  keepers
}

fn write_shelf(shelf: Shelf) {
  if @this_tab is none and shelf.this_tab is some(number) {
    if Storage.set(:local, "tabs", "{number}") { @this_tab = number }
  }

  // A dropped tune's keeper is forgotten, so a tune that's put back has none.
  kept = Set.of(shelf.tunes)
  var keepers = copy shelf.sole_keepers
  keepers.retain((tune, _) => kept.has(tune))

  is_kept = Storage.set(:local, "tunes", shelf.tunes.join(" "))
    and Storage.set(:local, "tune", shelf.tunes.first())
    and Storage.set(:local, "makers", keepers.map((tune, tab) => "{tune}={tab}").join(" "))
  @shelved = read_tunes()
  if is_kept or @has_warned { return }
  @has_warned = true
  toasts.show("This browser won’t keep your tune. Copy its link to save it.", kind: :warning)
}

// The offer is the only way back to the tune, so it stays until it has worked or been dismissed.
pub action remove(tune: Tune) {
  overlap if running

  text = waybill.write(tune)
  var shelf = read_shelf()
  place = shelf.tunes.find(text) else return
  shelf.drop(text)
  write_shelf(shelf)
  while not read_tunes().has(text) {
    if not await toasts.show_with_button("Removed {title_of(tune)}.", "Put it back", duration: 0s) {
      return
    }

    // With no link in the address, the first place is for the tune on show, so a reload opens it.
    first_free = if router.fragment().is_empty() { 1 } else { 0 }
    shelf = read_shelf()
    shelf.put_back(text, max(place, first_free))
    write_shelf(shelf)
  }
}
