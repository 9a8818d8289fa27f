// Keeps tunes between visits, and passes one on in a link.
import browser
import router
import storage
import widgets/toasts
import ./caption { title_of }
import ./loads
import ./shelf { reshelve, shelve, unshelve }
import ./tune { Tune }
import ./waybill

pub var shelved = read_shelf()
live _other_tabs = storage.watch("tune", on.outside_change: @shelved = read_shelf())

var has_warned = false

pub fn kept_tune() -> Tune {
  waybill.parse(Storage.get(:local, "tune") else "") else loads.opening_tune()
}

// "tunes" is the whole shelf. "tune" is the latest, which is all that an older page reads or
// writes.
pub fn read_shelf() -> List<Text> {
  all: List<Text> = (Storage.get(:local, "tunes") else "").words().map(word => copy word)
  shelve(all, Storage.get(:local, "tune") else return all, none)
}

pub fn keep(all: [Text]) {
  is_kept = Storage.set(:local, "tunes", all.join(" ")) and Storage.set(:local, "tune", all.first())
  @shelved = read_shelf()
  if is_kept or @has_warned { return }
  @has_warned = true
  toasts.show("This browser won’t keep your tune. Copy its link to save it.", kind: :warning)
}

// The offer is the only way back to the tune, so it stays until it has worked or been dismissed.
pub action remove(tune: Tune) {
  overlap if running

  text = waybill.write(tune)
  place = read_shelf().find(text) else return
  keep(unshelve(read_shelf(), text))
  while not read_shelf().has(text) {
    if not await toasts.show_with_button("Removed {title_of(tune)}.", "Put it back", duration: 0s) {
      return
    }

    // With no link in the address, the first place is for the tune on show, so a reload opens it.
    first_free = if router.fragment().is_empty() { 1 } else { 0 }
    keep(reshelve(read_shelf(), text, max(place, first_free)))
  }
}

pub action copy_link(tune: Tune) {
  skip if running

  router.replace("#{waybill.write_link(tune)}")
  if await Clipboard.write(window.location.href) {
    toasts.show("Copied a link to this tune.")
  } else {
    toasts.show("The link to this tune is in the address bar.")
  }
}
