// Keeps tunes between visits, and passes one on in a link.
import browser
import router
import storage
import widgets/toasts
import ./caption { title_of }
import ./loads
import ./shelf { credit, reshelve, shelve, unshelve }
import ./tune { Tune }
import ./waybill

pub var shelved = read_shelf()
live _other_tabs = storage.watch("tune", on.outside_change: @shelved = read_shelf())

var has_warned = false

// A tab takes the next number when it first keeps a tune.
var this_tab: Int? = none

pub fn kept_tune() -> Tune {
  waybill.parse(Storage.get(:local, "tune") else "") else loads.opening_tune()
}

// "tunes" is the whole shelf. "tune" is the latest, which is all that an older page reads or
// writes.
pub fn read_shelf() -> List<Text> {
  all: List<Text> = (Storage.get(:local, "tunes") else "").words().map(word => copy word)
  shelve(all, Storage.get(:local, "tune") else return all, none)
}

// Each word is a tune, "=" and a tab's number.
fn read_makers() -> Map<Text, Int> {
  var makers = Map<Text, Int>()
  for word in (Storage.get(:local, "makers") else "").words() {
    (tune, tab) = word.cut('=')
    if tab?.to_int() is some(number) { makers[tune] = number }
  }

  makers
}

// Whether another tab, an earlier visit or "Put it back" has kept this tune.
pub fn is_kept_by_another(tune: Text) -> Bool {
  read_shelf().has(tune) and (@this_tab is none or read_makers().get(tune) != @this_tab)
}

fn tab_number() -> Int {
  if @this_tab is some(number) { return number }
  next = (Storage.get(:local, "tabs")?.to_int() else 0) + 1
  if Storage.set(:local, "tabs", "{next}") { @this_tab = next }
  next
}

// `made` is the tune that a step in this tab is keeping, if there is one.
pub fn keep(all: [Text], made: Text? = none) {
  var makers = read_makers()
  if made is some(tune) { credit(edit makers, read_shelf(), tune, tab_number()) }
  kept = Set.of(all)
  makers.retain((tune, _) => kept.has(tune))

  is_kept = Storage.set(:local, "tunes", all.join(" "))
    and Storage.set(:local, "tune", all.first())
    and Storage.set(:local, "makers", makers.map((tune, tab) => "{tune}={tab}").join(" "))
  @shelved = read_shelf()
  if is_kept or @has_warned { return }
  @has_warned = true
  toasts.show("This browser won’t keep your tune. Copy its link to save it.", kind: :warning)
}

// The offer is the only way back to the tune, so it stays until it has worked or been dismissed.
pub action remove(tune: Tune) {
  overlap if running

  text = waybill.write(tune)
  place = read_shelf().find(text) else return
  keep(unshelve(read_shelf(), text))
  while not read_shelf().has(text) {
    if not await toasts.show_with_button("Removed {title_of(tune)}.", "Put it back", duration: 0s) {
      return
    }

    // With no link in the address, the first place is for the tune on show, so a reload opens it.
    first_free = if router.fragment().is_empty() { 1 } else { 0 }
    keep(reshelve(read_shelf(), text, max(place, first_free)))
  }
}

pub action copy_link(tune: Tune) {
  skip if running

  router.replace("#{waybill.write_link(tune)}")
  if await Clipboard.write(window.location.href) {
    toasts.show("Copied a link to this tune.")
  } else {
    toasts.show("The link to this tune is in the address bar.")
  }
}
