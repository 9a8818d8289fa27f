// Keeps a tune between visits, and passes one on in a link.
import browser
import router
import widgets/toasts
import ./loads
import ./shelf { shelve }
import ./tune { Tune }
import ./waybill

var has_warned = false

pub fn kept_tune() -> Tune {
  waybill.parse(Storage.get(:local, "tune") else "") else loads.opening_tune()
}

pub fn keep(tune: Tune) {
  // A link to the tune as it was would otherwise replace it at the next reload.
  if not router.fragment().is_empty() { router.replace("#") }
  shelved = shelve([Storage.get(:local, "tune") else ""], waybill.write(tune), none)
  if Storage.set(:local, "tune", shelved[0]) or @has_warned { return }
  @has_warned = true
  toasts.show("This browser won’t keep your tune. Copy its link to save it.", kind: :warning)
}

pub action copy_link(tune: Tune) {
  skip if running

  router.replace("#{waybill.write(tune)}")
  if await Clipboard.write(window.location.href) {
    toasts.show("Copied a link to this tune.")
  } else {
    toasts.show("The link to this tune is in the address bar.")
  }
}
