// The link in the page's address: opening it, copying it, and keeping it up to date.
import browser
import router
import widgets/toasts
import ./keeping
import ./session
import ./tune { Tune }
import ./waybill

task open_link {
  restart on router.fragment()

  if router.fragment().is_empty() {
    // A change empties the address too, but straight after a link, it was Back that did.
    if keeping.visit.is_on_link() { open(keeping.kept_tune()) }
    return
  }

  linked = waybill.parse_link(router.fragment()) else return toasts.show(
    "That link has no tune in it. It may have been cut short.",
    kind: :warning,
  )

  open(linked)
}

fn open(tune: Tune) {
  if tune == session.caravan.tune { return }
  keeping.open(tune)
  session.start_over(tune)
}

pub action copy_link(tune: Tune) {
  skip if running

  put_in_address(tune)
  if await Clipboard.write(window.location.href) {
    toasts.show("Copied a link to this tune.")
  } else {
    toasts.show("The link to this tune is in the address bar.")
  }
}

// A reload opens the address's link, or else the latest tune. Either has to be the one on show.
pub fn update_address() {
  if keeping.visit.is_on_link() and session.caravan.tune != keeping.kept_tune() {
    put_in_address(session.caravan.tune)
  } else if not router.fragment().is_empty() {
    router.replace("#")
  }
}

fn put_in_address(tune: Tune) { router.replace("#{waybill.write_link(tune)}") }
