// There are so few tunes here that one often turns into another.
type Name = Int where 0 <= it < 4
type Deed = open(Name) | change(Name, Change) | undo | redo

// As on the page, nothing happens if the tune is already on show. The tune "0" is never opened.
fn perform(edit visit: Visit, edit shelf: Shelf, deed: Deed) {
  match deed {
    :open(name) => if name != 0 and "{name}" != visit.tune() { visit.open(shelf, "{name}") }
    :change(name, change) => if "{name}" != visit.tune() {
      visit.make_move(edit shelf, :change("{name}", change))
    }
    :undo => visit.make_move(edit shelf, :undo)
    :redo => visit.make_move(edit shelf, :redo)
  }
}

test "an earlier visit's tune is kept unless it's opened, whatever happens to tunes like it" (
  deeds: List<Deed>,
) {
  // Even a keeper with this tab's own number doesn't make it this visit's to drop.
  var shelf = Shelf { tunes: ["1", "0"], this_tab: 1 }
  if each(false, true) {
    shelf.sole_keepers = Map.of(shelf.tunes, tune => (copy tune, 1))
  }

  var visit = Visit(shelf, "1")
  for deed in deeds {
    perform(edit visit, edit shelf, deed)
    expect shelf.has("0")
  }
}

test "a tune that another tab has made is kept, whatever this tab did with it before, or does after" (
  before: List<Deed>,
  after: List<Deed>,
) {
  var shelf = Shelf { this_tab: 1 }
  var visit = Visit(shelf, "1")
  for deed in before { perform(edit visit, edit shelf, deed) }

  var in_other_tab = Shelf { ..shelf, this_tab: 2 }
  in_other_tab.keep("0", none)
  shelf = Shelf { ..in_other_tab, this_tab: 1 }

  for deed in after {
    perform(edit visit, edit shelf, deed)
    expect shelf.has("0")
  }
}
