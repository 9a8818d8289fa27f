// The shelf is the waybills of the tunes that the browser keeps, with the latest first.

// `replaced` is the tune that this one takes the place of, if there is one.
pub fn shelve(shelf: [Text], tune: Text, replaced: Text?) -> List<Text> {
  claim result.first() == tune
  claim every kept in shelf { kept == replaced or result.has(kept) }

  // Its earlier versions don't pile up.
  claim every other in result[1..] { shelf.has(other) and other != tune and other != replaced }

  [tune] + shelf.filter(kept => kept != tune and kept != replaced)
}

pub fn unshelve(shelf: [Text], tune: Text?) -> List<Text> {
  claim every other: Text { result.has(other) == (shelf.has(other) and other != tune) }

  shelf.filter(kept => kept != tune)
}

// The shelf may have got shorter since the tune was taken from `place`.
pub fn reshelve(shelf: [Text], tune: Text, place: Size) -> List<Text> {
  claim every other: Text { result.has(other) == (shelf.has(other) or other == tune) }

  var all: List<Text> = shelf
  if not all.has(tune) { all.insert(min(place, all.size), tune) }
  all
}

// The shelf has each tune once, however often it was made. So `makers` names the tab that put a
// tune there, for as long as nothing else has kept it too. This notes that `tab` has kept `tune`.
pub fn credit(edit makers: Map<Text, Int>, shelf: [Text], tune: Text, tab: Int) {
  spec is_alone = not shelf.has(tune) or (old makers).get(tune) == tab
  claim if is_alone { makers.get(tune) == tab } else { not makers.has(tune) }
  claim every other: Text {
    other == tune or makers.get(other) == (old makers).get(other)
  }

  if not shelf.has(tune) {
    makers[tune] = tab
  } else if makers.get(tune) != tab {
    makers.swap_remove(tune)
  }
}
