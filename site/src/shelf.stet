// The shelf is the waybills of the tunes that the browser keeps, with the latest first.

// `made_from` is the tune that a person changed to get this one, if there was one.
pub fn shelve(shelf: [Text], tune: Text, made_from: Text?) -> List<Text> {
  claim result.first() == tune

  // A tune is only ever replaced by a change to that very tune.
  claim every kept in shelf { kept == made_from or result.has(kept) }

  // Its earlier versions don't pile up.
  claim every other in result[1..] { shelf.has(other) and other != tune and other != made_from }

  [tune] + shelf.filter(kept => kept != tune and kept != made_from)
}
