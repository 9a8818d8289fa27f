// The tunes that the browser keeps for all its tabs, as one tab finds them. Each is a waybill.
// visit.stet says when one is dropped.

pub data Shelf {
  // The latest is first.
  tunes: List<Text> = [],
  // A tune is listed once, however often it was kept. So this has the number of the tab that kept
  // it, for as long as nothing else has kept it too.
  sole_keepers: Map<Text, Int> = Map(),
  // A tab takes the next number when it first keeps a tune.
  this_tab: Int? = none,
  tab_count: Int = 0,
}

pub fn Shelf.has(self, tune: Text) -> Bool { @tunes.has(tune) }

// Whether another tab, an earlier visit or "Put it back" has kept this tune.
pub fn Shelf.has_other_keeper(self, tune: Text) -> Bool {
  @has(tune) and (@this_tab is none or @sole_keepers.get(tune) != @this_tab)
}

// This tab keeps `tune`, in place of `dropped` if there is one.
pub fn Shelf.keep(edit self, tune: Text, dropped: Text?) {
  claim @this_tab is not none and (old @this_tab is none or @this_tab == old @this_tab)

  // A tune that something else has kept never becomes this tab's alone.
  claim if not (old self).has(tune) or (old @sole_keepers).get(tune) == @this_tab {
    @sole_keepers.get(tune) == @this_tab
  } else {
    not @sole_keepers.has(tune)
  }

  claim every other: Text {
    other == tune or @sole_keepers.get(other) == (old @sole_keepers).get(other)
  }

  tab = @this_tab else (@tab_count + 1)
  @this_tab = tab
  if not @has(tune) {
    @sole_keepers[tune] = tab
  } else if @has_other_keeper(tune) {
    @sole_keepers.swap_remove(tune)
  }

  @tunes = put_first(@tunes, tune, dropped)
}

pub fn put_first(tunes: [Text], tune: Text, dropped: Text?) -> List<Text> {
  claim result.first() == tune
  claim every kept in tunes { kept == dropped or result.has(kept) }

  // Its earlier versions don't pile up.
  claim every other in result[1..] { tunes.has(other) and other != tune and other != dropped }

  [tune] + tunes.filter(kept => kept != tune and kept != dropped)
}

pub fn Shelf.drop(edit self, tune: Text?) {
  claim every other: Text { @has(other) == ((old self).has(other) and other != tune) }

  @tunes = @tunes.filter(kept => kept != tune)
}

// The shelf may have got shorter since the tune was taken from `place`.
pub fn Shelf.put_back(edit self, tune: Text, place: Size) {
  claim every other: Text { @has(other) == ((old self).has(other) or other == tune) }

  if not @has(tune) { @tunes.insert(min(place, @tunes.size), tune) }
}
