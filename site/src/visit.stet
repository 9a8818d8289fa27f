// The tunes that one tab has shown, for Undo and Redo, and when a tune leaves the shelf. As on the
// shelf, a tune here is its waybill.
//
// Apart from Remove, only a move drops a tune, and it can only drop the one on show:
// - An edit drops it, and keeps the edited tune in its place.
// - New load and Clear drop it if it's a random load that's being browsed past.
// - Undo drops it if a change made it, and Redo does what that change would.
//
// But no move drops a tune that's *kept elsewhere*, which means that something else has kept the
// same notes: another tab, an earlier visit, "Put it back", or other work in this tab. That one
// isn't the tune being worked on, so it stays when the work goes on, or is undone. A tune that was
// opened from the shelf is the kept one itself, so an edit does replace it.
import extra/undo
import ./shelf { Shelf }

pub table Change | is_edit: Bool {
  touch          | true
  slide          | true
  new_load       | false
  clear          | false
}

pub type Move = change(Text, Change) | undo | redo

// How a tune came to show. The first one of a visit counts as opened, like a link.
type Origin = opened | changed(Change)

data Version {
  tune: Text,
  origin: Origin,
  // It was opened while it wasn't kept, and hasn't been changed.
  is_only_heard: Bool = false,
  is_kept_elsewhere: Bool = false,
}

fn opened(shelf: Shelf, tune: Text) -> Version {
  Version { tune, origin: :opened, is_only_heard: not shelf.has(tune) }
}

// A tune is kept elsewhere once it's found on the shelf, and this version doesn't account for that.
fn Version.look_for(edit self, shelf: Shelf, is_accounted_for: Bool) {
  if shelf.has(@tune) and not is_accounted_for { @is_kept_elsewhere = true }
}

pub type Visit {
  shown: Version,
  history: undo.History<Version>,
  // How the latest version came, while another like it could still join it.
  run: Origin? = none,
  // This visit's random loads that were never changed.
  browsed: Set<Text> = Set(),
}
  claim every method except [make_move, change] {
    every load in @browsed { (old @browsed).has(load) }
  }

pub fn Visit.new(shelf: Shelf, tune: Text) -> Visit {
  claim result.tune() == tune and result.browsed.is_empty()

  Visit { shown: opened(shelf, tune), history: undo.History<Version>.new() }
}

pub fn Visit.tune(self) -> Text { @shown.tune }
pub fn Visit.can_undo(self) -> Bool { @history.can_undo() }
pub fn Visit.can_redo(self) -> Bool { @history.can_redo() }

// The tune on show came by a link, or by a move that didn't keep it.
pub fn Visit.is_on_link(self) -> Bool { @run is some(:opened) }

// A linked tune isn't kept until it's changed.
pub fn Visit.open(edit self, shelf: Shelf, tune: Text) {
  @record(:opened)
  @shown = opened(shelf, tune)
}

pub fn Visit.make_move(edit self, edit shelf: Shelf, move: Move) {
  claim every kept in (old shelf).tunes { shelf.has(kept) or kept == old @tune() }
  claim every load in @browsed { (old @browsed).has(load) or move == :change(load, :new_load) }

  // What something else has kept can only be dropped if it's that very tune that was opened.
  spec is_the_kept_one = old @shown.origin is :opened and not old @shown.is_only_heard
  claim if (old shelf).has_other_keeper(old @tune()) and not is_the_kept_one {
    shelf.has(old @tune())
  }

  @notice_other_keeper(shelf)
  match move {
    :change(tune, change) => @change(edit shelf, tune, change)
    :undo => @undo(edit shelf)
    :redo => @redo(edit shelf)
  }
}

// Something else may have kept the tune on show since the last move. If the tune was opened from
// the shelf, it's still that very tune.
fn Visit.notice_other_keeper(edit self, shelf: Shelf) {
  claim @tune() == old @tune()
  claim if shelf.has_other_keeper(@tune()) {
    not @browsed.has(@tune()) and (@shown.origin is :opened or @shown.is_kept_elsewhere)
  }

  if not shelf.has_other_keeper(@shown.tune) { return }
  @browsed.swap_remove(@shown.tune)
  @shown.look_for(shelf, @shown.origin is :opened and not @shown.is_only_heard)
}

// Every move that keeps or drops a tune ends here. It `drops` the tune on show, unless that's kept
// elsewhere. `next` accounts for being on the shelf already if an earlier move `left_it_there`.
fn Visit.show(
  edit self,
  edit shelf: Shelf,
  take next: Version,
  drops: Bool = false,
  left_it_there: Bool = false,
) {
  dropped: Text? = if drops and not @shown.is_kept_elsewhere { @tune() } else { none }
  @shown = next
  @shown.look_for(shelf, left_it_there or @shown.tune == dropped)
  if @shown.is_only_heard { shelf.drop(dropped) } else { shelf.keep(@shown.tune, dropped) }
}

fn Visit.change(edit self, edit shelf: Shelf, tune: Text, change: Change) {
  spec before = old @tune()
  spec earlier = old shelf
  spec is_edit = change is (:touch | :slide)
  claim @tune() == tune and shelf.tunes.first() == tune
  claim every kept in shelf.tunes { kept == tune or earlier.has(kept) }

  // No tune is lost but the very one that's changed, or a random load that's browsed past.
  claim every kept in earlier.tunes {
    shelf.has(kept) or (kept == before and (is_edit or (old @browsed).has(kept)))
  }

  // Nor is one that's kept elsewhere.
  claim if old @shown.is_kept_elsewhere and earlier.has(before) { shelf.has(before) }

  // An edit leaves no earlier version behind, unless that was kept elsewhere.
  claim if before != tune { @shown.is_kept_elsewhere == earlier.has(tune) }
  claim if is_edit and before != tune and earlier.has(before) {
    shelf.has(before) == old @shown.is_kept_elsewhere
  }

  // Only a new random load counts as browsed, and only until it's changed.
  claim every load in @browsed {
    (old @browsed).has(load) or (change == :new_load and load == tune and not earlier.has(load))
  }

  claim if is_edit { not @browsed.has(before) and not @browsed.has(tune) }

  // Browsing doesn't fill the shelf.
  claim if not is_edit and (old @browsed).has(before) and before != tune {
    not shelf.has(before) or old @shown.is_kept_elsewhere
  }

  @record(:changed(change))
  if change == :new_load and not shelf.has(tune) { @browsed.add(tune) }
  @show_change(edit shelf, tune, change)
}

fn Visit.show_change(edit self, edit shelf: Shelf, tune: Text, change: Change) {
  drops = change.is_edit or @browsed.has(@shown.tune)
  if change.is_edit {
    @browsed.swap_remove(@shown.tune)
    @browsed.swap_remove(tune)
  }

  @show(edit shelf, Version { tune, origin: :changed(change) }, drops: drops)
}

// A slider sends many changes in a row, and Undo takes those back together. It does the same for
// links, so that one Undo returns to the person's own tune.
fn Visit.record(edit self, origin: Origin) {
  var before = copy @shown
  if @run == origin and origin is (:opened | :changed(:slide)) { @history.undo(edit before) }
  @history.record(before)
  @run = origin
}

fn Visit.undo(edit self, edit shelf: Shelf) {
  spec earlier = old shelf

  // No tune is lost but the one whose making is undone.
  claim every kept in earlier.tunes {
    shelf.has(kept) or (kept == old @tune() and old @shown.origin is :changed(_))
  }

  claim if old @shown.is_kept_elsewhere {
    every kept in earlier.tunes { shelf.has(kept) }
  }

  // An edit dropped its earlier tune, so if that's on the shelf now, it's kept elsewhere.
  claim if old @shown.origin is :changed(:touch | :slide) and @tune() != old @tune() {
    if earlier.has(@tune()) { @shown.is_kept_elsewhere }
  }

  var previous = copy @shown
  if not @history.undo(edit previous) { return }
  was_edited = @shown.origin is :changed(change) and change.is_edit

  // Taking back an edit is a change too, so a tune that was opened is now the person's own.
  if was_edited { previous.is_only_heard = false }
  @run = if previous.is_only_heard { :opened } else { none }
  @show(edit shelf, previous, drops: @shown.origin is :changed(_), left_it_there: not was_edited)
}

// The change is made afresh, since the shelf may have changed since it was undone.
fn Visit.redo(edit self, edit shelf: Shelf) {
  spec earlier = old shelf
  claim every kept in earlier.tunes {
    shelf.has(kept)
      or (kept == old @tune()
        and (@shown.origin is :changed(:touch | :slide) or (old @browsed).has(kept)))
  }

  claim if old @shown.is_kept_elsewhere {
    every kept in earlier.tunes { shelf.has(kept) }
  }

  claim if @shown.origin is :opened { shelf == earlier }

  var next = copy @shown
  if not @history.redo(edit next) { return }
  @run = if next.origin is :opened { :opened } else { none }
  if next.origin is :changed(change) { return @show_change(edit shelf, next.tune, change) }
  @shown = Version { ..next, is_only_heard: next.is_only_heard or not shelf.has(next.tune) }
}
