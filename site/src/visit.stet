// The tunes that one tab has shown, for Undo and Redo, and what each step among them does to the
// shelf. As on the shelf, a tune here is its waybill.
import extra/undo
import ./shelf { shelve, unshelve }

pub table Change | begins_a_tune: Bool {
  touch          | false
  slide          | false
  new_load       | true
  clear          | true
}

// How a tune came to show. The first one of a visit counts as opened, like a link.
type Step = opened | changed(Change)

data Version {
  tune: Text,
  step: Step,
  // It was opened while it wasn't kept, and hasn't been changed.
  is_only_heard: Bool = false,
  // Something else has kept the same tune, before this step or since. That one isn't the tune being
  // worked on, so it stays when the work goes on, or is undone.
  is_lookalike: Bool = false,
}

fn Version.is_newly_made(self) -> Bool { @step is :changed(_) and not @is_lookalike }

pub type Visit {
  shown: Version,
  history: undo.History<Version>,
  // The latest step, while another like it could still join it.
  run: Step? = none,
  // This visit's random loads that were never changed.
  browsed: Set<Text> = Set(),
}
  claim every method except [change] {
    every load in @browsed { (old @browsed).has(load) }
  }

pub fn Visit.new(shelf: [Text], tune: Text) -> Visit {
  claim result.tune() == tune and result.browsed.is_empty()

  shown = Version { tune, step: :opened, is_only_heard: not shelf.has(tune) }
  Visit { shown, history: undo.History<Version>.new() }
}

pub fn Visit.tune(self) -> Text { @shown.tune }
pub fn Visit.is_listening(self) -> Bool { @run is some(:opened) }
pub fn Visit.can_undo(self) -> Bool { @history.can_undo() }
pub fn Visit.can_redo(self) -> Bool { @history.can_redo() }

// A linked tune isn't kept until it's changed.
pub fn Visit.open(edit self, shelf: [Text], tune: Text) {
  @record(:opened)
  @shown = Version { tune, step: :opened, is_only_heard: not shelf.has(tune) }
}

// Notes that the tune on show is on the shelf by some doing other than this visit's. If it was
// opened from there, it's still that very tune.
pub fn Visit.share(edit self) {
  claim @tune() == old @tune() and not @browsed.has(@tune())
  claim if @shown.step is :changed(_) { @shown.is_lookalike }

  @browsed.swap_remove(@shown.tune)
  if @shown.step is :changed(_) or @shown.is_only_heard { @shown.is_lookalike = true }
}

// This returns the new shelf, as `undo` and `redo` do.
pub fn Visit.change(edit self, shelf: [Text], tune: Text, change: Change) -> List<Text> {
  spec before = old @tune()
  spec is_edit = change is (:touch | :slide)
  claim @tune() == tune and result.first() == tune
  claim every kept in result { kept == tune or shelf.has(kept) }

  // No tune is lost but the very one that's changed, or a random load that's browsed past.
  claim every kept in shelf {
    result.has(kept) or (kept == before and (is_edit or (old @browsed).has(kept)))
  }

  // Nor is one that something else has kept too.
  claim if old @shown.is_lookalike and shelf.has(before) { result.has(before) }

  // An edit leaves no earlier version behind, unless that was a kept tune in its own right.
  claim if before != tune { @shown.is_lookalike == shelf.has(tune) }
  claim if is_edit and before != tune and shelf.has(before) {
    result.has(before) == old @shown.is_lookalike
  }

  // Only a new random load counts as browsed, and only until it's changed.
  claim every load in @browsed {
    (old @browsed).has(load) or (change == :new_load and load == tune and not shelf.has(load))
  }

  claim if is_edit { not @browsed.has(before) and not @browsed.has(tune) }

  // Browsing doesn't fill the shelf.
  claim if not is_edit and (old @browsed).has(before) and before != tune {
    not result.has(before) or old @shown.is_lookalike
  }

  @record(:changed(change))
  if change == :new_load and not shelf.has(tune) { @browsed.add(tune) }
  @apply(shelf, tune, change)
}

fn Visit.apply(edit self, shelf: [Text], tune: Text, change: Change) -> List<Text> {
  before = @tune()
  is_replaced = not @shown.is_lookalike and (not change.begins_a_tune or @browsed.has(before))
  if not change.begins_a_tune {
    @browsed.swap_remove(before)
    @browsed.swap_remove(tune)
  }

  replaced: Text? = if is_replaced { before } else { none }
  is_lookalike = shelf.has(tune) and tune != replaced
  @shown = Version { tune, step: :changed(change), is_lookalike }
  shelve(shelf, tune, replaced)
}

// A slider sends many changes in a row, and Undo takes those back together. It does the same for
// links, so that one Undo returns to the person's own tune.
fn Visit.record(edit self, step: Step) {
  var before = copy @shown
  if @run == step and step is (:opened | :changed(:slide)) { @history.undo(edit before) }
  @history.record(before)
  @run = step
}

pub fn Visit.undo(edit self, shelf: [Text]) -> List<Text> {
  // No tune is lost but the one whose making is undone.
  claim every kept in shelf {
    result.has(kept) or (kept == old @tune() and old @shown.is_newly_made())
  }

  claim if old @shown.is_lookalike {
    every kept in shelf { result.has(kept) }
  }

  // An edit took its earlier tune off the shelf, so if that's there now, something else kept it.
  claim if old @shown.step is :changed(:touch | :slide) and @tune() != old @tune() {
    if shelf.has(@tune()) { @shown.is_lookalike }
  }

  undone = copy @shown
  if not @history.undo(edit @shown) { return shelf }
  made: Text? = if undone.is_newly_made() { undone.tune } else { none }
  if undone.step is :changed(change) and not change.begins_a_tune {
    // Taking back an edit is a change too, so a tune that was opened is now the person's own.
    @shown.is_only_heard = false
    if shelf.has(@shown.tune) and @shown.tune != made { @shown.is_lookalike = true }
  }

  @run = if @shown.is_only_heard { :opened } else { none }
  if @shown.is_only_heard { unshelve(shelf, made) } else { shelve(shelf, @shown.tune, made) }
}

// The step is taken afresh, since the shelf may have changed since it was undone.
pub fn Visit.redo(edit self, shelf: [Text]) -> List<Text> {
  claim every kept in shelf {
    result.has(kept)
      or (kept == old @tune()
        and (@shown.step is :changed(:touch | :slide) or (old @browsed).has(kept)))
  }

  claim if old @shown.is_lookalike {
    every kept in shelf { result.has(kept) }
  }

  claim if @shown.step is :opened { result == shelf }

  var next = copy @shown
  if not @history.redo(edit next) { return shelf }
  @run = if next.step is :opened { :opened } else { none }
  if next.step is :changed(change) { return @apply(shelf, next.tune, change) }
  @shown = Version { ..next, is_only_heard: next.is_only_heard or not shelf.has(next.tune) }
  shelf
}
