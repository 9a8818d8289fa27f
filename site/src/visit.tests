import ./shelf { credit }

// There are so few tunes here that one often turns into another.
type Name = Int where 0 <= it < 4
type Move = open(Name) | change(Name, Change) | undo | redo

test "an earlier visit's tune is kept unless it's opened, whatever happens to tunes like it" (
  moves: List<Move>,
) {
  var shelf: List<Text> = ["1", "0"]
  var visit = Visit(shelf, "1")
  for move in moves {
    match move {
      :open(name) => if name != 0 and "{name}" != visit.tune() { visit.open(shelf, "{name}") }
      :change(name, change) => if "{name}" != visit.tune() {
        shelf = visit.change(shelf, "{name}", change)
      }
      :undo => shelf = visit.undo(shelf)
      :redo => shelf = visit.redo(shelf)
    }

    expect shelf.has("0")
  }
}

test "a tune that another tab has made is kept, whatever this tab did with it before, or does after" (
  before: List<Move>,
  after: List<Move>,
) {
  (this_tab, other_tab) = (1, 2)
  var kept = List<Text>(), makers = Map<Text, Int>()
  var visit = Visit(kept, "1")
  for i, move in before + after {
    if i == before.size {
      credit(edit makers, kept, "0", other_tab)
      kept = shelve(kept, "0", none)
    }

    if move is :open(name) {
      if name != 0 and "{name}" != visit.tune() { visit.open(kept, "{name}") }
      continue
    }

    if move is :change(name, _) and "{name}" == visit.tune() { continue }
    if kept.has(visit.tune()) and makers.get(visit.tune()) != this_tab { visit.share() }
    next = match move {
      :change(name, change) => visit.change(kept, "{name}", change)
      :undo => visit.undo(kept)
      else => visit.redo(kept)
    }

    if not visit.is_listening() { credit(edit makers, kept, visit.tune(), this_tab) }
    kept = next
    expect i < before.size or kept.has("0")
  }
}
