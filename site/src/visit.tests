// There are so few tunes here that one often turns into another.
type Name = Int where 0 <= it < 4
type Move = open(Name) | change(Name, Change) | undo | redo

test "an earlier visit's tune is kept unless it's opened, whatever happens to tunes like it" (
  moves: List<Move>,
) {
  var shelf: List<Text> = ["1", "0"]
  var visit = Visit(shelf, "1")
  for move in moves {
    match move {
      :open(name) => if name != 0 and "{name}" != visit.tune() { visit.open(shelf, "{name}") }
      :change(name, change) => if "{name}" != visit.tune() {
        shelf = visit.change(shelf, "{name}", change)
      }
      :undo => shelf = visit.undo(shelf)
      :redo => shelf = visit.redo(shelf)
    }

    expect shelf.has("0")
  }
}
