// Undo and Redo. Both wait while the caravan is arriving, since a whole tune needs every camel.
import ./keeping
import ./links
import ./session
import ./visit { Move }
import ./waybill

pub live can_undo = keeping.visit.can_undo() and not session.caravan.is_arriving()
pub live can_redo = keeping.visit.can_redo() and not session.caravan.is_arriving()

pub fn undo() {
  if @can_undo { restore(:undo) }
}

pub fn redo() {
  if @can_redo { restore(:redo) }
}

fn restore(move: Move) {
  keeping.make_move(move)
  tune = waybill.parse(keeping.visit.tune()) else panic("the page wrote this waybill")
  session.change(it => it.reload(tune))
  links.update_address()
}
