// The caravan on show. clock.stet moves it, editing.stet and undoing.stet change its tune, and
// links.stet opens another.
import ./caravan { Caravan, Note }
import ./keeping
import ./tune { Tune }

pub var caravan = Caravan(keeping.kept_tune())

// The ink leaves the page as the salt leaves the camels. This goes from 1 to 0.
pub live ink = (1.0 - @caravan.share_unloaded()).round_to(3)

pub fn advance() -> List<Note> { @caravan.advance() }
pub fn idle() { @caravan.idle() }
pub fn arrive() { @caravan.arrive() }
pub fn call_back() { @caravan.call_back() }

// These two can change the tune, so app.stet says who may call them.
pub fn change(make_change: pure fn(edit Caravan)) { make_change(edit @caravan) }
pub fn start_over(tune: Tune) { @caravan = Caravan(tune) }
