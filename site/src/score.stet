// The music that can be saved. A caravan of its own plays it, a step at a time as the page's does,
// so it depends on nothing but the tune.
import ./caravan { Caravan, Note }
import ./layout { left_margin, pass_width, slab_x }
import ./tune { Slab, Tune }

pub table Part | passes: Int | is_loop: Bool {
  piece        | 13          | false
  tune         | 1           | true
  ghost        | 1           | true
}

const passes_before_arrival = 2

// By this many seconds after its start, any note and its echo have died.
pub const dying_seconds = 8.0

// The light takes this many steps from the left edge to camel 1's beat, where a score begins.
const lead_in = slab_x(Slab { camel: 0, side: :rear, peg: 0 }) - left_margin

pub data Strike { step: Int, note: Note }

pub data Score {
  part: Part,
  strikes: List<Strike>,
  // The time of each step, in seconds, up to and including the one on which the score ends.
  times: List<F64>,
}

pub fn Score.steps(self) -> Int { @times.size - 1 }
pub fn Score.seconds(self) -> F64 { @times[@steps()] }

pub fn score_of(part: Part, tune: Tune) -> Score {
  var caravan = if part == :ghost { Caravan.set_down(tune) } else { Caravan(tune) }
  var strikes = List<Strike>(), times: List<F64> = [0.0]
  for elapsed in 0..part.passes * pass_width {
    if elapsed == passes_before_arrival * pass_width { caravan.arrive() }
    if elapsed >= lead_in { add_step(edit times, caravan) }
    for note in caravan.advance() { strikes.push(Strike { step: elapsed + 1 - lead_in, note }) }
  }

  // A loop goes on to camel 1's next beat, and the piece until its last note has died.
  last = strikes.last()?.step else 0
  dying_steps = (dying_seconds / caravan.step_seconds()).round().to_int_clamped()
  end = if part.is_loop { pass_width } else { last + dying_steps }
  while times.size <= end { add_step(edit times, caravan) }
  times.truncate(end + 1)
  Score { part, strikes, times }
}

fn add_step(edit times: List<F64>, caravan: Caravan) {
  times.push(times[times.size - 1] + caravan.step_seconds())
}
