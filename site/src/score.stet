// The music that can be saved. A caravan of its own plays it, a step at a time as the page's does,
// so it depends on nothing but the tune.
import ./caravan { Caravan, Note }
import ./layout { left_margin, pass_width, slab_x }
import ./motion { at_home, gone }
import ./tune { Camel, Slab, Tune }

pub table Part | passes: Int | is_loop: Bool {
  piece        | 13          | false
  tune         | 1           | true
  ghost        | 1           | true
}

const passes_before_arrival = 2

// By this many seconds after its start, any note and its echo have died.
pub const dying_seconds = 8.0

// The light takes this many steps from the left edge to camel 1's beat, where a score begins.
const lead_in = slab_x(Slab { camel: 0, side: :rear, peg: 0 }) - left_margin

pub data Strike { step: Int, note: Note }

pub data Score {
  part: Part,
  strikes: List<Strike>,
  // The time of each step, in seconds, up to and including the one on which the score ends.
  times: List<F64>,
}

pub fn Score.steps(self) -> Int { @times.size - 1 }
pub fn Score.seconds(self) -> F64 { @times[@steps()] }

// The step of a pass on which a slab belongs. A front slab is a third of a beat after its camel's.
spec fn beat_of(slab: Slab) -> Int {
  192 * slab.camel + (if slab.side == :front { 64 } else { 0 })
}

spec fn is_struck(strikes: [Strike], slab: Slab, step: Int) -> Bool {
  any strike in strikes { strike.note.slab == slab and strike.step == step }
}

spec fn Strike.is_from(self, tune: Tune) -> Bool {
  tune.slabs.has(@note.slab)
    and @note.scale == tune.scale
    and @note.key == tune.key
    and @step % pass_width == beat_of(@note.slab)
}

// The tune, and the piece's first two passes, ring as loaded. The ghost hums two octaves down.
spec fn Strike.is_as_loaded(self, tune: Tune, part: Part) -> Bool {
  loaded = @note.slab.peg + (if tune.kneeling.has(@note.slab.camel) { 11 } else { 15 })
  if part == :ghost { return @note.voice == :hum and @note.rung == loaded - 10 }
  @step >= 2 * pass_width or (@note.voice == :ring and @note.rung == loaded)
}

spec fn are_in_order_with_no_repeat(strikes: [Strike]) -> Bool {
  every later in 0..strikes.size {
    every earlier in 0..later {
      strikes[earlier].step <= strikes[later].step
        and (strikes[earlier].step < strikes[later].step
          or strikes[earlier].note.slab != strikes[later].note.slab)
    }
  }
}

pub fn score_of(part: Part, tune: Tune) -> Score {
  claim result.part == part
  claim if part.is_loop { result.steps() == 8 * 192 }

  // Every slab sounds once in each pass, on its own beat, and nothing else sounds.
  claim every pass in 0..part.passes {
    every slab in tune.slabs {
      is_struck(result.strikes, slab, pass * pass_width + beat_of(slab))
    }
  }

  claim are_in_order_with_no_repeat(result.strikes)
  claim every strike in result.strikes {
    0 <= strike.step < part.passes * pass_width
      and strike.is_from(tune)
      and strike.is_as_loaded(tune, part)
  }

  var caravan = if part == :ghost { Caravan.set_down(tune) } else { Caravan(tune) }
  var strikes = List<Strike>(), times: List<F64> = [0.0]
  for elapsed in 0..part.passes * pass_width {
    invariant identical(caravan.tune, tune)
      and caravan.light_x() == left_margin + elapsed % pass_width
    invariant if part == :ghost {
      caravan.sent_count() == 8 and every camel: Camel { caravan.motions[camel] == gone }
    } else if elapsed <= 2 * pass_width {
      not caravan.is_arriving()
        and every camel: Camel { caravan.motions[camel] == at_home(tune.kneeling.has(camel)) }
    }

    invariant every pass in 0..part.passes {
      every slab in tune.slabs {
        pass * pass_width + beat_of(slab) > elapsed - lead_in
          or is_struck(strikes, slab, pass * pass_width + beat_of(slab))
      }
    }

    invariant are_in_order_with_no_repeat(strikes)
    invariant every strike in strikes {
      0 <= strike.step <= elapsed - lead_in
        and strike.is_from(tune)
        and strike.is_as_loaded(tune, part)
    }

    if elapsed == passes_before_arrival * pass_width { caravan.arrive() }
    if elapsed >= lead_in { add_step(edit times, caravan) }
    strikes += caravan.advance().map(note => Strike { step: elapsed + 1 - lead_in, note })
  }

  // A loop goes on to camel 1's next beat, and the piece until its last note has died.
  last = strikes.last()?.step else 0
  dying_steps = (dying_seconds / caravan.step_seconds()).round().to_int_clamped()
  end = if part.is_loop { pass_width } else { last + dying_steps }
  while times.size <= end { add_step(edit times, caravan) }
  times.truncate(end + 1)
  Score { part, strikes, times }
}

fn add_step(edit times: List<F64>, caravan: Caravan) {
  times.push(times[times.size - 1] + caravan.step_seconds())
}
