// Tunes to start from.
import random
import ./tune { Side, Slab, Tune, camel_count, peg_count }

pub fn opening_tune() -> Tune {
  slabs = [
    Slab { camel: 0, side: :rear, peg: 0 },
    Slab { camel: 0, side: :rear, peg: 3 },
    Slab { camel: 1, side: :rear, peg: 2 },
    Slab { camel: 1, side: :front, peg: 3 },
    Slab { camel: 2, side: :rear, peg: 4 },
    Slab { camel: 3, side: :rear, peg: 3 },
    Slab { camel: 3, side: :front, peg: 2 },
    Slab { camel: 4, side: :rear, peg: 1 },
    Slab { camel: 4, side: :rear, peg: 3 },
    Slab { camel: 5, side: :rear, peg: 2 },
    Slab { camel: 5, side: :front, peg: 3 },
    Slab { camel: 6, side: :rear, peg: 0 },
    Slab { camel: 7, side: :rear, peg: 2 },
    Slab { camel: 7, side: :front, peg: 1 },
  ]
  var tune = Tune { slabs: Set.of(slabs) }
  tune.toggle_kneeling(5)
  tune
}

pub fn emptied(tune: Tune) -> Tune {
  claim result.key == tune.key

  Tune { scale: tune.scale, key: tune.key, tempo: tune.tempo }
}

// A phrase that wanders over four camels, and is then repeated with one or two of them kneeling.
pub fn random_tune(before: Tune, seed: u64) -> Tune {
  claim result.key == before.key

  phrase = camel_count / 2
  var rng = random.new(seed), tune = emptied(before)
  var peg = rng.below(peg_count)
  for beat in 0..phrase {
    for side in Side.all {
      is_rest = rng.below(10) < (if side == :front { 5 } else { beat })
      if is_rest { continue }
      for camel in [beat, beat + phrase] { tune.slabs.add(Slab { camel, side, peg }) }
      peg = (peg + [-2, -1, -1, 1, 1, 2][rng.below(6)]).floor_mod(peg_count)
    }
  }

  tune.slabs.add(Slab { camel: 0, side: :rear, peg: 0 })
  for _ in 0..2 { tune.kneeling.add(phrase + rng.below(phrase)) }
  tune
}
