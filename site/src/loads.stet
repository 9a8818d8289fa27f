// Tunes to start from.
import ./tune { Slab, Tune }

pub fn opening_tune() -> Tune {
  slabs = [
    Slab { camel: 0, side: :rear, peg: 0 },
    Slab { camel: 0, side: :rear, peg: 3 },
    Slab { camel: 1, side: :rear, peg: 2 },
    Slab { camel: 1, side: :front, peg: 3 },
    Slab { camel: 2, side: :rear, peg: 4 },
    Slab { camel: 3, side: :rear, peg: 3 },
    Slab { camel: 3, side: :front, peg: 2 },
    Slab { camel: 4, side: :rear, peg: 1 },
    Slab { camel: 4, side: :rear, peg: 3 },
    Slab { camel: 5, side: :rear, peg: 2 },
    Slab { camel: 5, side: :front, peg: 3 },
    Slab { camel: 6, side: :rear, peg: 0 },
    Slab { camel: 7, side: :rear, peg: 2 },
    Slab { camel: 7, side: :front, peg: 1 },
  ]
  var tune = Tune { slabs: Set.of(slabs) }
  tune.toggle_kneeling(5)
  tune
}
