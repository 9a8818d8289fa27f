// A tune is the caravan as someone loaded it. It says nothing of where the camels are now.
import ./scale { Key, Scale }

pub const camel_count = 8
pub const peg_count = 5

// Camels are counted from the left, so a camel's number is also its beat.
pub type Camel = Int where 0 <= it < camel_count

// A rope hangs on each side of the hump, and its pegs are counted from the bottom.
pub type Side = rear | front
pub type Peg = Int where 0 <= it < peg_count

// A slab is known by where it was hung, even after it has been set down.
pub data Slab { camel: Camel, side: Side, peg: Peg }

// Each place for a slab has its own number, from 0 to 79.
pub fn Slab.number(self) -> Int { (@camel * 2 + Int(@side)) * peg_count + @peg }

// These are in beats a minute.
pub const slowest_tempo = 60
pub const fastest_tempo = 160
pub type Tempo = Int where slowest_tempo <= it <= fastest_tempo

pub data Tune {
  slabs: Set<Slab> = Set(),
  kneeling: Set<Camel> = Set(),
  scale: Scale = :dusk,
  key: Key = :d,
  tempo: Tempo = 100,
}

// Hangs the slab, or takes it off if it's already there.
pub fn Tune.toggle_slab(edit self, slab: Slab) {
  claim every other: Slab {
    (@slabs.has(other) != (old @slabs).has(other)) == (other == slab)
  }

  claim identical(self, Tune { ..old self, slabs: @slabs })

  if @slabs.has(slab) { @slabs.swap_remove(slab) } else { @slabs.add(slab) }
}

pub fn Tune.toggle_kneeling(edit self, camel: Camel) {
  claim every other: Camel {
    (@kneeling.has(other) != (old @kneeling).has(other)) == (other == camel)
  }

  claim identical(self, Tune { ..old self, kneeling: @kneeling })

  if @kneeling.has(camel) { @kneeling.swap_remove(camel) } else { @kneeling.add(camel) }
}
