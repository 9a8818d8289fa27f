// The picture is also the score: across is time, and up is pitch. The drawing and the sound both
// take their measurements from here, in the picture's own units, with y pointing down.
import ./scale { Rung }
import ./tune { Camel, Slab, camel_count }

pub const picture_width = 1640
pub const picture_height = 690

// The light moves one unit in each step of time, so these are durations as well as widths.
pub const beat_width = 192
pub const pass_width = beat_width * camel_count
pub const left_margin = 40

pub const rung_height = 26
const lowest_rung_y = 678
pub const ground_y = 416

// A standing camel's lowest peg is on this rung.
pub const standing_rung = 15

// A slab goes down four rungs when its camel kneels, and two octaves when it's set on the sand.
pub const kneeling_drop = 4 * rung_height
pub const sand_drop = 10 * rung_height

// The ropes hang this far to each side of the hump, which puts them a third of a beat apart.
pub const rope_offset = 32

pub fn hump_x(camel: Camel) -> Int { left_margin + camel * beat_width + 72 }

pub fn slab_x(slab: Slab) -> Int {
  // A slab is within its own camel's beat.
  claim slab.camel * beat_width <= result - left_margin < (slab.camel + 1) * beat_width

  match slab.side {
    :rear => hump_x(slab.camel) - rope_offset
    :front => hump_x(slab.camel) + rope_offset
  }
}

pub fn rung_y(rung: Rung) -> Int { lowest_rung_y - rung * rung_height }

pub fn nearest_rung(y: Int) -> Rung {
  proved require rung_y(19) <= y <= rung_y(0)
  claim -rung_height <= 2 * (rung_y(result) - y) <= rung_height

  (lowest_rung_y - y + rung_height / 2) / rung_height
}

// Rear slabs are a beat apart, in the camels' order, and front ones a third of a beat later.
pub proof fn beats_are_even(slab: Slab) {
  spec thirds = 3 * slab.camel + (if slab.side == :front { 1 } else { 0 })
  spec first_x = slab_x(Slab { camel: 0, side: :rear, peg: 0 })
  claim 24 * (slab_x(slab) - first_x) == thirds * pass_width
}
