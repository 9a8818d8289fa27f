// What one camel is doing. Its stages lie along one track, from its place in the line to beyond the
// frame, and it can be sent either way along that track at any moment.
import ./layout { kneeling_drop, sand_drop }
import ./tune { Slab, Side }

// These are in steps of time.
pub const kneeling_time = 384
pub const unloading_time = 480
pub const turning_time = 60

// After this many paces, even the last camel has left the picture.
pub const road_length = 4000

pub type Bend = Int where 0 <= it <= kneeling_time
pub type Unloading = Int where 0 <= it <= unloading_time
pub type Paces = Int where 0 <= it <= road_length
pub type Turn = Int where 0 <= it <= turning_time

pub type Motion =
  | loaded(bend: Bend)
  | unloading(time: Unloading)
  | bare(bend: Bend)
  | walking(paces: Paces, turn: Turn)

pub const gone = Motion.walking(road_length, 0)

pub fn at_home(kneels: Bool) -> Motion {
  :loaded(if kneels { kneeling_time } else { 0 })
}

// One step of kneeling, being unloaded, getting up and walking away.
pub fn Motion.leaving(self) -> Motion {
  claim result.steps_to_leave() == max(@steps_to_leave() - 1, 0)
  claim result.steps_to_unload() == max(@steps_to_unload() - 1, 0)

  match self {
    :loaded(bend) => if bend < kneeling_time { :loaded(bend + 1) } else { :unloading(0) }
    :unloading(time) if time < unloading_time => :unloading(time + 1)
    :unloading(_) => :bare(kneeling_time)
    :bare(bend) => if bend > 0 { :bare(bend - 1) } else { :walking(0, 0) }
    :walking(paces, turn) if turn > 0 => :walking(paces, turn - 1)
    :walking(paces, _) => :walking(min(paces + 1, road_length), 0)
  }
}

// One step toward standing or kneeling in the line, loaded. A camel hurries when it's called back.
pub fn Motion.returning(self, kneels: Bool) -> Motion {
  claim if self == at_home(kneels) {
    result == self
  } else {
    result.distance_home(kneels) < @distance_home(kneels)
  }

  match self {
    :walking(0, 0) => :bare(0)
    :walking(0, turn) => :walking(0, turn - 1)
    :walking(paces, turn) if turn < turning_time => :walking(paces, turn + 1)
    :walking(paces, turn) => :walking(max(paces - 6, 0), turn)
    :bare(bend) if bend < kneeling_time => :bare(min(bend + 3, kneeling_time))
    :bare(_) => :unloading(unloading_time)
    :unloading(time) => if time > 0 { :unloading(max(time - 3, 0)) } else { :loaded(kneeling_time) }
    :loaded(bend) => :loaded(if kneels { min(bend + 1, kneeling_time) } else { max(bend - 1, 0) })
  }
}

pub spec fn Motion.steps_to_leave(self) -> Int {
  claim result >= 0 and (result == 0) == (self == gone)

  match self {
    :loaded(bend) => kneeling_time - bend + unloading_time + kneeling_time + road_length + 3
    :unloading(time) => unloading_time - time + kneeling_time + road_length + 2
    :bare(bend) => bend + road_length + 1
    :walking(paces, turn) => turn + road_length - paces
  }
}

pub spec fn Motion.steps_to_unload(self) -> Int {
  claim 0 <= result < layout.pass_width
  claim (result == 0) == (self is (:bare(_) | :walking(_, _)))

  match self {
    :loaded(bend) => kneeling_time - bend + unloading_time + 2
    :unloading(time) => unloading_time - time + 1
    :bare(_) | :walking(_, _) => 0
  }
}

// A camel that's called back is home in no more than this many steps, which is less than a pass.
pub spec fn Motion.distance_home(self, kneels: Bool) -> Int {
  claim 0 <= result < layout.pass_width and (result == 0) == (self == at_home(kneels))

  to_reload = kneeling_time / 3 + unloading_time / 3 + kneeling_time + 3
  match self {
    :loaded(bend) => if kneels { kneeling_time - bend } else { bend }
    :unloading(time) => (time + 2) / 3 + kneeling_time + 1
    :bare(bend) => to_reload - 1 - bend / 3
    :walking(0, turn) => to_reload + turn
    :walking(paces, turn) => to_reload + (paces + 5) / 6 + 2 * turning_time - turn
  }
}

// How far one end of a camel has sunk. It drops to its front knees, then folds its hind legs, and
// last of all settles on its chest.
pub fn sink(bend: Bend, side: Side) -> Int {
  claim 0 <= result <= kneeling_drop
  claim if bend == 0 { result == 0 }
  claim if bend == kneeling_time { result == kneeling_drop }

  match side {
    :front => ramp(bend, 0, 120, 48) + ramp(bend, 190, kneeling_time, kneeling_drop - 48)
    :rear => ramp(bend, 20, 120, 16) + ramp(bend, 150, 340, kneeling_drop - 16)
  }
}

// Rises evenly from 0 to `height` as `time` goes from `start` to `end`.
fn ramp(time: Int, start: Int, end: Int, height: Int) -> Int {
  height * (time.clamp(start, end) - start) / (end - start)
}

// How far a slab is below where it hangs on a standing camel. The slabs of a camel that was loaded
// kneeling lie lower on the sand too, so that the melody keeps its shape there.
pub fn Motion.drop(self, slab: Slab, kneels: Bool) -> Int {
  claim 0 <= result <= kneeling_drop + sand_drop

  if self is :loaded(bend) { return sink(bend, slab.side) }
  percent = @percent_set_down(slab)
  if kneels { return kneeling_drop + sand_drop * percent / 100 }
  kneeling_drop + (sand_drop - kneeling_drop) * percent / 100
}

// The lowest slabs are taken first, so that none passes through another.
pub fn Motion.percent_set_down(self, slab: Slab) -> Int {
  claim 0 <= result <= 100

  ramp(@time_unloading() - 60 * slab.peg, 0, 240, 100)
}

pub fn Motion.time_unloading(self) -> Unloading {
  match self {
    :loaded(_) => 0
    :unloading(time) => time
    :bare(_) | :walking(_, _) => unloading_time
  }
}

pub proof fn kneels_front_first_and_only_downward(
  earlier: Bend,
  later: Bend,
  slab: Slab,
  other: Slab,
  kneels: Bool,
) {
  spec drop = Motion.loaded(earlier).drop(slab, kneels)
  claim if slab.side == :front and other.side == :rear and 3 <= earlier <= kneeling_time / 2 {
    drop > Motion.loaded(earlier).drop(other, kneels)
  }

  claim if earlier <= later { drop <= Motion.loaded(later).drop(slab, kneels) }
}

// All through the arrival, a camel's notes only sink.
pub proof fn no_slab_rises_as_its_camel_leaves(motion: Motion, slab: Slab, kneels: Bool) {
  claim motion.leaving().drop(slab, kneels) >= motion.drop(slab, kneels)
}

// Going or coming, a camel walks and its slabs are carried. One step moves it six paces at most,
// and a slab less than a quarter of a rung.
pub proof fn nothing_jumps(motion: Motion, slab: Slab, kneels: Bool, is_leaving: Bool) {
  spec next = if is_leaving { motion.leaving() } else { motion.returning(kneels) }
  claim (next.paces_away() - motion.paces_away()).abs() <= 6
  claim 4 * (next.drop(slab, kneels) - motion.drop(slab, kneels)).abs() < layout.rung_height
}

spec fn Motion.paces_away(self) -> Int {
  if self is :walking(paces, _) { paces } else { 0 }
}
