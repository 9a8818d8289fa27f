fn stage(motion: Motion) -> Text {
  match motion {
    :loaded(_) => "loaded"
    :unloading(_) => "unloading"
    :bare(_) => "bare"
    :walking(_, _) => "walking"
  }
}

test "a camel kneels, is unloaded, gets up and walks away" (kneels: Bool) {
  var motion = at_home(kneels), stages = List<Text>()
  while motion != gone {
    if stages.last() != stage(motion) { stages.push(stage(motion)) }
    motion = motion.leaving()
  }

  expect stages == ["loaded", "unloading", "bare", "walking"]
}

test "from anywhere, a camel is home within one pass" (start: Motion, kneels: Bool) {
  var motion = start
  for _ in 0..1536 { motion = motion.returning(kneels) }
  expect motion == at_home(kneels)
}

test "slabs stay at least a rung apart on their way to the sand" (kneels: Bool, side: Side) {
  for time in 0..=unloading_time {
    motion = Motion.unloading(time)
    for peg in 1..5 {
      lower = motion.drop(Slab { camel: 0, side, peg: peg - 1 }, kneels)
      expect lower >= motion.drop(Slab { camel: 0, side, peg }, kneels)
    }
  }
}
