test "a new load has a slab on the first beat, and keeps the scale, key and tempo" (
  before: Tune,
  seed: u64,
) {
  tune = random_tune(before, seed)
  expect tune.slabs.any(slab => slab.camel == 0 and slab.side == :rear)
  expect tune.scale == before.scale and tune.key == before.key and tune.tempo == before.tempo
}
