test "a second touch takes back the first" (before: Tune, slab: Slab) {
  var tune = copy before
  tune.toggle_slab(slab)
  tune.toggle_kneeling(slab.camel)
  expect tune.slabs != before.slabs and tune.kneeling != before.kneeling
  tune.toggle_slab(slab)
  tune.toggle_kneeling(slab.camel)
  expect tune == before
}
