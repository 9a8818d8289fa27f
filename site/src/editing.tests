// Hanging a slab, and touching a camel's head.
import test_tabs { css, open_tab, wait }
import ./helpers { FakeSpeaker, has_slab_at, slab_count }
import ./speaker { Speaker }

with test_tabs, Speaker = FakeSpeaker {}

test "a click hangs a slab, and another takes it off" {
  tab = open_tab("/")
  expect slab_count(tab) == 14 and not has_slab_at(tab, 528, 262)
  tab.click("Camel 3, front slab 2")
  expect slab_count(tab) == 15 and has_slab_at(tab, 528, 262)
  expect tab.attribute("Camel 3, front slab 2", "aria-pressed") == "true"
  tab.click("Camel 3, front slab 2")
  expect slab_count(tab) == 14 and not has_slab_at(tab, 528, 262)
}

test "a camel carries its slab down, and gets up again even from halfway" {
  tab = open_tab("/")
  tab.click("Camel 3, kneel")
  wait(700ms)
  expect not has_slab_at(tab, 464, 184) and not has_slab_at(tab, 464, 288)
  tab.click("Camel 3, kneel")
  wait(800ms)
  expect has_slab_at(tab, 464, 184)
  tab.click("Camel 3, kneel")
  wait(1300ms)
  expect has_slab_at(tab, 464, 288)
}

test "the camel that was touched tips forward, and then lies level with its ropes" {
  tab = open_tab("/")
  third = ".camel[transform='translate(496 416)'] > :not(.shadow)"
  tab.click("Camel 3, kneel")
  wait(430ms)
  expect tab.count(css("{third} [transform^='translate(0 -108) rotate(26.']")) == 1
  wait(1s)
  expect tab.count(css("{third} [transform='translate(0 -36) rotate(0)']")) == 1
  for x in [464, 528] {
    expect tab.count(css(".rope[transform='translate({x} 288)']")) == 1
  }
}
