import test_tabs { css, open_tab, role, wait }
import ./helpers { has_slab_at, slab_count }

with test_tabs

test "the page opens on its headline and its picture" {
  tab = open_tab("/")
  expect tab.texts(css("h1")) == ["Setting Down the Salt"]
  expect tab.is_visible(role(:img, "A salt caravan on the sand outside Timbuktu"))
  expect tab.count(css(".camel")) == 8
}

test "a click hangs a slab, and another takes it off" {
  tab = open_tab("/")
  expect slab_count(tab) == 14 and not has_slab_at(tab, 528, 262)
  tab.click("Camel 3, front slab 2")
  expect slab_count(tab) == 15 and has_slab_at(tab, 528, 262)
  expect tab.attribute("Camel 3, front slab 2", "aria-pressed") == "true"
  tab.click("Camel 3, front slab 2")
  expect slab_count(tab) == 14 and not has_slab_at(tab, 528, 262)
}

test "a camel carries its slab down, and gets up again even from halfway" {
  tab = open_tab("/")
  tab.click("Camel 3, kneel")
  wait(700ms)
  expect not has_slab_at(tab, 464, 184) and not has_slab_at(tab, 464, 288)
  tab.click("Camel 3, kneel")
  wait(800ms)
  expect has_slab_at(tab, 464, 184)
  tab.click("Camel 3, kneel")
  wait(1300ms)
  expect has_slab_at(tab, 464, 288)
}

test "each slab's button lies over the slab" {
  tab = open_tab("/")
  buttons = tab.bounding_boxes(css(".peg[aria-pressed=true]"))
  for face in tab.bounding_boxes(css(".slab .face")) {
    expect buttons.count(it => it.x.is_near(face.x, 4.0) and it.y.is_near(face.y, 4.0)) == 1
  }
}
