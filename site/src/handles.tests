// The buttons over the picture, and the keys that move among them.
import test_tabs { css, open_tab, wait }
import ./helpers { FakeSpeaker, has_slab_at }
import ./speaker { Speaker }

with test_tabs, Speaker = FakeSpeaker {}

test "each slab's button lies over the slab" {
  tab = open_tab("/")
  buttons = tab.bounding_boxes(css(".peg[aria-pressed=true]"))
  for face in tab.bounding_boxes(css(".slab .face")) {
    expect buttons.count(it => it.x.is_near(face.x, 4.0) and it.y.is_near(face.y, 4.0)) == 1
  }
}

test "the picture is one stop for Tab, and the arrows go from peg to peg and over the heads" {
  tab = open_tab("/")
  for key in ["tab", "left", "down", "up", "right", "right"] { tab.press(key) }
  expect tab.is_focused("Camel 1, kneel")
  for key in ["right", "enter"] { tab.press(key) }
  expect tab.is_focused("Camel 2, rear slab 2") and has_slab_at(tab, 272, 262)
  tab.press("tab")
  expect tab.is_focused("Pause")
}

test "the picture can still be reached after the focused camel has left" {
  tab = open_tab("/")
  tab.click("Camel 8, kneel")
  tab.press("a")
  tab.press_in("Pause", "shift+tab")
  expect tab.is_focused("Camel 1, rear slab 1")
  tab.press_in("Camel 7, kneel", "right")
  tab.press("left")
  expect tab.is_focused("Camel 7, front slab 1")
}

test "the left arrow still works once the focused leader has set off" {
  tab = open_tab("/")
  tab.press_in("Camel 8, kneel", "a")
  tab.press("left")
  expect tab.is_focused("Camel 1, rear slab 1")
}

test "while any camel is in the line, an arrow in the picture ends on a peg or a head" {
  tab = open_tab("/#dusk-160-0-0-0-0-0-0-0-0")
  tab.set_frame_rate(4)
  tab.press_in("Camel {each(6, 7, 8)}, {each("rear slab 1", "kneel")}", "a")
  wait(4s)
  tab.press(each("left", "right", "up", "down"))
  expect tab.count(css(".peg:focus, .head:focus")) == 1
}

test "the arrows outlast an empty picture, and work again after the call back" {
  set_time_limit(120s)
  tab = open_tab("/#dusk-160-0-0-0-0-0-0-0-0")
  tab.set_frame_rate(4)
  tab.press_in("Camel 1, rear slab 1", "a")
  wait(35s)
  expect tab.count(css(".peg")) == 0
  for key in ["up", "a"] { tab.press(key) }
  wait(6s)
  tab.press("up")
  expect tab.is_focused("Camel 1, rear slab 2")
}

test "an arrow with Ctrl is left to the browser" {
  tab = open_tab("/")
  for key in ["tab", "ctrl+right"] {
    tab.press(key)
    expect tab.is_focused("Camel 1, rear slab 1")
  }

  tab.press("right")
  expect tab.is_focused("Camel 1, front slab 1")
}
