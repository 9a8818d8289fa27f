import test_tabs { css, open_tab, wait }
import ./helpers { FakeSpeaker, has_slab_at, slab_count }
import ./speaker { Speaker }

with test_tabs, Speaker = FakeSpeaker {}

test "the picture is one stop for Tab, and the arrows go from peg to peg and over the heads" {
  tab = open_tab("/")
  for key in ["tab", "left", "down", "up", "right", "right"] { tab.press(key) }
  expect tab.is_focused("Camel 1, kneel")
  for key in ["right", "enter"] { tab.press(key) }
  expect tab.is_focused("Camel 2, rear slab 2") and has_slab_at(tab, 272, 262)
  tab.press("tab")
  expect tab.is_focused("Pause")
}

test "the picture can still be reached after the focused camel has left" {
  tab = open_tab("/")
  tab.click("Camel 8, kneel")
  tab.press("a")
  tab.press_in("Pause", "shift+tab")
  expect tab.is_focused("Camel 1, rear slab 1")
  tab.press_in("Camel 7, kneel", "right")
  tab.press("left")
  expect tab.is_focused("Camel 7, front slab 1")
}

test "the shortcuts do what the list says, and Undo waits for the call back" {
  tab = open_tab("/")
  tab.key_down("p")
  tab.key_repeat("p")
  tab.key_up("p")
  expect tab.is_visible("Pause")
  tab.click("Clear")
  for key in ["a", "ctrl+z"] { tab.press(key) }
  expect tab.is_visible("Call the caravan back") and slab_count(tab) == 0
  for key in ["a", "ctrl+z"] { tab.press(key) }
  expect tab.is_visible("Let the caravan arrive") and slab_count(tab) == 14
}

test "the left arrow still works once the focused leader has set off" {
  tab = open_tab("/")
  tab.press_in("Camel 8, kneel", "a")
  tab.press("left")
  expect tab.is_focused("Camel 1, rear slab 1")
}

test "while any camel is in the line, an arrow in the picture ends on a peg or a head" {
  tab = open_tab("/#dusk-160-0-0-0-0-0-0-0-0")
  tab.set_frame_rate(4)
  tab.press_in("Camel {each(6, 7, 8)}, {each("rear slab 1", "kneel")}", "a")
  wait(4s)
  tab.press(each("left", "right", "up", "down"))
  expect tab.count(css(".peg:focus, .head:focus")) == 1
}

test "the arrows outlast an empty picture, and work again after the call back" {
  set_time_limit(120s)
  tab = open_tab("/#dusk-160-0-0-0-0-0-0-0-0")
  tab.set_frame_rate(4)
  tab.press_in("Camel 1, rear slab 1", "a")
  wait(35s)
  expect tab.count(css(".peg")) == 0
  for key in ["up", "a"] { tab.press(key) }
  wait(6s)
  tab.press("up")
  expect tab.is_focused("Camel 1, rear slab 2")
}

test "Shift with Undo's keys redoes, even when the focused Undo button has run out of steps" {
  tab = open_tab("/")
  for button in ["Clear", "Undo"] { tab.click(button) }
  wait(100ms)
  tab.press("ctrl+shift+z")
  expect slab_count(tab) == 0
}
