import test_tabs { open_tab, wait }
import ./helpers { FakeSpeaker, slab_count }
import ./speaker { Speaker }

with test_tabs, Speaker = FakeSpeaker {}

test "the shortcuts do what the list says, and Undo waits for the call back" {
  tab = open_tab("/")
  tab.key_down("p")
  tab.key_repeat("p")
  tab.key_up("p")
  expect tab.is_visible("Pause")
  tab.click("Clear")
  for key in ["a", "ctrl+z"] { tab.press(key) }
  expect tab.is_visible("Call the caravan back") and slab_count(tab) == 0
  for key in ["a", "ctrl+z"] { tab.press(key) }
  expect tab.is_visible("Let the caravan arrive") and slab_count(tab) == 14
}

test "Shift with Undo's keys redoes, even when the focused Undo button has run out of steps" {
  tab = open_tab("/")
  for button in ["Clear", "Undo"] { tab.click(button) }
  wait(100ms)
  tab.press("ctrl+shift+z")
  expect slab_count(tab) == 0
}

test "holding A down begins the arrival, and never calls the caravan back" {
  tab = open_tab("/")
  for key in ["tab", "right"] { tab.press(key) }
  tab.key_down("a")
  for _ in 0..3 {
    expect tab.is_visible("Arriving.")
    tab.key_repeat("a")
  }

  tab.key_up("a")
  expect tab.is_visible("Arriving.")
}
