import test_tabs { open_tab, wait }
import ./helpers {
  FakeSpeaker, has_slab_at, make_tune, other_tunes, slab_count, slab_places, tune_a,
}
import ./speaker { Speaker }

with test_tabs, Speaker = FakeSpeaker {}

test "Clear takes off all the salt, and Undo puts it back" {
  tab = open_tab("/")
  expect tab.is_disabled("Undo")
  tab.click("Clear")
  expect slab_count(tab) == 0 and tab.is_disabled("Clear") and tab.is_visible("No salt yet.")
  expect tab.attribute("Camel 6, kneel", "aria-pressed") == "false"
  tab.click("Undo")
  expect slab_count(tab) == 14 and tab.is_disabled("Undo")
  expect tab.attribute("Camel 6, kneel", "aria-pressed") == "true"
}

test "Undo goes back a change at a time, and a slide of the tempo is one change" {
  tab = open_tab("/")
  tab.click("Camel 3, front slab 2")
  for tempo in ["110", "120", "130"] { tab.type("Tempo", tempo) }
  loaded = tab.screen()
  tab.click("New load")
  expect tab.screen() != loaded and tab.value("Tempo") == "130"
  tab.click("Undo")
  expect tab.screen() == loaded.replace("[Redo, disabled]", "[Redo]")
  tab.click("Undo")
  expect tab.value("Tempo") == "100" and has_slab_at(tab, 528, 262)
  tab.click("Undo")
  expect not has_slab_at(tab, 528, 262)
}

test "nothing can replace the tune while the caravan is arriving" {
  tab = open_tab("/")
  tab.click("Camel 3, front slab 2")
  tab.click("Let the caravan arrive")
  for button in ["Undo", "Clear", "New load"] { expect tab.is_disabled(button) }
  tab.click("Call the caravan back")
  for button in ["Undo", "Clear", "New load"] { expect tab.is_enabled(button) }
}

test "Redo brings back a random load, waits for the call back, and ends at the next change" {
  tab = open_tab("/")
  tab.set_frame_rate(4)
  make_tune(tab)
  made = slab_places(tab)
  tab.click("New load")
  wait(2s)
  drawn = slab_places(tab)
  tab.click("Undo")
  wait(2s)
  expect slab_places(tab) == made and other_tunes(tab).is_empty()
  tab.click("Redo")
  wait(2s)
  expect slab_places(tab) == drawn and other_tunes(tab) == [tune_a]

  for button in ["Undo", "Let the caravan arrive"] { tab.click(button) }
  tab.press("ctrl+shift+z")
  expect tab.is_disabled("Redo") and tab.stored(:local, "tune") == tune_a
  wait(2s)
  tab.click("Call the caravan back")
  expect tab.is_enabled("Redo")
  tab.click("Camel 1, rear slab 1")
  expect tab.is_disabled("Redo")
}
