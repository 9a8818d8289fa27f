import test_tabs { css, open_tab, wait }
import ./helpers { FakeSpeaker, note_names, sounds }
import ./speaker { Speaker }

with test_tabs, Speaker = FakeSpeaker {}

// Every note of this tune is an F in Dusk, and an E in Noon or in C♯ Dusk.
const camels = "42-42-42-42-42-42-42-42"

// The sounds that the speaker has been given, and hasn't since been told to damp.
fn undamped_sounds() -> List<Sound> {
  heard = sounds()
  heard[(heard.find_last_where(sound => sound.damps_others) else 0)..]
}

test "a ghost's hums are damped as its first in another scale or key begins" {
  set_time_limit(120s)
  (setting, choice) = each(("Scale", "Noon"), ("Key", "C♯"))
  tab = open_tab("/#dusk-100-{camels}")
  tab.set_frame_rate(4)
  tab.click("Let the caravan arrive")
  wait(70s)
  expect note_names(undamped_sounds()).ends_with("F3 F3 F3 F3")
  tab.type(setting, choice)
  wait(1200ms)
  expect note_names(undamped_sounds()) == "E3 E3" and tab.count(css(".glow")) == 2
}

test "a change of scale or key by a link or by Undo damps the old notes too" {
  (tuning, notes) = each(("noon", "E5 E5"), ("dusk-eb", "F#5 F#5"))
  tab = open_tab("/#dusk-100-{camels}")
  tab.click("Camel 8, kneel")
  wait(500ms)
  expect note_names(undamped_sounds()) == "F5 F5"
  tab.visit("/#{tuning}-100-{camels}")
  wait(500ms)
  expect note_names(undamped_sounds()) == notes
  tab.click("Undo")
  wait(300ms)
  expect note_names(undamped_sounds()) == "F5" and tab.count(css(".glow")) == 1
}

test "notes ring on through a change of scale or key until one of the new is struck" {
  (setting, choice) = each(("Scale", "Noon"), ("Key", "C♯"))
  tab = open_tab("/#dusk-100-{camels}")
  tab.click("Play")
  wait(500ms)
  tab.click("Pause")
  tab.type(setting, choice)
  wait(100ms)
  expect note_names(undamped_sounds()) == "F5 F5" and tab.count(css(".glow")) == 2
  tab.click("Camel 3, rear slab 3")
  expect note_names(undamped_sounds()) == "F#5" and tab.count(css(".glow")) == 1
}
