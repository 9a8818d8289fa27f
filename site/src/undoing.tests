// Undo and Redo. `expect_agreement` checks the page against the model after each step.
import test_tabs { BrowserTab, css, open_tab, wait }
import ./helpers {
  FakeSpeaker, has_slab_at, make_tune, other_tunes, remove_entry, slab_count, slab_places, tune_a,
}
import ./session { Load, Step, expect_agreement, opening, take_step }
import ./speaker { Speaker }

with test_tabs, Speaker = FakeSpeaker {}

test "Clear takes off all the salt, and Undo puts it back" {
  tab = open_tab("/")
  expect tab.is_disabled("Undo")
  tab.click("Clear")
  expect slab_count(tab) == 0 and tab.is_disabled("Clear") and tab.is_visible("No salt yet.")
  expect tab.attribute("Camel 6, kneel", "aria-pressed") == "false"
  tab.click("Undo")
  expect slab_count(tab) == 14 and tab.is_disabled("Undo")
  expect tab.attribute("Camel 6, kneel", "aria-pressed") == "true"
}

test "Undo goes back a change at a time, and a slide of the tempo is one change" {
  tab = open_tab("/")
  tab.click("Camel 3, front slab 2")
  for tempo in ["110", "120", "130"] { tab.type("Tempo", tempo) }
  loaded = tab.screen()
  tab.click("New load")
  expect tab.screen() != loaded and tab.value("Tempo") == "130"
  tab.click("Undo")
  expect tab.screen() == loaded.replace("[Redo, disabled]", "[Redo]")
  tab.click("Undo")
  expect tab.value("Tempo") == "100" and has_slab_at(tab, 528, 262)
  tab.click("Undo")
  expect not has_slab_at(tab, 528, 262)
}

test "a slide of the tempo is a new change after an Undo, a link or a touch" {
  between = each(Step.undo, Step.open(0), Step.touch(0, 1))
  expect_agreement([:slide(110), between, :slide(120), :undo])
}

test "each change of key is a step of its own, even in a run of them" {
  expect_agreement([:choose_key(:eb), :choose_key(:e), :choose_key(:d), :undo, :undo, :undo])
}

test "a change during the arrival doesn't end it, is kept, and can be undone after the call back" {
  step = each(
    Step.touch(2, 6),
    Step.touch(2, 10),
    Step.choose(:noon),
    Step.choose_key(:eb),
    Step.slide(130),
  )
  expect_agreement([:arrive_or_call_back, step, :arrive_or_call_back, :undo])
}

test "Undo goes back to your own tune, however many links you've listened to" {
  expect_agreement([:touch(0, 1), :open(0), :open(1), :undo, :reload])
}

test "Redo brings back a random load, waits for the call back, and ends at the next change" {
  tab = open_tab("/")
  tab.set_frame_rate(4)
  make_tune(tab)
  made = slab_places(tab)
  tab.click("New load")
  wait(2s)
  drawn = slab_places(tab)
  tab.click("Undo")
  wait(2s)
  expect slab_places(tab) == made and other_tunes(tab).is_empty()
  tab.click("Redo")
  wait(2s)
  expect slab_places(tab) == drawn and other_tunes(tab) == [tune_a]

  for button in ["Undo", "Let the caravan arrive"] { tab.click(button) }
  tab.press("ctrl+shift+z")
  expect tab.is_disabled("Redo") and tab.stored(:local, "tune") == tune_a
  wait(2s)
  tab.click("Call the caravan back")
  expect tab.is_enabled("Redo")
  tab.click("Camel 1, rear slab 1")
  expect tab.is_disabled("Redo")
}

test "Redo brings back any kind of step, one at a time, and a reload finds it" {
  step = each(
    Step.touch(0, 1),
    Step.choose(:noon),
    Step.choose_key(:eb),
    Step.slide(130),
    Step.new_load,
    Step.clear,
    Step.open(0),
  )
  expect_agreement([:new_load, step, :undo, :undo, :redo, :redo, :reload])
}

test "Redo ends at a change or another tune, and at nothing else" {
  step = each(
    Step.slide(130),
    Step.clear,
    Step.open(0),
    Step.open(1),
    Step.copy_link,
    Step.remove_first_other,
  )
  expect_agreement([:touch(0, 1), :open(0), :new_load, :undo, step, :redo, :undo])
}

test "redoing a slide that ended where it began leaves no stray copy" {
  expect_agreement([:slide(110), :slide(100), :undo, :redo, :touch(0, 1)])
}

// The rest are about what Undo and Redo leave on the shelf.

test "making a tune a second time, and undoing that, leaves the first" {
  tab = open_tab("/")
  make_tune(tab)
  tab.reload()
  make_tune(tab)
  tab.click("Undo")
  expect other_tunes(tab) == [tune_a]
}

const in_g = "14 slabs in G Dusk at 100"

// The key on show after a reload, and the tunes that are listed then.
fn after_reload(tab: BrowserTab) -> (Text, List<Text>) {
  tab.reload()
  (tab.value("Key"), tab.texts(css(".others a")))
}

test "Undo and Redo leave no tune that only their own steps made" {
  tab = open_tab("/")
  for key in ["G", "A♭"] { tab.type("Key", key) }
  for _ in 0..2 { tab.click("Undo") }
  redoes = each(0, 2)
  for _ in 0..redoes { tab.click("Redo") }
  expect after_reload(tab) == (if redoes == 0 { "d" } else { "ab" }, [])
}

test "Undo leaves a tune that another tab has kept meanwhile" {
  (tab, other) = (open_tab("/"), open_tab("/"))
  for key in ["G", "A♭"] { tab.type("Key", key) }
  other.type("Key", "G")
  other.close()
  tab.click("Undo")
  goes_on = each(false, true)
  if goes_on { tab.type("Key", "A") } else { tab.click("Undo") }
  expect after_reload(tab) == (if goes_on { "a" } else { "d" }, [in_g])
}

test "Undo leaves a tune that has been put back meanwhile" {
  tab = open_tab("/")
  tab.type("Key", "G")
  tab.visit("/#31-dusk-100-9-104-10-88-a-504-1-44")
  remove_entry(tab, 1)
  for key in ["G", "A♭"] { tab.type("Key", key) }
  for button in ["Put it back", "Undo", "Undo"] { tab.click(button) }
  expect after_reload(tab) == ("d", [in_g])
}

// Each of these makes the tune in G, leaves it in some way, and then takes it off the shelf.
const ways_through_g: List<List<Step>> = [
  [:choose_key(:g), :undo],
  [:choose_key(:g), :choose_key(:ab), :undo, :undo],
  [:choose_key(:g), :choose_key(:ab), :undo, :redo],
  [:choose_key(:g), :undo, :redo, :touch(0, 1)],
  [:choose_key(:g), :slide(110), :slide(120), :undo, :choose(:noon)],
  [:choose_key(:g), :clear, :undo, :undo],
  [:choose_key(:g), :open(0), :remove_first_other, :undo, :undo],
]

fn is_kept(tab: BrowserTab, load: Load) -> Bool {
  (tab.stored(:local, "tunes") else "").words().list().has(load.spelled())
}

test "a tune that this tab passes through stays just if another tab made it, at whatever moment" {
  set_time_limit(120s)
  steps = ways_through_g[each(0..ways_through_g.size)]
  moment = each(0..=steps.size)
  tab = open_tab("/")
  tab.set_frame_rate(1)
  for i, step in steps {
    if i == moment { take_step(tab, :make_in_another_tab(:g)) }
    take_step(tab, step)
  }

  was_removed_since = steps[moment..].has(:remove_first_other)
  expect was_removed_since or is_kept(tab, Load { ..opening, key: "G" }) == (moment < steps.size)
}

test "a tune that this tab opened stays too, if another tab kept it while this one was away" {
  ways: List<(List<Step>, List<Step>)> = [
    ([:choose_key(:g)], [:undo, :redo]),
    ([:slide(110), :slide(120)], [:undo, :touch(0, 1)]),
    ([:clear], [:undo, :choose_key(:g)]),
    ([:open(0)], [:undo, :choose_key(:g)]),
  ]

  (away, back) = ways[each(0..ways.size)]
  tab = open_tab("/")
  tab.set_frame_rate(1)
  for step in away + [Step.make_in_another_tab(:d)] + back { take_step(tab, step) }
  expect is_kept(tab, opening)
}

test "a tune that two tabs both made stays listed though both undo it, until it's removed" {
  (first, second) = (open_tab("/"), open_tab("/"))
  for tab in [first, second] { tab.type("Key", "G") }
  for tab in [first, second] { tab.click("Undo") }
  expect after_reload(second) == ("d", [in_g])
  second.click("Remove {in_g}")
  expect after_reload(second) == ("d", [])
}
