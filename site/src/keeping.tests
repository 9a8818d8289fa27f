// Which tunes are kept through edits, links, reloads and other tabs. What Undo and Redo keep is in
// undoing.tests, and Remove is in others.tests.
import test_tabs { css, open_blank_tab, open_tab, wait }
import ./helpers {
  FakeSpeaker, friends_link, has_slab_at, make_tune, other_tunes, slab_count, slab_places, tune_a,
}
import ./session { Step, expect_agreement }
import ./speaker { Speaker }

with test_tabs, Speaker = FakeSpeaker {}

test "a reload during the arrival finds the caravan as it was loaded" {
  tab = open_tab("/")
  tab.click("Camel 3, front slab 2")
  tab.click("Camel 3, kneel")
  tab.click("Clear")
  tab.click("Undo")
  tab.click("Let the caravan arrive")
  wait(2s)
  tab.reload()
  expect slab_count(tab) == 15 and has_slab_at(tab, 528, 366) and has_slab_at(tab, 1424, 236)
}

test "listening to a friend's tune doesn't lose your own" {
  tab = open_tab("/")
  tab.click("Camel 1, rear slab 2")
  tab.visit(friends_link)
  expect slab_count(tab) == 2 and tab.value("Tempo") == "80"
  expect slab_count(open_tab("/")) == 15
  tab.click("Undo")
  expect slab_count(tab) == 15
}

test "a change to a linked tune outlasts a reload" {
  tab = open_tab(friends_link)
  tab.click("Camel 2, rear slab 1")
  tab.reload()
  expect slab_count(tab) == 3
}

test "full storage is reported once, and the page plays on" {
  tab = open_tab("/")
  tab.set_storage_full(true)
  tab.click("Camel 1, rear slab 2")
  tab.click("Camel 1, rear slab 3")
  expect slab_count(tab) == 16 and tab.count(css(".toast"), showing: "won’t keep") == 1
}

test "touching a friend's tune doesn't lose your own, whether or not you undo the touch" {
  tab = open_tab("/")
  tab.click("Camel 1, rear slab 2")
  tab.visit(friends_link)
  tab.click("Camel 2, kneel")
  if each(false, true) { tab.click("Undo") }
  tab.reload()
  tab.click("15 slabs in Dusk at 100")
  expect slab_count(tab) == 15 and has_slab_at(tab, 80, 262)
}

test "a touch or an Undo in an old tab doesn't lose what you've made in another" {
  old_tab = open_tab("/")
  old_tab.click("Camel 2, kneel")
  tab = open_tab("/")
  tab.click("Camel 1, rear slab 2")
  tab.close()
  old_tab.click(each("Camel 3, kneel", "Undo"))
  old_tab.reload()
  old_tab.click("15 slabs in Dusk at 100")
  expect slab_count(old_tab) == 15 and has_slab_at(old_tab, 80, 262)
}

test "a tune that an older page kept goes on the shelf, and listening to it leaves it there" {
  tab = open_blank_tab()
  tab.store(:local, "tune", "noon-90-7-0-0-0-0-0-0-0")
  tab.visit(friends_link)
  tab.click("Camel 2, kneel")
  tab.click("3 slabs in Noon at 90")
  expect tab.texts(css(".others a")) == ["2 slabs in Haze at 80"]
  tab.click("Undo")
  expect open_tab("/").texts(css(".others a")) == ["3 slabs in Noon at 90"]
}

test "two tabs that take turns each keep one tune, and offer the other's" {
  (one, other) = (open_tab("/"), open_tab("/"))
  for peg in 1..=3 {
    one.click("Camel 1, front slab {peg}")
    other.type("Tempo", "{100 + peg}")
  }

  expect one.texts(css(".others a")) == ["14 slabs in Dusk at 103"]
  expect other.texts(css(".others a")) == ["17 slabs in Dusk at 100"]
}

test "five new loads and a reload leave the fifth showing, and your tune as the only other" {
  tab = open_tab("/")
  make_tune(tab)
  for _ in 0..5 { tab.click("New load") }
  wait(1500ms)
  fifth = slab_places(tab)
  tab.reload()
  expect slab_places(tab) == fifth and other_tunes(tab) == [tune_a]
}

test "Clear and a reload leave the camels empty, and your tune as the only other" {
  tab = open_tab("/")
  make_tune(tab)
  tab.click("Clear")
  tab.reload()
  expect slab_count(tab) == 0 and other_tunes(tab) == [tune_a]
}

test "a random load that you've changed outlasts the next" {
  tab = open_tab("/")
  tab.click("New load")
  tab.click("Camel 1, rear slab 1")
  changed = tab.stored(:local, "tune") else ""
  tab.click("New load")
  expect other_tunes(tab) == [changed]
}

test "a tempo that slides past another tune's doesn't take that tune with it" {
  tab = open_tab("/")
  make_tune(tab)
  tab.visit("/#dusk-99-1-2-4-8-10-8-4-2")
  for tempo in ["100", "101"] { tab.type("Tempo", tempo) }
  expect other_tunes(tab) == [tune_a]
}

test "a random load that another tab has made its own outlasts the next" {
  tab = open_tab("/")
  tab.click("New load")
  load = tab.stored(:local, "tune") else ""
  other = open_tab("/")
  comes_back = each(false, true)
  if comes_back { tab.click("New load") }
  for button in ["Camel 1, kneel", "Undo"] { other.click(button) }
  if comes_back { tab.click("Undo") }
  tab.click("New load")
  expect other_tunes(tab) == [load]
}

test "New load and Clear leave a tune on the shelf just if it was made, however it came to show" {
  set_time_limit(120s)
  ways: List<List<Step>> = [
    [],
    [:open(0)],
    [:touch(0, 1)],
    [:new_load],
    [:new_load, :slide(90)],
    [:new_load, :touch(0, 10), :undo],
    [:new_load, :reload],
    [:new_load, :open(0), :undo],
  ]

  press = each(Step.new_load, Step.clear)
  expect_agreement(ways[each(0..ways.size)] + [press, :undo, press])
}

test "an earlier visit's tune is replaced when it's changed, even if its keeper can't be read" {
  in_g = "dusk-g-100-9-104-10-88-a-504-1-44"
  (makers, tabs) = each(("{in_g}=1", "1"), ("sand", "sand"))
  tab = open_blank_tab()
  tab.store(:local, "tunes", "{in_g} noon-120-4-0-0-0-0-0-0-0")
  for (name, text) in [("tune", in_g), ("makers", makers), ("tabs", tabs)] {
    tab.store(:local, name, text)
  }

  tab.visit("/")
  others: List<Text> = ["1 slab in Noon at 120"]
  expect tab.value("Key") == "g" and tab.texts(css(".others a")) == others
  tab.type("Key", "A")
  expect tab.value("Key") == "a" and tab.texts(css(".others a")) == others
  tab.click("Undo")
  tab.reload()
  expect tab.value("Key") == "g" and tab.texts(css(".others a")) == others
}
