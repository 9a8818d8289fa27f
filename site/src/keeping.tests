import test_tabs { BrowserTab, css, open_blank_tab, open_tab, wait }
import ./helpers {
  FakeSpeaker, has_slab_at, make_tune, other_tunes, remove_entry, slab_count, slab_places, tune_a,
}
import ./session { Step, expect_agreement }
import ./speaker { Speaker }

with test_tabs, Speaker = FakeSpeaker {}

const friends_link = "/#haze-80-401-0-0-0-0-0-0-200"

test "a reload during the arrival finds the caravan as it was loaded" {
  tab = open_tab("/")
  tab.click("Camel 3, front slab 2")
  tab.click("Camel 3, kneel")
  tab.click("Clear")
  tab.click("Undo")
  tab.click("Let the caravan arrive")
  wait(2s)
  tab.reload()
  expect slab_count(tab) == 15 and has_slab_at(tab, 528, 366) and has_slab_at(tab, 1424, 236)
}

test "a copied link opens the same tune in another browser" {
  tab = open_tab("/")
  tab.click("Camel 1, rear slab 2")
  tab.click("Copy link")
  expect (tab.copied() else "").ends_with("/#31-dusk-100-b-104-10-88-a-504-1-44")
  expect tab.texts(css(".toast")).size == 1
  friend = open_tab(tab.address(), browser: "friend")
  expect slab_count(friend) == 15 and has_slab_at(friend, 80, 262)
}

test "listening to a friend's tune doesn't lose your own" {
  tab = open_tab("/")
  tab.click("Camel 1, rear slab 2")
  tab.visit(friends_link)
  expect slab_count(tab) == 2 and tab.value("Tempo") == "80"
  expect slab_count(open_tab("/")) == 15
  tab.click("Undo")
  expect slab_count(tab) == 15
}

test "a change to a linked tune outlasts a reload" {
  tab = open_tab(friends_link)
  tab.click("Camel 2, rear slab 1")
  tab.reload()
  expect slab_count(tab) == 3
}

test "a damaged link is explained, and damaged storage gives the opening tune" {
  tab = open_blank_tab()
  tab.store(:local, "tune", "sand")
  tab.visit("/#dusk-100-9")
  expect slab_count(tab) == 14 and tab.has_text(css(".toast"), "That link has no tune")
}

test "full storage is reported once, and the page plays on" {
  tab = open_tab("/")
  tab.set_storage_full(true)
  tab.click("Camel 1, rear slab 2")
  tab.click("Camel 1, rear slab 3")
  expect slab_count(tab) == 16 and tab.count(css(".toast"), showing: "won’t keep") == 1
}

test "touching a friend's tune doesn't lose your own, whether or not you undo the touch" {
  tab = open_tab("/")
  tab.click("Camel 1, rear slab 2")
  tab.visit(friends_link)
  tab.click("Camel 2, kneel")
  if each(false, true) { tab.click("Undo") }
  tab.reload()
  tab.click("15 slabs in Dusk at 100")
  expect slab_count(tab) == 15 and has_slab_at(tab, 80, 262)
}

test "a touch or an Undo in an old tab doesn't lose what you've made in another" {
  old_tab = open_tab("/")
  old_tab.click("Camel 2, kneel")
  tab = open_tab("/")
  tab.click("Camel 1, rear slab 2")
  tab.close()
  old_tab.click(each("Camel 3, kneel", "Undo"))
  old_tab.reload()
  old_tab.click("15 slabs in Dusk at 100")
  expect slab_count(old_tab) == 15 and has_slab_at(old_tab, 80, 262)
}

test "a tune that an older page kept goes on the shelf, and listening to it leaves it there" {
  tab = open_blank_tab()
  tab.store(:local, "tune", "noon-90-7-0-0-0-0-0-0-0")
  tab.visit(friends_link)
  tab.click("Camel 2, kneel")
  tab.click("3 slabs in Noon at 90")
  expect tab.texts(css(".others a")) == ["2 slabs in Haze at 80"]
  tab.click("Undo")
  expect open_tab("/").texts(css(".others a")) == ["3 slabs in Noon at 90"]
}

test "two tabs that take turns each keep one tune, and offer the other's" {
  (one, other) = (open_tab("/"), open_tab("/"))
  for peg in 1..=3 {
    one.click("Camel 1, front slab {peg}")
    other.type("Tempo", "{100 + peg}")
  }

  expect one.texts(css(".others a")) == ["14 slabs in Dusk at 103"]
  expect other.texts(css(".others a")) == ["17 slabs in Dusk at 100"]
}

test "Back from a friend's link shows your own tune" {
  tab = open_tab("/")
  tab.click("Camel 1, rear slab 2")
  tab.visit(friends_link)
  tab.back()
  expect slab_count(tab) == 15
}

test "however you move among links, a tab shows what a fresh one at its address would" {
  tab = open_tab("/")
  tab.type("Tempo", "70")
  for link in [friends_link, "/#noon-90-7-0-0-0-0-0-0-0"] { tab.visit(link) }

  // Each round starts from the middle one of the three addresses.
  tab.back()
  for _ in 0..2 {
    goes_back = each(true, false)
    for is_back in [goes_back, not goes_back] {
      if is_back { tab.back() } else { tab.forward() }
      expect tab.value("Tempo") == open_tab(tab.address()).value("Tempo")
    }
  }
}

test "five new loads and a reload leave the fifth showing, and your tune as the only other" {
  tab = open_tab("/")
  make_tune(tab)
  for _ in 0..5 { tab.click("New load") }
  wait(1500ms)
  fifth = slab_places(tab)
  tab.reload()
  expect slab_places(tab) == fifth and other_tunes(tab) == [tune_a]
}

test "Clear and a reload leave the camels empty, and your tune as the only other" {
  tab = open_tab("/")
  make_tune(tab)
  tab.click("Clear")
  tab.reload()
  expect slab_count(tab) == 0 and other_tunes(tab) == [tune_a]
}

test "a random load that you've changed outlasts the next" {
  tab = open_tab("/")
  tab.click("New load")
  tab.click("Camel 1, rear slab 1")
  changed = tab.stored(:local, "tune") else ""
  tab.click("New load")
  expect other_tunes(tab) == [changed]
}

test "a tempo that slides past another tune's doesn't take that tune with it" {
  tab = open_tab("/")
  make_tune(tab)
  tab.visit("/#dusk-99-1-2-4-8-10-8-4-2")
  for tempo in ["100", "101"] { tab.type("Tempo", tempo) }
  expect other_tunes(tab) == [tune_a]
}

const tune_b = "dusk-100-2-2-4-8-10-8-4-2"
const tune_c = "dusk-100-4-2-4-8-10-8-4-2"

fn open_with_three_others() -> BrowserTab {
  tab = open_tab("/")
  tab.set_frame_rate(1)
  for first_peg in 0..3 { make_tune(tab, first_peg: first_peg) }
  tab.click("Clear")
  expect other_tunes(tab) == [tune_c, tune_b, tune_a]
  tab
}

test "each entry has a picture of its own slabs, at their heights" {
  tab = open_with_three_others()
  for entry, first_y in [225, 251, 277] {
    picture = ".others li:nth-child({entry + 1}) svg"
    expect tab.count(css("{picture} rect")) == 8
    for camel, y in [first_y, 251, 225, 199, 173, 199, 225, 251] {
      expect tab.count(css("{picture} rect[x='{48 + 192 * camel}'][y='{y}']")) == 1
    }
  }
}

test "an entry's picture has room for the highest slab, and for a kneeling camel's lowest" {
  tab = open_tab(friends_link)
  tab.type("Tempo", "90")
  tab.click("Clear")
  picture = tab.bounding_box(css(".others svg"))
  [high, low] = tab.bounding_boxes(css(".others rect")).sorted_by(box => box.y.to_int_clamped())
    else panic("the tune has two slabs")
  expect 0.0 < high.y - picture.y < 6.0
  expect 0.0 < picture.y + picture.height - low.y - low.height < 6.0
}

test "Remove takes off that tune alone, for good" {
  tab = open_with_three_others()
  remove_entry(tab, 2)
  expect tab.has_text(css(".toast"), "Removed 8 slabs in Dusk at 100.")
  tab.reload()
  expect slab_count(tab) == 0 and other_tunes(tab) == [tune_c, tune_a]
}

test "a removed tune can be put back in its place, even a minute later" {
  tab = open_with_three_others()
  remove_entry(tab, 2)
  wait(1m)
  tab.click("Put it back")
  tab.reload()
  expect slab_count(tab) == 0 and other_tunes(tab) == [tune_c, tune_b, tune_a]
}

test "each removed tune has its own offer" {
  tab = open_with_three_others()
  for _ in 0..3 { remove_entry(tab, 1) }
  expect other_tunes(tab).is_empty() and tab.count("Put it back") == 3
}

test "the latest tune can be removed from behind a link, and put back" {
  tab = open_tab("/")
  make_tune(tab)
  tab.visit(friends_link)
  remove_entry(tab, 1)
  expect other_tunes(tab).is_empty() and slab_count(open_tab("/")) == 14
  tab.click("Put it back")
  expect slab_count(open_tab("/")) == 8
}

test "putting a tune back disturbs nothing that was made meanwhile, in any tab" {
  (tab, other) = (open_tab("/"), open_tab("/"))
  make_tune(tab)
  tab.visit(friends_link)
  remove_entry(tab, 1)
  other.type("Tempo", "70")
  tab.type("Tempo", "90")
  tab.click("Put it back")
  tab.reload()
  expect tab.texts(css(".others a")) == ["8 slabs in Dusk at 100", "14 slabs in Dusk at 70"]
  expect other.texts(css(".others a")) == ["2 slabs in Haze at 90", "8 slabs in Dusk at 100"]
}

test "the offer stands if there's no room to put the tune back" {
  tab = open_with_three_others()
  remove_entry(tab, 2)
  tab.set_storage_full(true)
  tab.click("Put it back")
  expect other_tunes(tab) == [tune_c, tune_a]
  tab.set_storage_full(false)
  wait(2s)
  tab.click("Put it back")
  expect other_tunes(tab) == [tune_c, tune_b, tune_a]
}

test "a copied link gives the warning wherever it's cut, and opens whole, as the older form does" {
  set_time_limit(120s)
  tab = open_tab("/")
  tab.set_frame_rate(1)
  tab.click("Copy link")
  link = tab.address()
  expect (tab.copied() else "").ends_with(link)
  make_tune(tab)
  for size in 3..link.size {
    wait(6s)
    expect tab.count(css(".toast")) == 0
    tab.visit(link.first_bytes(size))
    expect slab_count(tab) == 8 and other_tunes(tab).is_empty()
    expect tab.has_text(css(".toast"), "It may have been cut short.")
  }

  for whole in [link, "/#dusk-100-9-104-10-88-a-504-1-44"] {
    tab.visit(whole)
    expect slab_count(tab) == 14
    tab.click("Undo")
    expect slab_count(tab) == 8
  }
}

test "a random load that another tab has made its own outlasts the next" {
  tab = open_tab("/")
  tab.click("New load")
  load = tab.stored(:local, "tune") else ""
  other = open_tab("/")
  comes_back = each(false, true)
  if comes_back { tab.click("New load") }
  for button in ["Camel 1, kneel", "Undo"] { other.click(button) }
  if comes_back { tab.click("Undo") }
  tab.click("New load")
  expect other_tunes(tab) == [load]
}

test "New load and Clear leave a tune on the shelf just if it was made, however it came to show" {
  set_time_limit(120s)
  ways: List<List<Step>> = [
    [],
    [:open(0)],
    [:touch(0, 1)],
    [:new_load],
    [:new_load, :slide(90)],
    [:new_load, :touch(0, 10), :undo],
    [:new_load, :reload],
    [:new_load, :open(0), :undo],
  ]

  press = each(Step.new_load, Step.clear)
  expect_agreement(ways[each(0..ways.size)] + [press, :undo, press])
}

test "copying a link doesn't end the arrival" {
  expect_agreement([:arrive_or_call_back, :copy_link])
}
