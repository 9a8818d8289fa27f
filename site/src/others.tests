// The list of your other tunes, with its pictures, Remove and "Put it back".
import test_tabs { BrowserTab, css, open_tab, wait }
import ./helpers {
  FakeSpeaker, friends_link, make_tune, other_tunes, remove_entry, slab_count, tune_a,
}
import ./speaker { Speaker }

with test_tabs, Speaker = FakeSpeaker {}

const tune_b = "dusk-100-2-2-4-8-10-8-4-2"
const tune_c = "dusk-100-4-2-4-8-10-8-4-2"

fn open_with_three_others() -> BrowserTab {
  tab = open_tab("/")
  tab.set_frame_rate(1)
  for first_peg in 0..3 { make_tune(tab, first_peg: first_peg) }
  tab.click("Clear")
  expect other_tunes(tab) == [tune_c, tune_b, tune_a]
  tab
}

test "each entry has a picture of its own slabs, at their heights" {
  tab = open_with_three_others()
  for entry, first_y in [225, 251, 277] {
    picture = ".others li:nth-child({entry + 1}) svg"
    expect tab.count(css("{picture} rect")) == 8
    for camel, y in [first_y, 251, 225, 199, 173, 199, 225, 251] {
      expect tab.count(css("{picture} rect[x='{48 + 192 * camel}'][y='{y}']")) == 1
    }
  }
}

test "an entry's picture has room for the highest slab, and for a kneeling camel's lowest" {
  tab = open_tab(friends_link)
  tab.type("Tempo", "90")
  tab.click("Clear")
  picture = tab.bounding_box(css(".others svg"))
  [high, low] = tab.bounding_boxes(css(".others rect")).sorted_by(box => box.y.to_int_clamped())
    else panic("the tune has two slabs")
  expect 0.0 < high.y - picture.y < 6.0
  expect 0.0 < picture.y + picture.height - low.y - low.height < 6.0
}

test "Remove takes off that tune alone, for good" {
  tab = open_with_three_others()
  remove_entry(tab, 2)
  expect tab.has_text(css(".toast"), "Removed 8 slabs in Dusk at 100.")
  tab.reload()
  expect slab_count(tab) == 0 and other_tunes(tab) == [tune_c, tune_a]
}

test "a removed tune can be put back in its place, even a minute later" {
  tab = open_with_three_others()
  remove_entry(tab, 2)
  wait(1m)
  tab.click("Put it back")
  tab.reload()
  expect slab_count(tab) == 0 and other_tunes(tab) == [tune_c, tune_b, tune_a]
}

test "each removed tune has its own offer" {
  tab = open_with_three_others()
  for _ in 0..3 { remove_entry(tab, 1) }
  expect other_tunes(tab).is_empty() and tab.count("Put it back") == 3
}

test "the latest tune can be removed from behind a link, and put back" {
  tab = open_tab("/")
  make_tune(tab)
  tab.visit(friends_link)
  remove_entry(tab, 1)
  expect other_tunes(tab).is_empty() and slab_count(open_tab("/")) == 14
  tab.click("Put it back")
  expect slab_count(open_tab("/")) == 8
}

test "putting a tune back disturbs nothing that was made meanwhile, in any tab" {
  (tab, other) = (open_tab("/"), open_tab("/"))
  make_tune(tab)
  tab.visit(friends_link)
  remove_entry(tab, 1)
  other.type("Tempo", "70")
  tab.type("Tempo", "90")
  tab.click("Put it back")
  tab.reload()
  expect tab.texts(css(".others a")) == ["8 slabs in Dusk at 100", "14 slabs in Dusk at 70"]
  expect other.texts(css(".others a")) == ["2 slabs in Haze at 90", "8 slabs in Dusk at 100"]
}

test "the offer stands if there's no room to put the tune back" {
  tab = open_with_three_others()
  remove_entry(tab, 2)
  tab.set_storage_full(true)
  tab.click("Put it back")
  expect other_tunes(tab) == [tune_c, tune_a]
  tab.set_storage_full(false)
  wait(2s)
  tab.click("Put it back")
  expect other_tunes(tab) == [tune_c, tune_b, tune_a]
}

test "an offer that's dismissed doesn't return, and its tune stays removed" {
  tab = open_tab("/")
  tab.set_frame_rate(1)
  tab.type("Key", "G")
  for button in ["Clear", "Remove 14 slabs in G Dusk at 100"] { tab.click(button) }
  expect tab.is_visible("Put it back")
  tab.click("Dismiss")
  wait(1m)
  expect not tab.is_visible("Put it back")
  tab.reload()
  expect other_tunes(tab).is_empty()
}
