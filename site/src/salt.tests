// What's seen of a note while it sounds.
import test_tabs { BrowserTab, becomes_true, css, open_tab, wait }
import ./helpers { FakeSpeaker, has_slab_at, note_names, opacity, sounds }
import ./speaker { Speaker }

with test_tabs, Speaker = FakeSpeaker {}

// The light reaches this tune's one slab, on the leader, after 2.7 seconds.
fn open_one_slab() -> BrowserTab {
  tab = open_tab("/#dusk-160-0-0-0-0-0-0-0-1")
  tab.set_frame_rate(10)
  tab
}

test "a glow begins bright, and fades for as long as its ring or its hum lasts" {
  (button, length) = each(("Play", 1800ms), ("Let the caravan arrive", 5s))
  tab = open_one_slab()
  tab.click(button)
  expect becomes_true(4s, () => sounds().size == 1)
  tab.click("Pause")
  expect opacity(tab, ".glow") > 0.8 and opacity(tab, "ellipse[cx='1424']") > 0.7
  wait(length - 300ms)
  expect 0.0 < opacity(tab, ".glow") < 0.1
  wait(500ms)
  expect tab.count(css(".glow")) == 0 and tab.count(css("ellipse[cx='1424']")) == 0
}

test "a slab's ripple, and its mark in the phone's strip, follow it to the sand" {
  tab = open_one_slab()
  tab.resize(390, 800)
  expect tab.count(css(".mark[y='276']:not(.sounding)")) == 1
  tab.click("Let the caravan arrive")
  wait(3200ms)
  expect note_names(sounds()) == "D3" and has_slab_at(tab, 1424, 548)
  expect tab.count(css("ellipse[cx='1424'][cy='548']")) == 1
  expect tab.count(css(".mark.sounding[y='536']")) == 1
}

test "the light is at its full strength when it reaches the last camel" {
  tab = open_one_slab()
  tab.click("Play")
  wait(2700ms)
  expect opacity(tab, ".amber-ink.current") == 1.0 and opacity(tab, ".black-ink .current") == 1.0
}

test "a slab isn't still glowing when you come back to a hidden tab" {
  tab = open_one_slab()
  tab.click("Let the caravan arrive")
  expect becomes_true(4s, () => sounds().size == 1)
  tab.hide()
  wait(1m)
  tab.show()
  wait(200ms)
  expect tab.count(css(".glow")) == 0
}

test "a glow lasts as long as its sound, however seldom the frames come" {
  tab = open_one_slab()
  tab.click("Let the caravan arrive")
  expect becomes_true(4s, () => sounds().size == 1)
  tab.click("Pause")
  tab.set_frame_rate(each(2, 3, 20))
  hidden = each(0s, 1s, 3s)
  tab.hide()
  wait(hidden)
  tab.show()
  wait(4700ms - hidden)
  expect tab.count(css(".glow")) == 1
  wait(900ms)
  expect tab.count(css(".glow")) == 0
}
