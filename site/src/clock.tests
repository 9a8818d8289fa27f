// Play and Pause, and the notes that the light strikes.
import test_tabs { css, open_tab, wait }
import ./helpers { FakeSpeaker, expect_opening_rhythm, light_x, note_names, opening_notes, sounds }
import ./speaker { Speaker }

with test_tabs, Speaker = FakeSpeaker {}

test "the page is silent until Play, and then plays its slabs in time, from left to right" {
  tab = open_tab("/")
  wait(1s)
  expect sounds().is_empty()
  tab.click("Play")
  wait(4800ms)
  heard = sounds()
  expect note_names(heard) == opening_notes
  expect_opening_rhythm(heard, 0.6)
  expect heard[0].pan < 0.0 < heard[13].pan
}

test "a slab glows when it sounds, and Pause holds the light where it is" {
  tab = open_tab("/")
  tab.click("Play")
  wait(300ms)
  expect note_names(sounds()) == "D5 A5"
  expect tab.count(css(".glow")) == 2
    and tab.count(css("[transform^='translate(80 '] > .glow")) == 2
  for y in [210, 288] { expect tab.count(css("ellipse[cx='80'][cy='{y}']")) == 1 }
  tab.click("Pause")
  wait(3s)
  expect sounds().size == 2 and tab.count(css(".glow")) == 0
  tab.click("Play")
  wait(500ms)
  expect note_names(sounds()) == "D5 A5 G5"
}

test "the light is drawn on the slab that has just sounded" {
  tab = open_tab("/")
  tab.click("Play")
  wait(750ms)
  expect note_names(sounds()) == "D5 A5 G5"
  slab = tab.bounding_box("Camel 2, rear slab 3")
  band = tab.bounding_box(css(".amber-ink.current .band"))
  brightest_x = band.x + band.width * 9.0 / 14.0
  expect slab.x < brightest_x < slab.x + slab.width

  // In the phone's strip, that slab begins at 250, and the light has gone a few units past it.
  expect 248 <= light_x(tab) <= 258
}

test "the first slab that's hung is heard at once, and starts the light" {
  tab = open_tab("/")
  tab.click("Camel 7, front slab 5")
  expect note_names(sounds()) == "C6" and tab.is_visible("Pause")
  tab.click("Camel 7, front slab 4")
  tab.click("Pause")
  tab.click("Camel 7, front slab 5")
  tab.click("Camel 6, front slab 1")
  expect note_names(sounds()) == "C6 F4" and tab.is_visible("Play")
}

test "a hidden tab waits, and doesn't play what it missed" {
  tab = open_tab("/")
  tab.click("Play")
  wait(200ms)
  tab.hide()
  wait(1m)
  tab.show()
  wait(100ms)
  expect sounds().size == 2
}
