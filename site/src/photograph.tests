import test_tabs { BrowserTab, css, open_blank_tab, open_tab, wait }
import ./helpers { has_slab_at, open_touch_screen }

with test_tabs

test "on a phone the picture slides, and the strip shows every slab" {
  tab = open_blank_tab()
  tab.add_touch_screen()
  tab.resize(390, 800)
  tab.visit("/")
  expect not tab.overflows_horizontally(css("html"))
  expect tab.bounding_box("Play").y < 750.0
  tab.scroll_by(css(".frame"), 2000.0, 0.0)
  tab.tap("Camel 8, front slab 5")
  expect has_slab_at(tab, 1488, 184)
  expect tab.is_visible(css(".overview")) and tab.count(css(".mark")) == 15
  expect tab.count(css(".mark[x='1466'][y='172']")) == 1
}

test "on a phone the picture follows the camel that's being unloaded" {
  tab = open_tab("/")
  tab.resize(390, 800)
  tab.set_reduced_motion(true)
  tab.click("Let the caravan arrive")
  wait(300ms)
  expect 0.0 < tab.bounding_box(css(".slab[transform^='translate(1424 ']")).x < 360.0
}

// The point is in the picture's own units.
fn click_at(tab: BrowserTab, x: F64, y: F64) {
  scale = tab.bounding_box(css(".photograph")).width / 1640.0
  tab.point_at(css(".photograph"), x * scale, y * scale)
  tab.pointer_down()
  tab.pointer_up()
}

test "a click on the hump hangs a slab on the nearer rope" {
  tab = open_tab("/")
  click_at(tab, 499.0, 236.0)
  expect has_slab_at(tab, 528, 236)
}

test "a click on a muzzle kneels its camel, unless a slab hangs in front of it" {
  tab = open_tab("/#dusk-100-0-0-0-8-0-0-0-0")
  click_at(tab, 636.0, 200.0)
  expect tab.count(css("[aria-pressed=true]")) == 0
  click_at(tab, 636.0, 200.0)
  expect tab.attribute("Camel 3, kneel", "aria-pressed") == "true"
}

test "every head takes a click from its ear to its nose, standing or kneeling" {
  set_time_limit(120s)
  tab = open_tab("/#dusk-100{each("-0", "-400").repeat(8)}")
  picture = tab.bounding_box(css(".photograph"))
  scale = 1640.0 / picture.width
  for camel in 0..8 {
    drawn = ".camel[transform='translate({112 + 192 * camel} 416)'] > :not(.shadow)"
    eye = tab.bounding_box(css("{drawn} .eye"))
    x = (eye.x + eye.width / 2.0 - picture.x) * scale
    y = (eye.y + eye.height / 2.0 - picture.y) * scale
    for (right, down) in [(-20.0, -5.0), (24.0, 0.0)] {
      before = tab.attribute("Camel {camel + 1}, kneel", "aria-pressed")
      click_at(tab, x + right, y + down)
      expect tab.attribute("Camel {camel + 1}, kneel", "aria-pressed") != before
    }
  }
}

test "the arrival's button stays put when the caption changes, at any width" {
  tab = open_tab("/")
  tab.resize(each(320, 360, 820, 1100), 1000)
  before = tab.bounding_box("Let the caravan arrive")
  tab.click("Let the caravan arrive")
  expect tab.bounding_box("Call the caravan back").y.is_near(before.y, 0.5)
  expect not tab.overflows_horizontally(css("html"))
}

test "no head's button covers a peg's, even in the middle of kneeling" {
  tab = open_tab("/")
  tab.click("Camel 2, kneel")
  wait(450ms)
  pegs = tab.bounding_boxes(css(".peg"))
  for head in tab.bounding_boxes(css(".head")) { expect not pegs.any(peg => peg.overlaps(head)) }
}

test "16 seconds into the arrival, no slab in the strip touches any words" {
  set_time_limit(120s)
  tab = open_touch_screen(390, 844)
  tab.click("Let the caravan arrive")
  wait(16s)
  marks = tab.bounding_boxes(css(".mark"))
  expect marks.size == 14 and tab.is_visible("Slide the picture to reach all eight camels.")
  for words in tab.bounding_boxes(css("p")) { expect not marks.any(mark => mark.overlaps(words)) }
}

test "the strip has a place of its own, so no slab in it can touch a word or a button" {
  (width, height) = each((320, 568), (390, 844), (667, 375))
  tab = open_touch_screen(width, height)
  strip = tab.bounding_box(css(".overview svg"))
  for other in tab.bounding_boxes(css("h1, p, button")) { expect not strip.overlaps(other) }
}

fn expect_a_whole_first_screen(width: Int, height: Int, address: Str = "/") {
  tab = open_touch_screen(width, height, address: address)
  handles = tab.bounding_boxes(css(".peg, .head"))
  for name in ["Play", "Let the caravan arrive"] {
    button = tab.bounding_box(name)
    expect button.x >= 0.0 and button.x + button.width <= F64(width)
    expect button.y >= 0.0 and button.y + button.height <= F64(height)
    expect not button.overlaps(tab.bounding_box(css(".photograph")))
  }

  expect handles.size == 88 and handles.all(it => it.y + it.height <= F64(height))
  expect not tab.overflows_horizontally(css("html"))
}

test "either way up, a phone's first screen has Play and the arrival, clear of the camels" {
  (width, height) = each((390, 844), (844, 390))
  expect_a_whole_first_screen(width, height)
}

test "any phone's first screen has both buttons and the lowest pegs, under its browser's bars" {
  set_time_limit(120s)
  (short, long) = each((360, 640), (375, 667), (360, 800), (412, 915), (440, 956))
  (width, height) = each((short, long - 110), (long, short - 25))
  expect_a_whole_first_screen(width, height, address: "/#dusk-100{"-400".repeat(8)}")
}

fn expect_pegs_to_fit_a_finger(tab: BrowserTab) {
  pegs = tab.bounding_boxes(css(".peg"))
  expect pegs.size == 80
  for peg in pegs { expect peg.width >= 24.0 and peg.height >= 24.0 }
}

test "at 390 by 844, every peg fits a finger" {
  expect_pegs_to_fit_a_finger(open_touch_screen(390, 844))
}

test "on any upright phone, a finger at either end of a peg's 24 px takes that peg" {
  set_time_limit(120s)
  (width, height) = each((320, 568), (360, 640), (440, 956))
  tab = open_touch_screen(width, height, address: "/#dusk-100-1b-0-0-0-0-0-0-0")
  for (offset, is_hung) in [(0.5, true), (23.5, false)] {
    tab.finger_down("Camel 1, rear slab 3", offset, offset)
    tab.finger_up()
    expect has_slab_at(tab, 80, 236) == is_hung
  }

  expect_pegs_to_fit_a_finger(tab)
}
