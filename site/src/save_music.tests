import test_tabs { BrowserTab, css, open_tab, wait }
import ./helpers { FakeSpeaker, open_touch_screen }
import ./speaker { Speaker }

with test_tabs, Speaker = FakeSpeaker {}

test "the choices are out of sight until asked for, and say how long each lasts" {
  tab = open_tab("/#dusk-97-1-0-0-0-0-0-0-0")
  expect not tab.is_visible("The piece")
  tab.click("Save music")
  wait(100ms)
  expect tab.texts(css(".choices strong")) == ["The piece", "The tune", "The ghost"]
  expect tab.texts(css(".length")) == ["1 min 38 s", "4.9 s", "9.9 s"]
}

test "the choices follow an Undo that's made while they're open" {
  tab = open_tab("/#dusk-120-0-0-0-0-0-0-0-0")
  expect tab.is_disabled("Save music")
  tab.click("Camel 1, rear slab 1")
  tab.type("Tempo", "160")
  tab.click("Save music")
  wait(100ms)
  expect tab.texts(css(".length")) == ["1 min 2 s", "3 s", "6 s"]
  tab.press("ctrl+z")
  wait(100ms)
  expect tab.texts(css(".length")) == ["1 min 20 s", "4 s", "8 s"]
  tab.press("ctrl+z")
  expect tab.is_disabled("Save music") and tab.count(css(".choices button:enabled")) == 0
}

fn expect_on_screen(tab: BrowserTab, selector: Str, width: Int, height: Int) {
  for box in tab.bounding_boxes(css(selector)) {
    expect box.x >= 0.0 and box.x + box.width <= F64(width)
    expect box.y >= 0.0 and box.y + box.height <= F64(height)
  }
}

fn expect_choices_in_reach(tab: BrowserTab, width: Int, height: Int) {
  tab.press_in("Save music", "enter")
  wait(300ms)
  expect tab.count(css(".choices [role=dialog]:focus")) == 1
  expect_on_screen(tab, ".choices :is(p, button)", width, height)
  expect tab.bounding_boxes(css(".choices button"))
    .all(it => it.width >= 44.0 and it.height >= 44.0)
  for name in Part.all.flat_map(part => Format.all.map(it => saving.describe(part, it))) {
    tab.press("tab")
    expect tab.is_focused("Save {name}")
  }

  tab.press("escape")
  expect tab.count(css(".choices")) == 0 and tab.is_focused("Save music")

  for part in ["piece", "tune", "ghost"] {
    for format in ["WAV", "MIDI"] {
      for button in ["Save music", "Save the {part} as {format}"] { tab.tap(button) }
      expect tab.is_visible("Making the {part} as {format}…")
      expect_on_screen(tab, ".progress > *", width, height)
      if format == "WAV" { tab.tap("Cancel") } else { wait(100ms) }
      expect not tab.is_visible("Cancel")
    }
  }

  expect tab.downloads().map(it => it.name.ends_with(".mid")) == [true, true, true]

  expect not tab.overflows_horizontally(css("html"))
}

test "on a small phone, either way up, keys and a finger reach all six choices, and Cancel" {
  set_time_limit(180s)
  (width, height) = each((320, 640), (640, 320))
  expect_choices_in_reach(open_touch_screen(width, height), width, height)
}

// A scroll bar takes 15 px of the window, and a wider typeface can take as much again.
test "in a narrow window, each part's name and length are on one line, clear of the buttons" {
  tab = open_tab("/")
  tab.resize(each(320, 305, 290), 640)
  tab.click("Save music")
  wait(300ms)
  (names, lengths) =
    (tab.bounding_boxes(css(".choices strong")), tab.bounding_boxes(css(".length")))
  expect names.size == 3 and lengths.size == 3
  for i, name in names { expect name.y.is_near(lengths[i].y, 5.0) }
  for words in names + lengths {
    expect words.height < 30.0
    expect not tab.bounding_boxes(css(".choices button")).any(it => it.overlaps(words))
  }
}

test "at Set down the button has faded, but its choices and Cancel haven't" {
  set_time_limit(180s)
  tab = open_touch_screen(1280, 800, address: "/#dusk-160-1-0-0-0-0-0-0-0")
  tab.click("Let the caravan arrive")
  wait(55s)
  expect tab.is_visible("Set down.") and tab.count(css(".settings[style*='0.14'] .save")) == 1

  // A popover is drawn above the page, where the opacity of what's around it doesn't reach.
  tab.tap("Save music")
  expect tab.count(css(".choices:popover-open")) == 1
  expect tab.count(css(".progress:not([style*=opacity] *)")) == 1
  tab.press("escape")
  expect_choices_in_reach(tab, 1280, 800)
}

test "on a phone, the controls stay under the finger as Cancel comes and goes" {
  tab = open_touch_screen(640, 320)
  tab.scroll_by(css("html"), 0.0, tab.bounding_box("Clear").y - 140.0)
  before = tab.bounding_box("Clear")
  for button in ["Save music", "Save the piece as WAV"] { tab.tap(button) }
  expect tab.is_visible("Cancel") and tab.bounding_box("Clear") == before
  tab.press_in("Cancel", "enter")
  expect not tab.is_visible("Cancel") and tab.bounding_box("Clear") == before
}

test "on a short laptop's screen, Save music is still in one row with Play" {
  tab = open_tab("/")
  tab.resize(1366, 657)
  expect tab.bounding_box("Save music").y.is_near(tab.bounding_box("Play").y, 2.0)
}
