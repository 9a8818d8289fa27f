// Choosing a scale or a key on the page, and the damping that keeps the old one from clashing.
import test_tabs { css, open_blank_tab, open_tab, wait }
import ./air { Sound }
import ./helpers {
  FakeSpeaker, light_x, note_names, open_touch_screen, other_tunes, slab_count, slab_places, sounds,
  tune_a,
}
import ./speaker { Speaker }

with test_tabs, Speaker = FakeSpeaker {}

test "the scale changes the notes, and the tempo their spacing" {
  tab = open_tab("/")
  tab.type("Scale", "Noon")
  tab.type("Tempo", "150")
  tab.click("Play")
  wait(1s)
  expect note_names(sounds()) == "D5 A5 F#5 A5 B5"
  expect (sounds()[2].due - sounds()[0].due).is_near(0.4, 1e-6)
  expect tab.texts(css(".tempo")) == ["150"]
}

test "a slab on the sand hums in the scale that's chosen" {
  (scale, notes) = each(("Dusk", "F3 G3 C4"), ("Noon", "E3 F#3 B3"), ("Haze", "E3 G3 C4"))
  tab = open_tab("/#dusk-160-0-0-0-0-0-0-0-16")
  tab.set_frame_rate(5)
  tab.click("Let the caravan arrive")
  tab.type("Scale", scale)
  wait(4s)
  expect note_names(sounds()) == notes and sounds().all(sound => sound.voice == :hum)
}

test "Key offers twelve choices, from A to A♭, and fades with the settings" {
  tab = open_tab("/")
  expect tab.texts(css(".settings .key option")).join(" ") == "A B♭ B C C♯ D E♭ E F F♯ G A♭"
  expect tab.value("Key") == "d"
}

test "Key follows Scale and takes the arrows, and typing A there doesn't begin the arrival" {
  tab = open_tab("/")

  // A layout is only to be had in Chromium, whose select follows the keys.
  expect tab.bounding_box(css(".key")).width > 0.0
  tab.press_in("Scale", "tab")
  expect tab.is_focused("Key")
  for (pressed, key) in [
    ("down", "eb"), ("down", "e"), ("ctrl+z", "eb"), ("home", "a"), ("a", "ab"),
  ] {
    tab.press(pressed)
    expect tab.value("Key") == key and tab.is_focused("Key")
  }

  expect tab.is_visible("Play") and tab.is_visible("Let the caravan arrive")
}

test "on a phone, either way up, Key is beside Scale, and a finger can reach it" {
  set_time_limit(120s)
  (width, height) = each((320, 568), (390, 844), (640, 320))
  tab = open_touch_screen(width, height)
  (scale, key) = (tab.bounding_box(css("select:not(.key)")), tab.bounding_box(css(".key")))
  expect key.y == scale.y and 0.0 < key.x - (scale.x + scale.width) < 50.0
  expect key.width >= 44.0 and key.height >= 32.0 and not tab.overflows_horizontally(css("html"))
  tab.tap("Key")
  expect tab.is_focused("Key")
  tab.type("Key", "F♯")
  expect tab.stored(:local, "tune") == "dusk-fs-100-9-104-10-88-a-504-1-44"
}

test "a link in G shows G, and rings 784 Hz every four seconds" {
  tab = open_tab("/#26-dusk-g-120-1-0-0-0-0-0-0-0")
  expect tab.value("Key") == "g"
  tab.set_frame_rate(5)
  tab.click("Play")
  wait(9s)
  expect sounds().size == 3
  for i, sound in sounds() {
    expect sound.frequency.is_near(784.0, 0.05) and sound.voice == :ring and not sound.damps_others
    expect (sound.due - sounds()[0].due).is_near(4.0 * F64(i), 1e-6)
  }
}

test "the lowest note there is, and the highest, ring and hum at their pitches" {
  set_time_limit(120s)
  (link, ring, hum) = each(
    ("28-noon-a-120-0-0-0-0-0-0-0-401", 246.9, 61.7),
    ("28-dusk-ab-120-10-0-0-0-0-0-0-0", 1480.0, 370.0),
  )
  tab = open_tab("/#{link}")
  tab.set_frame_rate(4)
  tab.click("Play")
  wait(4s)
  tab.click("Let the caravan arrive")
  wait(60s)
  (first, last) = (sounds()[0], sounds()[sounds().size - 1])
  expect first.voice == :ring and first.frequency.is_near(ring, 0.05)
  expect last.voice == :hum and last.frequency.is_near(hum, 0.05)
}

test "a slab is knocked in the tune's key" {
  tab = open_tab("/#26-haze-fs-90-0-0-0-0-0-0-0-0")
  tab.click("Camel 1, rear slab 2")
  expect sounds().size == 1 and sounds()[0].frequency.is_near(830.6, 0.05)
}

test "a key that's chosen first moves nothing, and is linked, undone, kept and left by New load" {
  tab = open_tab("/")
  places = slab_places(tab)
  tab.type("Key", "E♭")
  wait(2s)
  expect Speaker.wake.calls.is_empty() and sounds().is_empty()
  expect light_x(tab) == 16 and slab_places(tab) == places
  tab.click("Copy link")
  expect (tab.copied() else "").ends_with("/#34-dusk-eb-100-9-104-10-88-a-504-1-44")
  for (button, key) in [("Undo", "d"), ("Redo", "eb")] {
    tab.click(button)
    expect tab.value("Key") == key
  }

  tab.close()
  again = open_tab("/")
  again.click("Play")
  wait(300ms)
  expect note_names(sounds()) == "D#5 A#5"
  for button in ["New load", "Clear"] {
    again.click(button)
    expect again.value("Key") == "eb"
    expect again.texts(css(".others a")) == ["14 slabs in E♭ Dusk at 100"]
  }

  expect again.is_disabled("Clear")
}

test "a key that's chosen at Set down leaves the caravan there, and lasts through the call back" {
  set_time_limit(120s)
  tab = open_tab("/#24-dusk-120-1-0-0-0-0-0-0-0")
  tab.set_frame_rate(4)
  tab.click("Let the caravan arrive")
  wait(70s)
  expect tab.is_visible("Set down.")
  tab.click("Pause")
  wait(10s)
  (heard, held_at) = (sounds().size, light_x(tab))
  tab.type("Key", "C")
  wait(1s)
  expect sounds().size == heard and light_x(tab) == held_at
  tab.click("Play")
  wait(8s)
  expect tab.is_visible("Set down.")
  expect note_names(sounds()[heard..]) == "C3" and sounds()[heard].voice == :hum
  tab.click("Call the caravan back")
  wait(16s)
  expect note_names(sounds()).ends_with("C5") and sounds().last()?.voice == :ring
}

test "hunting through the keys during the arrival moves each next note, and nothing else" {
  set_time_limit(120s)
  tune = "/#haze-160-421-3-104-0-7ff-88-210-611"
  var shifts = List<Int>(), seen = List<Text>()
  for is_hunting in [false, true] {
    tab = open_tab(tune, browser: "{is_hunting}")
    tab.set_frame_rate(4)
    tab.click("Let the caravan arrive")
    for i, key in "A B♭ B C C♯ D E♭ E F F♯ G A♭".split(' ').list() {
      if is_hunting { tab.type("Key", key) }
      wait(1s)
      shifts.grow_by(sounds().size - shifts.size, if is_hunting { i - 5 } else { 0 })
    }

    seen.push("{light_x(tab)} {slab_places(tab).join(" ")}")
    tab.close()
  }

  heard = sounds()
  count = heard.size / 2
  expect seen[0] == seen[1] and heard.size == 2 * count and count > 50
  for i, plain in heard[..count] {
    moved = heard[count + i]
    expect (12.0 * (moved.frequency / plain.frequency).log2()).is_near(F64(shifts[count + i]), 1e-6)
    expect moved.voice == plain.voice and moved.due.is_near(plain.due, 1e-6)
  }
}

test "New load and Clear keep a tune's key, and the tune that they leave names it" {
  tab = open_tab("/#34-dusk-eb-100-9-104-10-88-a-504-1-44")
  for button in ["Camel 1, rear slab 2", each("New load", "Clear")] { tab.click(button) }
  expect (tab.stored(:local, "tune") else "").starts_with("dusk-eb-100-")
  expect tab.texts(css(".others a")) == ["15 slabs in E♭ Dusk at 100"]
  tab.click("Remove 15 slabs in E♭ Dusk at 100")
  expect tab.has_text(css(".toast"), "Removed 15 slabs in E♭ Dusk at 100.")
}

test "a link with no key opens in D, even when the kept tune is in E♭" {
  open_tab("/").type("Key", "E♭")
  tab = open_tab("/#{each("24-", "")}dusk-120-1-0-0-0-0-0-0-0")
  tab.click("Play")
  wait(300ms)
  expect tab.value("Key") == "d" and note_names(sounds()) == "D5"
  expect tab.texts(css(".others a")) == ["14 slabs in E♭ Dusk at 100"]
}

test "tunes that were kept before there were keys open in D" {
  tab = open_blank_tab()
  tab.store(:local, "tunes", "noon-120-4-0-0-0-0-0-0-0 {tune_a}")
  tab.store(:local, "tune", "noon-120-4-0-0-0-0-0-0-0")
  tab.visit("/")
  tab.click("Play")
  wait(300ms)
  expect tab.value("Key") == "d" and note_names(sounds()) == "F#5"
  tab.type("Key", "G")
  tab.click("8 slabs in Dusk at 100")
  expect tab.value("Key") == "d" and other_tunes(tab) == ["noon-g-120-4-0-0-0-0-0-0-0"]
}

test "a link with a wrong word for its key is warned of, and leaves the tune on show" {
  open_tab("/").type("Key", "E♭")
  tab = open_tab("/#26-dusk-{each("h", "d")}-120-1-0-0-0-0-0-0-0")
  expect tab.has_text(css(".toast"), "That link has no tune")
  expect tab.value("Key") == "eb" and slab_count(tab) == 14
}

// Every note of this tune is an F in Dusk, and an E in Noon or in C♯ Dusk.
const camels = "42-42-42-42-42-42-42-42"

// The sounds that the speaker has been given, and hasn't since been told to damp.
fn undamped_sounds() -> List<Sound> {
  heard = sounds()
  heard[(heard.find_last_where(sound => sound.damps_others) else 0)..]
}

test "a ghost's hums are damped as its first in another scale or key begins" {
  set_time_limit(120s)
  (setting, choice) = each(("Scale", "Noon"), ("Key", "C♯"))
  tab = open_tab("/#dusk-100-{camels}")
  tab.set_frame_rate(4)
  tab.click("Let the caravan arrive")
  wait(70s)
  expect note_names(undamped_sounds()).ends_with("F3 F3 F3 F3")
  tab.type(setting, choice)
  wait(1200ms)
  expect note_names(undamped_sounds()) == "E3 E3" and tab.count(css(".glow")) == 2
}

test "a change of scale or key by a link or by Undo damps the old notes too" {
  (tuning, notes) = each(("noon", "E5 E5"), ("dusk-eb", "F#5 F#5"))
  tab = open_tab("/#dusk-100-{camels}")
  tab.click("Camel 8, kneel")
  wait(500ms)
  expect note_names(undamped_sounds()) == "F5 F5"
  tab.visit("/#{tuning}-100-{camels}")
  wait(500ms)
  expect note_names(undamped_sounds()) == notes
  tab.click("Undo")
  wait(300ms)
  expect note_names(undamped_sounds()) == "F5" and tab.count(css(".glow")) == 1
}

test "notes ring on through a change of scale or key until one of the new is struck" {
  (setting, choice) = each(("Scale", "Noon"), ("Key", "C♯"))
  tab = open_tab("/#dusk-100-{camels}")
  tab.click("Play")
  wait(500ms)
  tab.click("Pause")
  tab.type(setting, choice)
  wait(100ms)
  expect note_names(undamped_sounds()) == "F5 F5" and tab.count(css(".glow")) == 2
  tab.click("Camel 3, rear slab 3")
  expect note_names(undamped_sounds()) == "F#5" and tab.count(css(".glow")) == 1
}
