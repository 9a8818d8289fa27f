import test_tabs { css, open_tab, wait }
import ./helpers {
  FakeSpeaker, has_slab_at, light_x, make_tune, note_names, open_touch_screen, other_tunes,
  slab_count, slab_places, sounds, tune_a,
}
import ./speaker { Speaker }

with test_tabs, Speaker = FakeSpeaker {}

test "the scale changes the notes, and the tempo their spacing" {
  tab = open_tab("/")
  tab.type("Scale", "Noon")
  tab.type("Tempo", "150")
  tab.click("Play")
  wait(1s)
  expect note_names(sounds()) == "D5 A5 F#5 A5 B5"
  expect (sounds()[2].due - sounds()[0].due).is_near(0.4, 1e-6)
  expect tab.texts(css(".tempo")) == ["150"]
}

test "a slab on the sand hums in the scale that's chosen" {
  (scale, notes) = each(("Dusk", "F3 G3 C4"), ("Noon", "E3 F#3 B3"), ("Haze", "E3 G3 C4"))
  tab = open_tab("/#dusk-160-0-0-0-0-0-0-0-16")
  tab.set_frame_rate(5)
  tab.click("Let the caravan arrive")
  tab.type("Scale", scale)
  wait(4s)
  expect note_names(sounds()) == notes and sounds().all(sound => sound.voice == :hum)
}

test "Clear takes off all the salt, and Undo puts it back" {
  tab = open_tab("/")
  expect tab.is_disabled("Undo")
  tab.click("Clear")
  expect slab_count(tab) == 0 and tab.is_disabled("Clear") and tab.is_visible("No salt yet.")
  expect tab.attribute("Camel 6, kneel", "aria-pressed") == "false"
  tab.click("Undo")
  expect slab_count(tab) == 14 and tab.is_disabled("Undo")
  expect tab.attribute("Camel 6, kneel", "aria-pressed") == "true"
}

test "Undo goes back a change at a time, and a slide of the tempo is one change" {
  tab = open_tab("/")
  tab.click("Camel 3, front slab 2")
  for tempo in ["110", "120", "130"] { tab.type("Tempo", tempo) }
  loaded = tab.screen()
  tab.click("New load")
  expect tab.screen() != loaded and tab.value("Tempo") == "130"
  tab.click("Undo")
  expect tab.screen() == loaded.replace("[Redo, disabled]", "[Redo]")
  tab.click("Undo")
  expect tab.value("Tempo") == "100" and has_slab_at(tab, 528, 262)
  tab.click("Undo")
  expect not has_slab_at(tab, 528, 262)
}

test "nothing can replace the tune while the caravan is arriving" {
  tab = open_tab("/")
  tab.click("Camel 3, front slab 2")
  tab.click("Let the caravan arrive")
  for button in ["Undo", "Clear", "New load"] { expect tab.is_disabled(button) }
  tab.click("Call the caravan back")
  for button in ["Undo", "Clear", "New load"] { expect tab.is_enabled(button) }
}

test "Redo brings back a random load, waits for the call back, and ends at the next change" {
  tab = open_tab("/")
  tab.set_frame_rate(4)
  make_tune(tab)
  made = slab_places(tab)
  tab.click("New load")
  wait(2s)
  drawn = slab_places(tab)
  tab.click("Undo")
  wait(2s)
  expect slab_places(tab) == made and other_tunes(tab).is_empty()
  tab.click("Redo")
  wait(2s)
  expect slab_places(tab) == drawn and other_tunes(tab) == [tune_a]

  for button in ["Undo", "Let the caravan arrive"] { tab.click(button) }
  tab.press("ctrl+shift+z")
  expect tab.is_disabled("Redo") and tab.stored(:local, "tune") == tune_a
  wait(2s)
  tab.click("Call the caravan back")
  expect tab.is_enabled("Redo")
  tab.click("Camel 1, rear slab 1")
  expect tab.is_disabled("Redo")
}

test "Key offers twelve choices, from A to A♭, and fades with the settings" {
  tab = open_tab("/")
  expect tab.texts(css(".settings .key option")).join(" ") == "A B♭ B C C♯ D E♭ E F F♯ G A♭"
  expect tab.value("Key") == "d"
}

test "a link in G shows G, and rings 784 Hz every four seconds" {
  tab = open_tab("/#26-dusk-g-120-1-0-0-0-0-0-0-0")
  expect tab.value("Key") == "g"
  tab.set_frame_rate(5)
  tab.click("Play")
  wait(9s)
  expect sounds().size == 3
  for i, sound in sounds() {
    expect sound.frequency.is_near(784.0, 0.05) and sound.voice == :ring and not sound.damps_others
    expect (sound.due - sounds()[0].due).is_near(4.0 * F64(i), 1e-6)
  }
}

test "the lowest note there is, and the highest, ring and hum at their pitches" {
  set_time_limit(120s)
  (link, ring, hum) = each(
    ("28-noon-a-120-0-0-0-0-0-0-0-401", 246.9, 61.7),
    ("28-dusk-ab-120-10-0-0-0-0-0-0-0", 1480.0, 370.0),
  )
  tab = open_tab("/#{link}")
  tab.set_frame_rate(4)
  tab.click("Play")
  wait(4s)
  tab.click("Let the caravan arrive")
  wait(60s)
  (first, last) = (sounds()[0], sounds()[sounds().size - 1])
  expect first.voice == :ring and first.frequency.is_near(ring, 0.05)
  expect last.voice == :hum and last.frequency.is_near(hum, 0.05)
}

test "a key that's chosen first moves nothing, and is linked, undone, kept and left by New load" {
  tab = open_tab("/")
  places = slab_places(tab)
  tab.type("Key", "E♭")
  wait(2s)
  expect Speaker.wake.calls.is_empty() and sounds().is_empty()
  expect light_x(tab) == 16 and slab_places(tab) == places
  tab.click("Copy link")
  expect (tab.copied() else "").ends_with("/#34-dusk-eb-100-9-104-10-88-a-504-1-44")
  for (button, key) in [("Undo", "d"), ("Redo", "eb")] {
    tab.click(button)
    expect tab.value("Key") == key
  }

  tab.close()
  again = open_tab("/")
  again.click("Play")
  wait(300ms)
  expect note_names(sounds()) == "D#5 A#5"
  for button in ["New load", "Clear"] {
    again.click(button)
    expect again.value("Key") == "eb"
    expect again.texts(css(".others a")) == ["14 slabs in E♭ Dusk at 100"]
  }

  expect again.is_disabled("Clear")
}

test "a key that's chosen at Set down leaves the caravan there, and lasts through the call back" {
  set_time_limit(120s)
  tab = open_tab("/#24-dusk-120-1-0-0-0-0-0-0-0")
  tab.set_frame_rate(4)
  tab.click("Let the caravan arrive")
  wait(70s)
  expect tab.is_visible("Set down.")
  tab.click("Pause")
  wait(10s)
  (heard, held_at) = (sounds().size, light_x(tab))
  tab.type("Key", "C")
  wait(1s)
  expect sounds().size == heard and light_x(tab) == held_at
  tab.click("Play")
  wait(8s)
  expect tab.is_visible("Set down.")
  expect note_names(sounds()[heard..]) == "C3" and sounds()[heard].voice == :hum
  tab.click("Call the caravan back")
  wait(16s)
  expect note_names(sounds()).ends_with("C5") and sounds().last()?.voice == :ring
}

test "hunting through the keys during the arrival moves each next note, and nothing else" {
  set_time_limit(120s)
  tune = "/#haze-160-421-3-104-0-7ff-88-210-611"
  var shifts = List<Int>(), seen = List<Text>()
  for is_hunting in [false, true] {
    tab = open_tab(tune, browser: "{is_hunting}")
    tab.set_frame_rate(4)
    tab.click("Let the caravan arrive")
    for i, key in "A B♭ B C C♯ D E♭ E F F♯ G A♭".split(' ').list() {
      if is_hunting { tab.type("Key", key) }
      wait(1s)
      shifts.grow_by(sounds().size - shifts.size, if is_hunting { i - 5 } else { 0 })
    }

    seen.push("{light_x(tab)} {slab_places(tab).join(" ")}")
    tab.close()
  }

  heard = sounds()
  count = heard.size / 2
  expect seen[0] == seen[1] and heard.size == 2 * count and count > 50
  for i, plain in heard[..count] {
    moved = heard[count + i]
    expect (12.0 * (moved.frequency / plain.frequency).log2()).is_near(F64(shifts[count + i]), 1e-6)
    expect moved.voice == plain.voice and moved.due.is_near(plain.due, 1e-6)
  }
}

test "a slab is knocked in the tune's key" {
  tab = open_tab("/#26-haze-fs-90-0-0-0-0-0-0-0-0")
  tab.click("Camel 1, rear slab 2")
  expect sounds().size == 1 and sounds()[0].frequency.is_near(830.6, 0.05)
}

test "on a phone, either way up, Key is beside Scale, and a finger can reach it" {
  set_time_limit(120s)
  (width, height) = each((320, 568), (390, 844), (640, 320))
  tab = open_touch_screen(width, height)
  (scale, key) = (tab.bounding_box(css("select:not(.key)")), tab.bounding_box(css(".key")))
  expect key.y == scale.y and 0.0 < key.x - (scale.x + scale.width) < 50.0
  expect key.width >= 44.0 and key.height >= 32.0 and not tab.overflows_horizontally(css("html"))
  tab.tap("Key")
  expect tab.is_focused("Key")
  tab.type("Key", "F♯")
  expect tab.stored(:local, "tune") == "dusk-fs-100-9-104-10-88-a-504-1-44"
}
