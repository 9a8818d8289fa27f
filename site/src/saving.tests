import test_tabs { BrowserTab, becomes_true, css, open_tab, wait }
import ./helpers { FakeSpeaker, light_x, slab_count, sounds }
import ./midi_reader { read_song }
import ./speaker { Speaker }

with test_tabs, Speaker = FakeSpeaker {}

fn choose(tab: BrowserTab, what: Str) {
  tab.click("Save music")
  tab.click("Save {what}")
}

// Saves a part as MIDI, and gives the file's bytes.
fn save_midi(tab: BrowserTab, part: Str) -> List<u8> {
  before = tab.downloads().size
  choose(tab, "the {part} as MIDI")
  wait(100ms)
  expect tab.downloads().size == before + 1
  tab.downloads()[before].body
}

test "saving before the first touch leaves the page silent and still, and keeps nothing" {
  tab = open_tab("/#dusk-120-1-0-0-0-0-0-0-0")
  (screen, address) = (tab.screen(), tab.address())
  song = read_song(save_midi(tab, "piece"))
  expect tab.downloads()[0].name == "salt-piece-24-dusk-120-1-0-0-0-0-0-0-0.mid"
  expect song.notes.map(it => it.pitch) == List.filled(10, 74) + [50, 50, 50]
  expect song.seconds_at(song.notes[12].start).is_near(72.475, 0.001)

  wait(2s)
  expect Speaker.wake.calls.is_empty() and sounds().is_empty() and tab.count(css(".glow")) == 0
  expect light_x(tab) == 16
  expect tab.screen() == screen and tab.address() == address
  expect tab.stored(:local, "tune") is none and tab.stored(:local, "tunes") is none
}

test "a piece in G is named for its key, and has D's notes five semitones up" {
  tab = open_tab("/#26-dusk-g-120-1-0-0-0-0-0-0-0")
  song = read_song(save_midi(tab, "piece"))
  expect tab.downloads()[0].name == "salt-piece-26-dusk-g-120-1-0-0-0-0-0-0-0.mid"
  expect song.notes.map(it => (it.channel, it.pitch))
    == List.filled(10, (0, 79)) + List.filled(3, (1, 55))
  expect song.seconds_at(song.notes[12].start).is_near(72.475, 0.001)
}

test "each loop is saved under its own name, even in a browser with no sound"
    with Speaker = FakeSpeaker { can_sound: false } {
  tab = open_tab("/#noon-120-0-0-0-0-0-0-0-600")
  tab.click("Play")
  expect read_song(save_midi(tab, "tune")).in_thirds() == ["Rings 74: 22 to 24"]
  expect read_song(save_midi(tab, "ghost")).in_thirds() == ["Hums 50: 22 to 24"]
  link = "26-noon-120-0-0-0-0-0-0-0-600"
  expect tab.downloads().map(it => it.name) == ["salt-tune-{link}.mid", "salt-ghost-{link}.mid"]
}

test "the piece is the same before the first touch, arriving, set down, paused and called back" {
  set_time_limit(120s)
  tab = open_tab("/")
  tab.set_frame_rate(5)
  untouched = save_midi(tab, "piece")
  expect read_song(untouched).notes.size == 182
  for (button, time, lead) in [
    ("Let the caravan arrive", 20s, "Arriving."),
    ("Pause", 1s, "Arriving."),
    ("Play", 65s, "Set down."),
    ("Call the caravan back", 1s, "Called back."),
  ] {
    tab.click(button)
    wait(time)
    expect save_midi(tab, "piece") == untouched and tab.is_visible(lead)
  }
}

test "the piece is what the page plays, if the arrival is asked for as the third pass begins" {
  set_time_limit(120s)
  tab = open_tab("/#haze-150-421-3-104-0-7ff-88-210-611")
  song = read_song(save_midi(tab, "piece"))

  // A step of the light is then longer than a frame.
  tab.set_frame_rate(5)
  tab.click("Play")
  wait(6s)
  tab.set_frame_rate(1000)
  expect becomes_true(1s, () => light_x(tab) == 16)
  tab.click("Let the caravan arrive")
  tab.set_frame_rate(5)
  wait(60s)

  heard = sounds()[..13 * slab_count(tab)].sorted_by(it => (it.due, it.frequency))
  expect song.notes.size == heard.size
  for i, note in song.notes {
    expect heard[i].frequency.is_near(440.0 * (F64(note.pitch - 69) / 12.0).exp2(), 0.01)
    expect heard[i].voice == if note.track == "Rings" { :ring } else { :hum }
    expect (heard[i].due - heard[0].due).is_near(song.seconds_at(note.start), 0.001)
  }
}

test "saving while the tune plays leaves its beats even, and Redo and the kept tune as they were" {
  tab = open_tab("/#dusk-100{"-4".repeat(8)}")
  for button in ["Play", "Camel 8, rear slab 3", "Undo"] { tab.click(button) }
  before = (tab.address(), tab.stored(:local, "tune"), tab.stored(:local, "tunes"))
  for part in ["piece", "tune", "ghost"] {
    wait(1s)
    _ = save_midi(tab, part)
  }

  expect sounds().size == 6
  for i, sound in sounds() {
    expect (sound.due - sounds()[0].due).is_near(0.6 * F64(i), 1e-6)
  }

  expect (tab.address(), tab.stored(:local, "tune"), tab.stored(:local, "tunes")) == before

  // The steps are still the touch, and before that the link.
  for (button, slabs) in [("Redo", 7), ("Undo", 8), ("Undo", 14)] {
    tab.click(button)
    expect slab_count(tab) == slabs
  }
}

test "the tune is saved as it was when chosen, though it's cleared while it's being made" {
  tab = open_tab("/")
  choose(tab, "the piece as MIDI")
  tab.click("Clear")
  expect tab.is_visible("Making the piece as MIDI…") and tab.is_enabled("Cancel")
  tab.hide()
  wait(100ms)
  expect tab.downloads().map(it => it.name) == ["salt-piece-31-dusk-100-9-104-10-88-a-504-1-44.mid"]
  expect read_song(tab.downloads()[0].body).notes.size == 182
  tab.show()
  expect tab.is_disabled("Save music") and not tab.is_visible("Cancel")
}

test "one is made at a time, Cancel downloads nothing, and the next save works" {
  tab = open_tab("/")
  choose(tab, "the ghost as WAV")
  tab.click("Save music")
  expect tab.count(css(".choices button:disabled")) == 6
  expect tab.is_visible("One at a time: the ghost as WAV is being made.")
  for key in ["escape", "tab"] { tab.press(key) }
  expect tab.is_focused("Cancel")
  tab.press("enter")
  expect not tab.is_visible("Making the ghost as WAV…")
  wait(5s)
  expect tab.downloads().is_empty() and tab.count(css(".toast")) == 0
  expect read_song(save_midi(tab, "tune")).notes.size == 14
}
