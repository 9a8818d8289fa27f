import test_tabs { BrowserTab, becomes_true, css, open_tab, wait }
import ./helpers { FakeSpeaker, note_names, slab_count, sounds }
import ./midi_reader { Song, read_song }
import ./speaker { Speaker }

with test_tabs, Speaker = FakeSpeaker {}

fn choose(tab: BrowserTab, what: Str) {
  tab.click("Save music")
  tab.click("Save {what}")
}

// Saves a part as MIDI, and gives the file's bytes.
fn save_midi(tab: BrowserTab, part: Str) -> List<u8> {
  before = tab.downloads().size
  choose(tab, "the {part} as MIDI")
  wait(100ms)
  expect tab.downloads().size == before + 1
  tab.downloads()[before].body
}

test "saving before the first touch leaves the page silent and still, and keeps nothing" {
  tab = open_tab("/#dusk-120-1-0-0-0-0-0-0-0")
  (screen, address) = (tab.screen(), tab.address())
  song = read_song(save_midi(tab, "piece"))
  expect tab.downloads()[0].name == "salt-piece-24-dusk-120-1-0-0-0-0-0-0-0.mid"
  expect song.notes.map(it => it.pitch) == List.filled(10, 74) + [50, 50, 50]
  expect song.seconds_at(song.notes[12].start).is_near(72.475, 0.001)

  wait(2s)
  expect Speaker.wake.calls.is_empty() and sounds().is_empty() and tab.count(css(".glow")) == 0
  expect tab.attribute(css(".overview .beam"), "x") == "16"
  expect tab.screen() == screen and tab.address() == address
  expect tab.stored(:local, "tune") is none and tab.stored(:local, "tunes") is none
}

test "each loop is saved under its own name, even in a browser with no sound"
    with Speaker = FakeSpeaker { can_sound: false } {
  tab = open_tab("/#noon-120-0-0-0-0-0-0-0-600")
  tab.click("Play")
  expect read_song(save_midi(tab, "tune")).in_thirds() == ["Rings 74: 22 to 24"]
  expect read_song(save_midi(tab, "ghost")).in_thirds() == ["Hums 50: 22 to 24"]
  link = "26-noon-120-0-0-0-0-0-0-0-600"
  expect tab.downloads().map(it => it.name) == ["salt-tune-{link}.mid", "salt-ghost-{link}.mid"]
}

test "the piece is the same before the first touch, arriving, set down, paused and called back" {
  set_time_limit(120s)
  tab = open_tab("/")
  tab.set_frame_rate(5)
  untouched = save_midi(tab, "piece")
  expect read_song(untouched).notes.size == 182
  for (button, time, lead) in [
    ("Let the caravan arrive", 20s, "Arriving."),
    ("Pause", 1s, "Arriving."),
    ("Play", 65s, "Set down."),
    ("Call the caravan back", 1s, "Called back."),
  ] {
    tab.click(button)
    wait(time)
    expect save_midi(tab, "piece") == untouched and tab.is_visible(lead)
  }
}

test "the piece is what the page plays, if the arrival is asked for as the third pass begins" {
  set_time_limit(120s)
  tab = open_tab("/#haze-150-421-3-104-0-7ff-88-210-611")
  song = read_song(save_midi(tab, "piece"))

  // A step of the light is then longer than a frame.
  tab.set_frame_rate(5)
  tab.click("Play")
  wait(6s)
  tab.set_frame_rate(1000)
  expect becomes_true(1s, () => tab.attribute(css(".overview .beam"), "x") == "16")
  tab.click("Let the caravan arrive")
  tab.set_frame_rate(5)
  wait(60s)

  heard = sounds()[..13 * slab_count(tab)].sorted_by(it => (it.due, it.frequency))
  expect song.notes.size == heard.size
  for i, note in song.notes {
    expect heard[i].frequency.is_near(440.0 * (F64(note.pitch - 69) / 12.0).exp2(), 0.01)
    expect heard[i].voice == if note.track == "Rings" { :ring } else { :hum }
    expect (heard[i].due - heard[0].due).is_near(song.seconds_at(note.start), 0.001)
  }
}

test "the choices are out of sight until asked for, and say how long each lasts" {
  tab = open_tab("/#dusk-97-1-0-0-0-0-0-0-0")
  expect not tab.is_visible("The piece")
  tab.click("Save music")
  wait(100ms)
  expect tab.texts(css(".choices strong")) == ["The piece", "The tune", "The ghost"]
  expect tab.texts(css(".length")) == ["1 min 38 s", "4.9 s", "9.9 s"]
}

test "the choices follow an Undo that's made while they're open" {
  tab = open_tab("/#dusk-120-0-0-0-0-0-0-0-0")
  expect tab.is_disabled("Save music")
  tab.click("Camel 1, rear slab 1")
  tab.type("Tempo", "160")
  tab.click("Save music")
  wait(100ms)
  expect tab.texts(css(".length")) == ["1 min 2 s", "3 s", "6 s"]
  tab.press("ctrl+z")
  wait(100ms)
  expect tab.texts(css(".length")) == ["1 min 20 s", "4 s", "8 s"]
  tab.press("ctrl+z")
  expect tab.is_disabled("Save music") and tab.count(css(".choices button:enabled")) == 0
}
