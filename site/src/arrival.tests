// Letting the caravan arrive, and calling it back.
import test_tabs { BrowserTab, css, open_tab, wait }
import ./helpers {
  FakeSpeaker, expect_opening_rhythm, has_slab_at, note_names, opacity, opening_notes, slab_count,
  sounds,
}
import ./air { Sound }
import ./speaker { Speaker }

with test_tabs, Speaker = FakeSpeaker {}

fn caption(tab: BrowserTab) -> Text { tab.texts(css(".caption")).join("") }

// The last whole pass of the opening tune, which begins with two slabs on the far left.
fn last_pass() -> List<Sound> {
  heard = sounds()
  end = heard.size / 14 * 14
  heard[end - 14..end]
}

test "the caravan arrives, leaves a slow, low ghost, and comes back as it was loaded" {
  set_time_limit(120s)
  tab = open_tab("/")
  tab.set_frame_rate(5)
  tab.click("Let the caravan arrive")
  wait(4500ms)
  expect caption(tab) == "Arriving. Seven camels wait their turn."
  expect has_slab_at(tab, 1424, 496) and has_slab_at(tab, 1232, 288)
  expect tab.is_visible("Camel 7, kneel") and not tab.is_visible("Camel 8, kneel")
  wait(5500ms)
  expect caption(tab) == "Arriving. Six camels wait their turn." and has_slab_at(tab, 1232, 548)

  wait(75s)
  expect caption(tab) == "Set down. The camels have gone in, and left 14 slabs humming on the sand."
  expect note_names(last_pass()) == "D3 A3 G3 A3 C4 A3 G3 F3 A3 A2 C3 D3 G3 F3"
  expect last_pass().all(sound => sound.voice == :hum)
  expect_opening_rhythm(last_pass(), 1.2)
  expect slab_count(tab) == 14 and has_slab_at(tab, 1040, 600) and tab.count(css(".rope")) == 0
  expect tab.count(css(".camel[transform='translate(1792 416)']")) == 1
  expect tab.count(css("section[style='opacity: 0;']")) == 4
  expect tab.attribute(css(".landscape"), "style") == "opacity: 0.28;"
  for faded in ["h1", ".folio", ".deck", ".settings", "footer"] { expect opacity(tab, faded) < 0.2 }

  // The way back doesn't fade with the rest.
  expect tab.count(css(".arrive:not([style*=opacity], [style*=opacity] *)")) == 1

  tab.click("Call the caravan back")
  expect caption(tab) == "Called back. The caravan is returning as you loaded it."
  wait(20s)
  expect caption(tab).starts_with("Loaded with 14 slabs.")
  expect note_names(last_pass()) == opening_notes and last_pass().all(sound => sound.voice == :ring)
  expect_opening_rhythm(last_pass(), 0.6)
  expect has_slab_at(tab, 1040, 340) and tab.count(css(".rope")) == 16
  expect tab.count(css("section[style='opacity: 1;']")) == 4
}

test "an arrival can be paused in mid-air, and called off from there" {
  tab = open_tab("/")
  tab.set_frame_rate(5)
  tab.click("Let the caravan arrive")
  wait(2s)
  tab.click("Pause")
  wait(10s)
  expect not has_slab_at(tab, 1424, 496) and not has_slab_at(tab, 1424, 236)
  tab.click("Call the caravan back")
  wait(3s)
  expect has_slab_at(tab, 1424, 236) and tab.is_visible("Play")
}

test "letting the caravan arrive starts a light that was paused" {
  tab = open_tab("/")
  for button in ["Play", "Pause", "Let the caravan arrive"] { tab.click(button) }
  wait(300ms)
  expect note_names(sounds()) == "D5 A5"
}

test "nothing can replace the tune while the caravan is arriving" {
  tab = open_tab("/")
  tab.click("Camel 3, front slab 2")
  tab.click("Let the caravan arrive")
  for button in ["Undo", "Clear", "New load"] { expect tab.is_disabled(button) }
  tab.click("Call the caravan back")
  for button in ["Undo", "Clear", "New load"] { expect tab.is_enabled(button) }
}

test "the caption counts down the camels, and then says what they left" {
  set_time_limit(120s)
  (first_camel, left) = each(("1", "1 slab humming"), ("0", "nothing"))
  tab = open_tab("/#dusk-160-{first_camel}-0-0-0-0-0-0-0")
  tab.set_frame_rate(4)
  tab.click("Let the caravan arrive")
  var seen = List<Text>()
  for _ in 0..60 {
    if seen.last() != caption(tab) { seen.push(caption(tab)) }
    wait(1s)
  }

  expect seen == [
    "Arriving. Seven camels wait their turn.",
    "Arriving. Six camels wait their turn.",
    "Arriving. Five camels wait their turn.",
    "Arriving. Four camels wait their turn.",
    "Arriving. Three camels wait their turn.",
    "Arriving. Two camels wait their turn.",
    "Arriving. One camel waits its turn.",
    "Arriving. The last of the caravan takes its leave.",
    "Set down. The camels have gone in, and left {left} on the sand.",
  ]
}
