import test_tabs { BrowserTab, css, open_tab, role, wait }
import ./air { Sound }
import ./helpers { FakeSpeaker, has_slab_at, light_x, note_names, opacity, slab_count, sounds }

with test_tabs, Speaker = FakeSpeaker {}

const opening_notes = "D5 A5 G5 A5 C6 A5 G5 F5 A5 A4 C5 D5 G5 F5"

// When those notes fall, in thirds of a beat.
const opening_rhythm = [0, 0, 3, 4, 6, 9, 10, 12, 12, 15, 16, 18, 21, 22]

fn expect_opening_rhythm(heard: [Sound], beat_seconds: F64) {
  for i, thirds in opening_rhythm {
    expect (heard[i].due - heard[0].due).is_near(F64(thirds) * beat_seconds / 3.0, 1e-6)
  }
}

test "the page opens on its headline and its picture" {
  tab = open_tab("/")
  expect tab.texts(css("h1")) == ["Setting Down the Salt"]
  expect tab.is_visible(role(:img, "A salt caravan on the sand outside Timbuktu"))
  expect tab.count(css(".camel")) == 8
  expect tab.has_text(css("article"), "They are not the traditional music")
}

test "a click hangs a slab, and another takes it off" {
  tab = open_tab("/")
  expect slab_count(tab) == 14 and not has_slab_at(tab, 528, 262)
  tab.click("Camel 3, front slab 2")
  expect slab_count(tab) == 15 and has_slab_at(tab, 528, 262)
  expect tab.attribute("Camel 3, front slab 2", "aria-pressed") == "true"
  tab.click("Camel 3, front slab 2")
  expect slab_count(tab) == 14 and not has_slab_at(tab, 528, 262)
}

test "a camel carries its slab down, and gets up again even from halfway" {
  tab = open_tab("/")
  tab.click("Camel 3, kneel")
  wait(700ms)
  expect not has_slab_at(tab, 464, 184) and not has_slab_at(tab, 464, 288)
  tab.click("Camel 3, kneel")
  wait(800ms)
  expect has_slab_at(tab, 464, 184)
  tab.click("Camel 3, kneel")
  wait(1300ms)
  expect has_slab_at(tab, 464, 288)
}

test "the camel that was touched tips forward, and then lies level with its ropes" {
  tab = open_tab("/")
  third = ".camel[transform='translate(496 416)'] > :not(.shadow)"
  tab.click("Camel 3, kneel")
  wait(430ms)
  expect tab.count(css("{third} [transform^='translate(0 -108) rotate(26.']")) == 1
  wait(1s)
  expect tab.count(css("{third} [transform='translate(0 -36) rotate(0)']")) == 1
  for x in [464, 528] {
    expect tab.count(css(".rope[transform='translate({x} 288)']")) == 1
  }
}

test "each slab's button lies over the slab" {
  tab = open_tab("/")
  buttons = tab.bounding_boxes(css(".peg[aria-pressed=true]"))
  for face in tab.bounding_boxes(css(".slab .face")) {
    expect buttons.count(it => it.x.is_near(face.x, 4.0) and it.y.is_near(face.y, 4.0)) == 1
  }
}

test "the page is silent until Play, and then plays its slabs in time, from left to right" {
  tab = open_tab("/")
  wait(1s)
  expect sounds().is_empty()
  tab.click("Play")
  wait(4800ms)
  heard = sounds()
  expect note_names(heard) == opening_notes
  expect_opening_rhythm(heard, 0.6)
  expect heard[0].pan < 0.0 < heard[13].pan
}

test "a slab glows when it sounds, and Pause holds the light where it is" {
  tab = open_tab("/")
  tab.click("Play")
  wait(300ms)
  expect note_names(sounds()) == "D5 A5"
  expect tab.count(css(".glow")) == 2
    and tab.count(css("[transform^='translate(80 '] > .glow")) == 2
  for y in [210, 288] { expect tab.count(css("ellipse[cx='80'][cy='{y}']")) == 1 }
  tab.click("Pause")
  wait(3s)
  expect sounds().size == 2 and tab.count(css(".glow")) == 0
  tab.click("Play")
  wait(500ms)
  expect note_names(sounds()) == "D5 A5 G5"
}

test "the light is drawn on the slab that has just sounded" {
  tab = open_tab("/")
  tab.click("Play")
  wait(750ms)
  expect note_names(sounds()) == "D5 A5 G5"
  slab = tab.bounding_box("Camel 2, rear slab 3")
  band = tab.bounding_box(css(".amber-ink.current .band"))
  brightest_x = band.x + band.width * 9.0 / 14.0
  expect slab.x < brightest_x < slab.x + slab.width

  // In the phone's strip, that slab begins at 250, and the light has gone a few units past it.
  expect 248 <= light_x(tab) <= 258
}

test "the first slab that's hung is heard at once, and starts the light" {
  tab = open_tab("/")
  tab.click("Camel 7, front slab 5")
  expect note_names(sounds()) == "C6" and tab.is_visible("Pause")
  tab.click("Camel 7, front slab 4")
  tab.click("Pause")
  tab.click("Camel 7, front slab 5")
  tab.click("Camel 6, front slab 1")
  expect note_names(sounds()) == "C6 F4" and tab.is_visible("Play")
}

test "a hidden tab waits, and doesn't play what it missed" {
  tab = open_tab("/")
  tab.click("Play")
  wait(200ms)
  tab.hide()
  wait(1m)
  tab.show()
  wait(100ms)
  expect sounds().size == 2
}

test "a browser with no sound says so" with Speaker = FakeSpeaker { can_sound: false } {
  tab = open_tab("/")
  tab.click("Play")
  expect tab.has_text(role(:alert), "can't make sound")
}

test "the light waits two seconds for audio that won't start, and then says so and goes on"
    with Speaker = FakeSpeaker { is_stuck: true } {
  tab = open_tab("/")
  tab.click("Camel 7, front slab 5")
  wait(1900ms)
  expect light_x(tab) == 16 and not tab.is_visible(css("p[role=alert]"))
  wait(1s)
  expect light_x(tab) != 16 and tab.is_visible(css("p[role=alert]"))
  expect sounds().is_empty() and tab.count(css(".glow")) == 0
}

fn caption(tab: BrowserTab) -> Text { tab.texts(css(".caption")).join("") }

// The last whole pass of the opening tune, which begins with two slabs on the far left.
fn last_pass() -> List<Sound> {
  heard = sounds()
  end = heard.size / 14 * 14
  heard[end - 14..end]
}

test "the caravan arrives, leaves a slow, low ghost, and comes back as it was loaded" {
  set_time_limit(120s)
  tab = open_tab("/")
  tab.set_frame_rate(5)
  tab.click("Let the caravan arrive")
  wait(4500ms)
  expect caption(tab) == "Arriving. Seven camels wait their turn."
  expect has_slab_at(tab, 1424, 496) and has_slab_at(tab, 1232, 288)
  expect tab.is_visible("Camel 7, kneel") and not tab.is_visible("Camel 8, kneel")
  wait(5500ms)
  expect caption(tab) == "Arriving. Six camels wait their turn." and has_slab_at(tab, 1232, 548)

  wait(75s)
  expect caption(tab) == "Set down. The camels have gone in, and left 14 slabs humming on the sand."
  expect note_names(last_pass()) == "D3 A3 G3 A3 C4 A3 G3 F3 A3 A2 C3 D3 G3 F3"
  expect last_pass().all(sound => sound.voice == :hum)
  expect_opening_rhythm(last_pass(), 1.2)
  expect slab_count(tab) == 14 and has_slab_at(tab, 1040, 600) and tab.count(css(".rope")) == 0
  expect tab.count(css(".camel[transform='translate(1792 416)']")) == 1
  expect tab.count(css("section[style='opacity: 0;']")) == 4
  expect tab.attribute(css(".landscape"), "style") == "opacity: 0.28;"
  for faded in ["h1", ".folio", ".deck", ".settings", "footer"] { expect opacity(tab, faded) < 0.2 }

  // The way back doesn't fade with the rest.
  expect tab.count(css(".arrive:not([style*=opacity], [style*=opacity] *)")) == 1

  tab.click("Call the caravan back")
  expect caption(tab) == "Called back. The caravan is returning as you loaded it."
  wait(20s)
  expect caption(tab).starts_with("Loaded with 14 slabs.")
  expect note_names(last_pass()) == opening_notes and last_pass().all(sound => sound.voice == :ring)
  expect_opening_rhythm(last_pass(), 0.6)
  expect has_slab_at(tab, 1040, 340) and tab.count(css(".rope")) == 16
  expect tab.count(css("section[style='opacity: 1;']")) == 4
}

test "an arrival can be paused in mid-air, and called off from there" {
  tab = open_tab("/")
  tab.set_frame_rate(5)
  tab.click("Let the caravan arrive")
  wait(2s)
  tab.click("Pause")
  wait(10s)
  expect not has_slab_at(tab, 1424, 496) and not has_slab_at(tab, 1424, 236)
  tab.click("Call the caravan back")
  wait(3s)
  expect has_slab_at(tab, 1424, 236) and tab.is_visible("Play")
}

test "letting the caravan arrive starts a light that was paused" {
  tab = open_tab("/")
  for button in ["Play", "Pause", "Let the caravan arrive"] { tab.click(button) }
  wait(300ms)
  expect note_names(sounds()) == "D5 A5"
}
