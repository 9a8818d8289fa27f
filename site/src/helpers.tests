import test_tabs { BrowserTab, css, open_blank_tab }
import ./air { Sound }
import ./speaker { Speaker }
import ./tune { Tune }
import ./waybill

pub data FakeSpeaker { can_sound: Bool = true, is_stuck: Bool = false }

pub FakeSpeaker is Speaker {
  fn wake(self) -> Bool { @can_sound }
  fn is_running(self) -> Bool { @can_sound and not @is_stuck }

  fn finish_waking(self) -> Speaker.finish_waking {
    if @is_stuck { :timed_out } else { :ok }
  }

  fn play(self, _sound: Sound) {}
  fn silence(self) {}
}

pub fn sounds() -> List<Sound> { Speaker.play.calls.map(call => call.args.sound) }

// Names each sound's pitch as a musician would, as in "D5 A5".
pub fn note_names(heard: [Sound]) -> Text {
  names = ["C", "C#", "D", "D#", "E", "F", "F#", "G", "G#", "A", "A#", "B"]
  heard
    .map(sound => {
      number = (69.0 + 12.0 * (sound.frequency / 440.0).log2()).round().to_int_clamped()
      "{names[number % 12]}{number / 12 - 1}"
    })
    .join(" ")
}

pub fn peak(samples: [F32]) -> F64 { samples.map(it => F64(it).abs()).max() else 0.0 }

pub fn slab_count(tab: BrowserTab) -> Int { tab.count(css(".slab")) }

pub fn has_slab_at(tab: BrowserTab, x: Int, y: Int) -> Bool {
  tab.count(css(".slab[transform='translate({x} {y})']")) == 1
}

// Where the light begins in the phone's strip. That's 16 until it has moved.
pub fn light_x(tab: BrowserTab) -> Int {
  tab.attribute(css(".overview .beam"), "x")?.to_int() else panic("the light has a place")
}

// An element's own opacity, from its attribute or else its style.
pub fn opacity(tab: BrowserTab, selector: Str) -> F64 {
  style = tab.attribute(css(selector), "style") else ""
  written = tab.attribute(css(selector), "opacity") else style.cut_text("opacity: ").1 else "1"
  written.cut(';').0.to_float() else panic("an opacity is a number")
}

// Makes a tune of eight slabs by touching a linked one. Its first slab is on `first_peg`, from 0.
pub fn make_tune(tab: BrowserTab, first_peg: Int = 0) {
  tab.visit("/#dusk-100-{1 << first_peg}-2-4-8-10-8-4-0")
  tab.click("Camel 8, rear slab 2")
}

pub const tune_a = "dusk-100-1-2-4-8-10-8-4-2"
pub const friends_link = "/#haze-80-401-0-0-0-0-0-0-200"

// The waybills of the tunes under "Your other tunes".
pub fn other_tunes(tab: BrowserTab) -> List<Text> {
  List.filled_by(tab.count(css(".others a")), i => {
    link = tab.attribute(css(".others li:nth-child({i + 1}) a"), "href") else ""
    copy (link.cut('-').1 else panic("an entry is a link to its tune"))
  })
}

// Where each slab is drawn.
pub fn slab_places(tab: BrowserTab) -> List<Text> {
  places = List.filled_by(slab_count(tab), i => {
    tab.attribute(css(".slab:nth-last-child({i + 1})"), "transform")
      else panic("a slab has a place")
  })

  places.sorted()
}

pub fn tune_of(text: Str) -> Tune {
  waybill.parse(text) else panic("a test's waybill has a tune")
}

pub fn open_touch_screen(width: Int, height: Int, address: Str = "/") -> BrowserTab {
  tab = open_blank_tab()
  tab.add_touch_screen()
  tab.resize(width, height)
  tab.visit(address)
  tab.set_frame_rate(4)
  tab
}

pub fn remove_entry(tab: BrowserTab, number: Int) {
  tab.click(css(".others li:nth-child({number}) button", text: "Remove"))
}

pub const opening_notes = "D5 A5 G5 A5 C6 A5 G5 F5 A5 A4 C5 D5 G5 F5"

// When those notes fall, in thirds of a beat.
const opening_rhythm = [0, 0, 3, 4, 6, 9, 10, 12, 12, 15, 16, 18, 21, 22]

pub fn expect_opening_rhythm(heard: [Sound], beat_seconds: F64) {
  for i, thirds in opening_rhythm {
    expect (heard[i].due - heard[0].due).is_near(F64(thirds) * beat_seconds / 3.0, 1e-6)
  }
}
