import test_tabs { BrowserTab, css }
import ./air { Sound }
import ./speaker { Speaker }

pub data FakeSpeaker { can_sound: Bool = true, is_stuck: Bool = false }

pub FakeSpeaker is Speaker {
  fn wake(self) -> Bool { @can_sound }
  fn is_running(self) -> Bool { @can_sound and not @is_stuck }

  fn finish_waking(self) -> Speaker.finish_waking {
    if @is_stuck { :timed_out } else { :ok }
  }

  fn play(self, _sound: Sound) {}
}

pub fn sounds() -> List<Sound> { Speaker.play.calls.map(call => call.args.sound) }

// Names each sound's pitch as a musician would, as in "D5 A5".
pub fn note_names(heard: [Sound]) -> Text {
  names = ["C", "C#", "D", "D#", "E", "F", "F#", "G", "G#", "A", "A#", "B"]
  heard
    .map(sound => {
      number = (69.0 + 12.0 * (sound.frequency / 440.0).log2()).round().to_int_clamped()
      "{names[number % 12]}{number / 12 - 1}"
    })
    .join(" ")
}

pub fn slab_count(tab: BrowserTab) -> Int { tab.count(css(".slab")) }

pub fn has_slab_at(tab: BrowserTab, x: Int, y: Int) -> Bool {
  tab.count(css(".slab[transform='translate({x} {y})']")) == 1
}

// An element's own opacity, from its attribute or else its style.
pub fn opacity(tab: BrowserTab, selector: Str) -> F64 {
  style = tab.attribute(css(selector), "style") else ""
  written = tab.attribute(css(selector), "opacity") else style.cut_text("opacity: ").1 else "1"
  written.cut(';').0.to_float() else panic("an opacity is a number")
}
