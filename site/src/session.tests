// Compares the page with a plain model of what README.md says about edits, Undo, Redo, links and
// the kept tunes. The model shares no code with the page.
import test_tabs { BrowserTab, css, open_tab }
import ./helpers { FakeSpeaker, slab_count }
import ./scale { Key, Scale }
import ./speaker { Speaker }
import ./tune { Tempo }

with test_tabs, Speaker = FakeSpeaker {}

// A camel's number has a bit for each of its ten pegs, and then one for its head.
pub data Load { scale: Text, key: Text = "D", tempo: Int, camels: [Int; 8] }
type Button = Int where 0 <= it <= 10

pub const opening = Load {
  scale: "Dusk",
  tempo: 100,
  camels: [0x9, 0x104, 0x10, 0x88, 0xa, 0x504, 0x1, 0x44],
}

const links = [
  Load { scale: "Haze", tempo: 80, camels: [0x401, 0, 0, 0, 0, 0, 0, 0x200] },
  Load { scale: "Noon", key: "F♯", tempo: 160, camels: [0; 8] },
]

fn Load.key_word(self) -> Text { @key.lower_ascii().replace("♭", "b").replace("♯", "s") }

pub fn Load.spelled(self) -> Text {
  key = if @key == "D" { "" } else { "{@key_word()}-" }
  "{@scale.lower_ascii()}-{key}{@tempo}-{@camels.map(bits => bits.hex(1)).join("-")}"
}

fn Load.slab_count(self) -> Int { @camels.sum(bits => Int((bits & 0x3ff).count_ones())) }

fn Load.title(self) -> Text {
  tuning = if @key == "D" { @scale } else { "{@key} {@scale}" }
  "{@slab_count().with_noun("slab", "slabs")} in {tuning} at {@tempo}"
}

fn label(camel: Int, button: Button) -> Text {
  if button == 10 { return "Camel {camel + 1}, kneel" }
  "Camel {camel + 1}, {if button < 5 { "rear" } else { "front" }} slab {button % 5 + 1}"
}

// A run is shorter than a pass, so only the leader ever leaves the line.
type Follower = Int where 0 <= it < 7
type LinkNumber = Int where 0 <= it < 2

pub type Step =
  | touch(Follower, Button)
  | choose(Scale)
  | choose_key(Key)
  | slide(Tempo)
  | new_load
  | clear
  | undo
  | redo
  | remove_first_other
  | arrive_or_call_back
  | play_or_pause
  | copy_link
  | open(LinkNumber)
  | reload
  | slide_in_another_tab(Tempo)
  | make_in_another_tab(Key)

type Way = by_link | by_edit | by_beginning
data Earlier { load: Load, was_only_heard: Bool, was_like_another: Bool, left: Way }
data Later { load: Load, was_only_heard: Bool, was_like_another: Bool, reached: Way }

data Model {
  shown: Load = opening,
  is_only_heard: Bool = true,
  is_like_another: Bool = false,
  kept: List<Load> = [],
  kept_by_another_tab: List<Load> = [],
  unchanged_random: List<Load> = [],
  in_address: Load? = none,
  earlier: List<Earlier> = [],
  later: List<Later> = [],
  is_arriving: Bool = false,
  is_sliding: Bool = false,
  is_listening: Bool = false,
}

fn Model.others(self) -> List<Load> {
  if @is_arriving { return [] }
  @kept.filter(load => load != @shown and load.camels != [0; 8])
}

fn Model.drop(edit self, load: Load) {
  @kept.retain(other => other != load)
  @kept_by_another_tab.retain(other => other != load)
}

fn Model.store(edit self, load: Load) {
  @kept.retain(other => other != load)
  @kept.insert(0, load)
}

fn Model.change_in_another_tab(edit self, opened: Load, made: Load) {
  @drop(opened)
  @store(made)
  @kept_by_another_tab.push(made)
}

// What another tab has kept isn't this one's to drop, unless it's that very tune that was opened.
fn Model.notice_other_tabs(edit self) {
  if not @kept_by_another_tab.has(@shown) { return }
  @unchanged_random.retain(other => other != @shown)
  was_opened = (@earlier.last()?.left else :by_link) == :by_link
  if @is_only_heard or not was_opened { @is_like_another = true }
}

fn Model.show_own(edit self, load: Load, is_like_another: Bool) {
  @is_like_another = is_like_another
  @store(load)
  (@shown, @in_address) = (load, none)
  (@is_only_heard, @is_sliding, @is_listening) = (false, false, false)
}

fn Model.show_link(edit self, load: Load) {
  (@shown, @is_like_another) = (load, false)
  @in_address = if load == (@kept.first() else opening) { none } else { load }
  (@is_only_heard, @is_sliding, @is_listening) = (not @kept.has(load), false, true)
}

fn Model.remember(edit self, left: Way) {
  was_only_heard = @is_only_heard and left != :by_edit
  @earlier.push(Earlier { load: @shown, was_only_heard, was_like_another: @is_like_another, left })
}

fn Model.go(edit self, load: Load, way: Way) {
  before = copy @shown
  match way {
    :by_link => return @show_link(load)
    :by_beginning => if @unchanged_random.has(before) { @drop(before) }
    :by_edit => {
      @unchanged_random.retain(other => other != before and other != load)
      if not @is_like_another { @drop(before) }
    }
  }

  @show_own(load, @kept.has(load))
}

fn Model.change(edit self, load: Load, is_slide: Bool = false) {
  if load == @shown { return }
  @notice_other_tabs()
  if not (is_slide and @is_sliding) { @remember(:by_edit) }
  @go(load, :by_edit)
  @later.clear()
  @is_sliding = is_slide
}

fn Model.begin(edit self, load: Load, is_random: Bool) {
  if @is_arriving or load == @shown { return }
  @notice_other_tabs()
  @remember(:by_beginning)
  if is_random and not @kept.has(load) { @unchanged_random.push(load) }
  @go(load, :by_beginning)
  @later.clear()
}

fn Model.open(edit self, link: Load) {
  if link != @shown {
    if not @is_listening or @earlier.is_empty() { @remember(:by_link) }
    @go(link, :by_link)
    @later.clear()
    @is_arriving = false
  }

  @in_address = link
}

fn Model.undo(edit self) {
  if @is_arriving or @earlier.is_empty() { return }
  @notice_other_tabs()
  last = @earlier.pop() else return
  (was_only_heard, was_like_another) = (@is_only_heard, @is_like_another)
  @later.push(Later { load: @shown, was_only_heard, was_like_another, reached: last.left })
  if last.left != :by_link and not @is_like_another { @drop(copy @shown) }
  if last.was_only_heard {
    @show_link(last.load)
    (@is_only_heard, @is_like_another) = (true, last.was_like_another)
  } else {
    is_listed_again = last.left == :by_edit and @kept.has(last.load)
    @show_own(last.load, last.was_like_another or is_listed_again)
  }
}

fn Model.redo(edit self) {
  if @is_arriving { return }
  next = @later.pop() else return
  @notice_other_tabs()
  @remember(next.reached)
  @go(next.load, next.reached)
  if next.reached == :by_link {
    @is_only_heard = @is_only_heard or next.was_only_heard
    @is_like_another = next.was_like_another
  }
}

// The model can't know what New load will draw, so it's told the `latest` tune's camels.
fn Model.follow(edit self, step: Step, latest: [Int; 8]) {
  match step {
    :touch(camel, button) => {
      var camels = @shown.camels
      camels[camel] ^= 1 << button
      @change(Load { ..@shown, camels })
    }
    :choose(scale) => @change(Load { ..@shown, scale: scale.label })
    :choose_key(key) => @change(Load { ..@shown, key: key.label })
    :slide(tempo) => @change(Load { ..@shown, tempo }, is_slide: true)
    :new_load => @begin(Load { ..@shown, camels: latest }, is_random: true)
    :clear => @begin(Load { ..@shown, camels: [0; 8] }, is_random: false)
    :undo => @undo()
    :redo => @redo()
    :remove_first_other => {
      others = @others()
      if others.first() is some(load) { @drop(load) }
    }
    :arrive_or_call_back => @is_arriving = not @is_arriving
    :play_or_pause => {}
    :copy_link => @in_address = @shown
    :open(number) => @open(links[number])
    :reload => {
      address = copy @in_address
      self = Model {
        shown: @kept.first() else opening,
        is_only_heard: @kept.is_empty(),
        kept: @kept,
      }

      if address is some(link) { @open(link) }
    }
    :slide_in_another_tab(tempo) => {
      opened = copy (@kept.first() else opening)
      if tempo == opened.tempo { return }
      @change_in_another_tab(opened, Load { ..opened, tempo })
    }
    :make_in_another_tab(key) => {
      made = Load { ..opening, key: key.label }
      @change_in_another_tab(Load { ..made, tempo: 61 }, made)
    }
  }
}

fn latest_camels(tab: BrowserTab) -> [Int; 8] {
  var camels = [0; 8]
  latest = tab.stored(:local, "tune") else return camels
  parts = latest.split('-').list()
  for camel, number in parts[parts.size - 8..] {
    camels[camel] = number.parse_digits(16) else panic("a camel is kept as a hex number")
  }

  camels
}

pub fn take_step(tab: BrowserTab, step: Step) {
  match step {
    :touch(camel, button) => tab.click(label(camel, button))
    :choose(scale) => tab.type("Scale", scale.label)
    :choose_key(key) => tab.type("Key", key.label)
    :slide(tempo) => tab.type("Tempo", "{tempo}")
    :new_load => if tab.is_enabled("New load") { tab.click("New load") }
    :clear => if tab.is_enabled("Clear") { tab.click("Clear") }
    :undo => tab.press_in(css(".play"), "ctrl+z")
    :redo => tab.press_in(css(".play"), "ctrl+shift+z")
    :remove_first_other => {
      button = css(".others li:first-child button")
      if tab.is_visible(button) { tab.click(button) }
    }
    :arrive_or_call_back => tab.click(css(".arrive"))
    :play_or_pause => tab.click(css(".play"))
    :copy_link => tab.click("Copy link")
    :open(number) => tab.visit("/#{links[number].spelled()}")
    :reload => tab.reload()
    :slide_in_another_tab(tempo) => {
      other = open_tab("/")
      other.type("Tempo", "{tempo}")
      other.close()
    }
    :make_in_another_tab(key) => {
      other = open_tab("/#{Load { ..opening, key: key.label, tempo: 61 }.spelled()}")
      other.type("Tempo", "100")
      other.close()
    }
  }
}

pub fn expect_agreement(steps: [Step]) {
  tab = open_tab("/")
  tab.set_frame_rate(1)
  var model = Model {}
  for step in steps {
    take_step(tab, step)
    model.follow(step, latest_camels(tab))
    expect tab.stored(:local, "tune") == model.kept.first().map(load => load.spelled())
    expect tab.texts(css(".others a")) == model.others().map(load => load.title())
    expect tab.has_text(css(".arrive"), "Call the caravan back") == model.is_arriving
    expect tab.is_disabled("Undo") == (model.is_arriving or model.earlier.is_empty())
    expect tab.is_disabled("Redo") == (model.is_arriving or model.later.is_empty())
    expect tab.value("Scale") == model.shown.scale.lower_ascii()
    expect tab.value("Key") == model.shown.key_word()
    expect tab.value("Tempo") == "{model.shown.tempo}"
    expect slab_count(tab) == model.shown.slab_count()
  }

  tab.click("Copy link")
  expect tab.address() == "/#{model.shown.spelled().size}-{model.shown.spelled()}"
}

test "the page agrees with a plain model of its tune" (steps: [Step; 8]) { expect_agreement(steps) }
