import ./tune { Side }

fn small_tune() -> Tune {
  slabs = [
    Slab { camel: 0, side: :rear, peg: 0 },
    Slab { camel: 2, side: :front, peg: 4 },
    Slab { camel: 7, side: :rear, peg: 1 },
  ]
  var tune = Tune { slabs: Set.of(slabs) }
  tune.toggle_kneeling(7)
  tune
}

// Describes each note of one pass, with the step on which it sounds.
fn play_pass(edit caravan: Caravan) -> List<Text> {
  var heard = List<Text>()
  for step in 1..=pass_width {
    for note in caravan.advance() { heard.push("{step}: {note.voice.name} {note.rung}") }
  }

  heard
}

test "each pass plays the slabs from left to right" {
  var caravan = Caravan(small_tune())
  for _ in 0..2 {
    expect play_pass(edit caravan) == ["40: ring 15", "488: ring 19", "1384: ring 12"]
  }
}

test "one more camel is unloaded on each pass, wherever the light was" (start: Light) {
  var caravan = Caravan { ..Caravan(small_tune()), light: start }
  for pass in 1..=8 {
    caravan.arrive()
    _ = play_pass(edit caravan)
    for camel in 0..8 {
      expect (caravan.motions[camel] is :walking(_, _)) == (camel >= 8 - pass)
    }
  }
}

test "the ghost keeps every beat, two octaves down and at half the tempo" {
  var caravan = Caravan(small_tune())
  caravan.arrive()
  for _ in 0..11 { _ = play_pass(edit caravan) }
  expect caravan.has_arrived()
  expect play_pass(edit caravan) == ["40: hum 5", "488: hum 9", "1384: hum 2"]
  expect caravan.beats_a_minute() == 50.0
}

test "holding the light holds the arrival, but a camel in the line still kneels" {
  var caravan = Caravan(Tune {})
  caravan.arrive()
  caravan.toggle_kneeling(0)
  for _ in 0..pass_width { caravan.idle() }
  expect caravan.motions[0] == at_home(true) and caravan.motions[7] == at_home(false)
}

type Wait = Int where 0 <= it <= 5000

test "however often it's sent and called back, it comes home as loaded" (
  tune: Tune,
  waits: [Wait; 5],
) {
  var caravan = Caravan(tune)
  for i, steps in waits {
    if i % 2 == 0 { caravan.arrive() } else { caravan.call_back() }
    for _ in 0..steps { _ = caravan.advance() }
  }

  caravan.call_back()
  expect play_pass(edit caravan).size == tune.slabs.size
  expect caravan == Caravan { ..Caravan(tune), light: caravan.light }
}
