import ./caravan { Voice }
import ./helpers { tune_of }
import ./loads

fn expect_strike(score: Score, index: Int, voice: Voice, pitch: Int, seconds: F64) {
  Strike { step, note } = score.strikes[index]
  expect note.voice == voice and note.pitch() == pitch
  expect score.times[step].is_near(seconds, 0.001)
}

test "the piece of one slab is ten rings, ever slower, and then three hums" {
  score = score_of(:piece, tune_of("dusk-120-1-0-0-0-0-0-0-0"))
  expect score.strikes.size == 13
  for i, seconds in [0.0, 4.0, 8.0, 12.309, 17.119, 22.428, 28.238, 34.547, 41.356, 48.666] {
    expect_strike(score, i, :ring, 74, seconds)
  }

  for i, seconds in [56.475, 64.475, 72.475] { expect_strike(score, 10 + i, :hum, 50, seconds) }
  expect score.seconds().is_near(80.475, 0.001)
}

test "a slab that's struck as its camel kneels is saved at the pitch that it has then" {
  score = score_of(:piece, tune_of("dusk-120-21-0-0-0-0-0-0-0"))
  expect score.strikes.map(it => it.step) == List.filled_by(26, i => i / 2 * 1536 + i % 2 * 64)
  expect_strike(score, 19, :ring, 69, 48.978)
  for strike in score.strikes[20..] { expect strike.note.voice == :hum and strike.note.rung == 5 }
}

test "each part begins on camel 1's beat, even if that camel is empty" {
  (part, voice, pitch, seconds) = each(
    (Part.piece, Voice.ring, 74, 3.667),
    (Part.tune, Voice.ring, 74, 3.667),
    (Part.ghost, Voice.hum, 50, 7.333),
  )
  expect_strike(score_of(part, tune_of("noon-120-0-0-0-0-0-0-0-600")), 0, voice, pitch, seconds)
}

test "the opening tune's piece has 85 rings and 97 hums" {
  score = score_of(:piece, loads.opening_tune())
  expect score.strikes.size == 182 and score.strikes.count(it => it.note.voice == :ring) == 85
  expect_strike(
    score,
    score.strikes.find_where(it => it.note.voice == :hum) else 0,
    :hum,
    55,
    14.096,
  )
  last_ring = score.strikes.last_where(it => it.note.voice == :ring)?.step else 0
  expect score.times[last_ring].is_near(58.549, 0.001)
  expect_strike(score, 181, :hum, 53, 95.92)
}

test "the fullest, slowest piece has 1,040 notes" {
  score = score_of(:piece, tune_of("haze-60{"-3ff".repeat(8)}"))
  expect score.strikes.size == 1040
  expect score.times[score.strikes[1039].step].is_near(159.617, 0.001)
}

test "the loops are the piece's first and last passes, and are eight beats long" (tune: Tune) {
  set_time_limit(120s)
  (piece, size) = (score_of(:piece, tune), tune.slabs.size)
  for (part, pass, slowness) in [(Part.tune, 0, 1.0), (Part.ghost, 12, 2.0)] {
    score = score_of(part, tune)
    moved = score.strikes.map(it => Strike { ..it, step: it.step + pass * 1536 })
    expect moved == piece.strikes[pass * size..(pass + 1) * size]
    expect score.steps() == 1536
    expect score.seconds().is_near(slowness * 480.0 / F64(tune.tempo), 1e-9)
  }

  if piece.strikes.last() is some(last) {
    expect (piece.seconds() - piece.times[last.step]).is_near(8.0, 0.006)
  }
}
