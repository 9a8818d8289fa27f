import codec
import ./helpers { tune_of }
import ./score { Part, score_of }
import ./timbre

fn take_for(part: Part, waybill: Str) -> Take { take_of(score_of(part, tune_of(waybill))) }

// When each sound starts, in samples from the start of the file.
fn starts(plan: Take) -> List<Int> { plan.sounds.map(it => frames_in(it.due) - plan.start) }

test "a loop is eight beats long, to the nearest sample" {
  (tempo, tune, ghost) = each((120, 176_400, 352_800), (97, 218_227, 436_454))
  expect take_for(:tune, "dusk-{tempo}-1-0-0-0-0-0-0-0").frames == tune
  expect take_for(:ghost, "dusk-{tempo}-1-0-0-0-0-0-0-0").frames == ghost
}

test "a loop follows as many passes as could still be heard, each exactly its length apart" {
  expect starts(take_for(:tune, "dusk-160-1-0-0-0-0-0-0-0"))
    == [-396_900, -264_600, -132_300, 0, 132_300]
  expect starts(take_for(:ghost, "dusk-97-1-0-0-0-0-0-0-0")) == [-436_454, 0, 436_454]
}

test "the piece is played once, and ends eight seconds after its last note begins" {
  plan = take_for(:piece, "noon-120-0-0-0-0-0-0-0-600")
  expect plan.sounds.size == 13 and starts(plan)[0] == 161_700
  expect plan.frames - starts(plan)[12] == 352_800
}

test "any note and its echo have died by then" {
  samples =
    timbre.render(each(:ring, :hum), 440.0, 8000.0).size + timbre.echo_at(8000.0).ears[0].size
  expect F64(samples) / 8000.0 < dying_seconds
}

// Python's wave module wrote this, for the same two frames.
test "a file is 16-bit stereo at 44,100 Hz, with the left ear first" {
  expect codec.hex(header(2) + encode([0.5, 0.0], [-0.25, 0.001]))
    == "524946462c00000057415645666d7420100000000100020044ac000010b10200040010006461746108000000004000e000002100"
}

test "no sample reaches full scale, and a louder one is never written softer" (
  one: F32,
  other: F32,
) {
  expect level_of(one).abs() < 32767
  if one <= other { expect level_of(one) <= level_of(other) }
}

expect level_of(0.9) == 29491 and level_of(1.0) < level_of(1.1) and level_of(-50.0) == -32440
expect level_of(F32(0.0) / F32(0.0)) == 0
