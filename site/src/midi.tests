import ./helpers { tune_of }
import ./midi_reader { Song, read_song }
import ./score { Part, score_of }
import ./tune { Tune }

fn song_of(part: Part, waybill: Str) -> Song { read_song(write(score_of(part, tune_of(waybill)))) }

// These are from the MIDI standard.
expect variable_length(0x7f) == [0x7f] and variable_length(0x80) == [0x81, 0]
expect variable_length(0x3fff) == [0xff, 0x7f] and variable_length(0x4000) == [0x81, 0x80, 0]

test "a ring lasts a beat, unless its pitch is struck again" {
  song = song_of(:tune, "dusk-120-21-0-0-0-0-0-0-0")
  expect song.in_thirds() == ["Rings 74: 0 to 1", "Rings 74: 1 to 4"]
  expect song.tempos == [(0, 500_000)]
}

test "a hum lasts four beats, unless its loop ends" {
  song = song_of(:ghost, "noon-120-2-0-0-0-0-0-0-600")
  expect song.in_thirds() == ["Hums 52: 0 to 12", "Hums 50: 22 to 24"]
  expect song.tempos == [(0, 1_000_000)]
}

test "the lowest note there is rings 59 and hums 35, and the highest 90 and 66" {
  (waybill, ring, hum) =
    each(("noon-a-120-0-0-0-0-0-0-0-401", 59, 35), ("dusk-ab-120-10-0-0-0-0-0-0-0", 90, 66))
  expect song_of(:tune, waybill).notes.map(it => (it.track, it.pitch)) == [("Rings", ring)]
  expect song_of(:ghost, waybill).notes.map(it => (it.track, it.pitch)) == [("Hums", hum)]
}

test "the fullest piece has 1,040 notes in the lowest key and the highest" {
  expect song_of(:piece, "haze-{each("a", "ab")}-160{"-3ff".repeat(8)}").notes.size == 1040
}

test "a file in another key is the one in D, with every note moved by as much" (
  tune: Tune,
  part: Part,
) {
  set_time_limit(120s)
  var moved = read_song(write(score_of(part, Tune { ..tune, key: :d })))
  for edit note in moved.notes { note.pitch += tune.key.shift }
  expect read_song(write(score_of(part, tune))) == moved
}

test "a file has its score's notes on their beats, in time, and as long as they should be" (
  tune: Tune,
  part: Part,
) {
  set_time_limit(120s)
  expect_to_read_back(part, tune)
}

test "the fullest tune's file has its score's notes, at either end of the tempo" {
  expect_to_read_back(
    each(Part.piece, Part.tune, Part.ghost),
    tune_of("haze-{each(60, 160)}{each("-3ff", "-7ff").repeat(8)}"),
  )
}

fn expect_to_read_back(part: Part, tune: Tune) {
  score = score_of(part, tune)
  song = read_song(write(score))
  expect song.ticks_a_beat == 192
  struck = score.strikes.map(it => (it.step, Int(it.note.pitch()), Int(it.note.voice)))
  expect song.notes.map(it => (it.start, it.pitch, it.channel)) == struck.sorted()

  for note in song.notes {
    expect note.track == ["Rings", "Hums"][note.channel]
    expect song.seconds_at(note.start).is_near(score.times[note.start], 0.001)
    var end = note.start + 192 * [1, 4][note.channel]
    if part.is_loop { end = min(end, 8 * 192) }
    for other in song.notes {
      is_again = other.channel == note.channel and other.pitch == note.pitch
      if is_again and other.start > note.start { end = min(end, other.start) }
    }

    expect note.end == end
  }

  for end in song.track_ends {
    expect song.seconds_at(end).is_near(score.seconds(), 0.001)
    if part.is_loop { expect end == 8 * 192 }
  }
}
