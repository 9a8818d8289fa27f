// Writes a score as a Standard MIDI File. A tick is one of the caravan's steps, and a quarter note
// is one of its beats.
import ./caravan { Voice }
import ./layout { beat_width }
import ./score { Score }

table Track | voice: Voice | title: Str | beats: Int | velocity: u8 {
  rings     | :ring        | "Rings"    | 1          | 96
  hums      | :hum         | "Hums"     | 4          | 64
}

// Every slab is on a third of a beat, so to keep each note's time, the tempo needn't change
// between.
const third = beat_width / 3

const note_off: u8 = 0x80
const note_on: u8 = 0x90
const meta: u8 = 0xff
const track_name: u8 = 0x03
const end_of_track: u8 = 0x2f
const set_tempo: u8 = 0x51

data Event { tick: Int, bytes: List<u8> }

pub fn write(score: Score) -> List<u8> {
  var header = List<u8>()

  // In format 1 the tracks play together, and the first has the tempo.
  for field in [1, 1 + Track.all.size, beat_width] { header.put_be16(u16(field)) }
  var file = chunk("MThd", header)
  file += track_chunk(tempo_events(score), score.steps())
  for track in Track.all {
    file += track_chunk(note_events(score, track), score.steps())
  }

  file
}

fn tempo_events(score: Score) -> List<Event> {
  var events = List<Event>()
  for tick in 0..score.steps() by third {
    end = min(tick + third, score.steps())
    beat_seconds = (score.times[end] - score.times[tick]) * F64(beat_width) / F64(end - tick)
    var microseconds = List<u8>()
    microseconds.put_be32(u32((beat_seconds * 1e6).round().to_int_clamped()))
    event = meta_event(tick, set_tempo, microseconds[1..])
    if events.last()?.bytes != event.bytes { events.push(event) }
  }

  events
}

fn note_events(score: Score, track: Track) -> List<Event> {
  strikes = score.strikes.filter(it => it.note.voice == track.voice)
  channel = u8(Int(track))
  var events: List<Event> = [meta_event(0, track_name, track.title)]
  for i, strike in strikes {
    again = strikes[i + 1..].first_where(it => it.note.rung == strike.note.rung)
    end = min(strike.step + track.beats * beat_width, again?.step else score.steps())
    pitch = u8(strike.note.pitch())
    events.push(Event { tick: strike.step, bytes: [note_on | channel, pitch, track.velocity] })
    events.push(Event { tick: end, bytes: [note_off | channel, pitch, 0] })
  }

  // The sort is stable, so a note ends before the next of its pitch begins.
  events.sort_by(event => event.tick)
  events
}

fn meta_event(tick: Int, kind: u8, content: [u8]) -> Event {
  Event { tick, bytes: concat([[meta, kind], variable_length(content.size), content]) }
}

fn track_chunk(events: List<Event>, end: Int) -> List<u8> {
  var body = List<u8>(), tick = 0
  for event in events + [meta_event(end, end_of_track, "")] {
    body += variable_length(event.tick - tick) + event.bytes
    tick = event.tick
  }

  chunk("MTrk", body)
}

fn chunk(kind: Str, body: [u8]) -> List<u8> {
  var bytes = concat([kind])
  bytes.put_be32(u32(body.size))
  bytes.extend(body)
  bytes
}

// There are seven bits to a byte, the highest first. Each byte but the last has its top bit set.
fn variable_length(number: Size) -> List<u8> {
  var bytes: List<u8> = [u8(number % 128)], rest = number / 128
  while rest > 0 {
    bytes.insert(0, u8(128 + rest % 128))
    rest /= 128
  }

  bytes
}
