// Reads a MIDI file as a music program would. It shares no code with midi.stet.

pub data MidiNote { track: Text, channel: Int, pitch: Int, start: Int, end: Int }

// Each tempo is a tick, and the microseconds in a quarter note from then on.
pub data Song {
  ticks_a_beat: Int,
  tempos: List<(Int, Int)> = [],
  notes: List<MidiNote> = [],
  track_ends: List<Int> = [],
}

pub fn Song.seconds_at(self, tick: Int) -> F64 {
  var sum = 0
  for i, (from, microseconds) in @tempos {
    until = min(@tempos.get(i + 1)?.0 else tick, tick)
    sum += max(until - from, 0) * microseconds
  }

  F64(sum) / F64(@ticks_a_beat) / 1e6
}

// Describes each note, with its start and end in thirds of a beat.
pub fn Song.in_thirds(self) -> List<Text> {
  @notes.map(note => {
    expect 3 * note.start % @ticks_a_beat == 0 and 3 * note.end % @ticks_a_beat == 0
    "{note.track} {note.pitch}: {3 * note.start / @ticks_a_beat} to {3 * note.end / @ticks_a_beat}"
  })
}

pub fn read_song(file: [u8]) -> Song {
  expect file.starts_with("MThd") and file.be32(4) == 6 and file.be16(8) == 1
  var song = Song { ticks_a_beat: file.be16(12) else 0 }, at = 14
  for _ in 0..Int(file.be16(10) else 0) {
    expect file[at..].starts_with("MTrk")
    end = at + 8 + Int(file.be32(at + 4) else 0)
    song.read_track(file[at + 8..end])
    at = end
  }

  expect at == file.size
  song.notes.sort_by(note => (note.start, note.pitch, note.channel))
  song
}

fn Song.read_track(edit self, bytes: [u8]) {
  var at = 0, tick = 0, track = "", held = Map<(Int, Int), Int>()
  loop {
    var delay = 0
    loop {
      delay = delay * 128 + Int(bytes[at] & 0x7f)
      at += 1
      if bytes[at - 1] < 0x80 { break }
    }

    tick += delay
    (status, first, second) = (Int(bytes[at]), Int(bytes[at + 1]), Int(bytes[at + 2]))
    at += 3
    expect first < 128 and second < 128
    (channel, pitch) = (status % 16, first)
    if status / 16 == 9 {
      expect second > 0 and not held.has((channel, pitch))
      held[(channel, pitch)] = tick
    } else if status / 16 == 8 {
      start = held.swap_remove((channel, pitch)) else panic("a note ended that hadn't begun")
      @notes.push(MidiNote { track, channel, pitch, start, end: tick })
    } else {
      expect status == 0xff
      content = bytes[at..at + second]
      at += second
      match first {
        0x03 => track = content.utf8_lossy()
        0x51 => @tempos.push((tick, Int(content[0]) * 65536 + Int(content[1]) * 256 + content[2]))
        0x2f => break
        else => panic("an event of an unknown kind")
      }
    }
  }

  expect at == bytes.size and held.is_empty()
  @track_ends.push(tick)
}
