// What's sounding now. Notes outlast the step that struck them, so this is where they meet.
import ./caravan { Note, Voice }
import ./layout { picture_width, slab_x }
import ./scale { Key, Scale, frequency_of }
import ./timbre
import ./tune { Slab }

// `age` goes from 0, when a slab is struck, to 1 when its sound has ended.
pub data Sounding { voice: Voice, age: F64 }

pub data Sound {
  voice: Voice,
  frequency: F64,
  // This goes from -1 on the left to 1 on the right.
  pan: F64,
  // This is in seconds on the page's clock.
  due: F64,
  // Whether every earlier sound, and its echo, has to stop as this one starts.
  damps_others: Bool,
}

pub fn sound_of(note: Note, due: F64) -> Sound {
  Sound {
    voice: note.voice,
    frequency: frequency_of(note.pitch()),
    pan: F64(slab_x(note.slab)) / F64(picture_width) - 0.5,
    due,
    damps_others: false,
  }
}

pub type Air {
  pub readonly sounding: Map<Slab, Sounding> = Map(),
  tuning: (Scale, Key)? = none,
  // This has every note since the last damping, however old, so it covers their echoes too.
  undamped: ProofOnly<List<Note>>,
}
  claim every note in @undamped { @tuning == (note.scale, note.key) }
  // No two notes that could be heard together are a semitone or a tritone apart, in any octave.
  claim every one in @undamped {
    every other in @undamped {
      (one.pitch() - other.pitch()).floor_mod(12) is not (1 | 6 | 11)
    }
  }
  claim every method except [strike] { @undamped == old @undamped and @tuning == old @tuning }

pub fn Air.new() -> Air { Air { undamped: proof_only([]) } }

// Makes the note's slab glow, and returns its sound. Notes of two scales or two keys may clash, so
// the first note of a new one damps those of the old.
pub fn Air.strike(edit self, note: Note, due: F64) -> Sound {
  claim identical(result.frequency, frequency_of(note.pitch()))
  claim result.voice == note.voice and identical(result.due, due)
  claim result.damps_others == (old @tuning is some(before) and before != (note.scale, note.key))
  claim @undamped == if result.damps_others { [note] } else { old @undamped + [note] }

  // Another slab stops glowing if it's damped, and only then.
  claim @sounding.get(note.slab) == Sounding { voice: note.voice, age: 0.0 }
  claim every slab: Slab {
    slab == note.slab
      or @sounding.has(slab) == ((old @sounding).has(slab) and not result.damps_others)
  }

  tuning = (note.scale, note.key)
  damps_others = (@tuning else tuning) != tuning
  if damps_others { self = Air() }
  @tuning = tuning
  @undamped = proof_only(@undamped + [note])
  @sounding[note.slab] = Sounding { voice: note.voice, age: 0.0 }
  Sound { ..sound_of(note, due), damps_others }
}

pub fn Air.pass_time(edit self, seconds: F64) {
  for _, edit sound in @sounding { sound.age += seconds / timbre.duration(sound.voice) }
  @sounding.retain((_, sound) => sound.age < 1.0)
}
