// Makes a file of a tune's music, and hands it to the browser to download. The slow work is done in
// workers, so that the page keeps its beat.
import browser
import worker
import widgets/toasts
import ./air { Sound }
import ./midi
import ./mixer { Mixer }
import ./score { Part, score_of }
import ./speaker { Speaker, Tape }
import ./tune { Tune }
import ./wav
import ./waybill

pub table Format | label: Str | extension: Str | content_type: Str {
  wav            | "WAV"      | "wav"          | "audio/wav"
  midi           | "MIDI"     | "mid"          | "audio/midi"
}

pub fn describe(part: Part, format: Format) -> Text { "the {part.name} as {format.label}" }

var latest = ""
pub live making: Text? = if save.running { @latest } else { none }

pub action save(part: Part, format: Format, tune: Tune) {
  skip if running

  // Saving can't make or stop a sound, keep or lose a tune, or change the address.
  claim never uses Speaker
  claim never uses Storage
  claim never uses Nav

  @latest = describe(part, format)
  file = await make(part, format, tune) else return toasts.show(
    "This browser couldn’t make {@latest}, so nothing was saved.",
    kind: :error,
    duration: 10s,
  )

  Files.download(file)
}

pub fn cancel() { save.stop() }

fn make(part: Part, format: Format, tune: Tune) -> File? {
  name = "salt-{part.name}-{waybill.write_link(tune)}.{format.extension}"
  content = try match format {
    :wav => await make_wav(part, tune)
    :midi => blob_of(try await worker.run(() => midi.write(score_of(part, tune))))
  }

  File([content], name, type: format.content_type)
}

// Samples come and go a second at a time, since copying them all at once would hold up the page.
fn make_wav(part: Part, tune: Tune) -> Blob? {
  plan = try await worker.run(() => wav.take_of(score_of(part, tune)))
  end = plan.start + plan.frames
  mixed = try await record(plan.sounds, end + speaker.limiter_delay)
  tape = try await mixed.limited()
  var pieces: List<Blob> = [blob_of(wav.header(plan.frames))]
  for from in plan.start..end by wav.rate {
    samples = tape.read(from, min(from + wav.rate, end))
    pieces.push(blob_of(try await worker.run(() => wav.encode(samples.left, samples.right))))
  }

  Blob(pieces)
}

fn record(sounds: List<Sound>, frames: Int) -> Tape? {
  tape = try Tape.blank(frames)
  var mixer = try await worker.keep(() => Mixer(sounds))
  for from in 0..frames by wav.rate {
    tape.write(from, await mixer.run((edit it) => it.mix(from, min(from + wav.rate, frames))))
  }

  tape
}

fn blob_of(bytes: [u8]) -> Blob { Blob([Uint8Array(bytes)]) }

// How long each part lasts, in seconds.
pub fn measure(tune: Tune) -> List<F64>? {
  await worker.run(() => Part.all.map(part => score_of(part, tune).seconds()))
}
