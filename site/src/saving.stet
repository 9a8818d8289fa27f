// Makes a file of a tune's music, and hands it to the browser to download. The slow work is done in
// workers, so that the page keeps its beat.
import worker
import widgets/toasts
import ./midi
import ./score { Part, score_of }
import ./tune { Tune }
import ./waybill

pub table Format | label: Str | extension: Str | content_type: Str {
  midi           | "MIDI"     | "mid"          | "audio/midi"
}

pub fn describe(part: Part, format: Format) -> Text { "the {part.name} as {format.label}" }

var latest = ""
pub live making: Text? = if save.running { @latest } else { none }

pub action save(part: Part, format: Format, tune: Tune) {
  skip if running

  @latest = describe(part, format)
  file = await make(part, format, tune) else return toasts.show(
    "This browser couldn’t make {@latest}, so nothing was saved.",
    kind: :error,
    duration: 10s,
  )

  Files.download(file)
}

pub fn cancel() { save.stop() }

fn make(part: Part, format: Format, tune: Tune) -> File? {
  name = "salt-{part.name}-{waybill.write_link(tune)}.{format.extension}"
  bytes = try await worker.run(() => midi.write(score_of(part, tune)))
  Files.from_bytes(name, format.content_type, bytes)
}

// How long each part lasts, in seconds.
pub fn measure(tune: Tune) -> List<F64>? {
  await worker.run(() => Part.all.map(part => score_of(part, tune).seconds()))
}
