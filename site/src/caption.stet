// The picture's caption, which follows what's happening in it, and a kept tune's title.
import ./caravan { Caravan }
import ./tune { Tune, camel_count }

pub data Caption { lead: Text, rest: Text }

const number_words = ["No", "One", "Two", "Three", "Four", "Five", "Six", "Seven"]

pub fn caption_of(caravan: Caravan) -> Caption {
  slabs = caravan.tune.slabs.size.with_noun("slab", "slabs")
  if caravan.has_arrived() {
    left = if caravan.tune.slabs.is_empty() { "nothing" } else { "{slabs} humming" }
    return Caption {
      lead: "Set down.",
      rest: "The camels have gone in, and left {left} on the sand.",
    }
  }

  if caravan.is_arriving() {
    return Caption { lead: "Arriving.", rest: still_waiting(caravan) }
  }

  if not caravan.motions.all(motion => motion is :loaded(_)) {
    return Caption { lead: "Called back.", rest: "The caravan is returning as you loaded it." }
  }

  lead = if caravan.tune.slabs.is_empty() { "No salt yet." } else { "Loaded with {slabs}." }
  Caption {
    lead,
    rest: "Click a camel’s side to hang a slab, higher for a higher note. Touch its head and it kneels.",
  }
}

fn still_waiting(caravan: Caravan) -> Text {
  match camel_count - caravan.sent_count() {
    0 => "The last of the caravan takes its leave."
    1 => "One camel waits its turn."
    count => "{number_words[count]} camels wait their turn."
  }
}

pub fn title_of(tune: Tune) -> Text {
  key = if tune.key == :d { "" } else { "{tune.key.label} " }
  "{tune.slabs.size.with_noun("slab", "slabs")} in {key}{tune.scale.label} at {tune.tempo}"
}

// A loop is only seconds long, so its tenths matter.
pub fn length_in_words(seconds: F64) -> Text {
  whole = seconds.round().to_int_clamped()
  if whole < 60 { "{seconds.round_to(1)} s" } else { "{whole / 60} min {whole % 60} s" }
}
