// Save music, the choices that it opens, and the line that says which is being made.
import widgets/floating
import widgets/menus
import ./caption { length_in_words }
import ./saving { Format }
import ./score { Part }
import ./tune { Tune }

table summary(part: Part) -> Str {
  :piece => "Twice through, and then the whole arrival."
  :tune  => "One pass as loaded, as a loop."
  :ghost => "One slow pass of hums, as a loop."
}

pub view SaveMusic(tune: Tune) {
  <menus.Popover
    class="save"
    popup_label="Music to save"
    popup_class="choices"
    placement={floating.Placement { align: :end }}
    disabled={tune.slabs.is_empty()}
  >
    view label() { "Save music" }
    <Choices tune={tune}/>
  </menus.Popover>
}

view Choices(tune: Tune) {
  var lengths: List<F64>? = none

  task measure {
    restart on tune

    @lengths = none
    @lengths = await saving.measure(tune)
  }

  fn choose(part: Part, format: Format) {
    menus.close_popover()
    saving.save(part, format, tune)
  }

  <ul>
    for i, part in Part.all key i {
      <li>
        <p>
          <strong>"The {part.name}"</strong>
          if @lengths is some(lengths) { <span class="length">{length_in_words(lengths[i])}</span> }
        </p>
        <p class="summary">{summary(part)}</p>
        <div class="formats">
          for format in Format.all {
            <button
              aria-label="Save {saving.describe(part, format)}"
              disabled={saving.making is not none or tune.slabs.is_empty()}
              on.click={choose(part, format)}
            >
              {format.label}
            </button>
          }
        </div>
      </li>
    }
  </ul>
  if saving.making is some(what) { <p class="busy">"One at a time: {what} is being made."</p> }
}

// This doesn't fade, and stays even if Save music is disabled meanwhile.
pub view Progress() {
  <div id="progress" class="progress" tabindex="-1">
    <p aria-live="polite">
      if saving.making is some(what) { "Making {what}…" }
    </p>
    if saving.making is not none {
      <button on.mount={Window.scroll_into_view("progress")} on.click={saving.cancel()}>
        "Cancel"
      </button>
    }
  </div>
}
