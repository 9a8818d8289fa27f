// The kept tunes, apart from the one on show.
import ./caption { title_of }
import ./caravan { Caravan }
import ./keeping
import ./layout { picture_width, rung_y, slab_x }
import ./loads
import ./session
import ./tune { Tune }
import ./waybill

// Opening one would end the arrival, so these are hidden until the call back.
pub view OtherTunes() {
  live loaded = session.caravan.tune
  live kept = keeping.shelved.filter_map(text => waybill.parse(text))
  live others = @kept.filter(other => other != @loaded and other != loads.emptied(other))

  <div class="others" class.waiting={session.caravan.is_arriving()} tabindex="-1">
    if not @others.is_empty() {
      <p>"Your other tunes:"</p>
      <ul>
        for other in @others key waybill.write(other) {
          <li>
            <a href="#{waybill.write_link(other)}"><Thumbnail tune={other}/>{title_of(other)}</a>
            <button
              class="plain"
              aria-label="Remove {title_of(other)}"
              on.click={keeping.remove(other)}
            >
              "Remove"
            </button>
          </li>
        }
      </ul>
    }
  </div>
}

// Every slab of a camel in the line is between these.
const top = rung_y(19) - 32
const bottom = rung_y(11) + 32

// This is stretched upward, so that a difference of one peg can be seen.
view Thumbnail(tune: Tune) {
  caravan = Caravan(tune)

  <svg
    viewBox="0 {top} {picture_width} {bottom - top}"
    preserveAspectRatio="none"
    aria-hidden="true"
  >
    for slab in tune.slabs key slab.number() {
      <rect x={slab_x(slab) - 32} y={caravan.slab_y(slab) - 11} width="64" height="22"/>
    }
  </svg>
}
