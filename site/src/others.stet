// The kept tunes, apart from the one on show.
import ./caption { title_of }
import ./keeping
import ./loads
import ./session
import ./waybill

// Opening one would end the arrival, so these are hidden until the call back.
pub view OtherTunes() {
  live loaded = session.caravan.tune
  live kept = keeping.shelved.filter_map(text => waybill.parse(text))
  live others = @kept.filter(other => other != @loaded and other != loads.emptied(other))

  <div class="others" class.waiting={session.caravan.is_arriving()} tabindex="-1">
    if not @others.is_empty() {
      <p>"Your other tunes:"</p>
      <ul>
        for other in @others key waybill.write(other) {
          <li>
            <a href="#{waybill.write_link(other)}">{title_of(other)}</a>
            <button
              class="plain"
              aria-label="Remove {title_of(other)}"
              on.click={keeping.remove(other)}
            >
              "Remove"
            </button>
          </li>
        }
      </ul>
    }
  </div>
}
