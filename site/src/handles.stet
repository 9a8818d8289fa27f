// The unseen buttons over the picture: one on each peg, and one on each head.
import ./anatomy { pose_of }
import ./camels { neck_angle_of }
import ./caravan { Caravan }
import ./cursor { Cursor, on_head, on_slab }
import ./editing
import ./layout { beat_width, ground_y, hump_x, picture_height, picture_width, rung_height, slab_x }
import ./motion { Motion }
import ./session
import ./tune { Camel, Side, Slab, camel_count, peg_count }

var last_focused = Cursor {}

// The picture is one stop for the Tab key. The first camel stands in for one that has left.
live tab_stop = if session.caravan.is_in_line(@last_focused.camel()) {
  @last_focused.button_number()
} else {
  0
}

fn move_focus(key: KeyEvent) {
  if key.alt or key.ctrl or key.meta { return }
  next = @last_focused.after_key(key.key) else return
  key.prevent_default()
  number = if session.caravan.is_in_line(next.camel()) { next.button_number() } else { @tab_stop }
  Window.focus("handle-{number}")
}

pub view Handles(caravan: Caravan) {
  <div role="group" aria-label="Pegs and heads" on.keydown={move_focus(event)}>
    for camel in 0..camel_count {
      if not caravan.is_in_line(camel) { continue }
      for side in Side.all {
        for peg in 0..peg_count {
          slab = Slab { camel, side, peg }
          <PegHandle slab={slab} y={caravan.slab_y(slab)} is_hung={caravan.tune.slabs.has(slab)}/>
        }
      }
      kneels = caravan.tune.kneeling.has(camel)
      <HeadHandle
        camel={camel}
        motion={caravan.motions[camel]}
        neck_angle={neck_angle_of(caravan, camel)}
        kneels={kneels}
      />
    }
  </div>
}

view PegHandle(slab: Slab, y: Int, is_hung: Bool) {
  number = on_slab(slab).button_number()

  <button
    id="handle-{number}"
    class="plain peg on-{slab.side.name}"
    tabindex={if number == @tab_stop { 0 } else { -1 }}
    aria-label="Camel {slab.camel + 1}, {slab.side.name} slab {slab.peg + 1}"
    aria-pressed={is_hung}
    style.left="{across(F64(slab_x(slab)))}%"
    style.top="{down(F64(y))}%"
    style.width="{across(52.0)}%"
    style.height="{down(F64(rung_height))}%"
    on.focus={@last_focused = on_slab(slab)}
    on.click={editing.toggle_slab(slab)}
  ></button>
}

// This takes in the top of the neck too, and fills the gap between two camels' pegs.
view HeadHandle(camel: Camel, motion: Motion, neck_angle: F64, kneels: Bool) {
  neck = pose_of(motion).neck()
  head_y = F64(ground_y) + neck.y - 70.0
  number = on_head(camel).button_number()

  <button
    id="handle-{number}"
    class="plain head"
    tabindex={if number == @tab_stop { 0 } else { -1 }}
    aria-label="Camel {camel + 1}, kneel"
    aria-pressed={kneels}
    style.left="{across(F64(hump_x(camel) + beat_width / 2))}%"
    style.top="{down(head_y)}%"
    style.width="{across(75.0)}%"
    style.height="{down(72.0)}%"
    on.focus={@last_focused.column = on_head(camel).column}
    on.click={editing.toggle_kneeling(camel)}
  >
    // The head can reach out over empty pegs, so this follows it. It's measured from the neck's
    // root.
    <svg viewBox="{58.5 - neck.x} -106 75 72" aria-hidden="true">
      <rect x="36" y="-95" width="53" height="35" rx="6" transform="rotate({neck_angle})"/>
    </svg>
  </button>
}

// These turn the picture's units into percentages.
fn across(x: F64) -> F64 { 100.0 * x / F64(picture_width) }
fn down(y: F64) -> F64 { 100.0 * y / F64(picture_height) }
