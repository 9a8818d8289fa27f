// The unseen buttons over the picture: one on each peg, and one on each head.
import ./anatomy { pose_of }
import ./layout { ground_y, hump_x, picture_height, picture_width, rung_height, slab_x }
import ./motion { Motion }
import ./session
import ./tune { Camel, Side, Slab, camel_count, peg_count }

pub view Handles() {
  for camel in 0..camel_count {
    if not session.caravan.is_in_line(camel) { continue }
    for side in Side.all {
      for peg in 0..peg_count {
        slab = Slab { camel, side, peg }
        <PegHandle
          slab={slab}
          y={session.caravan.slab_y(slab)}
          is_hung={session.caravan.tune.slabs.has(slab)}
        />
      }
    }
    <HeadHandle
      camel={camel}
      motion={session.caravan.motions[camel]}
      kneels={session.caravan.tune.kneeling.has(camel)}
    />
  }
}

view PegHandle(slab: Slab, y: Int, is_hung: Bool) {
  <button
    class="plain peg"
    aria-label="Camel {slab.camel + 1}, {slab.side.name} slab {slab.peg + 1}"
    aria-pressed={is_hung}
    style.left="{across(F64(slab_x(slab)))}%"
    style.top="{down(F64(y))}%"
    style.width="{across(52.0)}%"
    style.height="{down(F64(rung_height))}%"
    on.click={session.toggle_slab(slab)}
  ></button>
}

// This takes in the top of the neck too, and fills the gap between two camels' pegs.
view HeadHandle(camel: Camel, motion: Motion, kneels: Bool) {
  head = pose_of(motion).head()

  <button
    class="plain head"
    aria-label="Camel {camel + 1}, kneel"
    aria-pressed={kneels}
    style.left="{across(F64(hump_x(camel)) + head.x - 8.0)}%"
    style.top="{down(F64(ground_y) + head.y + 6.0)}%"
    style.width="{across(72.0)}%"
    style.height="{down(72.0)}%"
    on.click={session.toggle_kneeling(camel)}
  ></button>
}

// These turn the picture's units into percentages.
fn across(x: F64) -> F64 { 100.0 * x / F64(picture_width) }
fn down(y: F64) -> F64 { 100.0 * y / F64(picture_height) }
