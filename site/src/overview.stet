// A phone shows only part of the photograph at a time, so this strip shows everything that sounds.
import ./caravan { Caravan }
import ./layout { ground_y, picture_height, picture_width, slab_x }
import ./salt { glow }

// No slab is ever above this.
const top = 160

pub view Overview(caravan: Caravan) {
  <div class="overview" aria-hidden="true">
    <svg viewBox="0 {top} {picture_width} {picture_height - top}" preserveAspectRatio="none">
      <rect class="beam" x={caravan.light_x() - 24} width="48" height={picture_height}/>
      <rect class="ground" y={ground_y} width={picture_width} height="6"/>
      for slab in caravan.tune.slabs key slab.number() {
        <rect
          class="mark"
          class.sounding={glow(slab) > 0.3}
          x={slab_x(slab) - 22}
          y={caravan.slab_y(slab) - 12}
          width="44"
          height="24"
        />
      }
    </svg>
    <p style.opacity={1.0 - caravan.share_unloaded()}>
      "Slide the picture to reach all eight camels."
    </p>
  </div>
}
