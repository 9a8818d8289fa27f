// Draws the slabs and the ropes. They're in clean line over the dots, like a retoucher's white
// paint.
import ./audio
import ./caravan { Caravan }
import ./layout { slab_x }
import ./motion { unloading_time }
import ./session
import ./tune { Side, Slab, camel_count, peg_count }

// No two neighbors are hewn alike.
const shapes = [
  "M-22 -9L3 -10.5L21 -9.5L22.5 6L19 10L-21 9.5Z",
  "M-19 -10L22 -9L21 9.5L-4 10.5L-22 9L-22.5 -6Z",
  "M-21 -10L17 -10L22 -6L21.5 10L-18 9.5L-22 5Z",
]

pub view Salt(caravan: Caravan) {
  for camel in 0..camel_count {
    opacity = 1.0 - 4.0 * F64(caravan.motions[camel].time_unloading()) / F64(unloading_time)
    for side in Side.all {
      top = Slab { camel, side, peg: peg_count - 1 }
      if opacity > 0.0 {
        <Rope x={slab_x(top)} y={caravan.slab_y(top)} opacity={opacity}/>
      }
    }
  }
  for slab in caravan.tune.slabs key slab.number() {
    <SaltSlab slab={slab} y={caravan.slab_y(slab)} glow={glow(slab)}/>
  }
}

view Rope(x: Int, y: Int, opacity: F64) {
  <g class="rope" transform="translate({x} {y})" opacity={opacity}>
    <rect x="-1.6" y="-12" width="3.2" height={peg_count * layout.rung_height} rx="1.6"/>
    for peg in 0..peg_count { <circle cy={peg * layout.rung_height} r="3.8"/> }
  </g>
}

view SaltSlab(slab: Slab, y: Int, glow: F64) {
  shape = shapes[slab.number() % shapes.size]

  <g class="slab" transform="translate({slab_x(slab)} {y})">
    <path class="edge" d={shape} transform="translate(2.5 2.5)"/>
    <path class="face" d={shape}/>
    if glow > 0.0 { <path class="glow" d={shape} opacity={glow}/> }
    <path
      class="veins"
      d="M-16 -3Q0 -6 16 -3M-16 4Q0 2 16 5"
      stroke-dashoffset={slab.number() * 7}
    />
  </g>
}

// A slab glows for as long as it sounds.
pub fn glow(slab: Slab) -> F64 { (1.0 - (audio.air.sounding.get(slab)?.age else 1.0)).powi(2) }

// These are drawn in gray under the halftone screen, so a note spreads as a wave of swelling dots.
pub view Ripples() {
  <radialGradient id="wave">
    <stop offset="0.35" stop-opacity="0.15"/>
    <stop offset="0.75" stop-opacity="0.44"/>
    <stop offset="1" stop-opacity="0"/>
  </radialGradient>
  for slab, sound in audio.air.sounding key slab.number() {
    radius = 26.0 + 100.0 * sound.age.sqrt()
    <ellipse
      cx={slab_x(slab)}
      cy={session.caravan.slab_y(slab)}
      rx={radius}
      ry={if sound.voice == :hum { 0.42 * radius } else { radius }}
      fill="url(#wave)"
      opacity={(1.0 - sound.age).powi(if sound.voice == :hum { 1 } else { 4 })}
    />
  }
}
