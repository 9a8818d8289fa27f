// The sky, the town and the sand. They're kept pale behind the camels, so that the salt stands out.
import random
import ./layout { picture_height, picture_width }

const horizon_y = 150

data House { x: Int, width: Int, height: Int, lightness: Int }

const houses = build_town()

// The houses are lower toward the edge of the town, on the left.
fn build_town() -> List<House> {
  var rng = random.new(11), town = List<House>(), x = 640
  while x < picture_width {
    width = 30 + rng.below(44)
    height = 10 + min((x - 640) / 16, 20) + rng.below(20)
    town.push(House { x, width, height, lightness: 38 + rng.below(22) })
    x += width - 6 + rng.below(12)
  }

  town
}

pub view Landscape() {
  <Sky/>
  <Sand/>
  <g transform="translate(0 {horizon_y + 4})">
    <Minaret x={1196} size={1.0}/>
    <Minaret x={880} size={0.66}/>
    <Minaret x={1520} size={0.72}/>
    for house in houses key house.x { <MudHouse house={house}/> }
    <Acacia x={570} size={1.0}/>
    <Acacia x={492} size={0.62}/>
    <Acacia x={130} size={0.5}/>
  </g>
}

view Sky() {
  <linearGradient id="sky" x1="0.03" y1="0" x2="0" y2="1">
    <stop offset="0" stop-color="#8e8e8e"/>
    <stop offset="0.85" stop-color="#ececec"/>
  </linearGradient>
  <filter id="clouds" x="0" y="0" width="1" height="1">
    <feTurbulence type="fractalNoise" baseFrequency="0.0025 0.03" numOctaves="3" seed="8"/>
    <feColorMatrix values="0 0 0 0 1  0 0 0 0 1  0 0 0 0 1  3 0 0 0 -1.4"/>
  </filter>
  <rect width={picture_width} height={horizon_y} fill="url(#sky)"/>
  <rect width={picture_width} height={horizon_y} filter="url(#clouds)"/>
  <path d="M0 152V132Q90 114 190 134Q300 118 400 138Q520 132 660 152Z" fill="#8c8c8c"/>
}

view Sand() {
  depth = picture_height - horizon_y

  <linearGradient id="sand" x1="0" y1="0" x2="0" y2="1">
    <stop offset="0" stop-color="#b4b4b4"/>
    <stop offset="0.12" stop-color="#dedede"/>
    <stop offset="0.5" stop-color="#d4d4d4"/>
    <stop offset="1" stop-color="#b8b8b8"/>
  </linearGradient>
  <linearGradient id="lee" x1="0" y1="0" x2="0" y2="1">
    <stop offset="0" stop-opacity="0.34"/>
    <stop offset="1" stop-opacity="0"/>
  </linearGradient>
  <filter id="ripples" x="0" y="0" width="1" height="1">
    <feTurbulence type="fractalNoise" baseFrequency="0.006 0.07" numOctaves="3" seed="3"/>
    <feColorMatrix values="0 0 0 0 0  0 0 0 0 0  0 0 0 0 0  0.6 0 0 0 -0.27"/>
  </filter>
  <rect y={horizon_y} width={picture_width} height={depth} fill="url(#sand)"/>
  <rect y={horizon_y} width={picture_width} height={depth} filter="url(#ripples)"/>
  <path d="M0 644C200 606 360 616 520 650S780 686 900 690H0Z" fill="url(#lee)"/>
  <path d="M820 690C1040 680 1160 632 1360 626S1560 634 1640 646V690Z" fill="url(#lee)"/>
}

view MudHouse(house: House) {
  <g transform="translate({house.x} {-house.height})">
    <rect width={house.width} height={house.height} fill="hsl(0 0% {house.lightness}%)"/>
    <rect width={house.width / 4} height={house.height} fill="hsl(0 0% {house.lightness + 20}%)"/>
    <rect y="-2" width={house.width} height="4" fill="#333"/>
    <rect x={house.width / 2} y={house.height - 13} width="7" height="13"/>
  </g>
}

// A tapering tower of earth, bristling with the beams that its plasterers stand on.
view Minaret(x: Int, size: F64) {
  <g transform="translate({x} 0) scale({size})">
    <path d="M-46 0L-22 -106H-10L-8 -122Q0 -134 8 -122L10 -106H22L46 0Z" fill="#585858"/>
    <path d="M-41 0L-19 -102H2L-2 0Z" fill="#999"/>
    for row in 0..3 {
      reach = 41 - row * 4
      <path
        d="M{-reach} {-56 - row * 19}h12M{reach} {-56 - row * 19}h-12"
        stroke="#111"
        stroke-width="3.5"
      />
    }
  </g>
}

view Acacia(x: Int, size: F64) {
  <g transform="translate({x} 0) scale({size})">
    <path d="M0 2L2 -18L-16 -40M2 -18L20 -40" fill="none" stroke="#111" stroke-width="5"/>
    <path d="M-48 -36Q-36 -54 -12 -54Q10 -62 30 -52Q48 -48 52 -38Q0 -30 -48 -36Z" fill="#383838"/>
  </g>
}
