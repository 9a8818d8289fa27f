// Draws the camels and their long evening shadows.
import ./anatomy { Legs, Pose, outline, pose_of, share_folded }
import ./caravan { Caravan }
import ./layout { ground_y, hump_x }
import ./motion { Motion }
import ./tune { Camel, camel_count }

// Each camel carries its head in its own way. These are in degrees, and a negative one is raised.
const neck_angles = [2.0, -5.0, 5.0, -1.0, -7.0, 4.0, 0.0, -6.0]

const half_pass = F64(layout.pass_width / 2)

pub view Camels(caravan: Caravan) {
  <linearGradient id="coat" gradientUnits="userSpaceOnUse" x1="0" y1="-85" x2="0" y2="36">
    <stop offset="0" stop-color="#404040"/>
    <stop offset="0.5" stop-color="#7e7e7e"/>
    <stop offset="1" stop-color="#222"/>
  </linearGradient>

  // The leader is drawn first, so that each head is in front of the camel that it follows.
  for camel in reverse 0..camel_count {
    <OneCamel
      camel={camel}
      motion={caravan.motions[camel]}
      neck_angle={neck_angle_of(caravan, camel)}
    />
  }
}

// How much of the light is on a camel's face, from 0 to 1.
fn warmth(caravan: Caravan, camel: Camel) -> F64 {
  gap = F64(hump_x(camel) + 60 - caravan.light_x())
  wrapped = (gap + half_pass).floor_mod(2.0 * half_pass) - half_pass
  max(1.0 - (wrapped / 220.0).powi(2), 0.0).powi(2)
}

// A camel lifts its head a little as the light goes by, and draws it back when it kneels.
pub fn neck_angle_of(caravan: Caravan, camel: Camel) -> F64 {
  pose = pose_of(caravan.motions[camel])
  lift = 5.0 * warmth(caravan, camel) + 9.0 * share_folded(pose.middle.y)
  neck_angles[camel] + 12.0 * pose.gait - lift
}

view OneCamel(camel: Camel, motion: Motion, neck_angle: F64) {
  pose = pose_of(motion)

  <g class="camel" transform="translate({F64(hump_x(camel)) + pose.distance} {ground_y})">
    <g class="shadow" transform="matrix(1 0 -0.62 -0.8 0 -2)">
      <Figure pose={pose} neck_angle={neck_angle}/>
    </g>
    <Figure pose={pose} neck_angle={neck_angle}/>
  </g>
}

view Figure(pose: Pose, neck_angle: F64) {
  neck = pose.neck()

  <g transform="scale({pose.facing} 1)">
    <g class="far"><LegPair legs={pose.far_legs()}/></g>
    <g class="near"><LegPair legs={pose.near_legs()}/></g>
    <g transform="translate({neck.x} {neck.y}) rotate({neck_angle})"><NeckAndHead/></g>
    <g transform="translate(0 {pose.middle.y}) rotate({pose.tilt.to_degrees()})"><Body/></g>
  </g>
}

view LegPair(legs: Legs) {
  <path d={outline(legs.fore)}/>
  <path d={outline(legs.hind)}/>
}

view Body() {
  <path d="M-70 -22C-83 -16 -83 0 -84 12Q-89 26 -82 38Q-75 26 -79 12C-78 2 -77 -8 -70 -12Z"/>
  <path
    class="coat"
    d="M-72 -18C-66 -34 -48 -38 -36 -54C-26 -72 -12 -84 0 -84C14 -84 26 -62 38 -46C46 -37 58 -36 65 -22C72 -8 70 20 58 31C40 39 10 38 -14 28C-26 22 -34 16 -42 18C-60 26 -80 12 -72 -18Z"
  />
}

const neck_outline = "M-4 -32C12 -22 24 -12 32 -25C38 -36 35 -60 41 -78L37 -94L49 -86"
  + "C55 -91 63 -90 69 -86C77 -86 85 -85 87 -78L87 -73L78 -71L85 -68"
  + "C80 -61 69 -65 61 -61C57 -48 61 -26 51 -8C42 12 18 24 -2 26Z"

// The pale rim sets a head apart from whatever is behind it.
view NeckAndHead() {
  <path class="rim" d={neck_outline} transform="translate(1 -1)"/>
  <path class="coat" d={neck_outline}/>
  <ellipse class="eye" cx="60" cy="-80" rx="3.4" ry="2.4"/>
}
