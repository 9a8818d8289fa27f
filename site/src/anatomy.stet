// Works out where a camel's bones are. Points are measured from the ground under its hump, with the
// camel facing right and y pointing down.
import math { pi, tau }
import ./layout { kneeling_drop, rope_offset }
import ./motion { Bend, Motion, Paces, Turn, kneeling_time, sink, turning_time }

pub data Point { x: F64, y: F64 }
pub Point is vector

// A leg is a chain of joints from the body to the foot.
pub data Joint { at: Point, radius: F64 }
pub data Legs { fore: List<Joint>, hind: List<Joint> }

pub data Pose {
  // This is how far the camel is from its place in the line.
  distance: F64,
  // This goes from 1, facing right, to -1 as the camel turns around.
  facing: F64,
  middle: Point,
  // The body leans forward by this many radians.
  tilt: F64,
  // These are the number of strides taken, and their length as a share of a full stride.
  strides: F64,
  gait: F64,
}

const standing_height = 140.0
const pace_length = 0.42
const paces_per_stride = 384.0
const foot_y = -4.0

pub fn pose_of(motion: Motion) -> Pose {
  match motion {
    :loaded(bend) | :bare(bend) => kneeling_pose(bend)
    :unloading(_) => kneeling_pose(kneeling_time)
    :walking(paces, turn) => walking_pose(paces, turn)
  }
}

// The body follows the ropes, so that the slabs stay on its flank as it goes down.
fn kneeling_pose(bend: Bend) -> Pose {
  (rear, front) = (F64(sink(bend, :rear)), F64(sink(bend, :front)))
  middle = Point { x: 0.0, y: (rear + front) / 2.0 - standing_height }
  tilt = (front - rear).atan2(F64(2 * rope_offset))
  Pose { distance: 0.0, facing: 1.0, middle, tilt, strides: 0.0, gait: 0.0 }
}

fn walking_pose(paces: Paces, turn: Turn) -> Pose {
  strides = F64(paces) / paces_per_stride
  gait = min(strides * 4.0, 1.0)
  bob = gait * (3.0 + 2.0 * (2.0 * tau * strides).cos())
  Pose {
    distance: F64(paces) * pace_length,
    facing: (pi * F64(turn) / F64(turning_time)).cos(),
    middle: Point { x: 0.0, y: bob - standing_height },
    tilt: 0.02 * gait * (2.0 * tau * strides).sin(),
    strides,
    gait,
  }
}

fn Pose.on_body(self, x: F64, y: F64) -> Point {
  (sine, cosine) = (@tilt.sin(), @tilt.cos())
  @middle + Point { x: x * cosine - y * sine, y: x * sine + y * cosine }
}

pub fn Pose.neck(self) -> Point { @on_body(51.0, -4.0) }

// A camel swings both legs of one side together.
pub fn Pose.near_legs(self) -> Legs { @legs(@strides, 5.0) }
pub fn Pose.far_legs(self) -> Legs { @legs(@strides + 0.5, -14.0) }

// `spread` sets the fore foot forward and the hind foot back, so that all four legs can be seen.
fn Pose.legs(self, strides: F64, spread: F64) -> Legs {
  swing = Point {
    x: 36.0 * (tau * strides).cos() * @facing,
    y: 16.0 * min((tau * strides).sin(), 0.0),
  }

  stance = Point { x: spread * (1.0 - @gait), y: 0.0 }
  Legs { fore: @fore_leg(swing * @gait + stance), hind: @hind_leg(swing * @gait - stance) }
}

fn Pose.fore_leg(self, step: Point) -> List<Joint> {
  shoulder = @on_body(44.0, 14.0)
  folded = share_folded(shoulder.y - 14.0)

  // Halfway down, the foot is tucked back so that the knee meets the ground.
  foot = Point { x: 44.0 - 52.0 * (pi * folded).sin(), y: foot_y } + step * (1.0 - folded)
  knee = hinge(shoulder, foot, 61.2 - 14.0 * folded * folded, 1.0)
  [Joint { at: shoulder, radius: 16.0 }] + lower_leg(shoulder, knee, foot)
}

fn Pose.hind_leg(self, step: Point) -> List<Joint> {
  hip = @on_body(-53.0, -2.0)
  folded = share_folded(hip.y + 2.0)
  angle = 0.14 + 0.85 * folded + step.x / 130.0
  stifle = hip + Point { x: angle.sin(), y: angle.cos() } * 44.0
  foot = Point { x: -60.0 + 42.0 * folded, y: foot_y } + step * (1.0 - folded)
  hock = hinge(stifle, foot, 49.5, -1.0)
  thigh = [Joint { at: hip, radius: 21.0 }, Joint { at: stifle, radius: 12.0 }]
  thigh + lower_leg(stifle, hock, foot)
}

// How far down a point on the body's midline is, from 0 when standing to 1 when kneeling.
pub fn share_folded(y: F64) -> F64 { ((y + standing_height) / F64(kneeling_drop)).clamp(0.0, 1.0) }

// A leg narrows above and below its knobbly middle joint, and ends in a broad pad.
fn lower_leg(top: Point, knee: Point, foot: Point) -> List<Joint> {
  [
    Joint { at: knee + (top - knee) * 0.25, radius: 6.0 },
    Joint { at: knee, radius: 7.0 },
    Joint { at: knee + (foot - knee) * 0.25, radius: 4.2 },
    Joint { at: foot, radius: 4.6 },
    Joint { at: foot + Point { x: 10.0, y: 1.0 }, radius: 3.5 },
  ]
}

// Where two bones of this length meet between two points. `way` is 1 for a joint that bends
// forward, and -1 for one that bends back.
fn hinge(top: Point, bottom: Point, length: F64, way: F64) -> Point {
  span = bottom - top
  reach = span.x.hypot(span.y)
  bulge = max(length * length - reach * reach / 4.0, 0.0).sqrt()
  joint = top + span / 2.0 + across(span) * (way * bulge)

  // The ground stops a joint that would swing below it.
  Point { x: joint.x, y: min(joint.y, foot_y) }
}

// A step of length 1 at right angles to `span`.
fn across(span: Point) -> Point { Point { x: span.y, y: -span.x } / span.x.hypot(span.y) }

// An SVG path around a leg, with a rounded, tapering piece from each joint to the next.
pub fn outline(leg: [Joint]) -> Text {
  var path = ""
  for i in 1..leg.size {
    (top, bottom) = (leg[i - 1], leg[i])
    side = across(bottom.at - top.at)
    path.add("M{half_circle(top, side * -1.0)}L{half_circle(bottom, side)}Z")
  }

  path
}

fn half_circle(joint: Joint, side: Point) -> Text {
  (from, to) = (joint.at + side * joint.radius, joint.at - side * joint.radius)
  "{from.x.round_to(1)} {from.y.round_to(1)}A1 1 0 0 1 {to.x.round_to(1)} {to.y.round_to(1)}"
}
