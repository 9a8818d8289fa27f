import ./layout { hump_x, picture_width }
import ./motion { gone }

test "no joint is ever lost or under the ground" (motion: Motion) {
  pose = pose_of(motion)
  for legs in [pose.near_legs(), pose.far_legs()] {
    for joint in legs.fore + legs.hind { expect joint.at.x.abs() < 130.0 and joint.at.y < 2.0 }
  }
}

test "the front knees are near the ground while the hind legs still stand" {
  legs = pose_of(:loaded(140)).near_legs()
  expect legs.fore[2].at.y > -25.0
  expect legs.hind[0].at.y < -130.0
}

test "even the last camel's tail leaves the picture" {
  expect F64(hump_x(0)) + pose_of(gone).distance - 130.0 > F64(picture_width)
}
