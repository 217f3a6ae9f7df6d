import ../rules/poses { Joint, loads }
import ./skeleton { Skeleton }

// The joints that a drawing is plainly resting on, going by its geometry alone.
pub fn props(shape: Shape) -> List<Joint> {
  body = Skeleton(shape)
  var found = List<Joint>()
  if body.arms.any(arm => arm.end.y < 2.0 and arm.middle.y > 10.0 and arm.root.y > 15.0) {
    found.push(:wrists)
  }

  if body.arms.any(arm => arm.middle.y < 2.0 and arm.root.y > 8.0) { found.push(:elbows) }
  if body.legs.any(leg => leg.middle.y < 3.0 and leg.root.y > 15.0) { found.push(:knees) }
  if body.legs.any(leg => leg.end.y < 7.0 and leg.middle.y > 10.0 and leg.root.y > 15.0) {
    found.push(:ankles)
  }

  found
}

test "the geometry can tell what a drawing rests on" {
  expect props(shape_of(Position { pose: :all_fours })) == [:wrists, :knees]
  expect props(shape_of(Position { pose: :down_dog })) == [:wrists, :ankles]
  expect props(shape_of(Position { pose: :sphinx })) == [:elbows]
}

test "no pose is drawn resting on a joint that the library doesn't list for it" {
  for position in Pose.all.flat_map(pose => pose.positions()) {
    resting_on = props(shape_of(position)) + props(shape_of(position, fullness: 1.0))
    expect (position, resting_on.filter(joint => not loads(position.pose).has(joint)))
      == (position, [])
  }
}
