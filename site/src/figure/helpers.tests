import ../rules/poses { Joint }
import ./shape { Shape }
import ./skeleton { Skeleton }

// The joints that a drawing is plainly resting on, going by its geometry alone.
pub fn props(shape: Shape) -> List<Joint> {
  body = Skeleton(shape)
  var found = List<Joint>()
  if body.arms.any(arm => arm.end.y < 2.0 and arm.middle.y > 10.0 and arm.root.y > 15.0) {
    found.push(:wrists)
  }

  if body.arms.any(arm => arm.middle.y < 2.0 and arm.root.y > 8.0) { found.push(:elbows) }
  if body.legs.any(leg => leg.middle.y < 3.0 and leg.root.y > 15.0) { found.push(:knees) }
  if body.legs.any(leg => leg.end.y < 7.0 and leg.middle.y > 10.0 and leg.root.y > 15.0) {
    found.push(:ankles)
  }

  // With her hips in the air and a shoulder on the floor, her weight runs down into her neck.
  is_on_a_shoulder = body.hips().y > 20.0 and body.arms.any(arm => arm.root.y < 6.0)

  // So it does if her head is down and she isn't lying flat. A head is drawn with a radius of 9.
  is_on_her_head = body.hips().y > 15.0 and body.head.y < 12.0
  if is_on_a_shoulder or is_on_her_head { found.push(:neck) }
  if is_on_a_shoulder or found.has(:wrists) or found.has(:elbows) { found.push(:shoulders) }

  found
}
