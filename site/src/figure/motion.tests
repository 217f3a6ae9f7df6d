import ../rules/poses { Position, loads }
import ../rules/transitions { leads_to }
import ./camera { Point }
import ./helpers { props }
import ./shapes { shape_of }

fn transitions() -> List<(Position, Position)> {
  all = Position.all()
  all.flat_map(from => all.filter(to => leads_to(from, to)).map(to => (from, to)))
}

fn seen(shape: Shape) -> List<Point> {
  body = Skeleton(shape)
  var places: List<Vector> = [body.head, body.hips()]
  for limb in body.arms.list() + body.legs.list() { places.extend([limb.middle, limb.end]) }
  places.map(place => shape.camera.see(place))
}

fn is_within(distance: F64, a: Shape, b: Shape) -> Bool {
  others = seen(b)
  for i, point in seen(a) {
    if not ((point.x - others[i].x).hypot(point.y - others[i].y) <= distance) { return false }
  }

  true
}

test "every transition starts and ends in its two poses" {
  expect transitions().filter(((from, to)) => {
    (start, finish) = (shape_of(from), shape_of(to))
    not is_within(3.0, between(start, finish, 0.0), start)
      or not is_within(3.0, between(start, finish, 1.0), finish)
  }) == []
}

test "no transition is drawn resting on a joint that neither of its poses loads" {
  set_time_limit(120s)
  var faults = Set<Text>()
  for (from, to) in transitions() {
    for tenth in 1..10 {
      for joint in props(between(shape_of(from), shape_of(to), F64(tenth) / 10.0)) {
        if loads(from.pose).has(joint) or loads(to.pose).has(joint) { continue }
        faults.add("{from.pose.name} to {to.pose.name} on the {joint.name}")
      }
    }
  }

  expect faults.keys() == []
}
