import ./shape { Pair }

const kneeling = Shape { hips: Vector(0, 40, 0), hands: Pair(25, 65, 10), feet: Pair(-40, 0, 6) }

fn is_at(point: Vector, x: F64, y: F64, z: F64) -> Bool {
  point.minus(Vector(x, y, z)).length() < 0.001
}

test "knees bend forward and elbows bend back" {
  skeleton = Skeleton(kneeling)
  expect is_at(skeleton.neck(), 0, 90, 0)
  expect is_at(skeleton.legs[0].middle, 0, 0, -6)
  expect is_at(skeleton.arms[1].middle, 0, 65, 10)
}

test "an arm doesn't stretch to a place that's out of reach" {
  expect is_at(Skeleton(Shape { ..kneeling, hands: Pair(0, 500, 10) }).arms[1].end, 0, 140, 10)
}

test "a bend goes to her left, and its mirror image as far to her right" {
  bent = Shape { ..kneeling, bend: 40, twist: 30 }
  head = Skeleton(bent).head
  expect head.z < -10.0 and is_at(Skeleton(bent.mirrored()).head, head.x, head.y, -head.z)
}
