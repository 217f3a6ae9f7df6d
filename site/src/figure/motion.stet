// The shapes that the figure passes through as it moves from one pose to another.
import math { pi }
import ./camera { Camera }
import ./shape { Limb, Pair, Shape }
import ./skeleton { Bones, Skeleton }
import ./vector { Vector, mix }

// Starts and ends gently, as `share` goes from 0 to 1.
pub fn ease(share: F64) -> F64 { (1.0 - (pi * share.clamp(0.0, 1.0)).cos()) / 2.0 }

pub fn between(from: Shape, to: Shape, share: F64) -> Shape {
  // Going straight from her front to her back would swing her up through standing.
  if (from.lean - to.lean).abs() < 180.0 { return blend(from, to, share, 0.0) }
  blend(from, end_for_end(to), share, 9.0)
}

// The same drawing, with her head at the other end of the mat and the camera on the other side.
fn end_for_end(shape: Shape) -> Shape {
  Shape {
    ..shape,
    hips: opposite(shape.hips),
    hands: opposite_pair(shape.hands),
    feet: opposite_pair(shape.feet),
    lean: -shape.lean,
    roll: shape.roll + 180.0,
    camera: Camera { ..shape.camera, turn: shape.camera.turn - 180.0 },
  }
}

fn opposite(place: Vector) -> Vector { Vector(-place.x, place.y, -place.z) }

fn opposite_pair(pair: Pair) -> Pair {
  Pair {
    left: Limb { ..pair.left, end: opposite(pair.left.end) },
    right: Limb { ..pair.right, end: opposite(pair.right.end) },
  }
}

// `lift` is how far the hips rise on the way.
fn blend(from: Shape, to: Shape, share: F64, lift: F64) -> Shape {
  trunk = Shape {
    ..from,
    hips: from.hips.mix(to.hips, share).plus(Vector(0, lift * arc(share), 0)),
    lean: mix(from.lean, to.lean, share),
    roll: mix(from.roll, to.roll, share),
    curl: mix(from.curl, to.curl, share),
    bend: mix(from.bend, to.bend, share),
    twist: mix(from.twist, to.twist, share),
    nod: mix(from.nod, to.nod, share),
    head_tilt: mix(from.head_tilt, to.head_tilt, share),
    camera: Camera {
      turn: mix(from.camera.turn, to.camera.turn, share),
      rise: mix(from.camera.rise, to.camera.rise, share),
    },
  }

  (start, now, finish) = (Skeleton(from), Skeleton(trunk), Skeleton(to))
  front = now.chest.front
  hands = [0, 1].map(
    side => travel(start.arms[side], finish.arms[side], now.arms[side].root, front, share)
  )
  feet = [0, 1].map(
    side => travel(start.legs[side], finish.legs[side], now.legs[side].root, front, share)
  )
  Shape {
    ..trunk,
    hands: placed(hands, from.hands, to.hands, share),
    feet: placed(feet, from.feet, to.feet, share),
  }
}

fn placed(ends: [Vector], from: Pair, to: Pair, share: F64) -> Pair {
  Pair {
    left: Limb { end: ends[0], splay: mix(from.left.splay, to.left.splay, share) },
    right: Limb { end: ends[1], splay: mix(from.right.splay, to.right.splay, share) },
  }
}

// A hand or a foot that's on the floor in both poses stays put, or takes a low step. Any other
// swings around its shoulder or hip, and by the front if it has far to go.
fn travel(from: Bones, to: Bones, root: Vector, front: Vector, share: F64) -> Vector {
  if from.end.y < 7.0 and to.end.y < 7.0 {
    height = min(to.end.minus(from.end).length() * 0.15, 8.0)
    return from.end.mix(to.end, share).plus(Vector(0, height * arc(share), 0))
  }

  (start, finish) = (from.end.minus(from.root), to.end.minus(to.root))
  detour = max(-start.unit().dot(finish.unit()), 0.0) * arc(share)
  direction = start.unit().mix(finish.unit(), share).plus(front.times(detour)).unit()
  root.plus(direction.times(mix(start.length(), finish.length(), share)))
    .at_least(14.0 * arc(share))
}

// Rises from 0 to 1 halfway through a movement, and falls again.
fn arc(share: F64) -> F64 { (pi * share).sin() }
