// How a pose is described for drawing: where the hips, hands and feet are, and how the spine bends.
// The elbows and knees are worked out from those. All angles are in degrees.
import ./camera { Camera }
import ./vector { Vector }

// `splay` swings the elbow or the knee out to the side.
pub data Limb { end: Vector, splay: F64 }

pub fn Limb.new(x: F64, y: F64, z: F64, splay: F64 = 0.0) -> Limb {
  Limb { end: Vector(x, y, z), splay }
}

pub data Pair { left: Limb, right: Limb }

// Two limbs that mirror each other, each `out` from the middle of the mat.
pub fn Pair.new(x: F64, y: F64, out: F64, splay: F64 = 0.0) -> Pair {
  Pair { left: Limb(x, y, -out, splay: splay), right: Limb(x, y, out, splay: splay) }
}

pub data Shape {
  hips: Vector,
  hands: Pair,
  feet: Pair,
  lean: F64 = 0.0,   // How far the line from the hips to the neck tips forward.
  roll: F64 = 0.0,   // How far the hips turn to the left around that line.
  curl: F64 = 0.0,   // How much the back rounds. A negative curl is an arch.
  bend: F64 = 0.0,   // How much the spine bends to the left.
  twist: F64 = 0.0,  // How far the shoulders turn to the left of the hips.
  nod: F64 = 0.0,
  head_tilt: F64 = 0.0,
  camera: Camera = Camera {},
}

// The same shape on the other side of the body.
pub fn Shape.mirrored(self) -> Shape {
  Shape {
    ..self,
    hips: reflected(@hips),
    hands: @hands.mirrored(),
    feet: @feet.mirrored(),
    roll: -@roll,
    bend: -@bend,
    twist: -@twist,
    head_tilt: -@head_tilt,
  }
}

fn Pair.mirrored(self) -> Pair {
  Pair {
    left: Limb { ..@right, end: reflected(@right.end) },
    right: Limb { ..@left, end: reflected(@left.end) },
  }
}

fn reflected(point: Vector) -> Vector { Vector(point.x, point.y, -point.z) }
