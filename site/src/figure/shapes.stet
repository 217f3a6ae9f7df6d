// The shape of each pose in the library.
import ../rules/poses { Pose, Position }
import ./camera { Camera }
import ./shape { Limb, Pair, Shape }
import ./vector { Vector, mix }

const from_the_corner = Camera { turn: 55, rise: 18 }
const from_the_front = Camera { turn: 84 }
const from_above = Camera { turn: 12, rise: 48 }

const standing = Shape {
  hips: Vector(0, 80, 0),
  hands: Pair(5, 80, 19),
  feet: Pair(0, 0, 8),
  camera: Camera { turn: 38 },
}

const kneeling = Shape { hips: Vector(5, 40, 0), hands: Pair(10, 40, 19), feet: Pair(-35, 0, 7) }
const on_all_fours = Shape { ..kneeling, lean: 78.5, hands: Pair(54, 0, 11) }

const on_front = Shape {
  hips: Vector(5, 1, 0),
  lean: 90,
  hands: Pair(76, 0, 4, splay: 90),
  feet: Pair(-75, 0, 8),
}

const sitting = Shape {
  hips: Vector(-15, 1, 0),
  hands: Pair(18, 29, 13, splay: 70),
  feet: Pair(42, 0, 10),
}

const legs_long = Shape { ..sitting, hands: Pair(10, 8, 12), feet: Pair(65, 0, 8) }

const on_back = Shape {
  hips: Vector(0, 1, 0),
  lean: -90,
  hands: Pair(-2, 0, 24, splay: 70),
  feet: Pair(45, 0, 9),
  camera: Camera { turn: 16, rise: 20 },
}

// `fullness` is how full the lungs are, from 0 to 1. Every pose lifts a little with the breath.
pub fn shape_of(position: Position, fullness: F64 = 0.0) -> Shape {
  var shape = on_the_left(position.pose, fullness)
  shape.curl -= 10.0 * fullness
  if position.side == :right { shape.mirrored() } else { shape }
}

fn on_the_left(pose: Pose, fullness: F64) -> Shape {
  match pose {
    :mountain => standing
    :upward_reach => Shape { ..standing, curl: -12, nod: -12, hands: Pair(8, 182, 22) }
    :chest_opener => Shape {
      ..standing,
      curl: -25,
      nod: -12,
      hands: Pair(-32, 90, 1),
      camera: Camera {},
    }
    :side_bend => Shape {
      ..standing,
      hips: Vector(0, 79.8, 6),
      bend: 48,
      hands: Pair { left: Limb(4, 68, -22), right: Limb(4, 166, -40, splay: 90) },
      camera: from_the_front,
    }
    :standing_twist => Shape {
      ..standing,
      twist: 70,
      hands: Pair { left: Limb(-56, 122, -22), right: Limb(56, 122, 22) },
      camera: Camera { turn: 14 },
    }
    :flamingo => Shape {
      ..standing,
      hands: Pair { left: Limb(-21, 81, -8), right: Limb(46, 150, 11) },
      feet: Pair { ..standing.feet, left: Limb(-21, 78, -6) },
      camera: Camera {},
    }
    :forward_fold => Shape {
      ..standing,
      hips: Vector(-8, 79.5, 0),
      lean: 140,
      curl: 45,
      nod: 8,
      hands: Pair(5, 12, 11, splay: 60),
      camera: Camera {},
    }
    :squat => Shape {
      ..standing,
      hips: Vector(-16, 22, 0),
      lean: 24,
      nod: -15,
      hands: Pair(26, 58, 1, splay: 45),
      feet: Pair(0, 0, 14, splay: 30),
    }
    :kneel => kneeling
    :low_lunge => Shape {
      hips: Vector(11, 30, 0),
      lean: -4,
      curl: -22,
      hands: Pair(4, 132, 16),
      feet: Pair { left: Limb(50, 0, -8), right: Limb(-55, 0, 7) },
    }
    :all_fours => on_all_fours
    :cat_cow => Shape {
      ..on_all_fours,
      lean: 77.5,
      curl: mix(80, -55, fullness),
      nod: mix(20, -10, fullness),
    }
    :needle => Shape {
      ..kneeling,
      lean: 124,
      twist: -70,
      head_tilt: 20,
      hands: Pair { left: Limb(40, 0, 50), right: Limb(72, 0, 14, splay: 60) },
      camera: Camera { rise: 22 },
    }
    :pigeon => Shape {
      hips: Vector(0, 13, 0),
      lean: 42,
      curl: -35,
      hands: Pair(42, 0, 18),
      feet: Pair { left: Limb(14, 0, 16, splay: 72), right: Limb(-79, 0, 7) },
      camera: Camera { turn: 12, rise: 22 },
    }
    :child => Shape {
      ..kneeling,
      hips: Vector(-30, 20, 0),
      lean: 96,
      curl: 50,
      hands: Pair(-29, 0, 22),
    }
    :puppy => Shape { ..kneeling, lean: 114, curl: -20, nod: -25, hands: Pair(90, 0, 12) }
    :down_dog => Shape {
      ..on_all_fours,
      hips: Vector(-21, 66, 0),
      lean: 131.5,
      feet: Pair(-66, 0, 8),
    }
    :plank => Shape { ..on_all_fours, hips: Vector(8, 33, 0), lean: 70.5, feet: Pair(-68, 6, 8) }
    :face_down => on_front
    :sphinx => Shape { ..on_front, lean: 60, curl: -50, nod: -15, hands: Pair(72, 0, 11) }
    :cobra => Shape { ..on_front, lean: 36, curl: -75, hands: on_all_fours.hands }
    :sit => sitting
    :long_sit => legs_long
    :easy_seat => Shape {
      ..sitting,
      hands: Pair(12, 16, 32, splay: 30),
      feet: Pair { left: Limb(12, 0, 8, splay: 68), right: Limb(6, 0, -8, splay: 68) },
      camera: from_the_front,
    }
    :neck_release => Shape {
      ..sitting,
      head_tilt: 38,
      hands: Pair { left: Limb(-13, 74, -10, splay: 80), right: sitting.hands.right },
      camera: from_the_corner,
    }
    :seated_cat_cow => Shape {
      ..sitting,
      lean: mix(-12, 8, fullness),
      curl: mix(70, -35, fullness),
      nod: mix(20, -10, fullness),
    }
    :cactus => Shape {
      ..sitting,
      curl: -15,
      hands: Pair(-18, 76, 35, splay: 85),
      camera: from_the_corner,
    }
    :seated_side_bend => Shape {
      ..sitting,
      bend: 60,
      hands: Pair { left: Limb(22, 5, -42), right: Limb(-10, 74, -56, splay: 90) },
      feet: Pair(50, 0, 54),
      camera: from_the_front,
    }
    :seated_twist => Shape {
      ..sitting,
      twist: 70,
      hands: Pair { left: Limb(-24, 14, 2, splay: 70), right: Limb(8, 34, -10, splay: 30) },
      feet: Pair { ..legs_long.feet, left: Limb(24, 0, -6) },
    }
    :seated_fold => Shape { ..legs_long, lean: 54, curl: 50, hands: Pair(66, 9, 11) }
    :butterfly => Shape {
      ..sitting,
      lean: 18,
      hands: Pair(15, 5, 4),
      feet: Pair(14, 0, 2, splay: 66),
      camera: from_the_front,
    }
    :lie => on_back
    :knee_hug => Shape { ..on_back, hands: Pair(-17, 32, 9), feet: Pair(14, 25, 7) }
    :one_knee_hug => Shape {
      ..on_back,
      hands: Pair { left: Limb(-17, 32, -9), right: Limb(-17, 32, -3) },
      feet: Pair { left: Limb(14, 25, -6), right: Limb(80, 0, 9) },
    }
    :bridge => Shape {
      ..on_back,
      hips: Vector(-7, 27, 0),
      lean: -121,
      curl: -15,
      nod: 40,
      feet: Pair(38, 0, 9),
    }
    :figure_four => Shape {
      ..on_back,
      hands: Pair { left: Limb(-6, 20, 3), right: Limb(-6, 20, 10) },
      feet: Pair { left: Limb(-12, 33, 12, splay: 85), right: Limb(28, 44, 6) },
      camera: Camera { turn: 35, rise: 24 },
    }
    :happy_baby => Shape { ..on_back, hands: Pair(-24, 42, 26), feet: Pair(-18, 58, 26, splay: 25) }
    :leg_raise => Shape {
      ..on_back,
      hands: Pair { left: Limb(-8, 30, -9), right: Limb(-8, 30, -3) },
      feet: Pair { ..on_back.feet, left: Limb(-20, 80, -6) },
    }
    :lying_twist => Shape {
      ..on_back,
      hips: Vector(0, 7, 0),
      roll: 75,
      twist: -75,
      hands: Pair(-46, 0, 61),
      feet: Pair { left: Limb(40, 0, -32), right: Limb(34, 6, -36) },
      camera: from_above,
    }
    :long_stretch => Shape { ..on_back, hands: Pair(-100, 0, 20), feet: Pair(80, 0, 8) }
    :banana => Shape {
      ..on_back,
      hips: Vector(0, 1, 12),
      bend: 38,
      hands: Pair { left: Limb(-78, 0, -46), right: Limb(-88, 0, -30) },
      feet: Pair { left: Limb(75, 0, -26), right: Limb(74, 0, -15) },
      camera: from_above,
    }
    :deep_rest => Shape { ..on_back, hands: Pair(-5, 0, 32), feet: Pair(80, 0, 17) }
  }
}
