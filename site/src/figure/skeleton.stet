// Works out where every joint of a shape is.
import ../rules/poses { Joint }
import ./shape { Limb, Shape }
import ./vector { Vector }

const vertebrae = 6
const spine_length = 50.0
const neck_length = 16.0
const half_shoulders = 10.0
const half_hips = 6.0
const arm_bone = 25.0
const leg_bone = 40.0
const foot_length = 10.0

// The middle of the head is this high when it rests on the floor.
const resting_head = 6.0

// An arm or a leg, from the shoulder or the hip outward.
pub data Bones { root: Vector, middle: Vector, end: Vector }

// The way that a part of the body is facing.
pub data Frame { front: Vector, up: Vector, right: Vector }

pub data Skeleton {
  spine: List<Vector>,
  chest: Frame,
  head: Vector,
  bun: Vector,       // Her hair, which shows the way that she's facing.
  arms: [Bones; 2],  // The left comes first.
  legs: [Bones; 2],
  toes: [Vector; 2],
}

pub fn Skeleton.new(shape: Shape) -> Skeleton {
  upright = Frame { front: Vector(1, 0, 0), up: Vector(0, 1, 0), right: Vector(0, 0, 1) }
  pelvis = upright.tipped(shape.lean).twisted(shape.roll).tipped(-shape.curl / 2.0)
  var spine: List<Vector> = [shape.hips], neck = shape.hips, chest = pelvis
  for _ in 0..vertebrae {
    halfway = chest.half_a_vertebra_on(shape)
    neck = neck.plus(halfway.up.times(spine_length / F64(vertebrae)))
    spine.push(neck.at_least(0.0))
    chest = halfway.half_a_vertebra_on(shape)
  }

  face = chest.tipped(shape.nod).bent(shape.head_tilt)
  head = neck.plus(face.up.times(neck_length)).at_least(resting_head)
  legs = [
    leg(shape.hips, pelvis, -1.0, shape.feet.left),
    leg(shape.hips, pelvis, 1.0, shape.feet.right),
  ]
  Skeleton {
    spine,
    chest,
    head,
    bun: head.plus(face.up.turned(face.front, -42.0).times(11.0)).at_least(2.0),
    arms: [arm(neck, chest, -1.0, shape.hands.left), arm(neck, chest, 1.0, shape.hands.right)],
    legs,
    toes: [toe(legs[0], pelvis), toe(legs[1], pelvis)],
  }
}

pub fn Skeleton.hips(self) -> Vector { @spine[0] }

pub fn Skeleton.neck(self) -> Vector { @spine[vertebrae] }

pub fn Skeleton.places_of(self, joint: Joint) -> List<Vector> {
  match joint {
    :neck => [@neck().mix(@head, 0.25)]
    :shoulders => @arms.map(arm => arm.root)
    :elbows => @arms.map(arm => arm.middle)
    :wrists => @arms.map(arm => arm.end)
    :back => [@spine[2]]
    :hips => @legs.map(leg => leg.root)
    :knees => @legs.map(leg => leg.middle)
    :ankles => @legs.map(leg => leg.end)
  }
}

fn Frame.tipped(self, degrees: F64) -> Frame {
  Frame { ..self, up: @up.turned(@front, degrees), front: @front.turned(@up, -degrees) }
}

fn Frame.bent(self, degrees: F64) -> Frame {
  Frame { ..self, up: @up.turned(@right, -degrees), right: @right.turned(@up, degrees) }
}

fn Frame.twisted(self, degrees: F64) -> Frame {
  Frame { ..self, front: @front.turned(@right, -degrees), right: @right.turned(@front, degrees) }
}

fn Frame.half_a_vertebra_on(self, shape: Shape) -> Frame {
  share = 0.5 / F64(vertebrae)
  @tipped(shape.curl * share).bent(shape.bend * share).twisted(shape.twist * share)
}

// `side` is -1 for the left and 1 for the right. An elbow hinges the opposite way from a knee.
fn arm(neck: Vector, chest: Frame, side: F64, hand: Limb) -> Bones {
  outward = chest.right.times(side)
  reach(neck.plus(outward.times(half_shoulders)), hand, arm_bone, chest.right.times(-1.0), outward)
}

fn leg(hips: Vector, pelvis: Frame, side: F64, foot: Limb) -> Bones {
  outward = pelvis.right.times(side)
  reach(hips.plus(outward.times(half_hips)), foot, leg_bone, pelvis.right, outward)
}

// Folds two bones of the same length so that they end at the limb's end, or as near as they reach.
fn reach(root: Vector, limb: Limb, bone: F64, hinge: Vector, outward: Vector) -> Bones {
  offset = limb.end.minus(root)
  along = offset.unit()
  half = min(offset.length() / 2.0, bone)
  sideways = outward.minus(along.times(outward.dot(along))).unit()
  bulge = hinge.cross(along).unit().turned(sideways, limb.splay)
  middle = root.plus(along.times(half)).plus(bulge.times((bone * bone - half * half).sqrt()))
  Bones {
    root: root.at_least(0.0),
    middle: middle.at_least(0.0),
    end: root.plus(along.times(2.0 * half)).at_least(0.0),
  }
}

// A foot hangs relaxed, unless the floor is in its way.
fn toe(bones: Bones, pelvis: Frame) -> Vector {
  shin = bones.end.minus(bones.middle).unit()
  relaxed = shin.turned(pelvis.right.cross(shin), 55.0).times(foot_length)
  bones.end.plus(relaxed).at_least(0.0)
}
