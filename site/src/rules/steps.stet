// A step is one position of a session, with the breaths that are planned for it.
import ./pairs { is_pair }
import ./poses { Pose, Position, Side }

pub const most_breaths = 30
const breaths_a_press = 2

pub type Breaths = Int where 1 <= it <= most_breaths

pub type Purpose =
  | chosen          // The sequence asks for it.
  | stand_in(Pose)  // It takes the place of a pose that's ruled out.
  | connecting      // It's on the way from one stretch to the next.

// `written` is what the sequence asks for. `breaths` differs once it has been fitted to her time,
// or she has lengthened it with "Stay longer".
pub data Step {
  position: Position,
  breaths: Breaths,
  written: Breaths,
  purpose: Purpose,
  is_lengthened: Bool = false,
} where purpose != :connecting or position.side == :both

pub fn Step.pose(self) -> Pose { @position.pose }

pub fn Step.is_stretch(self) -> Bool { @purpose != :connecting }

pub fn Step.sides(self) -> Int {
  if @pose().is_one_sided { 2 } else { 1 }
}

// The pose that the sequence asked for, however many stand-ins there have been since.
pub fn Step.original(self) -> Pose {
  if @purpose is :stand_in(pose) { pose } else { @pose() }
}

// It's the same however the hold has been fitted or lengthened.
pub fn Step.as_written(self) -> Step { Step { ..self, breaths: @written, is_lengthened: false } }

pub fn Step.lengthened(self) -> Step {
  Step { ..self, breaths: min(@breaths + breaths_a_press, most_breaths), is_lengthened: true }
}

// The breaths that these steps take, with one for the movement into each.
pub fn length(steps: [Step]) -> Int { steps.sum(step => Int(step.breaths) + 1) }

pub spec fn stretches_in(steps: [Step]) -> [Step] { steps.filter(step => step.is_stretch()) }

// How many more breaths these steps plan for a pose on the left than on the right.
pub spec fn imbalance(steps: [Step], pose: Pose) -> Int {
  steps.sum(step => breaths_on(step, pose, :left) - breaths_on(step, pose, :right))
}

pub spec fn breaths_on(step: Step, pose: Pose, side: Side) -> Int {
  if step.position.pose == pose and step.position.side == side { step.breaths } else { 0 }
}

// The steps that hold a pose, of which there are two if it's one-sided.
pub fn hold(pose: Pose, breaths: Breaths, purpose: Purpose) -> List<Step> {
  require purpose != :connecting
  claim every step in result {
    step.pose() == pose
      and step.breaths == breaths
      and step.written == breaths
      and step.purpose == purpose
      and not step.is_lengthened
  }

  claim if pose.is_one_sided {
    result.size == 2 and is_pair(result[0], result[1])
  } else {
    result.size == 1
  }

  pose.positions().map(position => Step { position, breaths, written: breaths, purpose })
}
