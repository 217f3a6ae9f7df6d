// What's ruled out today.
import ./poses { Joint, Pose, loads }

pub data Limits { sore: List<Joint> = [], declined: List<Pose> = [] }

// The sore joints that a pose would put weight on.
pub fn Limits.strained_by(self, pose: Pose) -> List<Joint> {
  loads(pose).filter(joint => @sore.has(joint))
}

pub fn Limits.spares(self, pose: Pose) -> Bool {
  claim result == every joint in @sore { not loads(pose).has(joint) }

  not loads(pose).any(joint => @sore.has(joint))
}

// Neither sitting nor lying loads the lower back, but curling up or rolling down between them does.
pub fn Limits.needs_side_roll(self, from: Pose, to: Pose) -> Bool {
  @sore.has(:back) and (from, to) is (:sit | :long_sit, :lie) | (:lie, :sit | :long_sit)
}

pub fn Limits.allows(self, pose: Pose) -> Bool {
  // The session's claims are all worded with this function, so it needs one of its own.
  claim result == not (@declined.has(pose) or any joint in loads(pose) { @sore.has(joint) })

  @spares(pose) and not @declined.has(pose)
}

test "a pose is ruled out by any one sore joint, or by being declined" {
  limits = Limits { sore: [:neck, :wrists], declined: [:butterfly] }
  expect limits.strained_by(:cobra) == [:wrists]
  expect not limits.allows(:cobra) and not limits.allows(:butterfly)
  expect limits.allows(:sphinx) and limits.spares(:butterfly)
}
