// What it means for the two sides of a pose to be even.
import ./limits { Limits }
import ./poses { Pose }
import ./steps { Step, breaths_on, imbalance, stretches_in }

pub spec fn is_pair(left: Step, right: Step) -> Bool {
  left.position.side == :left
    and right.position.side == :right
    and left.pose() == right.pose()
    and left.breaths == right.breaths
    and left.written == right.written
    and left.purpose == right.purpose
    and left.is_lengthened == right.is_lengthened
}

// Unless it's ruled out, each left side is followed by its right, and each right follows its left.
pub spec fn is_paired(stretches: [Step], limits: Limits) -> Bool {
  every i, step in stretches {
    not limits.allows(step.pose()) or match step.position.side {
      :both => true
      :left => i + 1 < stretches.size and is_pair(step, stretches[i + 1])
      :right => i > 0 and is_pair(stretches[i - 1], step)
    }
  }
}

pub proof fn even_pairs_make_even_totals(steps: [Step], limits: Limits) {
  require is_paired(stretches_in(steps), limits)
  claim every pose: Pose {
    if limits.allows(pose) { imbalance(steps, pose) == 0 }
  }

  prove every pose: Pose {
    if limits.allows(pose) { imbalance(steps, pose) == 0 }
  } by {
    only_a_last_left_is_uneven(stretches_in(steps), stretches_in(steps).size, pose, limits)
  }
}

proof fn only_a_last_left_is_uneven(stretches: [Step], count: Int, pose: Pose, limits: Limits) {
  require is_paired(stretches, limits) and limits.allows(pose) and 0 <= count <= stretches.size
  claim imbalance(stretches[..count], pose)
    == if count == 0 { 0 } else { breaths_on(stretches[count - 1], pose, :left) }

  if count > 0 {
    only_a_last_left_is_uneven(stretches, count - 1, pose, limits)
  }
}
