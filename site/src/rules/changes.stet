// Reports what became of the stretches that a plan no longer has.
import ./poses { Pose }
import ./steps { Step }

// What became of a stretch that's no longer planned. It was left out if it has no stand-ins.
// A pose can be in a session for more than one `original`, and each may fare differently.
pub data Change { key original: Pose, pose: Pose, stand_ins: List<Pose>, is_for_time: Bool = false }

// The stretches that were `cut` for time come after the other changes.
pub fn changes(wanted: [Step], planned: [Step], cut: [Pose]) -> List<Change> {
  claim every step in wanted { is_accounted_for(step, planned, cut, result) }

  var found = List<Change>()
  for at, step in wanted {
    invariant every i in 0..at { is_accounted_for(wanted[i], planned, cut, found) }

    if not step.is_stretch() or planned.any(other => other.as_written() == step.as_written()) {
      continue
    }

    original = step.original()
    stand_ins = poses_of(planned.filter(other => other.purpose == :stand_in(original)))
    found.push_unique(Change {
      original,
      pose: step.pose(),
      stand_ins,
      is_for_time: cut.has(original),
    })
  }

  found.sorted_by(change => change.is_for_time)
}

// A stretch is still planned, or is reported as cut, or has a stand-in, or is reported to have gone
// without one.
pub spec fn is_accounted_for(step: Step, planned: [Step], cut: [Pose], reported: [Change]) -> Bool {
  if not step.is_stretch() or any other in planned { other.as_written() == step.as_written() } {
    return true
  }

  if cut.has(step.original()) {
    return reported.any(change => change.original == step.original() and change.is_for_time)
  }

  planned.any(other => other.purpose == :stand_in(step.original()))
    or reported.any(change => change.pose == step.pose() and change.stand_ins.is_empty())
}

fn poses_of(steps: [Step]) -> List<Pose> { Set.of(steps.map(step => step.pose())).keys() }
