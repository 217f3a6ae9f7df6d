import ./poses { Joint, Pose, loads }
import ./sequences { Sequence, Stretch, steps_of }

fn wanting(poses: [Pose]) -> List<Step> {
  steps_of(poses.map(pose => Stretch { pose, breaths: 4 }))
}

fn gaps(steps: [Step]) -> List<Int> {
  List.filled_by(steps.size, at => at).filter(at => has_gap_before(steps, at))
}

test "connecting poses get one breath each, between the two sides of a pose too" {
  steps = plan([], wanting([:needle, :cobra]), Limits {})
  expect steps.map(step => "{step.position.title()} {step.breaths}") == [
    "Thread the needle, left 4",
    "All fours 1",
    "Thread the needle, right 4",
    "All fours 1",
    "Cobra 4",
  ]
  expect gaps(steps).is_empty()
}

test "a stretch that can't be reached is kept, with a gap before it" {
  steps = plan([], wanting([:mountain, :sphinx, :lie]), Limits { sore: [:wrists, :knees] })
  expect steps.map(step => step.pose()) == [:mountain, :sphinx, :face_down, :long_stretch, :lie]
  expect gaps(steps) == [1]
}

test "whatever is sore, every sequence leaves a session, and its stand-ins add no needless gap" {
  set_time_limit(120s)
  for bits in 0..256 {
    limits = Limits { sore: Joint.all.filter(joint => ((bits >> Int(joint)) & 1) == 1) }
    for sequence in Sequence.all.filter(other => other != :own) {
      wanted = steps_of(sequence.stretches())
      steps = plan([], wanted, limits)
      without_stand_ins = plan([], wanted.filter(step => limits.allows(step.pose())), limits)
      expect steps.all(step => limits.sore.all(joint => not loads(step.pose()).has(joint)))
      expect steps.count(step => step.is_stretch()) >= 3

      // These two can be left with no way out, and no session should end there.
      last = without_stand_ins.last()?.pose()
      is_stranded = last == :down_dog
        or (last == :puppy and limits.sore.has(:wrists) and limits.sore.has(:ankles))
      expect gaps(steps).size == gaps(without_stand_ins).size + if is_stranded { 1 } else { 0 }
    }
  }
}
