// The sequences on offer. Each names only its stretches, and the planner joins them up.
import json { Json }
import ./limits { Limits }
import ./pairs { is_paired }
import ./poses { Pose }
import ./steps { Breaths, Step, hold, stretches_in }

// The breaths are for each side, so a sequence has no way to favor one.
pub data Stretch { pose: Pose, breaths: Breaths }
pub Stretch is Json

pub table Sequence | title: Str       | summary: Str {
  unwind           | "Evening unwind" | "From standing to lying down, by way of everything"
  desk             | "After the desk" | "Neck, shoulders, chest and a stiff spine"
  legs             | "Tired legs"     | "Hips and hamstrings, after a run or a long day"
  sleep            | "Before sleep"   | "Slow and quiet, and all on the floor"
  own              | "Your own"       | "Whichever poses you pick from the library"
}

pub Sequence is Json

fn contents(sequence: Sequence) -> List<(Pose, Breaths)> {
  match sequence {
    :unwind => [
      (:upward_reach, 3), (:side_bend, 3), (:forward_fold, 5), (:low_lunge, 5), (:cat_cow, 6),
      (:cobra, 4), (:child, 6), (:seated_fold, 6), (:lying_twist, 6), (:deep_rest, 10),
    ]
    :desk => [
      (:chest_opener, 4), (:standing_twist, 3), (:down_dog, 5), (:needle, 5), (:puppy, 5),
      (:cobra, 4), (:neck_release, 4), (:seated_side_bend, 4), (:easy_seat, 6),
    ]
    :legs => [
      (:flamingo, 5), (:squat, 5), (:down_dog, 5), (:pigeon, 8), (:butterfly, 8), (:leg_raise, 6),
      (:bridge, 4), (:deep_rest, 8),
    ]
    :sleep => [
      (:easy_seat, 5), (:child, 8), (:seated_twist, 5), (:happy_baby, 6), (:figure_four, 6),
      (:banana, 5), (:deep_rest, 15),
    ]
    :own => []  // Hers is kept with her choices.
  }
}

pub fn Sequence.stretches(self) -> List<Stretch> {
  contents(self).map(((pose, breaths)) => Stretch { pose, breaths })
}

pub fn steps_of(stretches: [Stretch]) -> List<Step> {
  claim result == stretches.flat_map(stretch => hold(stretch.pose, stretch.breaths, :chosen))
  claim every step in result {
    step.purpose == :chosen
      and step.written == step.breaths
      and not step.is_lengthened
      and stretches.has(Stretch { pose: step.pose(), breaths: step.breaths })
  }

  claim is_paired(result, Limits {})

  var steps = List<Step>()
  for stretch in stretches { steps.extend(hold(stretch.pose, stretch.breaths, :chosen)) }

  steps
}

test "a one-sided stretch becomes a step for each side" {
  steps = steps_of([Stretch { pose: :pigeon, breaths: 8 }, Stretch { pose: :child, breaths: 3 }])
  expect steps.map(step => "{step.position.title()} {step.breaths}")
    == ["Pigeon, left 8", "Pigeon, right 8", "Child’s pose 3"]
}
