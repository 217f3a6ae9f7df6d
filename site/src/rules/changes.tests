import ./limits { Limits }
import ./plan { plan }
import ./sequences { Stretch, steps_of }

test "each pose that's ruled out is reported once, with what became of it" {
  wanted = steps_of([Pose.lie, :side_bend, :lying_twist].map(pose => Stretch { pose, breaths: 4 }))
  limits = Limits { sore: [:back] }
  expect changes(wanted, plan([], wanted, limits), []) == [
    Change { original: :side_bend, pose: :side_bend, stand_ins: [:banana] },
    Change { original: :lying_twist, pose: :lying_twist, stand_ins: [] },
  ]
}
