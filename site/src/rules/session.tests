fn session_of(poses: [Pose], sore: [Joint] = []) -> Session {
  Session(poses.map(pose => Stretch { pose, breaths: 3 }), sore)
}

fn Session.after(self, breaths: Int) -> Session {
  var later = copy self
  for _ in 0..breaths { later.breathe() }
  later
}

test "each step has a breath to move, and then its own" {
  session = session_of([:mountain, :forward_fold])
  expect session.breaths_left() == 8 and not session.is_holding()
  expect session.after(3).at() == 0 and session.after(3).breath == 3
  expect session.after(4).at() == 1 and not session.after(4).is_holding()
  expect session.after(7).breaths_left() == 1 and not session.after(7).is_over()
  expect session.after(8).is_over() and session.after(8).counted == [3, 3]
  expect session.after(9) == session.after(8)
}

test "a session is at a gap only during the movement that has no transition" {
  session = session_of([:mountain, :lie], sore: [:wrists, :knees])
  expect [3, 4, 5].map(breaths => session.after(breaths).is_at_gap()) == [false, true, false]
}
