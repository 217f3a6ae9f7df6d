test "each step has a breath to move, and then its own" {
  session = session_of([:mountain, :forward_fold])
  expect session.breaths_left() == 8 and not session.is_holding()
  expect session.after(3).at == 0 and session.after(3).breath == 3
  expect session.after(4).at == 1 and not session.after(4).is_holding()
  expect session.after(7).breaths_left() == 1 and not session.after(7).is_over()
  expect session.after(8).is_over() and session.after(8).counts() == [3, 3]
  expect session.after(9) == session.after(8)
}

test "a session is at a gap only during the movement that has no transition" {
  session = session_of([:mountain, :lie], sore: [:wrists, :knees])
  expect [3, 4, 5].map(breaths => session.after(breaths).is_at_gap()) == [false, true, false]
}

test "each breath that's led to its end is spent, but not a gap or a movement that she skipped" {
  var session = session_of([:mountain, :lie], sore: [:wrists, :knees])
  expect [1, 4, 5, 6, 8, 9].map(breaths => session.after(breaths).spent) == [1, 4, 4, 5, 7, 7]
  session.rule_out(Limits {}, :current)
  expect session.breath == 1 and session.spent == 0
}
