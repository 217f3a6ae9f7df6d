import ./steps { Breaths, hold, length }

fn chosen(poses: [Pose], breaths: Breaths = 5) -> List<Step> {
  poses.flat_map(pose => hold(pose, breaths, :chosen))
}

// What's cut if there's one breath too few. She's in `from`, if she has started.
fn first_cut(
  stretches: [Step],
  from: [Pose] = [],
  served: [Aim] = [],
  limits: Limits = Limits {},
) -> List<Pose> {
  behind = chosen(from)
  room = length(join(behind, at_shortest(stretches), limits)) - 1
  fit(behind, stretches, served, room, limits).cut
}

test "nothing is cut if the shortest holds just fit" {
  fitted = fit([], chosen([:pigeon, :child]), [], 16, Limits {})
  expect fitted.cut == [] and fitted.steps.map(step => Int(step.breaths)) == [3, 1, 3, 1, 3]
}

test "the stretch that saves the most goes, with its connecting poses, or else the earliest" {
  expect first_cut(chosen([:knee_hug, :bridge, :deep_rest])) == [:bridge]
  expect first_cut(chosen([:knee_hug, :long_stretch, :deep_rest])) == [:knee_hug]
}

test "a stretch goes first if another has its aim, but its own second side doesn't count" {
  expect first_cut(chosen([:happy_baby, :leg_raise, :butterfly])) == [:happy_baby]
  expect first_cut(chosen([:knee_hug, :leg_raise, :lie]), served: [:spine]) == [:knee_hug]
  expect first_cut(chosen([:knee_hug, :leg_raise, :lie])) == [:leg_raise]
}

test "the last stretch stays, at its shortest, though it doesn't fit" {
  fitted = fit([], chosen([:child, :pigeon]), [], -4, Limits {})
  expect fitted.cut == [:child] and fitted.steps.map(step => Int(step.breaths)) == [3, 1, 3]
}

test "a stretch that she'd pass through anyway goes only if that saves a breath" {
  expect first_cut(chosen([:lie, :deep_rest], breaths: 1), from: [:bridge]) == []
  expect first_cut(chosen([:lie, :deep_rest], breaths: 2), from: [:bridge]) == [:lie]
}

test "a stretch stays if it's the only way between its neighbors, but not for a gap that's there" {
  limits = Limits { sore: [:wrists], declined: [:mountain, :squat] }
  expect first_cut(chosen([:low_lunge, :kneel]), from: [:forward_fold], limits: limits) == []
  expect first_cut(chosen([:child, :kneel]), from: [:forward_fold], limits: limits) == [:child]
}

test "a stretch stays if it keeps a stand-in from being a repeat" {
  sphinx = hold(:sphinx, 5, :stand_in(:cobra))
  expect first_cut(chosen([:puppy]) + sphinx, from: [:sphinx]) == []
  expect first_cut(chosen([:puppy, :sphinx]), from: [:sphinx]) == [:puppy]

  // Without Child’s pose, Sphinx would be the next that she chose, though not the next stretch.
  stretches = sphinx + hold(:puppy, 5, :stand_in(:upward_reach)) + chosen([:child, :sphinx])
  expect first_cut(stretches, from: [:face_down], served: [:spine]) == [:cobra]
}
