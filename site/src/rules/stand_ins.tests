import ./sequences { Stretch, steps_of }

fn substituted(poses: [Pose], limits: Limits) -> List<Text> {
  wanted = steps_of(poses.map(pose => Stretch { pose, breaths: 4 }))
  substitute([], wanted, limits).map(step => step.position.title())
}

test "a stand-in takes over the breaths, and remembers what it replaced" {
  wanted = hold(:cobra, 7, :chosen)
  first = substitute([], wanted, Limits { sore: [:wrists, :ankles, :hips] })
  expect first == hold(:sphinx, 7, :stand_in(:cobra))
  expect substitute([], first, Limits { sore: [:elbows, :ankles] })
    == hold(:cactus, 7, :stand_in(:cobra))
}

test "a stand-in starts from the written breaths, and not from a fitted hold" {
  fitted = hold(:cobra, 7, :chosen).map(step => Step { ..step, breaths: 3 })
  expect substitute([], fitted, Limits { sore: [:wrists, :ankles, :hips] })
    == hold(:sphinx, 7, :stand_in(:cobra))
}

test "the stand-in that's nearest to its neighbors wins" {
  wrists = Limits { sore: [:wrists] }
  expect substituted([:puppy, :cobra], wrists) == ["Puppy", "Sphinx"]
  expect substituted([:cobra, :butterfly], wrists) == ["Seated cactus", "Butterfly"]
}

test "a pair gets one stand-in, and a one-sided stand-in is done on both sides" {
  expect substituted([:long_sit, :pigeon], Limits { sore: [:knees] }) == ["Long sit", "Butterfly"]
  expect substituted([:lie, :down_dog], Limits { sore: [:wrists] })
    == ["Lying, knees up", "Lying leg stretch, left", "Lying leg stretch, right"]
}

test "something new is better than a pose that's already in the sequence" {
  expect substituted([:sphinx, :puppy, :cobra], Limits { sore: [:wrists, :ankles] })
    == ["Sphinx", "Puppy", "Seated cactus"]
}

test "a pose is left out if nothing with its aim is allowed" {
  expect substituted([:lie, :lying_twist], Limits { sore: [:back] }) == ["Lying, knees up"]
}

test "a pose is left out if its only stand-in is right beside it" {
  limits = Limits { sore: [:wrists], declined: [:cactus, :chest_opener] }
  expect substituted([:sphinx, :cobra], limits) == ["Sphinx"]
}

test "a pose is left out if its only stand-in would add a gap" {
  limits = Limits { sore: [:elbows, :knees], declined: [:cactus] }
  expect substituted([:sit, :cobra, :lie], limits) == ["Sitting, knees up", "Lying, knees up"]
  expect substituted([:sit, :cobra], limits) == ["Sitting, knees up"]
}

test "a gap is better than ending a session in a pose that has no way out" {
  expect substituted([:down_dog, :easy_seat], Limits { sore: [:back, :knees] })
    == ["Downward dog", "Mountain"]
}

test "a stand-in isn't used if there would be a gap between its two sides" {
  limits = Limits { sore: [:back, :wrists], declined: [:lie] }
  in_lie = hold(:lie, 1, :chosen)
  expect substitute(in_lie, hold(:seated_fold, 4, :chosen), limits) == []
  expect substituted([:bridge], Limits { declined: [:bridge, :mountain] })
    == ["Low lunge, left", "Low lunge, right"]
}

test "a session doesn't end in a stand-in that has no way out" {
  expect substituted([:forward_fold], Limits { sore: [:back, :knees] })
    == ["Lying leg stretch, left", "Lying leg stretch, right"]
}
