import ./postures { posture }

// Every proof takes `listed` as given, so these look for a transition that couldn't be made.
test "only these transitions take her from one posture to another" {
  var found = List<Text>()
  for from in Pose.all {
    onward = Pose.all.filter(
      to => Int(posture(from)) < Int(posture(to))
        and leads_to(from.positions()[0], to.positions()[0])
    )
    if not onward.is_empty() {
      found.push("{from.name}: {onward.map(to => "{to.name}").join(" ")}")
    }
  }

  expect found == [
    "mountain: kneel",
    "forward_fold: low_lunge down_dog",
    "squat: sit",
    "kneel: sit easy_seat",
    "all_fours: face_down cobra easy_seat",
    "puppy: sphinx",
    "plank: face_down",
    "face_down: long_stretch",
    "sit: lie",
    "long_sit: lie",
  ]
}

test "only these poses change sides directly, and no one-sided pose leads into another" {
  sided = Pose.all.filter(pose => pose.is_one_sided)
  expect sided.filter(pose => leads_to(pose.positions()[0], pose.positions()[1])) == [
    :side_bend, :standing_twist, :neck_release, :seated_side_bend, :one_knee_hug, :lying_twist,
    :banana,
  ]
  for from in sided {
    expect sided.all(to => to == from or not leads_to(from.positions()[1], to.positions()[0]))
  }
}
