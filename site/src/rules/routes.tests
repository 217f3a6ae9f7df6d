import ./poses { Pose }

fn route(from: Pose, to: Pose, limits: Limits) -> List<Pose>? {
  via = try find_route(Position { pose: from }, Position { pose: to }, limits)
  via.map(position => position.pose)
}

test "neighbors need nothing between them" {
  expect route(:mountain, :forward_fold, Limits {}) == some([])
}

test "the way down to the floor depends on what's sore" {
  expect route(:mountain, :lie, Limits { declined: [:kneel] }) == some([:squat, :sit])
  expect route(:mountain, :lie, Limits {}) == some([:kneel, :sit])
  expect route(:mountain, :lie, Limits { sore: [:knees] })
    == some([:forward_fold, :down_dog, :plank, :face_down, :long_stretch])
  expect route(:mountain, :lie, Limits { sore: [:knees, :wrists] }) is none
}

test "a route doesn't pass through a one-sided pose, even if that's the only way" {
  limits = Limits { sore: [:wrists], declined: [:mountain, :squat] }
  lunge = Position { pose: :low_lunge, side: :left }
  expect leads_to(Position { pose: :forward_fold }, lunge)
    and leads_to(lunge, Position { pose: :kneel })
  expect route(:forward_fold, :kneel, limits) is none
}

test "with nothing ruled out, every pose can be reached and left" {
  mountain = Position { pose: :mountain }
  for position in Position.all() {
    expect find_route(mountain, position, Limits {}) is not none
    expect find_route(position, mountain, Limits {}) is not none
  }
}
