import ./rules/sequences { Stretch }

fn names_a_side(cue: Str) -> Bool {
  // Deep rest has "nothing left to do".
  cue.replace("nothing left", "").contains("left") or cue.contains("right")
}

fn with_sides_swapped(cue: Str) -> Text {
  cue.split_text("left").list().map(part => part.replace("right", "left")).join("right")
}

test "the cue for the right is the cue for the left, with every side swapped" {
  pose = each(Pose.all.filter(it => it.is_one_sided))
  is_last = each(false, true)
  cues = pose.positions().map(it => how_to_hold(it, is_last: is_last))
  expect names_a_side(cues[0])
  expect cues[1] == with_sides_swapped(cues[0])
}

test "the cue for a symmetrical pose favors neither side" {
  pose = each(Pose.all.filter(it => not it.is_one_sided))
  expect not names_a_side(how_to_hold(Position { pose }, is_last: each(false, true)))
}

// Two cues could mirror each other, and each still disagree with its title and its drawing.
const on_the_left: List<(Pose, Text)> = [
  (:side_bend, "lean to the left"),
  (:standing_twist, "chest to the left"),
  (:flamingo, "left foot behind"),
  (:low_lunge, "left foot forward"),
  (:needle, "left arm under your right"),
  (:pigeon, "left leg in front, and slide your right leg"),
  (:neck_release, "left ear"),
  (:seated_side_bend, "right arm over to the left"),
  (:seated_twist, "left knee, hug it with your right arm and turn left"),
  (:one_knee_hug, "left knee in, and let your right leg"),
  (:figure_four, "left shin over your right thigh"),
  (:leg_raise, "left leg"),
  (:lying_twist, "fall to the left"),
  (:banana, "over to the left"),
]

test "each cue for the left works the left side" {
  expect on_the_left.map(it => it.0) == Pose.all.filter(it => it.is_one_sided)
  (pose, words) = each(on_the_left)
  expect how_to_hold(Position { pose, side: :left }).contains(words)
}

test "the voice gives each side its own cue, once" {
  pose = each(Pose.all)
  var session = Session([Stretch { pose, breaths: 2 }], []), heard = List<Text>()
  while not session.is_over() {
    if not session.is_holding() { heard.push(spoken(session)) }
    session.breathe()
  }

  for position in pose.positions() {
    hold = how_to_hold(position, is_last: position.side != :left)
    expect heard.count(words => words.ends_with("{position.title()}. {hold}")) == 1
  }
}
