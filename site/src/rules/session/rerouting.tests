test "declining the pose that she's in finds the way out of that pose" {
  var session = session_of([:all_fours, :cobra, :child]).after(6)
  session.decline(:cobra)
  expect session.ahead() == ["Lying face down 1", "Sphinx 3", "Puppy 1", "Child’s pose 3"]
  expect session.counts() == [3, 1] and not session.is_holding()
}

test "declining a pose on the way into it goes on from the pose before" {
  var session = session_of([:face_down, :cobra]).after(4)
  session.decline(:cobra)
  expect session.ahead() == ["Sphinx 3"] and session.counts() == [3]
}

test "backing out goes on from the pose before, though the count had begun" {
  var session = session_of([:face_down, :cobra]).after(6)
  session.rule_out(Limits { declined: [:cobra] }, :earlier(1), :never_went_in)
  expect session.ahead() == ["Sphinx 3"] and session.counts() == [3]
}

test "declining a later pose doesn't disturb the count" {
  var session = session_of([:face_down, :cobra]).after(2)
  session.decline(:cobra)
  expect session.ahead() == ["Lying face down 3", "Sphinx 3"] and session.breath == 2
}

test "the second side keeps its breaths when the way to it is declined" {
  var session = session_of([:pigeon]).after(4)
  session.decline(:all_fours)
  expect session.ahead() == ["Downward dog 1", "Pigeon, right 3"]
}

test "declining the second side brings a stand-in for both sides" {
  var session = session_of([:lying_twist]).after(4)
  session.decline(:lying_twist)
  expect session.ahead() == [
    "Lying, knees up 1",
    "Sitting, knees up 1",
    "Seated twist, left 3",
    "Sitting, knees up 1",
    "Seated twist, right 3",
  ]
}

test "a sore knee leaves pigeon by the hands, and with a sore wrist too there's no listed way" {
  var session = session_of([:pigeon, :sit]).after(2)
  session.spare([:knees])
  expect not session.is_at_gap() and session.ahead()[0] == "Downward dog 1"
  session.spare([:wrists])
  expect session.is_at_gap() and session.previous()?.pose() == :pigeon
}

test "ruling out all that's left ends the session" {
  var session = session_of([:lying_twist]).after(2)
  session.spare([:back])
  expect session.is_over() and session.counts() == [1]
}

test "someone who got into a pose ahead of the figure goes on from that pose" {
  var session = session_of([:face_down, :cobra]).after(4)
  session.rule_out(Limits { declined: [:cobra] }, :current)
  expect session.ahead() == ["Lying face down 1", "Sphinx 3"] and session.counts() == [3]
  expect session.previous()?.pose() == :cobra
}

test "a stand-in doesn't repeat the stretch that she left by a connecting pose" {
  var session = session_of([:sphinx, :cobra], sore: [:hips, :ankles]).after(5)
  expect session.ahead() == ["Lying face down 1", "Cobra 3"]
  session.decline(:cobra)
  expect session.ahead() == ["Lying face down 1"]
}

test "a stand-in is dropped once the way to it is ruled out" {
  var session = session_of([:lie, :cobra, :deep_rest], sore: [:elbows])
  expect session.ahead().has("Seated cactus 3")
  session.decline(:sit)
  expect session.ahead().has("Seated cactus 3")
  session.decline(:long_sit)
  expect session.ahead() == ["Lying, knees up 3", "Deep rest 3"]
}

test "a stand-in is dropped once nothing separates it from the same stretch" {
  var session = session_of([:cobra, :long_stretch, :sphinx], sore: [:wrists, :hips, :ankles])
  expect session.ahead().count(step => step == "Sphinx 3") == 2
  session.decline(:long_stretch)
  expect session.ahead() == ["Sphinx 3"]
}

test "a stand-in that's done on one side is done on the other, even across a gap" {
  var session = session_of([:seated_fold], sore: [:hips]).after(2)
  session.decline(:lie)
  expect session.ahead() == ["Lying leg stretch, left 3", "Lying leg stretch, right 3"]
  expect session.after(2).is_at_gap()
}

test "a stretch has one count, however often she comes out, and the time left allows for it" {
  var session = session_of([:face_down, :cobra]).after(6)
  session.come_out()
  expect session.breaths_left() == 3 and session.after(1).breath == 2
  session = session.after(2)
  session.come_out()
  expect session.breaths_left() == 2 and session.after(1).breath == 3
  expect session.after(2).is_over() and session.after(2).counts() == [3, 3]
}

test "never going back in doesn't undo the breaths from before she came out" {
  var session = session_of([:face_down, :cobra]).after(6)
  session.come_out()
  session = session.after(each(0, 1, 2))
  session.rule_out(Limits {}, :earlier(1), :never_went_in)
  expect session.after(1).breath == 2
}

test "a stand-in that she came out of is finished on both sides, even across a gap" {
  var session = session_of([:lie, :seated_fold], sore: [:hips]).after(6), skipped = copy session
  session.come_out([:lie])
  expect session.ahead() == ["Lying leg stretch, left 3", "Lying leg stretch, right 3"]
  expect session.after(1).breath == 2 and session.after(3).is_at_gap()
  skipped.rule_out(Limits { declined: [:lie] }, :earlier(1), :never_went_in)
  expect skipped.is_over()
}

test "if the way back is ruled out, she goes on from her breath after a gap" {
  var session = session_of([:forward_fold, :plank], sore: [:knees]).after(9)
  session.rule_out(Limits { declined: [:down_dog, :squat] }, :earlier(2), :came_out)
  expect session.is_at_gap() and session.after(1).breath == 3
}

test "if she hasn't started, the first stretch starts over" {
  var session = session_of([:cobra]).after(3)
  expect not session.may_have_come_out(:earlier(1))
  session.come_out()
  expect session == Session { ..session_of([:cobra]), spent: 3 }
}

// Moves on, and notes her position for each breath that she finishes in a stretch.
fn Session.lead(edit self, breaths: Int, edit breathed: List<Position>) {
  for _ in 0..breaths {
    if @is_holding() and @current() is some(step) and step.is_stretch() {
      breathed.push(step.position)
    }

    @breathe()
  }
}

test "however often she comes out, the summary has just the breaths that she was led through" (
  sequence: sequences.Sequence,
  own: List<Stretch>,
  sore: Joint?,
  reroutes: List<(u8, Pose, u8)>,
) {
  set_time_limit(120s)
  var session = Session(sequence.stretches() + own, Joint.all.filter(joint => joint == sore))
  var breathed = List<Position>()
  for (breaths, declined, picked) in reroutes {
    session.lead(breaths % 16, edit breathed)
    place = session.pick(picked)
    has_started = session.position_at(place) is not none
    if has_started {
      session.rule_out(Limits { declined: [declined] }, place, :came_out)
    }
  }

  session.lead(session.breaths_left(), edit breathed)
  expect session.is_over() and session.held.all(((step, count)) => count <= step.breaths)
  expect breathed == session.held.flat_map(((step, count)) => List.filled(count, step.position))
}
