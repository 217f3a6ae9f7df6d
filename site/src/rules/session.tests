fn session_of(poses: [Pose], sore: [Joint] = []) -> Session {
  Session(poses.map(pose => Stretch { pose, breaths: 3 }), sore)
}

fn Session.after(self, breaths: Int) -> Session {
  var later = copy self
  for _ in 0..breaths { later.breathe() }
  later
}

test "each step has a breath to move, and then its own" {
  session = session_of([:mountain, :forward_fold])
  expect session.breaths_left() == 8 and not session.is_holding()
  expect session.after(3).at() == 0 and session.after(3).breath == 3
  expect session.after(4).at() == 1 and not session.after(4).is_holding()
  expect session.after(7).breaths_left() == 1 and not session.after(7).is_over()
  expect session.after(8).is_over() and session.after(8).counted == [3, 3]
  expect session.after(9) == session.after(8)
}

test "a session is at a gap only during the movement that has no transition" {
  session = session_of([:mountain, :lie], sore: [:wrists, :knees])
  expect [3, 4, 5].map(breaths => session.after(breaths).is_at_gap()) == [false, true, false]
}

fn Session.decline(edit self, pose: Pose) { @rule_out(Limits { declined: [pose] }, @place()) }

fn Session.spare(edit self, joints: [Joint]) { @rule_out(Limits { sore: joints.list() }, @place()) }

fn Session.ahead(self) -> List<Text> {
  @steps[@at()..].map(step => "{step.position.title()} {step.breaths}")
}

test "declining the pose that she's in finds the way out of that pose" {
  var session = session_of([:all_fours, :cobra, :child]).after(6)
  session.decline(:cobra)
  expect session.ahead() == ["Lying face down 1", "Sphinx 3", "Puppy 1", "Child’s pose 3"]
  expect session.counted == [3, 1] and not session.is_holding()
}

test "declining a pose on the way into it goes on from the pose before" {
  var session = session_of([:face_down, :cobra]).after(4)
  session.decline(:cobra)
  expect session.ahead() == ["Sphinx 3"] and session.counted == [3]
}

test "backing out goes on from the pose before, though the count had begun" {
  var session = session_of([:face_down, :cobra]).after(6)
  session.rule_out(Limits { declined: [:cobra] }, :previous)
  expect session.ahead() == ["Sphinx 3"] and session.counted == [3]
}

test "declining a later pose doesn't disturb the count" {
  var session = session_of([:face_down, :cobra]).after(2)
  session.decline(:cobra)
  expect session.ahead() == ["Lying face down 3", "Sphinx 3"] and session.breath == 2
}

test "the second side keeps its breaths when the way to it is declined" {
  var session = session_of([:pigeon]).after(4)
  session.decline(:all_fours)
  expect session.ahead() == ["Downward dog 1", "Pigeon, right 3"]
}

test "declining the second side brings a stand-in for both sides" {
  var session = session_of([:lying_twist]).after(4)
  session.decline(:lying_twist)
  expect session.ahead() == [
    "Lying, knees up 1",
    "Sitting, knees up 1",
    "Seated twist, left 3",
    "Sitting, knees up 1",
    "Seated twist, right 3",
  ]
}

test "a sore knee leaves pigeon by the hands, and with a sore wrist too there's no listed way" {
  var session = session_of([:pigeon, :sit]).after(2)
  session.spare([:knees])
  expect not session.is_at_gap() and session.ahead()[0] == "Downward dog 1"
  session.spare([:wrists])
  expect session.is_at_gap() and session.previous()?.pose() == :pigeon
}

test "ruling out all that's left ends the session" {
  var session = session_of([:lying_twist]).after(2)
  session.spare([:back])
  expect session.is_over() and session.counted == [1]
}

test "someone who got into a pose ahead of the figure goes on from that pose" {
  var session = session_of([:face_down, :cobra]).after(4)
  session.rule_out(Limits { declined: [:cobra] }, :current)
  expect session.ahead() == ["Lying face down 1", "Sphinx 3"] and session.counted == [3, 0]
}

test "a stand-in doesn't repeat the stretch that she left by a connecting pose" {
  var session = session_of([:sphinx, :cobra], sore: [:hips, :ankles]).after(5)
  expect session.ahead() == ["Lying face down 1", "Cobra 3"]
  session.decline(:cobra)
  expect session.ahead() == ["Lying face down 1"]
}

test "a stand-in is dropped once the way to it is ruled out" {
  var session = session_of([:lie, :cobra, :deep_rest], sore: [:elbows])
  expect session.ahead().has("Seated cactus 3")
  session.decline(:sit)
  expect session.ahead().has("Seated cactus 3")
  session.decline(:long_sit)
  expect session.ahead() == ["Lying, knees up 3", "Deep rest 3"]
}

test "a stand-in is dropped once nothing separates it from the same stretch" {
  var session = session_of([:cobra, :long_stretch, :sphinx], sore: [:wrists, :hips, :ankles])
  expect session.ahead().count(step => step == "Sphinx 3") == 2
  session.decline(:long_stretch)
  expect session.ahead() == ["Sphinx 3"]
}

test "a stand-in that's done on one side is done on the other, even across a gap" {
  var session = session_of([:seated_fold], sore: [:hips]).after(2)
  session.decline(:lie)
  expect session.ahead() == ["Lying leg stretch, left 3", "Lying leg stretch, right 3"]
  expect session.after(2).is_at_gap()
}

type Event = breaths(u8) | decline(ahead: u8, place: Place) | sore(joint: Joint, place: Place)

// The type's claim is about each pose's total. This looks at every pair by itself.
fn Session.has_even_pairs(self) -> Bool {
  stretches = @steps.filter(step => step.is_stretch() and @limits.allows(step.pose()))
  stretches.filter(step => step.pose().is_one_sided).chunks(2).all(pair => {
    pair.map(step => step.position) == pair[0].pose().positions()
      and pair[0].breaths == pair[1].breaths
  })
}

test "whatever happens, the left side is followed by as long on the right, and the session ends" (
  sequence: sequences.Sequence,
  own: List<Stretch>,
  events: List<Event>,
) {
  set_time_limit(120s)
  var session = Session(sequence.stretches() + own, [])
  for event in events {
    match event {
      :breaths(count) => session = session.after(count % 16)
      :decline(ahead, place) => {
        step = session.steps.get(session.at() + ahead % 4) else continue
        session.rule_out(Limits { declined: [step.pose()] }, place)
      }
      :sore(joint, place) => session.rule_out(Limits { sore: [joint] }, place)
    }

    expect session.has_even_pairs()
  }

  expect session.after(session.breaths_left()).is_over()
}
