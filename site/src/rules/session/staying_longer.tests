fn Session.pressed(self, times: Int = 1) -> Session {
  var longer = copy self
  for _ in 0..times { longer.stay_longer() }
  longer
}

test "a press adds two breaths to the stretch that she's in, and the count goes on" {
  session = session_of([:face_down, :cobra]).after(3).pressed()
  expect session.ahead() == ["Lying face down 5", "Cobra 3"] and session.breath == 3
  expect session.breaths_left() == 7 and session.after(7).counts() == [5, 3]
}

test "presses stop at a hold of 30" {
  session = session_of([:cobra]).after(1)
  expect [13, 14, 15].map(times => session.pressed(times: times).ahead()[0])
    == ["Cobra 29", "Cobra 30", "Cobra 30"]
  expect session.pressed(times: 13).can_stay_longer()
  expect not session.pressed(times: 14).can_stay_longer()
}

test "a press on the left lengthens both sides, and no other stretch of the same pose" {
  session = session_of([:pigeon, :pigeon]).after(1).pressed()
  expect session.after(session.breaths_left()).counts() == [5, 5, 3, 3]
}

test "a press does nothing in a movement, a connecting pose or a right side, or at the end" {
  start = session_of([:pigeon])
  expect start.ahead() == ["Pigeon, left 3", "All fours 1", "Pigeon, right 3"]
  session = start.after(each(0, 4, 5, 6, 7, 9, 10))
  expect not session.can_stay_longer() and session.pressed() == session
}

test "with a time set, both sides' extra breaths come out of what she hasn't begun" {
  session = pigeon_and_child().after(1)
  expect session.ahead().last() == "Child’s pose 5"
  longer = session.pressed()
  expect longer.ahead()[..3] == ["Pigeon, left 7", "All fours 1", "Pigeon, right 7"]
  expect longer.ahead().last() == "Child’s pose 3" and longer.overrun() == 2
}

test "a lengthened stand-in keeps its hold, though none of its breaths has counted" {
  var session = session_of([:face_down, :cobra], sore: [:wrists]).after(each(5, 7)).pressed()
  expect session.ahead() == ["Sphinx 5"]
  session.rule_out(Limits {}, :earlier(1), :never_went_in)
  expect session.ahead() == ["Sphinx 5"] and session.after(1).breath == 1
  session.decline(:deep_rest)
  expect session.after(6).counts() == [3, 5]
}

test "a lengthened stretch keeps its hold on both sides, even if she hasn't started" {
  var session = pigeon_and_child().after(3).pressed()
  session.come_out()
  expect session.position_at(session.place()) is none and session.after(1).breath == 1
  expect session.after(session.breaths_left()).counts() == [7, 7, 3]
}

test "a lengthened stretch isn't cut for time if she never went in" {
  stretches =
    [Pose.mountain, :upward_reach, :chest_opener].map(pose => Stretch { pose, breaths: 3 })
  var session = Session(stretches, [], 12).after(5), unpressed = session.after(1)
  session = session.pressed()
  session.rule_out(Limits {}, :earlier(1), :never_went_in)
  unpressed.rule_out(Limits {}, :earlier(1), :never_went_in)
  expect session.ahead() == ["Upward reach 5", "Chest opener 3"] and session.cut == []
  expect unpressed.cut == [:upward_reach]
}

test "a stand-in for a lengthened stretch has the written breaths, and is fitted like any other" {
  var written = session_of([:face_down, :cobra]).after(6).pressed()
  written.decline(:cobra)
  expect written.ahead() == ["Lying face down 1", "Sphinx 3"]

  var timed = Session([Stretch { pose: :cobra, breaths: 2 }], [], 60).after(2).pressed()
  expect timed.ahead() == ["Cobra 8"]
  timed.decline(:cobra)
  expect timed.ahead() == ["Lying face down 1", "Sphinx 6"]
}

// A plain model of a press, before anything is fitted again. It's none if a press does nothing.
fn Session.modeled_press(self) -> Session? {
  step = try @current()
  if @breath == 0 or step.purpose == :connecting { return none }
  if step.position.side == :right or step.breaths == 30 { return none }

  var steps = copy @steps, at = @at
  for position in step.pose().positions() {
    while steps[at].position != position { at += 1 }
    steps[at].breaths = if step.breaths == 29 { 30 } else { step.breaths + 2 }
    steps[at].is_lengthened = true
  }

  Session { ..self, steps }
}

// After some breaths, she presses a number of times, and then may reroute.
data Stay { breaths: u8, presses: u8, reroute: (Pose, u8, Attempt)? }

test "whatever happens, a press does as the model says, and each longer hold is led in full" (
  sequence: sequences.Sequence,
  own: List<Stretch>,
  sore: Joint?,
  allowance: u8?,
  stays: List<Stay>,
) {
  set_time_limit(120s)
  stretches = sequence.stretches() + own.first_items(6)
  time = allowance.map(breaths => Int(breaths))
  var session = Session(stretches, Joint.all.filter(joint => joint == sore), time)

  // Each line of the summary that a count has promised, by its place in the summary.
  var promised = Map<Int, (Position, Int)>()
  for stay in stays {
    session = session.after(stay.breaths % 8)
    for _ in 0..stay.presses % 3 {
      modeled = session.modeled_press()
      expect session.can_stay_longer() == (modeled is not none)
      longer = modeled else break
      session.stay_longer()
      expect session == if time is some(most) { longer.modeled(most, longer.spent) } else { longer }
      step = session.steps[session.at]
      for side, position in step.pose().positions() {
        promised[session.held.size + side] = (position, Int(step.breaths))
      }
    }

    (declined, picked, attempt) = stay.reroute else continue
    (more, place) = (Limits { declined: [declined] }, session.pick(picked))
    var replanned = copy session
    replanned.replan(more, place, attempt)
    session.rule_out(more, place, attempt)
    if time is some(most) { expect session == replanned.modeled(most, session.spent) }
    promised.retain((_, (position, _)) => position.pose != declined)
  }

  summary = session.after(session.breaths_left()).held
  for line, promise in promised {
    expect summary.get(line).map(((step, counted)) => (step.position, counted)) == promise
  }
}
