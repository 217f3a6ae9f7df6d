import ./rules/limits { Limits }
import ./rules/poses { Joint }
import ./rules/sequences { Sequence, Stretch }

fn moving_into(at: Int, planned: Session) -> Session {
  var session = copy planned
  while session.at < at { session.breathe() }
  session
}

fn rerouted(before: Session, more: Limits, place: Place) -> Session {
  var after = copy before
  after.rule_out(more, place)
  after
}

test "a stand-in that goes isn't called left out, since the same pose may still be to come" {
  before = Session(Sequence.unwind.stretches(), [:hips])
  after = rerouted(before, Limits { sore: [:shoulders] }, :earlier(1))
  expect after.steps.any(step => step.is_stretch() and step.pose() == :knee_hug)
  expect of_reroute(before, after, :earlier(1))
    == "Knee hug no longer stands in for Cat and cow. Cobra is left out."
}

test "a pose that stood in for two stretches is reported for each" {
  before = moving_into(5, Session(Sequence.desk.stretches(), [:hips]))
  after = rerouted(before, Limits { declined: [:long_stretch] }, :earlier(1))
  expect not after.steps.any(step => step.original() == :puppy)
  expect of_reroute(before, after, :earlier(1))
    .contains("Long stretch no longer stands in for Puppy.")
}

test "a pose that's called left out is no stretch to come, and one that's called a stand-in is" {
  set_time_limit(120s)
  sequence = each(Sequence.all.filter(other => other != :own))
  before = Session(sequence.stretches(), [each(Joint.all)])
  options = Joint.all.map(joint => Limits { sore: [joint] })
    + before.steps.map(step => Limits { declined: [step.pose()] })
  for more in options {
    after = rerouted(before, more, :current)
    said = of_reroute(before, after, :current)
    untrue = Pose.all.filter(pose => {
      is_to_come = after.steps[after.at..].any(step => step.is_stretch() and step.pose() == pose)
      said.contains(
        if is_to_come { ". {pose.title} is left out" } else { ". {pose.title} in place" }
      )
    })

    expect untrue.map(pose => (pose, said)) == []
  }
}

test "holds that change aren't mentioned, and nor is a cut from before" {
  before = moving_into(2, Session(Sequence.legs.stretches(), [], 60))
  after = rerouted(before, Limits {}, :earlier(2))
  expect before.cut == [:flamingo]
  expect (before.steps[3].breaths, after.steps[3].breaths) == (5, 4)
  expect of_reroute(before, after, :earlier(2)) == "Going on from Deep squat."
}

test "a stand-in that's cut is named by the stretch that she asked for" {
  before = Session(Sequence.legs.stretches(), [:knees], 53)
  var started = copy before
  for _ in 0..3 { started.breathe() }
  expect started.current()?.pose() == :one_knee_hug
  after = rerouted(started, Limits {}, :earlier(1))
  expect of_reroute(started, after, :earlier(1)) == "Flamingo is left out, for time."
}

test "the overrun comes last, even if nothing else has changed" {
  session = Session(Sequence.legs.stretches(), [])
  expect of_reroute(session, session, :earlier(1), minutes_over: 2)
    == "Your stretches are the same. This runs about 2 minutes over."
}

fn said_of_press(before: Session, after: Session, minutes_over: Int) -> Text? {
  cost_of_press(before, after, minutes_over).map(of_press)
}

test "after a press, each new cut is named, and then the overrun" {
  poses = [Pose.side_bend, :upward_reach, :chest_opener, :mountain]
  var before = Session(poses.map(pose => Stretch { pose, breaths: 1 }), [], 10)
  before.breathe()
  var after = copy before
  after.stay_longer()
  cuts = "Upward reach is left out, for time. Chest opener is left out, for time."
  expect said_of_press(before, after, 0) == cuts
  expect said_of_press(before, after, 1) == "{cuts} This runs about 1 minute over."
  expect said_of_press(after, after, 0) is none
}

test "in the longest sequence, presses up to 30 name each cut once, and stay within her time" {
  set_time_limit(120s)
  stretches = List.filled_by(42, i => Stretch { pose: Pose.all[i * 17 % 42], breaths: 30 })
  var session = Session(stretches, [], each(300, 450)), said = ""
  session.breathe()
  cut_at_first = session.cut.size
  while session.can_stay_longer() {
    before = copy session
    session.stay_longer()
    said += said_of_press(before, session, 0) else ""
  }

  expect session.current()?.breaths == 30 and session.overrun() == 0
  expect said.bytes.count(byte => byte == '.') == session.cut.size - cut_at_first
  expect session.cut[cut_at_first..].all(pose => said.contains(words.cut(pose)))
}
