test "a stretch that she stays in keeps its hold, and one that she hasn't started doesn't" {
  var stayed = pigeon_and_child().after(3), restarted = copy stayed
  expect stayed.ahead()[..3] == ["Pigeon, left 5", "All fours 1", "Pigeon, right 5"]
  stayed.rule_out(Limits { declined: Pose.all.filter(pose => pose.aim == :spine) }, :current)
  expect stayed.ahead() == ["Pigeon, left 5", "All fours 1", "Pigeon, right 5"]
  restarted.come_out()
  expect restarted.ahead()[..3] == ["Pigeon, left 4", "All fours 1", "Pigeon, right 4"]
}

test "once she's back in a stretch that she came out of, the next one is fitted afresh" {
  var session = Session(sequences.Sequence.sleep.stretches(), [:hips], 14)
  session.rule_out(Limits { declined: [:knee_hug] }, :current)
  session = session.after(2)
  session.come_out([:lie])
  session.rule_out(Limits { declined: [:deep_rest] }, :current)
  expect session.ahead() == ["Happy baby 3", "Mountain 9"] and session.breaths_left() == 12
  expect session.stretches_to_come().0 == []
}

test "cuts can leave only a stand-in before a gap that was already there" {
  (stretches, sore) = (sequences.Sequence.desk.stretches(), [Joint.wrists, :knees])
  var written = Session(stretches, sore)
  while not written.is_at_gap() and not written.is_over() { written.breathe() }
  expect written.previous()?.pose() == :forward_fold
  fitted = Session(stretches, sore, 36)
  expect fitted.ahead()[..2] == ["Forward fold 5", "Long stretch 4"] and fitted.after(6).is_at_gap()
}

test "any sequence fits the least allowance that she can set, which is 18 breaths" {
  last = each(Pose.all)
  stretches = sequences.Sequence.desk.stretches() + [Stretch { pose: last, breaths: 30 }]
  expect 0 < Session(stretches, [], 18).breaths_left() <= 18
}

test "whatever happens, a session is fitted as the model says" (
  sequence: sequences.Sequence,
  own: List<Stretch>,
  sore: (Joint?, Joint?),
  allowance: u8,
  reroutes: List<(u8, Joint?, u8, u8, Attempt)>,
) {
  set_time_limit(120s)
  stretches = sequence.stretches() + own.first_items(6)
  joints = Joint.all.filter(joint => joint == sore.0 or joint == sore.1)
  var session = Session(stretches, joints, Int(allowance)), spent = 0
  expect session == Session.unfitted(stretches, joints, Int(allowance)).modeled(allowance, 0)
  for (breaths, joint, ahead, picked, attempt) in reroutes {
    for _ in 0..breaths % 16 {
      if not session.is_over() and not session.is_at_gap() { spent += 1 }
      session.breathe()
    }

    step = session.steps.get(session.at + ahead % 6) else continue
    more = Limits { sore: Joint.all.filter(other => other == joint), declined: [step.pose()] }
    var replanned = copy session
    replanned.replan(more, session.pick(picked), attempt)
    session.rule_out(more, session.pick(picked), attempt)
    expect session == replanned.modeled(allowance, spent)
    expect session.has_even_pairs() and not session.repeats_a_stretch()
  }

  finished = session.after(session.breaths_left())
  expect finished.is_over() and finished.spent <= allowance + session.overrun()
}

test "from any breath and place of a short session, a reroute is fitted as the model says" {
  set_time_limit(120s)
  sequence = each(sequences.Sequence.all.filter(other => other != :own))
  var session = Session(sequence.stretches(), [each(Joint.neck, :knees)], 60)
  while not session.is_over() {
    more = Limits { sore: [:wrists] }
    for place in session.places() {
      for attempt in Attempt.all {
        var rerouted = copy session, replanned = copy session
        rerouted.rule_out(more, place, attempt)
        replanned.replan(more, place, attempt)
        expect rerouted == replanned.modeled(60, session.spent)
      }
    }

    session.breathe()
  }
}
