// What the parts' tests share, and then the promises that a session keeps whatever she does.
import ./fit_model
import ./routes { find_route }

fn session_of(poses: [Pose], sore: [Joint] = []) -> Session {
  Session(poses.map(pose => Stretch { pose, breaths: 3 }), sore)
}

fn pigeon_and_child() -> Session {
  Session([Stretch { pose: :pigeon, breaths: 8 }, Stretch { pose: :child, breaths: 8 }], [], 22)
}

fn Session.after(self, breaths: Int) -> Session {
  var later = copy self
  for _ in 0..breaths { later.breathe() }
  later
}

fn Session.decline(edit self, pose: Pose) { @rule_out(Limits { declined: [pose] }, @place()) }

fn Session.spare(edit self, joints: [Joint]) { @rule_out(Limits { sore: joints.list() }, @place()) }

fn Session.come_out(edit self, declined: [Pose] = []) {
  @rule_out(Limits { declined: declined.list() }, :earlier(1), :came_out)
}

fn Session.pick(self, place: u8) -> Place { @places()[Int(place) % @places().size] }

fn Session.counts(self) -> List<Int> { @held.map(((_, count)) => count) }

fn Session.ahead(self) -> List<Text> {
  @steps[@at..].map(step => "{step.position.title()} {step.breaths}")
}

// The stretches that she hasn't begun, and before them, what's left of one that she has: a second
// side, or a stretch that she came out of or lengthened.
fn Session.stretches_to_come(self) -> (List<Step>, List<Step>) {
  stretches = @steps[@entered(@place())..].filter(step => step.is_stretch())
  is_promised = @carried > 0 or stretches.first()?.is_lengthened == true
  is_led_back = is_promised and not (@is_holding() and @is_at_stretch())
  begun = match stretches.first()?.position.side {
    some(:right) => 1
    some(:left) if is_led_back => 2
    some(:both) if is_led_back => 1
    else => 0
  }

  (stretches[..begun].list(), stretches[begun..].list())
}

// What the model makes of a session that has been planned, but not yet fitted.
fn Session.modeled(self, allowance: Int, spent: Int) -> Session {
  var begun = @entered(@place())
  for _ in @stretches_to_come().0 {
    while not @steps[begun].is_stretch() { begun += 1 }
    begun += 1
  }

  var ahead = copy self, owed = 0
  while ahead.at < begun {
    ahead.breathe()
    owed += 1
  }

  (steps, cut) = fit_model.fit(
    @steps[..begun],
    @steps[begun..],
    ahead.held.map(line => line.0.pose()),
    allowance - spent - owed,
    @limits,
  )
  Session { ..self, steps: @steps[..begun].list() + steps, cut: @cut + cut, spent }
}

fn Session.has_even_pairs(self) -> Bool {
  stretches = @steps.filter(step => step.is_stretch() and @limits.allows(step.pose()))
  stretches.filter(step => step.pose().is_one_sided).chunks(2).all(pair => {
    pair.map(step => step.position) == pair[0].pose().positions()
      and pair[0].breaths == pair[1].breaths
  })
}

fn Session.has_no_way_out_of(self, last: Step?) -> Bool {
  from = last?.position else return false
  [Pose.mountain, :sit, :easy_seat, :lie, :deep_rest].all(pose => {
    not @limits.allows(pose) or find_route(from, Position { pose }, @limits) is none
  })
}

// How many more gaps lie ahead than there would be with no stand-ins, not counting one that gets
// her out of a last pose that has no way out.
fn Session.gaps_added(self) -> Int {
  entered = @entered(@place())
  (begun, later) = @stretches_to_come()
  bare =
    @steps[..entered].last_items(1).list() + begun + later.filter(step => step.purpose == :chosen)
  var added = 0
  for at in entered..@steps.size {
    if has_gap_before(@steps, at) { added += 1 }
  }

  for at in 1..bare.size {
    if find_route(bare[at - 1].position, bare[at].position, @limits) is none { added -= 1 }
  }

  is_rescued = @has_no_way_out_of(bare.last()) and not @has_no_way_out_of(@steps.last())
  if is_rescued { added - 1 } else { added }
}

fn Session.repeats_a_stretch(self) -> Bool {
  stretches = @steps.filter(step => step.is_stretch())
  for at in stretches.size - @stretches_to_come().1.size..stretches.size {
    step = stretches[at]
    if step.purpose == :chosen { continue }
    if step.position.side != :right and stretches.get(at - 1)?.pose() == step.pose() { return true }
    if step.position.side != :left and stretches.get(at + 1)?.pose() == step.pose() { return true }
  }

  false
}

// The promises that a session breaks, if it has just been planned or rerouted.
fn Session.faults(self) -> List<Text> {
  var faults = List<Text>(), again = copy self
  if not @has_even_pairs() { faults.push("a pair is uneven") }
  if @gaps_added() > 0 { faults.push("a stand-in adds a gap") }
  if @repeats_a_stretch() { faults.push("a stand-in repeats the stretch beside it") }
  again.rule_out(Limits {}, @place())
  if again != self { faults.push("ruling out nothing changes the plan") }
  faults
}

test "no reroute breaks a promise, from any step of any sequence" {
  set_time_limit(120s)
  sequence = each(sequences.Sequence.all.filter(other => other != :own))
  var session = Session(sequence.stretches(), [each(Joint.wrists, :back, :knees)])
  while not session.is_over() {
    poses = Pose.all.filter(pose => session.steps[session.at..].any(step => step.pose() == pose))
    options = Joint.all.map(joint => Limits { sore: [joint] })
      + poses.map(pose => Limits { declined: [pose] })
    for more in options {
      for place in session.places() {
        var rerouted = copy session
        rerouted.rule_out(more, place)
        expect rerouted.faults().map(fault => (fault, session.at, more, place)) == []
      }
    }

    session = session.after(session.steps[session.at].breaths + 1)
  }
}

type Event =
  | breaths(u8)
  | stay_longer
  | decline(ahead: u8, place: u8, attempt: Attempt)
  | sore(joint: Joint, place: u8, attempt: Attempt)

test "whatever happens, no promise is broken, and the session ends" (
  sequence: sequences.Sequence,
  own: List<Stretch>,
  sore: Joint?,
  events: List<Event>,
) {
  set_time_limit(120s)
  var session = Session(sequence.stretches() + own, Joint.all.filter(joint => joint == sore))
  expect session.faults() == []
  for event in events {
    match event {
      :breaths(count) => session = session.after(count % 16)
      :stay_longer => session.stay_longer()
      :decline(ahead, place, attempt) => {
        step = session.steps.get(session.at + ahead % 4) else continue
        session.rule_out(Limits { declined: [step.pose()] }, session.pick(place), attempt)
      }
      :sore(joint, place, attempt) =>
        session.rule_out(Limits { sore: [joint] }, session.pick(place), attempt)
    }

    expect session.faults() == []
  }

  expect session.after(session.breaths_left()).is_over()
  expect session.is_over() or not session.after(session.breaths_left() - 1).is_over()
}
