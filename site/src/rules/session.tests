import ./fit_model
import ./routes { find_route }

fn session_of(poses: [Pose], sore: [Joint] = []) -> Session {
  Session(poses.map(pose => Stretch { pose, breaths: 3 }), sore)
}

fn Session.after(self, breaths: Int) -> Session {
  var later = copy self
  for _ in 0..breaths { later.breathe() }
  later
}

fn Session.counts(self) -> List<Int> { @held.map(((_, count)) => count) }

test "each step has a breath to move, and then its own" {
  session = session_of([:mountain, :forward_fold])
  expect session.breaths_left() == 8 and not session.is_holding()
  expect session.after(3).at == 0 and session.after(3).breath == 3
  expect session.after(4).at == 1 and not session.after(4).is_holding()
  expect session.after(7).breaths_left() == 1 and not session.after(7).is_over()
  expect session.after(8).is_over() and session.after(8).counts() == [3, 3]
  expect session.after(9) == session.after(8)
}

test "a session is at a gap only during the movement that has no transition" {
  session = session_of([:mountain, :lie], sore: [:wrists, :knees])
  expect [3, 4, 5].map(breaths => session.after(breaths).is_at_gap()) == [false, true, false]
}

fn Session.decline(edit self, pose: Pose) { @rule_out(Limits { declined: [pose] }, @place()) }

fn Session.spare(edit self, joints: [Joint]) { @rule_out(Limits { sore: joints.list() }, @place()) }

fn Session.ahead(self) -> List<Text> {
  @steps[@at..].map(step => "{step.position.title()} {step.breaths}")
}

test "declining the pose that she's in finds the way out of that pose" {
  var session = session_of([:all_fours, :cobra, :child]).after(6)
  session.decline(:cobra)
  expect session.ahead() == ["Lying face down 1", "Sphinx 3", "Puppy 1", "Child’s pose 3"]
  expect session.counts() == [3, 1] and not session.is_holding()
}

test "declining a pose on the way into it goes on from the pose before" {
  var session = session_of([:face_down, :cobra]).after(4)
  session.decline(:cobra)
  expect session.ahead() == ["Sphinx 3"] and session.counts() == [3]
}

test "backing out goes on from the pose before, though the count had begun" {
  var session = session_of([:face_down, :cobra]).after(6)
  session.rule_out(Limits { declined: [:cobra] }, :earlier(1), :never_went_in)
  expect session.ahead() == ["Sphinx 3"] and session.counts() == [3]
}

fn Session.offered(self) -> List<Text> {
  @places().map(place => @position_at(place)?.title() else "not started")
}

test "the places go back as far as the last stretch, or else to before the start" {
  session = session_of([:mountain, :upward_reach, :plank])
  expect session.offered() == ["not started", "Mountain"]
  expect session.after(3).offered() == ["not started", "Mountain"]
  expect session.after(4).offered() == ["Mountain", "Upward reach"]
  expect session.after(13).offered() == ["Upward reach", "Forward fold", "Downward dog", "Plank"]
}

test "a position that she comes back through is offered once" {
  var session = session_of([:flamingo, :puppy, :standing_twist]).after(13)
  expect session.offered() == ["Flamingo, right", "Mountain", "Tall kneel"]
  session.decline(:puppy)
  expect session.after(2).offered() == ["Flamingo, right", "Tall kneel", "Mountain"]
}

test "a position that she stays in for the next step is offered once, as the usual place" {
  var session = session_of([:upward_reach, :down_dog]).after(6)
  session.decline(:down_dog)
  expect session.ahead() == ["Forward fold 3"]
  expect session.offered() == ["Upward reach", "Forward fold"]
  expect session.places()[1] == :earlier(1) and session.after(1).places()[1] == :current
}

test "declining a later pose doesn't disturb the count" {
  var session = session_of([:face_down, :cobra]).after(2)
  session.decline(:cobra)
  expect session.ahead() == ["Lying face down 3", "Sphinx 3"] and session.breath == 2
}

test "the second side keeps its breaths when the way to it is declined" {
  var session = session_of([:pigeon]).after(4)
  session.decline(:all_fours)
  expect session.ahead() == ["Downward dog 1", "Pigeon, right 3"]
}

test "declining the second side brings a stand-in for both sides" {
  var session = session_of([:lying_twist]).after(4)
  session.decline(:lying_twist)
  expect session.ahead() == [
    "Lying, knees up 1",
    "Sitting, knees up 1",
    "Seated twist, left 3",
    "Sitting, knees up 1",
    "Seated twist, right 3",
  ]
}

test "a sore knee leaves pigeon by the hands, and with a sore wrist too there's no listed way" {
  var session = session_of([:pigeon, :sit]).after(2)
  session.spare([:knees])
  expect not session.is_at_gap() and session.ahead()[0] == "Downward dog 1"
  session.spare([:wrists])
  expect session.is_at_gap() and session.previous()?.pose() == :pigeon
}

test "ruling out all that's left ends the session" {
  var session = session_of([:lying_twist]).after(2)
  session.spare([:back])
  expect session.is_over() and session.counts() == [1]
}

test "someone who got into a pose ahead of the figure goes on from that pose" {
  var session = session_of([:face_down, :cobra]).after(4)
  session.rule_out(Limits { declined: [:cobra] }, :current)
  expect session.ahead() == ["Lying face down 1", "Sphinx 3"] and session.counts() == [3]
  expect session.previous()?.pose() == :cobra
}

test "a stand-in doesn't repeat the stretch that she left by a connecting pose" {
  var session = session_of([:sphinx, :cobra], sore: [:hips, :ankles]).after(5)
  expect session.ahead() == ["Lying face down 1", "Cobra 3"]
  session.decline(:cobra)
  expect session.ahead() == ["Lying face down 1"]
}

test "a stand-in is dropped once the way to it is ruled out" {
  var session = session_of([:lie, :cobra, :deep_rest], sore: [:elbows])
  expect session.ahead().has("Seated cactus 3")
  session.decline(:sit)
  expect session.ahead().has("Seated cactus 3")
  session.decline(:long_sit)
  expect session.ahead() == ["Lying, knees up 3", "Deep rest 3"]
}

test "a stand-in is dropped once nothing separates it from the same stretch" {
  var session = session_of([:cobra, :long_stretch, :sphinx], sore: [:wrists, :hips, :ankles])
  expect session.ahead().count(step => step == "Sphinx 3") == 2
  session.decline(:long_stretch)
  expect session.ahead() == ["Sphinx 3"]
}

test "a stand-in that's done on one side is done on the other, even across a gap" {
  var session = session_of([:seated_fold], sore: [:hips]).after(2)
  session.decline(:lie)
  expect session.ahead() == ["Lying leg stretch, left 3", "Lying leg stretch, right 3"]
  expect session.after(2).is_at_gap()
}

fn Session.come_out(edit self, declined: [Pose] = []) {
  @rule_out(Limits { declined: declined.list() }, :earlier(1), :came_out)
}

test "a stretch has one count, however often she comes out, and the time left allows for it" {
  var session = session_of([:face_down, :cobra]).after(6)
  session.come_out()
  expect session.breaths_left() == 3 and session.after(1).breath == 2
  session = session.after(2)
  session.come_out()
  expect session.breaths_left() == 2 and session.after(1).breath == 3
  expect session.after(2).is_over() and session.after(2).counts() == [3, 3]
}

test "never going back in doesn't undo the breaths from before she came out" {
  var session = session_of([:face_down, :cobra]).after(6)
  session.come_out()
  session = session.after(each(0, 1, 2))
  session.rule_out(Limits {}, :earlier(1), :never_went_in)
  expect session.after(1).breath == 2
}

test "a stand-in that she came out of is finished on both sides, even across a gap" {
  var session = session_of([:lie, :seated_fold], sore: [:hips]).after(6), skipped = copy session
  session.come_out([:lie])
  expect session.ahead() == ["Lying leg stretch, left 3", "Lying leg stretch, right 3"]
  expect session.after(1).breath == 2 and session.after(3).is_at_gap()
  skipped.rule_out(Limits { declined: [:lie] }, :earlier(1), :never_went_in)
  expect skipped.is_over()
}

test "if the way back is ruled out, she goes on from her breath after a gap" {
  var session = session_of([:forward_fold, :plank], sore: [:knees]).after(9)
  session.rule_out(Limits { declined: [:down_dog, :squat] }, :earlier(2), :came_out)
  expect session.is_at_gap() and session.after(1).breath == 3
}

test "if she hasn't started, the first stretch starts over" {
  var session = session_of([:cobra]).after(3)
  expect not session.may_have_come_out(:earlier(1))
  session.come_out()
  expect session == Session { ..session_of([:cobra]), spent: 3 }
}

type Event =
  | breaths(u8)
  | stay_longer
  | decline(ahead: u8, place: u8, attempt: Attempt)
  | sore(joint: Joint, place: u8, attempt: Attempt)

fn Session.pick(self, place: u8) -> Place { @places()[Int(place) % @places().size] }

fn Session.has_even_pairs(self) -> Bool {
  stretches = @steps.filter(step => step.is_stretch() and @limits.allows(step.pose()))
  stretches.filter(step => step.pose().is_one_sided).chunks(2).all(pair => {
    pair.map(step => step.position) == pair[0].pose().positions()
      and pair[0].breaths == pair[1].breaths
  })
}

// The stretches that she hasn't begun, and before them, what's left of one that she has: a second
// side, or a stretch that she came out of or lengthened.
fn Session.stretches_to_come(self) -> (List<Step>, List<Step>) {
  stretches = @steps[@entered(@place())..].filter(step => step.is_stretch())
  is_promised = @carried > 0 or stretches.first()?.is_lengthened == true
  is_led_back = is_promised and not (@is_holding() and @is_at_stretch())
  begun = match stretches.first()?.position.side {
    some(:right) => 1
    some(:left) if is_led_back => 2
    some(:both) if is_led_back => 1
    else => 0
  }

  (stretches[..begun].list(), stretches[begun..].list())
}

fn Session.has_no_way_out_of(self, last: Step?) -> Bool {
  from = last?.position else return false
  [Pose.mountain, :sit, :easy_seat, :lie, :deep_rest].all(pose => {
    not @limits.allows(pose) or find_route(from, Position { pose }, @limits) is none
  })
}

// How many more gaps lie ahead than there would be with no stand-ins, not counting one that gets
// her out of a last pose that has no way out.
fn Session.gaps_added(self) -> Int {
  entered = @entered(@place())
  (begun, later) = @stretches_to_come()
  bare =
    @steps[..entered].last_items(1).list() + begun + later.filter(step => step.purpose == :chosen)
  var added = 0
  for at in entered..@steps.size {
    if has_gap_before(@steps, at) { added += 1 }
  }

  for at in 1..bare.size {
    if find_route(bare[at - 1].position, bare[at].position, @limits) is none { added -= 1 }
  }

  is_rescued = @has_no_way_out_of(bare.last()) and not @has_no_way_out_of(@steps.last())
  if is_rescued { added - 1 } else { added }
}

fn Session.repeats_a_stretch(self) -> Bool {
  stretches = @steps.filter(step => step.is_stretch())
  for at in stretches.size - @stretches_to_come().1.size..stretches.size {
    step = stretches[at]
    if step.purpose == :chosen { continue }
    if step.position.side != :right and stretches.get(at - 1)?.pose() == step.pose() { return true }
    if step.position.side != :left and stretches.get(at + 1)?.pose() == step.pose() { return true }
  }

  false
}

// The promises that a session breaks, if it has just been planned or rerouted.
fn Session.faults(self) -> List<Text> {
  var faults = List<Text>(), again = copy self
  if not @has_even_pairs() { faults.push("a pair is uneven") }
  if @gaps_added() > 0 { faults.push("a stand-in adds a gap") }
  if @repeats_a_stretch() { faults.push("a stand-in repeats the stretch beside it") }
  again.rule_out(Limits {}, @place())
  if again != self { faults.push("ruling out nothing changes the plan") }
  faults
}

test "no reroute breaks a promise, from any step of any sequence" {
  set_time_limit(120s)
  sequence = each(sequences.Sequence.all.filter(other => other != :own))
  var session = Session(sequence.stretches(), [each(Joint.wrists, :back, :knees)])
  while not session.is_over() {
    poses = Pose.all.filter(pose => session.steps[session.at..].any(step => step.pose() == pose))
    options = Joint.all.map(joint => Limits { sore: [joint] })
      + poses.map(pose => Limits { declined: [pose] })
    for more in options {
      for place in session.places() {
        var rerouted = copy session
        rerouted.rule_out(more, place)
        expect rerouted.faults().map(fault => (fault, session.at, more, place)) == []
      }
    }

    session = session.after(session.steps[session.at].breaths + 1)
  }
}

test "whatever happens, no promise is broken, and the session ends" (
  sequence: sequences.Sequence,
  own: List<Stretch>,
  sore: Joint?,
  events: List<Event>,
) {
  set_time_limit(120s)
  var session = Session(sequence.stretches() + own, Joint.all.filter(joint => joint == sore))
  expect session.faults() == []
  for event in events {
    match event {
      :breaths(count) => session = session.after(count % 16)
      :stay_longer => session.stay_longer()
      :decline(ahead, place, attempt) => {
        step = session.steps.get(session.at + ahead % 4) else continue
        session.rule_out(Limits { declined: [step.pose()] }, session.pick(place), attempt)
      }
      :sore(joint, place, attempt) =>
        session.rule_out(Limits { sore: [joint] }, session.pick(place), attempt)
    }

    expect session.faults() == []
  }

  expect session.after(session.breaths_left()).is_over()
  expect session.is_over() or not session.after(session.breaths_left() - 1).is_over()
}

// Moves on, and notes her position for each breath that she finishes in a stretch.
fn Session.lead(edit self, breaths: Int, edit breathed: List<Position>) {
  for _ in 0..breaths {
    if @is_holding() and @current() is some(step) and step.is_stretch() {
      breathed.push(step.position)
    }

    @breathe()
  }
}

test "however often she comes out, the summary has just the breaths that she was led through" (
  sequence: sequences.Sequence,
  own: List<Stretch>,
  sore: Joint?,
  reroutes: List<(u8, Pose, u8)>,
) {
  set_time_limit(120s)
  var session = Session(sequence.stretches() + own, Joint.all.filter(joint => joint == sore))
  var breathed = List<Position>()
  for (breaths, declined, picked) in reroutes {
    session.lead(breaths % 16, edit breathed)
    place = session.pick(picked)
    has_started = session.position_at(place) is not none
    if has_started {
      session.rule_out(Limits { declined: [declined] }, place, :came_out)
    }
  }

  session.lead(session.breaths_left(), edit breathed)
  expect session.is_over() and session.held.all(((step, count)) => count <= step.breaths)
  expect breathed == session.held.flat_map(((step, count)) => List.filled(count, step.position))
}

test "each breath that's led to its end is spent, but not a gap or a movement that she skipped" {
  var session = session_of([:mountain, :lie], sore: [:wrists, :knees])
  expect [1, 4, 5, 6, 8, 9].map(breaths => session.after(breaths).spent) == [1, 4, 4, 5, 7, 7]
  session.rule_out(Limits {}, :current)
  expect session.breath == 1 and session.spent == 0
}

fn pigeon_and_child() -> Session {
  Session([Stretch { pose: :pigeon, breaths: 8 }, Stretch { pose: :child, breaths: 8 }], [], 22)
}

test "a stretch that she stays in keeps its hold, and one that she hasn't started doesn't" {
  var stayed = pigeon_and_child().after(3), restarted = copy stayed
  expect stayed.ahead()[..3] == ["Pigeon, left 5", "All fours 1", "Pigeon, right 5"]
  stayed.rule_out(Limits { declined: Pose.all.filter(pose => pose.aim == :spine) }, :current)
  expect stayed.ahead() == ["Pigeon, left 5", "All fours 1", "Pigeon, right 5"]
  restarted.come_out()
  expect restarted.ahead()[..3] == ["Pigeon, left 4", "All fours 1", "Pigeon, right 4"]
}

test "once she's back in a stretch that she came out of, the next one is fitted afresh" {
  var session = Session(sequences.Sequence.sleep.stretches(), [:hips], 14)
  session.rule_out(Limits { declined: [:knee_hug] }, :current)
  session = session.after(2)
  session.come_out([:lie])
  session.rule_out(Limits { declined: [:deep_rest] }, :current)
  expect session.ahead() == ["Happy baby 3", "Mountain 9"] and session.breaths_left() == 12
  expect session.stretches_to_come().0 == []
}

test "cuts can leave only a stand-in before a gap that was already there" {
  (stretches, sore) = (sequences.Sequence.desk.stretches(), [Joint.wrists, :knees])
  var written = Session(stretches, sore)
  while not written.is_at_gap() and not written.is_over() { written.breathe() }
  expect written.previous()?.pose() == :forward_fold
  fitted = Session(stretches, sore, 36)
  expect fitted.ahead()[..2] == ["Forward fold 5", "Long stretch 4"] and fitted.after(6).is_at_gap()
}

test "any sequence fits the least allowance that she can set, which is 18 breaths" {
  last = each(Pose.all)
  stretches = sequences.Sequence.desk.stretches() + [Stretch { pose: last, breaths: 30 }]
  expect 0 < Session(stretches, [], 18).breaths_left() <= 18
}

// What the model makes of a session that has been planned, but not yet fitted.
fn Session.modeled(self, allowance: Int, spent: Int) -> Session {
  var begun = @entered(@place())
  for _ in @stretches_to_come().0 {
    while not @steps[begun].is_stretch() { begun += 1 }
    begun += 1
  }

  var ahead = copy self, owed = 0
  while ahead.at < begun {
    ahead.breathe()
    owed += 1
  }

  (steps, cut) = fit_model.fit(
    @steps[..begun],
    @steps[begun..],
    ahead.held.map(line => line.0.pose()),
    allowance - spent - owed,
    @limits,
  )
  Session { ..self, steps: @steps[..begun].list() + steps, cut: @cut + cut, spent }
}

test "whatever happens, a session is fitted as the model says" (
  sequence: sequences.Sequence,
  own: List<Stretch>,
  sore: (Joint?, Joint?),
  allowance: u8,
  reroutes: List<(u8, Joint?, u8, u8, Attempt)>,
) {
  set_time_limit(120s)
  stretches = sequence.stretches() + own.first_items(6)
  joints = Joint.all.filter(joint => joint == sore.0 or joint == sore.1)
  var session = Session(stretches, joints, Int(allowance)), spent = 0
  expect session == Session.unfitted(stretches, joints, Int(allowance)).modeled(allowance, 0)
  for (breaths, joint, ahead, picked, attempt) in reroutes {
    for _ in 0..breaths % 16 {
      if not session.is_over() and not session.is_at_gap() { spent += 1 }
      session.breathe()
    }

    step = session.steps.get(session.at + ahead % 6) else continue
    more = Limits { sore: Joint.all.filter(other => other == joint), declined: [step.pose()] }
    var replanned = copy session
    replanned.replan(more, session.pick(picked), attempt)
    session.rule_out(more, session.pick(picked), attempt)
    expect session == replanned.modeled(allowance, spent)
    expect session.has_even_pairs() and not session.repeats_a_stretch()
  }

  finished = session.after(session.breaths_left())
  expect finished.is_over() and finished.spent <= allowance + session.overrun()
}

test "from any breath and place of a short session, a reroute is fitted as the model says" {
  set_time_limit(120s)
  sequence = each(sequences.Sequence.all.filter(other => other != :own))
  var session = Session(sequence.stretches(), [each(Joint.neck, :knees)], 60)
  while not session.is_over() {
    more = Limits { sore: [:wrists] }
    for place in session.places() {
      for attempt in Attempt.all {
        var rerouted = copy session, replanned = copy session
        rerouted.rule_out(more, place, attempt)
        replanned.replan(more, place, attempt)
        expect rerouted == replanned.modeled(60, session.spent)
      }
    }

    session.breathe()
  }
}

fn Session.pressed(self, times: Int = 1) -> Session {
  var longer = copy self
  for _ in 0..times { longer.stay_longer() }
  longer
}

test "a press adds two breaths to the stretch that she's in, and the count goes on" {
  session = session_of([:face_down, :cobra]).after(3).pressed()
  expect session.ahead() == ["Lying face down 5", "Cobra 3"] and session.breath == 3
  expect session.breaths_left() == 7 and session.after(7).counts() == [5, 3]
}

test "presses stop at a hold of 30" {
  session = session_of([:cobra]).after(1)
  expect [13, 14, 15].map(times => session.pressed(times: times).ahead()[0])
    == ["Cobra 29", "Cobra 30", "Cobra 30"]
  expect session.pressed(times: 13).can_stay_longer()
  expect not session.pressed(times: 14).can_stay_longer()
}

test "a press on the left lengthens both sides, and no other stretch of the same pose" {
  session = session_of([:pigeon, :pigeon]).after(1).pressed()
  expect session.after(session.breaths_left()).counts() == [5, 5, 3, 3]
}

test "a press does nothing in a movement, a connecting pose or a right side, or at the end" {
  start = session_of([:pigeon])
  expect start.ahead() == ["Pigeon, left 3", "All fours 1", "Pigeon, right 3"]
  session = start.after(each(0, 4, 5, 6, 7, 9, 10))
  expect not session.can_stay_longer() and session.pressed() == session
}

test "with a time set, both sides' extra breaths come out of what she hasn't begun" {
  session = pigeon_and_child().after(1)
  expect session.ahead().last() == "Child’s pose 5"
  longer = session.pressed()
  expect longer.ahead()[..3] == ["Pigeon, left 7", "All fours 1", "Pigeon, right 7"]
  expect longer.ahead().last() == "Child’s pose 3" and longer.overrun() == 2
}

test "a lengthened stand-in keeps its hold, though none of its breaths has counted" {
  var session = session_of([:face_down, :cobra], sore: [:wrists]).after(each(5, 7)).pressed()
  expect session.ahead() == ["Sphinx 5"]
  session.rule_out(Limits {}, :earlier(1), :never_went_in)
  expect session.ahead() == ["Sphinx 5"] and session.after(1).breath == 1
  session.decline(:deep_rest)
  expect session.after(6).counts() == [3, 5]
}

test "a lengthened stretch keeps its hold on both sides, even if she hasn't started" {
  var session = pigeon_and_child().after(3).pressed()
  session.come_out()
  expect session.position_at(session.place()) is none and session.after(1).breath == 1
  expect session.after(session.breaths_left()).counts() == [7, 7, 3]
}

test "a lengthened stretch isn't cut for time if she never went in" {
  stretches =
    [Pose.mountain, :upward_reach, :chest_opener].map(pose => Stretch { pose, breaths: 3 })
  var session = Session(stretches, [], 12).after(5), unpressed = session.after(1)
  session = session.pressed()
  session.rule_out(Limits {}, :earlier(1), :never_went_in)
  unpressed.rule_out(Limits {}, :earlier(1), :never_went_in)
  expect session.ahead() == ["Upward reach 5", "Chest opener 3"] and session.cut == []
  expect unpressed.cut == [:upward_reach]
}

test "a stand-in for a lengthened stretch has the written breaths, and is fitted like any other" {
  var written = session_of([:face_down, :cobra]).after(6).pressed()
  written.decline(:cobra)
  expect written.ahead() == ["Lying face down 1", "Sphinx 3"]

  var timed = Session([Stretch { pose: :cobra, breaths: 2 }], [], 60).after(2).pressed()
  expect timed.ahead() == ["Cobra 8"]
  timed.decline(:cobra)
  expect timed.ahead() == ["Lying face down 1", "Sphinx 6"]
}

// What the ticket says of a press, before anything is fitted again.
fn Session.modeled_press(self) -> Session? {
  step = try @current()
  if @breath == 0 or step.purpose == :connecting { return none }
  if step.position.side == :right or step.breaths == 30 { return none }

  var steps = copy @steps, at = @at
  for position in step.pose().positions() {
    while steps[at].position != position { at += 1 }
    steps[at].breaths = if step.breaths == 29 { 30 } else { step.breaths + 2 }
    steps[at].is_lengthened = true
  }

  Session { ..self, steps }
}

// After some breaths, she presses a number of times, and then may reroute.
data Stay { breaths: u8, presses: u8, reroute: (Pose, u8, Attempt)? }

test "whatever happens, a press does as the model says, and each longer hold is led in full" (
  sequence: sequences.Sequence,
  own: List<Stretch>,
  sore: Joint?,
  allowance: u8?,
  stays: List<Stay>,
) {
  set_time_limit(120s)
  stretches = sequence.stretches() + own.first_items(6)
  time = allowance.map(breaths => Int(breaths))
  var session = Session(stretches, Joint.all.filter(joint => joint == sore), time)

  // Each line of the summary that a count has promised, by its place in the summary.
  var promised = Map<Int, (Position, Int)>()
  for stay in stays {
    session = session.after(stay.breaths % 8)
    for _ in 0..stay.presses % 3 {
      modeled = session.modeled_press()
      expect session.can_stay_longer() == (modeled is not none)
      longer = modeled else break
      session.stay_longer()
      expect session == if time is some(most) { longer.modeled(most, longer.spent) } else { longer }
      step = session.steps[session.at]
      for side, position in step.pose().positions() {
        promised[session.held.size + side] = (position, Int(step.breaths))
      }
    }

    (declined, picked, attempt) = stay.reroute else continue
    (more, place) = (Limits { declined: [declined] }, session.pick(picked))
    var replanned = copy session
    replanned.replan(more, place, attempt)
    session.rule_out(more, place, attempt)
    if time is some(most) { expect session == replanned.modeled(most, session.spent) }
    promised.retain((_, (position, _)) => position.pose != declined)
  }

  summary = session.after(session.breaths_left()).held
  for line, promise in promised {
    expect summary.get(line).map(((step, counted)) => (step.position, counted)) == promise
  }
}
