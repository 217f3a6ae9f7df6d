// A session that's under way. Its type carries the page's rules, so no handler can break them.
import ./fit { fit }
import ./fit_promises { cannot_be_shorter, has_fair_hold, is_cut_from, is_full, is_same_stretch }
import ./limits { Limits }
import ./pairs { even_pairs_make_even_totals, is_pair, is_paired }
import ./plan { has_gap_before, is_joined_if_possible, plan, plan_return }
import ./poses { Joint, Pose, Position, loads }
import ./postures { lies_down, sits_up }
import ./promises {
  adds_no_gap, chosen_and_allowed, comes_back_to, repeats_nothing, takes_the_place_of,
}
import ./sequences { Stretch, steps_of }
import ./steps { Step, imbalance, length, most_breaths, stretches_in }
import ./transitions { leads_to }

// Which step she is actually in. One back from the first step means that she hasn't started.
pub type Place = earlier(steps_back: Size) | current

// What she says of the current stretch, if she's in an earlier step.
pub table Attempt | label: Str {
  came_out        | "I came out of it"
  never_went_in   | "I never went in"
}

pub type Session {
  pub readonly limits: Limits,
  pub readonly steps: List<Step>,
  // The index of the current step, and so how many steps are over.
  pub readonly at: Int = 0,
  // The stretches that are over, each with the breaths that were counted in it, if any were.
  pub readonly held: List<(Step, Int)> = [],
  // Which breath of the current step this is. It's 0 during the movement into it.
  pub readonly breath: Int = 0,
  // The breaths that she had finished when she last came out of the stretch that she's now in, or
  // on her way back to.
  pub readonly carried: Int = 0,
  // The sequence that she picked.
  pub readonly asked_for: List<Stretch>,
  // The breaths that she has time for. With none, the sequence is done as written.
  pub readonly allowance: Int?,
  // The breaths that were led to their end, even those that she has taken back.
  pub readonly spent: Int = 0,
  // The stretches that were left out for time, each by the pose that she asked for.
  pub readonly cut: List<Pose> = [],
}
  claim 0 <= @at <= @steps.size and 0 <= @breath and 0 <= @carried
  claim if @breath > 0 { @at < @steps.size and @breath <= @steps[@at].breaths }
  claim if @breath > 0 and @steps[@at].is_stretch() { @carried < @breath }
  claim if @carried > 0 {
    @at > 0 and stretches_in(@steps[@at..]).first() is some(step) and @carried < step.breaths
  }
  // Unless it's ruled out, a stretch that's over is counted once, for exactly its planned breaths.
  claim every step: Step {
    if step.is_stretch() and @limits.allows(step.pose()) {
      @held.count(line => line.0 == step) == @steps[..@at].count(other => other == step)
    }
  }
  claim every line in @held {
    if @limits.allows(line.0.pose()) {
      line.1 == line.0.breaths
    } else {
      0 < line.1 <= line.0.breaths
    }
  }
  // Neither the current step nor any later one loads a sore joint, or has been declined.
  claim every i in @at..@steps.size { @limits.allows(@steps[i].pose()) }
  // Every movement that's still to be made is a listed transition, unless there's no route.
  claim every i in 1..@steps.size {
    i < @at + min(@breath, 1) or is_joined_if_possible(@steps[i - 1], @steps[i], @limits)
  }
  // The next stretch after a left side is its right side, with the same breaths.
  claim is_paired(stretches_in(@steps), @limits)
  // From start to finish, a pose that isn't ruled out has the same breaths on each side.
  claim every pose: Pose {
    if @limits.allows(pose) { imbalance(@steps, pose) == 0 }
  }
  // However many stand-ins there have been, a stretch has the aim that she asked for. It has the
  // breaths too, unless she has set a time or lengthened it.
  claim every step in @steps {
    not step.is_stretch() or is_as_asked(step, @asked_for, @allowance, @limits)
  }

pub spec fn is_as_asked(step: Step, asked_for: [Stretch], allowance: Int?, limits: Limits) -> Bool {
  asked_for.has(Stretch { pose: step.original(), breaths: step.written })
    and has_hold_as_asked(step, allowance)
    and step.pose().aim == step.original().aim
    and (step.purpose == :chosen or not limits.allows(step.original()))
}

pub spec fn has_hold_as_asked(step: Step, allowance: Int?) -> Bool {
  if allowance is none {
    if step.is_lengthened { step.breaths > step.written } else { step.breaths == step.written }
  } else {
    has_fair_hold(step) or (step.is_lengthened and step.breaths > 3 * step.written)
  }
}

pub fn Session.new(stretches: [Stretch], sore: [Joint], allowance: Int? = none) -> Session {
  claim result.limits.sore == sore and result.limits.declined.is_empty()
  claim result.asked_for == stretches
  claim result.at == 0 and result.held.is_empty() and result.breath == 0 and result.carried == 0
  claim every step in stretches_in(result.steps) { not step.is_lengthened }
  claim repeats_nothing(none, stretches_in(result.steps))
  claim adds_no_gap([], result.steps, stretches_in(steps_of(stretches)), result.limits)
  claim every step in result.steps {
    every joint in sore { not loads(step.pose()).has(joint) }
  }

  claim any planned: Session {
    is_start(planned, stretches, allowance) and is_fitted(planned, result)
  }

  var session = Session.unfitted(stretches, sore, allowance)
  session.fit_to_time()
  session
}

fn Session.unfitted(stretches: [Stretch], sore: [Joint], allowance: Int?) -> Session {
  claim result.limits.sore == sore and result.limits.declined.is_empty()
  claim is_start(result, stretches, allowance) and result.begun() == 0
  claim every step in stretches_in(result.steps) { not step.is_lengthened }
  claim adds_no_gap(
    [],
    stretches_in(result.steps),
    stretches_in(steps_of(stretches)),
    result.limits,
  )

  limits = Limits { sore: sore.list() }
  steps = plan([], steps_of(stretches), limits)
  proof stand_ins_are_as_asked(steps, steps_of(stretches), stretches, allowance, limits)
  proof even_pairs_make_even_totals(steps, limits)
  Session { steps, limits, asked_for: stretches.list(), allowance }
}

// Nothing has been done or cut, and the plan has each of her stretches that's allowed.
pub spec fn is_start(planned: Session, stretches: [Stretch], allowance: Int?) -> Bool {
  planned.asked_for == stretches
    and planned.allowance == allowance
    and (planned.at, planned.breath, planned.carried, planned.spent) == (0, 0, 0, 0)
    and planned.held.is_empty()
    and planned.cut.is_empty()
    and chosen_and_allowed(planned.steps, planned.limits)
      == chosen_and_allowed(steps_of(stretches), planned.limits)
    and repeats_nothing(none, stretches_in(planned.steps))
    and adds_no_gap([], planned.steps, stretches_in(steps_of(stretches)), planned.limits)
}

pub fn Session.previous(self) -> Step? { @steps.get(@at - 1) }

pub fn Session.current(self) -> Step? { @steps.get(@at) }

pub fn Session.is_holding(self) -> Bool { @breath > 0 }

pub fn Session.is_at_stretch(self) -> Bool { @current()?.is_stretch() == true }

// The stretch that she's in, or on her way to.
pub fn Session.next_stretch(self) -> Step? {
  claim result == stretches_in(@steps[@at..]).first()
  claim if @is_at_stretch() { result == @current() }

  @steps[@at..].filter(step => step.is_stretch()).first()
}

// The breaths that she has finished in the stretch that she's in, or on her way to.
pub fn Session.finished(self) -> Int {
  if @is_holding() and @is_at_stretch() { @breath - 1 } else { @carried }
}

// The breath at which the current step's count begins.
pub fn Session.first_breath(self) -> Int {
  if @is_at_stretch() { @carried + 1 } else { 1 }
}

pub fn Session.is_over(self) -> Bool { @at == @steps.size }

pub fn Session.is_at_gap(self) -> Bool {
  // She's never led through a movement that isn't listed.
  claim if not @is_holding() and @previous() is some(from) and @current() is some(to) {
    result == not leads_to(from.position, to.position)
  }

  not @is_holding() and has_gap_before(@steps, @at)
}

// The position that the figure is shown moving out of. With none, it simply appears in the current
// pose, since a movement made up for a gap or a side roll could show weight on anything.
pub fn Session.shown_leaving(self) -> Position? {
  claim if result is some(from) {
    @current() is some(step)
      and leads_to(from, step.position)
      and every joint in @limits.sore { not loads(from.pose).has(joint) }
  }

  // With a sore back, she's never shown curling up to sitting or rolling down from it.
  claim if @limits.sore.has(:back) and result is some(from) and @current() is some(step) {
    not lies_down(from.pose, step.pose()) and not sits_up(from.pose, step.pose())
  }

  (from, to) = ((try @previous()).position, (try @current()).position)
  if has_gap_before(@steps, @at) or not @limits.spares(from.pose) { return none }
  if @limits.needs_side_roll(from.pose, to.pose) { return none }
  from
}

// Moves on by one breath. The movement into a pose takes one, which isn't counted toward the pose.
pub fn Session.breathe(edit self) {
  claim @steps == old @steps and @limits == old @limits and @asked_for == old @asked_for
  claim @allowance == old @allowance and @cut == old @cut

  // What's spent comes out of what's left, so only a reroute can make a session run over.
  claim if not old @is_over() {
    @breaths_left() == old @breaths_left() - 1
      and @spent == old @spent + if old @is_at_gap() { 0 } else { 1 }
  }

  // No breath is skipped, and a step ends only once all of its breaths have been counted.
  claim match old @current() {
    none => identical(self, old self)
    some(step) if old @breath == step.breaths => @at == old @at + 1
      and @breath == 0
      and @held == old @held + if step.is_stretch() { [(step, Int(step.breaths))] } else { [] }
    some(step) => @at == old @at
      and @held == old @held
      and @carried == old @carried
      and @breath == 1 + if old @breath == 0 and step.is_stretch() { @carried } else { old @breath }
  }

  claim tally(self)
    == tally(old self) + if old @is_holding() and old @is_at_stretch() { 1 } else { 0 }

  step = @current() else return

  // She isn't led across a gap, but waited for.
  if not @is_at_gap() { @spent += 1 }
  if not @is_holding() {
    @breath = @first_breath()
  } else if @breath < step.breaths {
    @breath += 1
  } else {
    if step.is_stretch() {
      @held.push((step, @breath))
      @carried = 0
    }

    @at += 1
    @breath = 0
  }
}

// All the breaths that have been counted toward stretches so far.
pub spec fn tally(session: Session) -> Int { session.held.sum(line => line.1) + session.finished() }

// The breaths to the end, with this one and those for the movements.
pub fn Session.breaths_left(self) -> Int {
  to_skip = if @is_holding() and @is_at_stretch() { 0 } else { @carried }
  length(@steps[@at..]) - @breath - to_skip
}

// By how many breaths the session will go past her allowance.
pub fn Session.overrun(self) -> Int {
  claim (result > 0) == (@allowance is some(most) and @spent + @breaths_left() > most)

  allowance = @allowance else return 0
  max(@spent + @breaths_left() - allowance, 0)
}

// Where she is if she has kept up. Until a movement is over, she's still in the step before it.
pub fn Session.place(self) -> Place {
  if @is_holding() { :current } else { :earlier(1) }
}

// How many steps she has got into, if that's where she is.
pub fn Session.entered(self, place: Place) -> Int {
  match place {
    :earlier(steps_back) => @at + 1 - steps_back
    :current => if @is_over() { @at } else { @at + 1 }
  }
}

// It's none if she hasn't started.
pub fn Session.position_at(self, place: Place) -> Position? {
  @steps.get(@entered(place) - 1)?.position
}

// The places that she can say she's in, in the order of the route.
pub fn Session.places(self) -> List<Place> {
  // She may have stopped following anywhere since the last stretch.
  claim every i, step in @steps {
    if i <= @at and only_connects(@steps, i + 1, @at) {
      any place in result { @position_at(place) == step.position }
    }
  }

  claim result.has(@place()) and every place in result { can_be_in(self, place) }
  claim are_in_order_and_distinct(self, result)

  // A position that comes twice stands for its later step, unless the earlier is her usual place.
  var places: List<Place> = [@place()]
  if @position_at(:current) != @position_at(@place()) { places.push(:current) }
  for steps_back in 1..=max(@at, 1) {
    invariant places.has(@place()) and only_connects(@steps, @at + 1 - steps_back, @at)
    invariant every other in places {
      can_be_in(self, other) and (other == @place() or @entered(other) > @at + 1 - steps_back)
    }

    invariant every i, step in @steps {
      if @at - steps_back < i <= @at {
        any other in places { @position_at(other) == step.position }
      }
    }

    place = Place.earlier(steps_back)
    if places.all(other => @position_at(other) != @position_at(place)) { places.insert(0, place) }
    if @steps.get(@at - steps_back)?.is_stretch() == true { break }
  }

  places
}

pub spec fn are_in_order_and_distinct(session: Session, places: [Place]) -> Bool {
  every later in 0..places.size {
    every i in 0..later {
      session.entered(places[i]) < session.entered(places[later])
        and session.position_at(places[i]) != session.position_at(places[later])
    }
  }
}

// She can't go back past a stretch.
pub spec fn can_be_in(session: Session, place: Place) -> Bool {
  :earlier(steps_back) = place else return true
  1 <= steps_back <= max(session.at, 1)
    and only_connects(session.steps, session.at + 1 - steps_back, session.at)
}

pub spec fn only_connects(steps: [Step], from: Int, to: Int) -> Bool {
  every i, step in steps { not (from <= i < to and step.is_stretch()) }
}

// Whether she has to be asked what became of the breaths that were counted in the current stretch.
pub fn Session.may_have_come_out(self, place: Place) -> Bool {
  // She's asked just when her answer makes a difference.
  claim if can_be_in(self, place) {
    result == (breaths_kept(self, place, :came_out) != breaths_kept(self, place, :never_went_in))
  }

  @finished() > @carried and 0 < @entered(place) <= @at
}

// Rules out more joints or poses for the rest of the session, and goes on from where she is.
pub fn Session.rule_out(edit self, more: Limits, place: Place, attempt: Attempt = :came_out) {
  require @places().has(place)
  claim @limits.sore == old @limits.sore + more.sore
  claim @limits.declined == old @limits.declined + more.declined
  claim @asked_for == old @asked_for and @allowance == old @allowance and @spent == old @spent
  claim @position_at(@place()) == old @position_at(place)
  claim keeps_count(old self, self, place, attempt)
  claim keeps_longer_hold(old self, self) and lengthens_nothing(old @steps, @steps)
  claim any planned: Session {
    is_rerouted(old self, planned, old @entered(place))
      and has_useful_stand_ins(old self, planned, old @entered(place))
      and is_fitted(planned, self)
  }

  // A side that she has done keeps its hold, and so its other side does too.
  claim @steps[..old @entered(place)] == (old @steps)[..old @entered(place)]

  // She loses no breath and gains none, unless she says that she never went in or hasn't started.
  claim if place == :current or (attempt == :came_out and old @at > 0) {
    tally(self) == tally(old self)
  }

  @replan(more, place, attempt)
  @fit_to_time()
}

// Finds the stand-ins and the route, with no regard to the time.
fn Session.replan(edit self, more: Limits, place: Place, attempt: Attempt) {
  require @places().has(place)
  claim @limits.sore == old @limits.sore + more.sore
  claim @limits.declined == old @limits.declined + more.declined
  claim @asked_for == old @asked_for and @allowance == old @allowance and @spent == old @spent
  claim @position_at(@place()) == old @position_at(place)
  claim is_rerouted(old self, self, old @entered(place))
  claim keeps_count(old self, self, place, attempt)
  claim keeps_longer_hold(old self, self) and lengthens_nothing(old @steps, @steps)
  claim has_useful_stand_ins(old self, self, old @entered(place))

  limits = Limits { sore: @limits.sore + more.sore, declined: @limits.declined + more.declined }
  (at, entered) = (@at, @entered(place))
  can_stay = entered > at and limits.allows(@steps[at].pose())

  // The breath during which she left doesn't count.
  comes_out = if entered > at { not can_stay } else { entered > 0 and attempt == :came_out }
  var carried = if comes_out { @finished() } else { @carried }, held = copy @held
  if carried > 0 and @next_stretch() is some(stretch) and not limits.allows(stretch.pose()) {
    held.push((stretch, carried))
    carried = 0
  }

  // A pose that she has to leave early is planned again, so that it gets a stand-in.
  wanted = @steps[if can_stay { entered } else { at }..]
  behind = @steps[..entered].list()
  has_longer_hold =
    @next_stretch() is some(next) and next.is_lengthened and limits.allows(next.pose())
  is_returning = (carried > 0 or has_longer_hold) and not (can_stay and @is_at_stretch())
  prove can_be_in(self, place)
  proof going_back_skips_no_stretch(@steps, min(entered, at), at, limits)
  prove is_paired(stretches_in(@steps), limits)
  proof pairs_survive_a_cut(@steps, entered, if can_stay { entered } else { at }, limits)
  ahead = if is_returning {
    plan_return(behind, wanted, limits)
  } else {
    plan(behind, wanted, limits)
  }

  proof stand_ins_are_as_asked(ahead, wanted, @asked_for, @allowance, limits)
  spec planned = ahead
  proof no_plan_lengthens(@steps, entered, if can_stay { entered } else { at }, ahead, limits)
  steps = behind + ahead
  proof even_pairs_make_even_totals(steps, limits)

  (now_at, breath) = if can_stay { (at, max(@breath, @first_breath())) } else { (entered, 0) }

  // Any breaths that she keeps are still those of the next stretch.
  prove steps[now_at..] == if can_stay { [@steps[at]] + planned } else { planned }
  prove if can_stay { @steps[at..] == [@steps[at]] + wanted }
  prove if is_returning { stretches_in(wanted).first() == @next_stretch() }
  prove if is_returning { stretches_in(steps[now_at..]) == stretches_in(planned) }
  prove if is_returning or (can_stay and @is_at_stretch()) {
    stretches_in(steps[now_at..]).first() == @next_stretch()
  }

  self = Session { ..self, limits, steps, at: now_at, held, breath, carried }
}

// A right side can't be lengthened, since its left is over and the two have to match.
pub fn Session.can_stay_longer(self) -> Bool {
  claim result == has_room_to_stay(self)

  step = @current() else return false
  @is_holding()
    and step.is_stretch()
    and step.position.side != :right
    and step.breaths < most_breaths
}

// Lengthens the stretch that she's in, if it can be, and fits the rest around it.
pub fn Session.stay_longer(edit self) {
  claim if has_room_to_stay(old self) {
    any planned: Session {
      is_two_breaths_longer(old self, planned) and is_fitted(planned, self)
    }
  } else {
    identical(self, old self)
  }

  // No breath is skipped, repeated or restarted, and she stays in her pose.
  claim (@at, @breath, @carried, @spent) == old (@at, @breath, @carried, @spent)
  claim @held == old @held and @current()?.position == old @current()?.position

  // Fitting takes none of the extra breaths back.
  claim if has_room_to_stay(old self) and old @current() is some(step) {
    @next_stretch() == with_two_more(step)
  }

  if not @can_stay_longer() { return }
  @lengthen()
  @fit_to_time()
}

fn Session.lengthen(edit self) {
  proved require has_room_to_stay(self)
  claim is_two_breaths_longer(old self, self)

  // The last step that she has begun is the right side, or this very step if the pose has no sides.
  (at, last) = (@at, @begun() - 1)
  var steps = copy @steps
  steps[at] = @steps[at].lengthened()
  steps[last] = @steps[last].lengthened()

  // Those are just the sides of her stretch, so every pair is still even.
  proof the_next_stretch_is_the_other_side(@steps, at, @limits)
  prove sides_owed(self) == if @steps[at].position.side == :left { 1 } else { 0 }
  proof ends_at_the_other_side(@steps, at, last)
  proof longer_pairs_are_even(@steps, steps, at, last, @limits)
  proof even_pairs_make_even_totals(steps, @limits)
  self = Session { ..self, steps }
}

pub spec fn has_room_to_stay(session: Session) -> Bool {
  session.breath > 0
    and session.current() is some(step)
    and step.purpose != :connecting
    and step.position.side != :right
    and step.breaths < 30
}

pub spec fn with_two_more(step: Step) -> Step {
  Step { ..step, breaths: min(step.breaths + 2, 30), is_lengthened: true }
}

// The stretch that she's in has two more breaths, and so has the next if she's on a left side.
// Nothing else has changed.
pub spec fn is_two_breaths_longer(before: Session, after: Session) -> Bool {
  at = before.at
  is_on_the_left = before.current()?.position.side == :left
  (after.at, after.breath, after.carried, after.spent)
      == (before.at, before.breath, before.carried, before.spent)
    and after.held == before.held
    and after.limits == before.limits
    and after.asked_for == before.asked_for
    and after.allowance == before.allowance
    and after.cut == before.cut
    and after.steps.size == before.steps.size
    and every i, step in before.steps {
      is_next = i > at and step.is_stretch() and only_connects(before.steps, at + 1, i)
      after.steps[i]
        == if i == at or (is_on_the_left and is_next) { with_two_more(step) } else { step }
    }
}

// Unless its pose is ruled out, a stretch that she has lengthened is still the next, with its hold.
pub spec fn keeps_longer_hold(before: Session, after: Session) -> Bool {
  not is_owed_longer_hold(before, after.limits) or after.next_stretch() == before.next_stretch()
}

pub spec fn is_owed_longer_hold(session: Session, limits: Limits) -> Bool {
  session.next_stretch() is some(stretch)
    and stretch.is_lengthened
    and limits.allows(stretch.pose())
}

// Each stretch that's lengthened already was, so no stand-in inherits extra breaths.
pub spec fn lengthens_nothing(before: [Step], after: [Step]) -> Bool {
  every step in stretches_in(after) {
    not step.is_lengthened or any other in stretches_in(before) { is_same_stretch(step, other) }
  }
}

// Fits the stretches that she hasn't begun into what's unspent.
fn Session.fit_to_time(edit self) {
  claim is_fitted(old self, self)
  claim keeps_longer_hold(old self, self) and lengthens_nothing(old @steps, @steps)
  claim @finished() == old @finished()
    and (@finished() == 0 or @next_stretch() == old @next_stretch())

  allowance = @allowance else return
  begun = @begun()
  (behind, ahead) = (@steps[..begun].list(), @steps[begun..].list())
  served = @held.map(line => line.0) + behind[@at..].filter(step => step.is_stretch())
  room = allowance - @spent - (@breaths_left() - length(ahead))
  stretches = ahead.filter(step => step.is_stretch())
  fitted = fit(behind, stretches, served.map(step => step.pose().aim), room, @limits)
  prove every step in stretches_in(fitted.steps) {
    is_as_asked(step, @asked_for, @allowance, @limits)
  }

  spec kept = behind
  spec onward = fitted.steps
  proof no_fit_lengthens(@steps, begun, onward)
  steps = behind + fitted.steps

  // The steps that she has begun are as they were, so her count still belongs to the same stretch.
  prove steps[..begun] == kept and steps[begun..] == onward
  prove steps[@at..] == @steps[@at..begun] + onward
  prove @steps[@at..] == @steps[@at..begun] + ahead
  proof even_pairs_make_even_totals(steps, @limits)
  prove if @finished() > 0 {
    stretches_in(steps[@at..]).first() == stretches_in(@steps[@at..]).first()
  }

  self = Session { ..self, steps, cut: @cut + fitted.cut }
  prove allowance - @spent - @breaths_left() == room - length(onward)
}

// With no allowance, nothing changes. Otherwise only the stretches that she hasn't begun do. They
// use the breaths that they can, and run over only if they can't be shorter.
pub spec fn is_fitted(planned: Session, fitted: Session) -> Bool {
  allowance = planned.allowance else return identical(fitted, planned)
  begun = planned.begun()
  if fitted.steps.size < begun or fitted.cut.size < planned.cut.size { return false }

  (behind, ahead) = (fitted.steps[..begun], fitted.steps[begun..])
  unused = allowance - fitted.spent - fitted.breaths_left()
  (fitted.at, fitted.breath, fitted.carried, fitted.spent)
      == (planned.at, planned.breath, planned.carried, planned.spent)
    and fitted.held == planned.held
    and fitted.limits == planned.limits
    and fitted.asked_for == planned.asked_for
    and fitted.allowance == allowance
    and behind == planned.steps[..begun]
    and fitted.cut[..planned.cut.size] == planned.cut
    and is_cut_from(
      ahead,
      stretches_in(planned.steps[begun..]),
      fitted.cut[planned.cut.size..],
      behind,
      planned.limits,
    )
    and is_full(stretches_in(ahead), unused)
    and (unused >= 0 or cannot_be_shorter(stretches_in(ahead), behind, planned.limits))
}

// How many steps there are to the end of the last stretch that she has begun, on both of its sides,
// or to where she is, if that's further.
pub fn Session.begun(self) -> Int {
  spec here = @entered(@place())
  claim here <= result <= @steps.size and (result == here or @steps[result - 1].is_stretch())
  claim stretches_in(@steps[here..result]).size == sides_owed(self)
  claim is_paired(stretches_in(@steps[..result]), @limits)
  claim is_paired(stretches_in(@steps[result..]), @limits)

  entered = @entered(@place())
  is_lengthened = @next_stretch()?.is_lengthened == true
  is_returning = (@carried > 0 or is_lengthened) and not (@is_holding() and @is_at_stretch())

  // Wherever the steps are split, so are their stretches, which are known to be in pairs.
  spec done = stretches_in(@steps[..entered])
  spec rest = stretches_in(@steps[entered..])
  prove stretches_in(@steps) == done + rest
  for at in entered..@steps.size {
    invariant stretches_in(@steps[entered..at]).size == 0
      or (is_returning
        and stretches_in(@steps[entered..at]).size == 1
        and stretches_in(@steps[entered..at])[0].position.side == :left)

    step = @steps[at]
    prove stretches_in(@steps[entered..at + 1])
      == stretches_in(@steps[entered..at]) + if step.is_stretch() { [step] } else { [] }
    prove rest == stretches_in(@steps[entered..at + 1]) + stretches_in(@steps[at + 1..])
    prove stretches_in(@steps[..at + 1]) == done + stretches_in(@steps[entered..at + 1])
    if not step.is_stretch() { continue }
    if not is_returning and step.position.side != :right { break }
    if step.position.side != :left { return at + 1 }
  }

  entered
}

// How many sides she has yet to finish, other than one that she's in, of a stretch that has a
// breath counted, that she has lengthened or that she's in.
pub spec fn sides_owed(session: Session) -> Int {
  next = stretches_in(session.steps[session.entered(session.place())..]).first() else return 0
  is_returning = (session.carried > 0 or session.next_stretch()?.is_lengthened == true)
    and not (session.is_holding() and session.is_at_stretch())
  match next.position.side {
    :right => 1
    :left if is_returning => 2
    :both if is_returning => 1
    else => 0
  }
}

// The new route goes on from the last step that she entered, and loses no stretch that it can keep.
pub spec fn is_rerouted(before: Session, after: Session, entered: Int) -> Bool {
  after.entered(after.place()) == entered
    and after.cut == before.cut
    and after.steps[..entered] == before.steps[..entered]
    and chosen_and_allowed(after.steps[entered..], after.limits)
      == chosen_and_allowed(before.steps[entered..], after.limits)
}

// If she may stay in the pose that she's in, the count goes on from where it was. The breaths that
// she has finished in a stretch stay with it, or go to the summary if it's ruled out. To say that
// she never went in takes back only those since she last came out. Earlier counts never change.
pub spec fn keeps_count(before: Session, after: Session, place: Place, attempt: Attempt) -> Bool {
  stays = place == :current and before.current() is some(step) and after.limits.allows(step.pose())
  kept = breaths_kept(before, place, attempt)
  breath = max(before.breath, if before.is_at_stretch() { before.carried + 1 } else { 1 })
  after.is_holding() == stays
    and (not stays or (after.current() == before.current() and after.breath == breath))
    and match before.next_stretch() {
      some(stretch) if kept > 0 and after.limits.allows(stretch.pose()) =>
        after.held == before.held and after.finished() == kept and after.next_stretch() == stretch
      some(stretch) if kept > 0 =>
        after.held == before.held + [(stretch, kept)] and after.finished() == 0
      else => after.held == before.held and after.finished() == 0
    }
}

pub spec fn breaths_kept(before: Session, place: Place, attempt: Attempt) -> Int {
  went_in = place == :current or (attempt == :came_out and before.at > 0)
  if went_in { before.finished() } else { before.carried }
}

// The stand-ins ahead of her add no gap, and none repeats the stretch beside it. If she's on her
// way back to a stretch, that's true of what comes after it.
pub spec fn has_useful_stand_ins(before: Session, after: Session, entered: Int) -> Bool {
  wanted = stretches_in(before.steps[if after.is_holding() { entered } else { before.at }..])
  (behind, ahead) = (after.steps[..entered], after.steps[entered..])
  if (after.carried > 0 or is_owed_longer_hold(before, after.limits))
      and not (after.is_holding() and after.is_at_stretch()) {
    return comes_back_to(ahead, wanted, after.limits)
  }

  adds_no_gap(behind, ahead, wanted, after.limits)
    and repeats_nothing(stretches_in(behind).last(), stretches_in(ahead))
}

proof fn going_back_skips_no_stretch(steps: [Step], to: Int, from: Int, limits: Limits) {
  require 0 <= to <= from <= steps.size and only_connects(steps, to, from)
  claim stretches_in(steps[..to]) == stretches_in(steps[..from])
  claim stretches_in(steps[..to]) + stretches_in(steps[from..]) == stretches_in(steps)
  claim chosen_and_allowed(steps[to..], limits) == chosen_and_allowed(steps[from..], limits)
  claim every step: Step {
    if step.is_stretch() {
      steps[..to].count(other => other == step) == steps[..from].count(other => other == step)
    }
  }

  if to < from { going_back_skips_no_stretch(steps, to + 1, from, limits) }
}

// The steps that she entered and those still wanted either skip some connecting poses, or share one
// step that's ruled out.
proof fn pairs_survive_a_cut(steps: [Step], entered: Int, from: Int, limits: Limits) {
  require 0 <= entered <= steps.size and 0 <= from <= steps.size
  require is_paired(stretches_in(steps), limits)
  require if entered <= from {
    only_connects(steps, entered, from)
  } else {
    entered == from + 1 and not limits.allows(steps[from].pose())
  }

  claim is_paired(stretches_in(steps[..entered]) + stretches_in(steps[from..]), limits)
  claim chosen_and_allowed(steps[entered..], limits) == chosen_and_allowed(steps[from..], limits)

  if entered <= from { going_back_skips_no_stretch(steps, entered, from, limits) }
}

proof fn stand_ins_are_as_asked(
  planned: [Step],
  wanted: [Step],
  asked_for: [Stretch],
  allowance: Int?,
  limits: Limits,
) {
  require every step in wanted {
    not step.is_stretch() or is_as_asked(step, asked_for, allowance, limits)
  }

  require every step in stretches_in(planned) {
    any other in stretches_in(wanted) { takes_the_place_of(step, other, limits) }
  }

  claim every step in planned {
    not step.is_stretch() or is_as_asked(step, asked_for, allowance, limits)
  }

  prove every step in stretches_in(wanted) { is_as_asked(step, asked_for, allowance, limits) }
}

proof fn no_plan_lengthens(
  steps: [Step],
  entered: Int,
  from: Int,
  planned: [Step],
  limits: Limits,
) {
  require 0 <= entered <= steps.size and 0 <= from <= steps.size
  require every step in stretches_in(planned) {
    any other in stretches_in(steps[from..]) { takes_the_place_of(step, other, limits) }
  }

  claim lengthens_nothing(steps, steps[..entered] + planned)

  prove stretches_in(steps) == stretches_in(steps[..from]) + stretches_in(steps[from..])
}

proof fn no_fit_lengthens(steps: [Step], begun: Int, fitted: [Step]) {
  require 0 <= begun <= steps.size
  require every step in stretches_in(fitted) {
    any other in stretches_in(steps[begun..]) { is_same_stretch(step, other) }
  }

  claim lengthens_nothing(steps, steps[..begun] + fitted)
}

proof fn the_next_stretch_is_the_other_side(steps: [Step], at: Int, limits: Limits) {
  require 0 <= at < steps.size and steps[at].is_stretch() and is_paired(stretches_in(steps), limits)
  require every i in at..steps.size { limits.allows(steps[i].pose()) }

  spec next = stretches_in(steps[at + 1..]).first()
  claim if steps[at].position.side == :left {
    next is some(right) and is_pair(steps[at], right)
  } else {
    next?.position.side != :right
  }

  (done, rest) = (stretches_in(steps[..at]), stretches_in(steps[at + 1..]))
  prove steps == steps[..at] + [steps[at]] + steps[at + 1..]
  prove stretches_in(steps) == done + [steps[at]] + rest
  prove stretches_in(steps)[done.size] == steps[at]
  prove if rest.size > 0 {
    stretches_in(steps)[done.size + 1] == rest[0] and limits.allows(rest[0].pose())
  }
}

// If `last` is the only stretch since `at`, it's the next one, and the steps between them connect.
proof fn ends_at_the_other_side(steps: [Step], at: Int, last: Int) {
  require 0 <= at <= last < steps.size and steps[last].is_stretch()
  require stretches_in(steps[at + 1..last + 1]).size <= 1
  claim (at == last) == (stretches_in(steps[at + 1..last + 1]).size == 0)
  claim only_connects(steps, at + 1, last)
  claim if at < last {
    stretches_in(steps[at + 1..last]).size == 0
      and stretches_in(steps[at + 1..]).first() == steps[last]
  }
}

// The stretches split into those before, the one or two sides that grow, and those after.
proof fn longer_pairs_are_even(steps: [Step], longer: [Step], at: Int, last: Int, limits: Limits) {
  require 0 <= at <= last < steps.size
    and steps[at].is_stretch()
    and is_paired(stretches_in(steps), limits)
  require if at == last {
    steps[at].position.side == :both
  } else {
    is_pair(steps[at], steps[last]) and stretches_in(steps[at + 1..last]).size == 0
  }

  require longer.size == steps.size and every i, step in steps {
    longer[i] == if i == at or i == last { with_two_more(step) } else { step }
  }

  claim is_paired(stretches_in(longer), limits)

  (before, after) = (steps[..at], steps[last + 1..])
  (sides, grown) = (stretches_in(steps[at..last + 1]), stretches_in(longer[at..last + 1]))
  prove steps == before + steps[at..last + 1] + after
  if at < last {
    prove longer[at..last + 1] == [longer[at]] + steps[at + 1..last] + [longer[last]]
    prove sides == [steps[at], steps[last]] and grown == [longer[at], longer[last]]
  }

  prove stretches_in(steps) == stretches_in(before) + sides + stretches_in(after)
  prove stretches_in(longer) == stretches_in(before) + grown + stretches_in(after)
}
