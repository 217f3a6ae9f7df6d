// Plans the rest of a session again, from the place where she is.
part of session

// What she says of the current stretch, if she's in an earlier step.
pub table Attempt | label: Str {
  came_out        | "I came out of it"
  never_went_in   | "I never went in"
}

// Whether she has to be asked what became of the breaths that were counted in the current stretch.
pub fn Session.may_have_come_out(self, place: Place) -> Bool {
  // She's asked just when her answer makes a difference.
  claim if can_be_in(self, place) {
    result == (breaths_kept(self, place, :came_out) != breaths_kept(self, place, :never_went_in))
  }

  @finished() > @carried and 0 < @entered(place) <= @at
}

// Rules out more joints or poses for the rest of the session, and goes on from where she is.
pub fn Session.rule_out(edit self, more: Limits, place: Place, attempt: Attempt = :came_out) {
  require @places().has(place)
  claim @limits.sore == old @limits.sore + more.sore
  claim @limits.declined == old @limits.declined + more.declined
  claim @asked_for == old @asked_for and @allowance == old @allowance and @spent == old @spent
  claim @position_at(@place()) == old @position_at(place)
  claim keeps_count(old self, self, place, attempt)
  claim keeps_longer_hold(old self, self) and lengthens_nothing(old @steps, @steps)
  claim any planned: Session {
    is_rerouted(old self, planned, old @entered(place))
      and has_useful_stand_ins(old self, planned, old @entered(place))
      and is_fitted(planned, self)
  }

  // A side that she has done keeps its hold, and so its other side does too.
  claim @steps[..old @entered(place)] == (old @steps)[..old @entered(place)]

  // She loses no breath and gains none, unless she says that she never went in or hasn't started.
  claim if place == :current or (attempt == :came_out and old @at > 0) {
    tally(self) == tally(old self)
  }

  @replan(more, place, attempt)
  @fit_to_time()
}

// Finds the stand-ins and the route, with no regard to the time.
fn Session.replan(edit self, more: Limits, place: Place, attempt: Attempt) {
  require @places().has(place)
  claim @limits.sore == old @limits.sore + more.sore
  claim @limits.declined == old @limits.declined + more.declined
  claim @asked_for == old @asked_for and @allowance == old @allowance and @spent == old @spent
  claim @position_at(@place()) == old @position_at(place)
  claim is_rerouted(old self, self, old @entered(place))
  claim keeps_count(old self, self, place, attempt)
  claim keeps_longer_hold(old self, self) and lengthens_nothing(old @steps, @steps)
  claim has_useful_stand_ins(old self, self, old @entered(place))

  limits = Limits { sore: @limits.sore + more.sore, declined: @limits.declined + more.declined }
  entered = @entered(place)
  can_stay = entered > @at and limits.allows(@steps[@at].pose())

  // The breath during which she left doesn't count.
  comes_out = if entered > @at { not can_stay } else { entered > 0 and attempt == :came_out }
  var carried = if comes_out { @finished() } else { @carried }

  // She won't go back to a stretch that's ruled out, so its breaths go to the summary.
  var next = @next_stretch(), held = copy @held
  if next is some(stretch) and not limits.allows(stretch.pose()) {
    if carried > 0 { held.push((stretch, carried)) }
    (next, carried) = (none, 0)
  }

  // A pose that she has to leave early is planned again, so that it gets a stand-in.
  first_wanted = if can_stay { entered } else { @at }
  (behind, wanted) = (@steps[..entered], @steps[first_wanted..])
  is_returning = is_returning_to(next, carried, can_stay and @is_at_stretch())
  proof pairs_survive_a_reroute(@steps, entered, first_wanted, limits)
  ahead = if is_returning {
    plan_return(behind, wanted, limits)
  } else {
    plan(behind, wanted, limits)
  }

  (at, breath) = if can_stay { (@at, max(@breath, @first_breath())) } else { (entered, 0) }

  proof going_back_skips_no_stretch(@steps, min(entered, @at), @at, limits)
  proof a_new_plan_keeps_the_rules(self, entered, first_wanted, ahead, limits)
  proof her_stretch_is_still_next(@steps, @at, entered, at, ahead, is_returning)
  self = Session { ..self, limits, steps: behind.list() + ahead, at, held, breath, carried }
}

// She's led back to the next stretch if she has begun it, by finishing a breath or lengthening it,
// and isn't in it.
fn is_returning_to(next: Step?, carried: Int, is_in_it: Bool) -> Bool {
  (carried > 0 or next?.is_lengthened == true) and not is_in_it
}

// The new route goes on from the last step that she entered, and loses no stretch that it can keep.
pub spec fn is_rerouted(before: Session, after: Session, entered: Int) -> Bool {
  after.entered(after.place()) == entered
    and after.cut == before.cut
    and after.steps[..entered] == before.steps[..entered]
    and chosen_and_allowed(after.steps[entered..], after.limits)
      == chosen_and_allowed(before.steps[entered..], after.limits)
}

// If she may stay in the pose that she's in, the count goes on from where it was. The breaths that
// she has finished in a stretch stay with it, or go to the summary if it's ruled out. To say that
// she never went in takes back only those since she last came out. Earlier counts never change.
pub spec fn keeps_count(before: Session, after: Session, place: Place, attempt: Attempt) -> Bool {
  stays = place == :current and before.current() is some(step) and after.limits.allows(step.pose())
  kept = breaths_kept(before, place, attempt)
  breath = max(before.breath, if before.is_at_stretch() { before.carried + 1 } else { 1 })
  after.is_holding() == stays
    and (not stays or (after.current() == before.current() and after.breath == breath))
    and match before.next_stretch() {
      some(stretch) if kept > 0 and after.limits.allows(stretch.pose()) =>
        after.held == before.held and after.finished() == kept and after.next_stretch() == stretch
      some(stretch) if kept > 0 =>
        after.held == before.held + [(stretch, kept)] and after.finished() == 0
      else => after.held == before.held and after.finished() == 0
    }
}

pub spec fn breaths_kept(before: Session, place: Place, attempt: Attempt) -> Int {
  went_in = place == :current or (attempt == :came_out and before.at > 0)
  if went_in { before.finished() } else { before.carried }
}

// The stand-ins ahead of her add no gap, and none repeats the stretch beside it. If she's on her
// way back to a stretch, that's true of what comes after it.
pub spec fn has_useful_stand_ins(before: Session, after: Session, entered: Int) -> Bool {
  wanted = stretches_in(before.steps[if after.is_holding() { entered } else { before.at }..])
  (behind, ahead) = (after.steps[..entered], after.steps[entered..])
  if (after.carried > 0 or is_owed_longer_hold(before, after.limits))
      and not (after.is_holding() and after.is_at_stretch()) {
    return comes_back_to(ahead, wanted, after.limits)
  }

  adds_no_gap(behind, ahead, wanted, after.limits)
    and repeats_nothing(stretches_in(behind).last(), stretches_in(ahead))
}

// The steps that she entered and those still wanted either skip some connecting poses, or share one
// step that's ruled out.
proof fn pairs_survive_a_reroute(steps: [Step], entered: Int, first_wanted: Int, limits: Limits) {
  require 0 <= entered <= steps.size and 0 <= first_wanted <= steps.size
  require is_paired(stretches_in(steps), limits)
  require if entered <= first_wanted {
    only_connects(steps, entered, first_wanted)
  } else {
    entered == first_wanted + 1 and not limits.allows(steps[first_wanted].pose())
  }

  claim is_paired(stretches_in(steps[..entered]) + stretches_in(steps[first_wanted..]), limits)
  claim chosen_and_allowed(steps[entered..], limits)
    == chosen_and_allowed(steps[first_wanted..], limits)

  if entered <= first_wanted {
    going_back_skips_no_stretch(steps, entered, first_wanted, limits)
  }
}

proof fn going_back_skips_no_stretch(steps: [Step], to: Int, from: Int, limits: Limits) {
  require 0 <= to <= from <= steps.size and only_connects(steps, to, from)
  claim stretches_in(steps[..to]) == stretches_in(steps[..from])
  claim stretches_in(steps[..to]) + stretches_in(steps[from..]) == stretches_in(steps)
  claim chosen_and_allowed(steps[to..], limits) == chosen_and_allowed(steps[from..], limits)
  claim every step: Step {
    if step.is_stretch() {
      steps[..to].count(other => other == step) == steps[..from].count(other => other == step)
    }
  }

  if to < from { going_back_skips_no_stretch(steps, to + 1, from, limits) }
}

// With the steps `ahead` after those that she entered, the claims on a Session's steps still hold.
proof fn a_new_plan_keeps_the_rules(
  session: Session,
  entered: Int,
  first_wanted: Int,
  ahead: [Step],
  limits: Limits,
) {
  require 0 <= entered <= session.steps.size and 0 <= first_wanted <= session.steps.size

  spec behind = session.steps[..entered]
  spec wanted = session.steps[first_wanted..]

  require is_plan_for(ahead, behind, wanted, limits)
  require every step in session.steps {
    not step.is_stretch() or is_as_asked(step, session.asked_for, session.allowance, limits)
  }

  claim lengthens_nothing(session.steps, behind + ahead)
  claim every step in ahead {
    not step.is_stretch() or is_as_asked(step, session.asked_for, session.allowance, limits)
  }

  claim every pose: Pose {
    if limits.allows(pose) { imbalance(behind + ahead, pose) == 0 }
  }

  stand_ins_are_as_asked(ahead, wanted, session.asked_for, session.allowance, limits)
  no_plan_lengthens(session.steps, entered, first_wanted, ahead, limits)
  even_pairs_make_even_totals(behind + ahead, limits)
}

proof fn no_plan_lengthens(
  steps: [Step],
  entered: Int,
  from: Int,
  planned: [Step],
  limits: Limits,
) {
  require 0 <= entered <= steps.size and 0 <= from <= steps.size
  require every step in stretches_in(planned) {
    any other in stretches_in(steps[from..]) { takes_the_place_of(step, other, limits) }
  }

  claim lengthens_nothing(steps, steps[..entered] + planned)

  prove stretches_in(steps) == stretches_in(steps[..from]) + stretches_in(steps[from..])
}

// If she stays in a stretch or is led back to one, any breaths that she keeps are still its own.
proof fn her_stretch_is_still_next(
  steps: [Step],
  was_at: Int,
  entered: Int,
  at: Int,
  ahead: [Step],
  is_returning: Bool,
) {
  require 0 <= was_at <= steps.size and 0 <= entered <= steps.size

  spec can_stay = at != entered

  require if can_stay { at == was_at and entered == at + 1 }

  spec wanted = steps[if can_stay { entered } else { was_at }..]

  require if is_returning { stretches_in(ahead).first() == stretches_in(wanted).first() }

  spec onward = (steps[..entered] + ahead)[at..]
  claim onward == if can_stay { [steps[at]] + ahead } else { ahead }
  claim if is_returning or (can_stay and steps[at].is_stretch()) {
    stretches_in(onward).first() == stretches_in(steps[was_at..]).first()
  }
}
