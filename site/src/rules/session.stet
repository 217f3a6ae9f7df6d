// A session that's under way. Its type carries the page's rules, so no handler can break them.
// This file starts one, and each part has one more job. In every file the code comes first, then
// the spec functions that its claims are worded with, and then the lemmas that prove them.
import ./fit { fit }
import ./fit_promises { cannot_be_shorter, has_fair_hold, is_cut_from, is_full, is_same_stretch }
import ./limits { Limits }
import ./pairs { even_pairs_make_even_totals, is_pair, is_paired }
import ./plan { has_gap_before, is_joined_if_possible, is_plan_for, plan, plan_return }
import ./poses { Joint, Pose, Position, loads }
import ./postures { lies_down, sits_up }
import ./sequences { Stretch, steps_of }
import ./stand_in_promises {
  adds_no_gap, chosen_and_allowed, comes_back_to, repeats_nothing, takes_the_place_of,
}
import ./steps { Step, imbalance, length, most_breaths, stretches_in }
import ./transitions { leads_to }

part session/counting, session/places, session/rerouting, session/staying_longer, session/fitting

pub type Session {
  pub readonly limits: Limits,
  pub readonly steps: List<Step>,
  // The index of the current step, and so how many steps are over.
  pub readonly at: Int = 0,
  // The stretches that are over, each with the breaths that were counted in it, if any were.
  pub readonly held: List<(Step, Int)> = [],
  // Which breath of the current step this is. It's 0 during the movement into it.
  pub readonly breath: Int = 0,
  // The breaths that she had finished when she last came out of the stretch that she's now in, or
  // on her way back to.
  pub readonly carried: Int = 0,
  // The sequence that she picked.
  pub readonly asked_for: List<Stretch>,
  // The breaths that she has time for. With none, the sequence is done as written.
  pub readonly allowance: Int?,
  // The breaths that were led to their end, even those that she has taken back.
  pub readonly spent: Int = 0,
  // The stretches that were left out for time, each by the pose that she asked for.
  pub readonly cut: List<Pose> = [],
}
  claim 0 <= @at <= @steps.size and 0 <= @breath and 0 <= @carried
  claim if @breath > 0 { @at < @steps.size and @breath <= @steps[@at].breaths }
  claim if @breath > 0 and @steps[@at].is_stretch() { @carried < @breath }
  claim if @carried > 0 {
    @at > 0 and stretches_in(@steps[@at..]).first() is some(step) and @carried < step.breaths
  }
  // Unless it's ruled out, a stretch that's over is counted once, for exactly its planned breaths.
  claim every step: Step {
    if step.is_stretch() and @limits.allows(step.pose()) {
      @held.count(line => line.0 == step) == @steps[..@at].count(other => other == step)
    }
  }
  claim every line in @held {
    if @limits.allows(line.0.pose()) {
      line.1 == line.0.breaths
    } else {
      0 < line.1 <= line.0.breaths
    }
  }
  // Neither the current step nor any later one loads a sore joint, or has been declined.
  claim every i in @at..@steps.size { @limits.allows(@steps[i].pose()) }
  // Every movement that's still to be made is a listed transition, unless there's no route.
  claim every i in 1..@steps.size {
    i < @at + min(@breath, 1) or is_joined_if_possible(@steps[i - 1], @steps[i], @limits)
  }
  // The next stretch after a left side is its right side, with the same breaths.
  claim is_paired(stretches_in(@steps), @limits)
  // From start to finish, a pose that isn't ruled out has the same breaths on each side.
  claim every pose: Pose {
    if @limits.allows(pose) { imbalance(@steps, pose) == 0 }
  }
  // However many stand-ins there have been, a stretch has the aim that she asked for. It has the
  // breaths too, unless she has set a time or lengthened it.
  claim every step in @steps {
    not step.is_stretch() or is_as_asked(step, @asked_for, @allowance, @limits)
  }

pub fn Session.new(stretches: [Stretch], sore: [Joint], allowance: Int? = none) -> Session {
  claim result.limits.sore == sore and result.limits.declined.is_empty()
  claim result.asked_for == stretches
  claim result.at == 0 and result.held.is_empty() and result.breath == 0 and result.carried == 0
  claim every step in stretches_in(result.steps) { not step.is_lengthened }
  claim repeats_nothing(none, stretches_in(result.steps))
  claim adds_no_gap([], result.steps, stretches_in(steps_of(stretches)), result.limits)
  claim every step in result.steps {
    every joint in sore { not loads(step.pose()).has(joint) }
  }

  claim any planned: Session {
    is_start(planned, stretches, allowance) and is_fitted(planned, result)
  }

  var session = Session.unfitted(stretches, sore, allowance)
  session.fit_to_time()
  session
}

fn Session.unfitted(stretches: [Stretch], sore: [Joint], allowance: Int?) -> Session {
  claim result.limits.sore == sore and result.limits.declined.is_empty()
  claim is_start(result, stretches, allowance) and result.begun() == 0
  claim every step in stretches_in(result.steps) { not step.is_lengthened }
  claim adds_no_gap(
    [],
    stretches_in(result.steps),
    stretches_in(steps_of(stretches)),
    result.limits,
  )

  limits = Limits { sore: sore.list() }
  steps = plan([], steps_of(stretches), limits)
  proof stand_ins_are_as_asked(steps, steps_of(stretches), stretches, allowance, limits)
  proof even_pairs_make_even_totals(steps, limits)
  Session { steps, limits, asked_for: stretches.list(), allowance }
}

pub spec fn is_as_asked(step: Step, asked_for: [Stretch], allowance: Int?, limits: Limits) -> Bool {
  asked_for.has(Stretch { pose: step.original(), breaths: step.written })
    and has_hold_as_asked(step, allowance)
    and step.pose().aim == step.original().aim
    and (step.purpose == :chosen or not limits.allows(step.original()))
}

pub spec fn has_hold_as_asked(step: Step, allowance: Int?) -> Bool {
  if allowance is none {
    if step.is_lengthened { step.breaths > step.written } else { step.breaths == step.written }
  } else {
    has_fair_hold(step) or (step.is_lengthened and step.breaths > 3 * step.written)
  }
}

// Nothing has been done or cut, and the plan has each of her stretches that's allowed.
pub spec fn is_start(planned: Session, stretches: [Stretch], allowance: Int?) -> Bool {
  planned.asked_for == stretches
    and planned.allowance == allowance
    and (planned.at, planned.breath, planned.carried, planned.spent) == (0, 0, 0, 0)
    and planned.held.is_empty()
    and planned.cut.is_empty()
    and chosen_and_allowed(planned.steps, planned.limits)
      == chosen_and_allowed(steps_of(stretches), planned.limits)
    and repeats_nothing(none, stretches_in(planned.steps))
    and adds_no_gap([], planned.steps, stretches_in(steps_of(stretches)), planned.limits)
}

proof fn stand_ins_are_as_asked(
  planned: [Step],
  wanted: [Step],
  asked_for: [Stretch],
  allowance: Int?,
  limits: Limits,
) {
  require every step in wanted {
    not step.is_stretch() or is_as_asked(step, asked_for, allowance, limits)
  }

  require every step in stretches_in(planned) {
    any other in stretches_in(wanted) { takes_the_place_of(step, other, limits) }
  }

  claim every step in planned {
    not step.is_stretch() or is_as_asked(step, asked_for, allowance, limits)
  }

  prove every step in stretches_in(wanted) { is_as_asked(step, asked_for, allowance, limits) }
}
