// Keeps a session to her time, by fitting the stretches that she hasn't begun.
part of session

// By how many breaths the session will go past her allowance.
pub fn Session.overrun(self) -> Int {
  claim (result > 0) == (@allowance is some(most) and @spent + @breaths_left() > most)

  allowance = @allowance else return 0
  max(@spent + @breaths_left() - allowance, 0)
}

// Fits the stretches that she hasn't begun into what's unspent.
fn Session.fit_to_time(edit self) {
  claim is_fitted(old self, self)
  claim keeps_longer_hold(old self, self) and lengthens_nothing(old @steps, @steps)
  claim @finished() == old @finished()
    and (@finished() == 0 or @next_stretch() == old @next_stretch())

  allowance = @allowance else return
  begun = @begun()
  (behind, ahead) = (@steps[..begun].list(), @steps[begun..].list())
  served = @held.map(line => line.0) + behind[@at..].filter(step => step.is_stretch())
  room = allowance - @spent - (@breaths_left() - length(ahead))
  stretches = ahead.filter(step => step.is_stretch())
  fitted = fit(behind, stretches, served.map(step => step.pose().aim), room, @limits)

  prove every step in stretches_in(fitted.steps) {
    is_as_asked(step, @asked_for, @allowance, @limits)
  }

  proof no_fit_lengthens(@steps, begun, fitted.steps)
  proof what_is_begun_stays(@steps, @at, begun, fitted.steps)
  proof even_pairs_make_even_totals(behind + fitted.steps, @limits)
  self = Session { ..self, steps: behind + fitted.steps, cut: @cut + fitted.cut }
  prove allowance - @spent - @breaths_left() == room - length(@steps[begun..])
}

// How many steps there are to the end of the last stretch that she has begun, on both of its sides,
// or to where she is, if that's further.
pub fn Session.begun(self) -> Int {
  spec here = @entered(@place())
  claim here <= result <= @steps.size and (result == here or @steps[result - 1].is_stretch())
  claim stretches_in(@steps[here..result]).size == sides_owed(self)
  claim is_paired(stretches_in(@steps[..result]), @limits)
  claim is_paired(stretches_in(@steps[result..]), @limits)

  entered = @entered(@place())
  is_returning = is_returning_to(@next_stretch(), @carried, @is_holding() and @is_at_stretch())

  // Wherever the steps are split, so are their stretches, which are known to be in pairs.
  spec done = stretches_in(@steps[..entered])
  spec rest = stretches_in(@steps[entered..])
  prove stretches_in(@steps) == done + rest
  for at in entered..@steps.size {
    invariant stretches_in(@steps[entered..at]).size == 0
      or (is_returning
        and stretches_in(@steps[entered..at]).size == 1
        and stretches_in(@steps[entered..at])[0].position.side == :left)

    step = @steps[at]
    prove stretches_in(@steps[entered..at + 1])
      == stretches_in(@steps[entered..at]) + if step.is_stretch() { [step] } else { [] }
    prove rest == stretches_in(@steps[entered..at + 1]) + stretches_in(@steps[at + 1..])
    prove stretches_in(@steps[..at + 1]) == done + stretches_in(@steps[entered..at + 1])
    if not step.is_stretch() { continue }
    if not is_returning and step.position.side != :right { break }
    if step.position.side != :left { return at + 1 }
  }

  entered
}

// With no allowance, nothing changes. Otherwise only the stretches that she hasn't begun do. They
// use the breaths that they can, and run over only if they can't be shorter.
pub spec fn is_fitted(planned: Session, fitted: Session) -> Bool {
  allowance = planned.allowance else return identical(fitted, planned)
  begun = planned.begun()
  if fitted.steps.size < begun or fitted.cut.size < planned.cut.size { return false }

  (behind, ahead) = (fitted.steps[..begun], fitted.steps[begun..])
  unused = allowance - fitted.spent - fitted.breaths_left()
  (fitted.at, fitted.breath, fitted.carried, fitted.spent)
      == (planned.at, planned.breath, planned.carried, planned.spent)
    and fitted.held == planned.held
    and fitted.limits == planned.limits
    and fitted.asked_for == planned.asked_for
    and fitted.allowance == allowance
    and behind == planned.steps[..begun]
    and fitted.cut[..planned.cut.size] == planned.cut
    and is_cut_from(
      ahead,
      stretches_in(planned.steps[begun..]),
      fitted.cut[planned.cut.size..],
      behind,
      planned.limits,
    )
    and is_full(stretches_in(ahead), unused)
    and (unused >= 0 or cannot_be_shorter(stretches_in(ahead), behind, planned.limits))
}

// How many sides she has yet to finish, other than one that she's in, of a stretch that has a
// breath counted, that she has lengthened or that she's in.
pub spec fn sides_owed(session: Session) -> Int {
  next = stretches_in(session.steps[session.entered(session.place())..]).first() else return 0
  is_returning = (session.carried > 0 or session.next_stretch()?.is_lengthened == true)
    and not (session.is_holding() and session.is_at_stretch())
  match next.position.side {
    :right => 1
    :left if is_returning => 2
    :both if is_returning => 1
    else => 0
  }
}

proof fn no_fit_lengthens(steps: [Step], begun: Int, fitted: [Step]) {
  require 0 <= begun <= steps.size
  require every step in stretches_in(fitted) {
    any other in stretches_in(steps[begun..]) { is_same_stretch(step, other) }
  }

  claim lengthens_nothing(steps, steps[..begun] + fitted)
}

// The steps that she has begun are as they were, so her count still belongs to the same stretch.
proof fn what_is_begun_stays(steps: [Step], at: Int, begun: Int, fitted: [Step]) {
  require 0 <= at <= begun <= steps.size

  spec after = steps[..begun] + fitted
  claim after[..begun] == steps[..begun] and after[begun..] == fitted
  claim after[at..] == steps[at..begun] + fitted
    and steps[at..] == steps[at..begun] + steps[begun..]
  claim if stretches_in(steps[at..begun]).size > 0 {
    stretches_in(after[at..]).first() == stretches_in(steps[at..]).first()
  }
}
