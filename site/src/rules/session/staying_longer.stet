// Lengthens the stretch that she's in, when she presses "Stay longer".
part of session

// A right side can't be lengthened, since its left is over and the two have to match.
pub fn Session.can_stay_longer(self) -> Bool {
  claim result == has_room_to_stay(self)

  step = @current() else return false
  @is_holding()
    and step.is_stretch()
    and step.position.side != :right
    and step.breaths < most_breaths
}

// Lengthens the stretch that she's in, if it can be, and fits the rest around it.
pub fn Session.stay_longer(edit self) {
  claim if has_room_to_stay(old self) {
    any planned: Session {
      is_two_breaths_longer(old self, planned) and is_fitted(planned, self)
    }
  } else {
    identical(self, old self)
  }

  // No breath is skipped, repeated or restarted, and she stays in her pose.
  claim (@at, @breath, @carried, @spent) == old (@at, @breath, @carried, @spent)
  claim @held == old @held and @current()?.position == old @current()?.position

  // Fitting takes none of the extra breaths back.
  claim if has_room_to_stay(old self) and old @current() is some(step) {
    @next_stretch() == with_two_more(step)
  }

  if not @can_stay_longer() { return }
  @lengthen()
  @fit_to_time()
}

fn Session.lengthen(edit self) {
  proved require has_room_to_stay(self)
  claim is_two_breaths_longer(old self, self)

  // The last step that she has begun is the right side, or this very step if the pose has no sides.
  (at, last) = (@at, @begun() - 1)
  var steps = copy @steps
  steps[at] = @steps[at].lengthened()
  steps[last] = @steps[last].lengthened()

  // Those are just the sides of her stretch, so every pair is still even.
  proof the_next_stretch_is_the_other_side(@steps, at, @limits)
  prove sides_owed(self) == if @steps[at].position.side == :left { 1 } else { 0 }
  proof ends_at_the_other_side(@steps, at, last)
  proof longer_pairs_are_even(@steps, steps, at, last, @limits)
  proof even_pairs_make_even_totals(steps, @limits)
  self = Session { ..self, steps }
}

pub spec fn has_room_to_stay(session: Session) -> Bool {
  session.breath > 0
    and session.current() is some(step)
    and step.purpose != :connecting
    and step.position.side != :right
    and step.breaths < 30
}

pub spec fn with_two_more(step: Step) -> Step {
  Step { ..step, breaths: min(step.breaths + 2, 30), is_lengthened: true }
}

// The stretch that she's in has two more breaths, and so has the next if she's on a left side.
// Nothing else has changed.
pub spec fn is_two_breaths_longer(before: Session, after: Session) -> Bool {
  at = before.at
  is_on_the_left = before.current()?.position.side == :left
  (after.at, after.breath, after.carried, after.spent)
      == (before.at, before.breath, before.carried, before.spent)
    and after.held == before.held
    and after.limits == before.limits
    and after.asked_for == before.asked_for
    and after.allowance == before.allowance
    and after.cut == before.cut
    and after.steps.size == before.steps.size
    and every i, step in before.steps {
      is_next = i > at and step.is_stretch() and only_connects(before.steps, at + 1, i)
      after.steps[i]
        == if i == at or (is_on_the_left and is_next) { with_two_more(step) } else { step }
    }
}

// Unless its pose is ruled out, a stretch that she has lengthened is still the next, with its hold.
pub spec fn keeps_longer_hold(before: Session, after: Session) -> Bool {
  not is_owed_longer_hold(before, after.limits) or after.next_stretch() == before.next_stretch()
}

pub spec fn is_owed_longer_hold(session: Session, limits: Limits) -> Bool {
  session.next_stretch() is some(stretch)
    and stretch.is_lengthened
    and limits.allows(stretch.pose())
}

// Each stretch that's lengthened already was, so no stand-in inherits extra breaths.
pub spec fn lengthens_nothing(before: [Step], after: [Step]) -> Bool {
  every step in stretches_in(after) {
    not step.is_lengthened or any other in stretches_in(before) { is_same_stretch(step, other) }
  }
}

proof fn the_next_stretch_is_the_other_side(steps: [Step], at: Int, limits: Limits) {
  require 0 <= at < steps.size and steps[at].is_stretch() and is_paired(stretches_in(steps), limits)
  require every i in at..steps.size { limits.allows(steps[i].pose()) }

  spec next = stretches_in(steps[at + 1..]).first()
  claim if steps[at].position.side == :left {
    next is some(right) and is_pair(steps[at], right)
  } else {
    next?.position.side != :right
  }

  (done, rest) = (stretches_in(steps[..at]), stretches_in(steps[at + 1..]))
  prove steps == steps[..at] + [steps[at]] + steps[at + 1..]
  prove stretches_in(steps) == done + [steps[at]] + rest
  prove stretches_in(steps)[done.size] == steps[at]
  prove if rest.size > 0 {
    stretches_in(steps)[done.size + 1] == rest[0] and limits.allows(rest[0].pose())
  }
}

// If `last` is the only stretch since `at`, it's the next one, and the steps between them connect.
proof fn ends_at_the_other_side(steps: [Step], at: Int, last: Int) {
  require 0 <= at <= last < steps.size and steps[last].is_stretch()
  require stretches_in(steps[at + 1..last + 1]).size <= 1
  claim (at == last) == (stretches_in(steps[at + 1..last + 1]).size == 0)
  claim only_connects(steps, at + 1, last)
  claim if at < last {
    stretches_in(steps[at + 1..last]).size == 0
      and stretches_in(steps[at + 1..]).first() == steps[last]
  }
}

// The stretches split into those before, the one or two sides that grow, and those after.
proof fn longer_pairs_are_even(steps: [Step], longer: [Step], at: Int, last: Int, limits: Limits) {
  require 0 <= at <= last < steps.size
    and steps[at].is_stretch()
    and is_paired(stretches_in(steps), limits)
  require if at == last {
    steps[at].position.side == :both
  } else {
    is_pair(steps[at], steps[last]) and stretches_in(steps[at + 1..last]).size == 0
  }

  require longer.size == steps.size and every i, step in steps {
    longer[i] == if i == at or i == last { with_two_more(step) } else { step }
  }

  claim is_paired(stretches_in(longer), limits)

  (before, after) = (steps[..at], steps[last + 1..])
  (sides, grown) = (stretches_in(steps[at..last + 1]), stretches_in(longer[at..last + 1]))
  prove steps == before + steps[at..last + 1] + after
  if at < last {
    prove longer[at..last + 1] == [longer[at]] + steps[at + 1..last] + [longer[last]]
    prove sides == [steps[at], steps[last]] and grown == [longer[at], longer[last]]
  }

  prove stretches_in(steps) == stretches_in(before) + sides + stretches_in(after)
  prove stretches_in(longer) == stretches_in(before) + grown + stretches_in(after)
}
