// The words in which the claims about fitting are made. They use nothing of fit.stet's or
// holds.stet's, not even their numbers, so that a slip there can't change what's claimed.
import ./gaps { distance, gaps_along }
import ./limits { Limits }
import ./poses { Pose, Position }
import ./stand_in_promises { repeats_nothing }
import ./steps { Step, stretches_in }

pub spec fn is_same_stretch(step: Step, other: Step) -> Bool {
  step.position == other.position
    and step.written == other.written
    and step.purpose == other.purpose
    and step.is_lengthened == other.is_lengthened
}

pub spec fn differ_only_in_holds(steps: [Step], others: [Step]) -> Bool {
  steps.size == others.size and every i in 0..steps.size { is_same_stretch(steps[i], others[i]) }
}

pub spec fn has_fair_hold(step: Step) -> Bool {
  min(3, step.written) <= step.breaths <= min(3 * step.written, 30)
}

// Each hold is at its longest, or else the `unused` breaths are too few to add one on each side.
pub spec fn is_full(stretches: [Step], unused: Int) -> Bool {
  every step in stretches {
    step.breaths == min(3 * step.written, 30)
      or unused < if step.position.side == :both { 1 } else { 2 }
  }
}

// The `fitted` steps have the `wanted` stretches that aren't `cut`, and no further gap or repeat.
pub spec fn is_cut_from(
  fitted: [Step],
  wanted: [Step],
  cut: [Pose],
  behind: [Step],
  limits: Limits,
) -> Bool {
  (from, previous, kept) =
    (behind.last()?.position, stretches_in(behind).last(), stretches_in(fitted))
  lacks_only(kept, wanted, cut)
    and gaps_along(from, fitted, none, limits) <= gaps_along(from, wanted, none, limits)
    and (repeats_nothing(previous, kept) or not repeats_nothing(previous, wanted))
}

// Each stretch is either kept or cut, none is added, the rest are in order, and the last stays.
pub spec fn lacks_only(kept: [Step], wanted: [Step], cut: [Pose]) -> Bool {
  (every pose: Pose {
    times_asked(kept, pose) + cut.count(other => other == pose) == times_asked(wanted, pose)
  })
    and (every step in kept {
      any other in wanted { is_same_stretch(step, other) }
    })
    and apart_from(kept, cut) == apart_from(wanted, cut)
    and kept.last()?.position == wanted.last()?.position
}

pub spec fn times_asked(stretches: [Step], pose: Pose) -> Int {
  stretches.count(step => step.original() == pose and step.position.side != :right)
}

pub spec fn apart_from(stretches: [Step], cut: [Pose]) -> [Step] {
  stretches.map(step => step.as_written()).filter(step => not cut.has(step.original()))
}

// Every hold is at its shortest, and nothing more may be cut.
pub spec fn cannot_be_shorter(stretches: [Step], behind: [Step], limits: Limits) -> Bool {
  every at, step in stretches {
    step.breaths == min(3, step.written) and not may_be_cut(stretches, at, behind, limits)
  }
}

// A stretch starts here, and isn't the last. To go straight past it would save a breath, add no gap
// and make no stand-in a repeat.
pub spec fn may_be_cut(stretches: [Step], at: Int, behind: [Step], limits: Limits) -> Bool {
  step = stretches.get(at) else return false
  next = at + if step.position.side == :both { 1 } else { 2 }
  if step.position.side == :right or next >= stretches.size { return false }

  from = (behind + stretches[..at]).last()?.position
  (through, past) = (stretches[at..next + 1], stretches[next..next + 1])
  rest = stretches[..at] + stretches[next..]
  breaths_along(from, past, limits) < breaths_along(from, through, limits)
    and gaps_along(from, past, none, limits) <= gaps_along(from, through, none, limits)
    and repeats_nothing(stretches_in(behind).last(), rest)
    and foreshadows_nothing(rest, limits)
}

// No stand-in is the same pose as the next stretch that she chose.
pub spec fn foreshadows_nothing(stretches: [Step], limits: Limits) -> Bool {
  every at, step in stretches {
    step.purpose == :chosen
      or stretches[at..]
          .first_where(other => other.purpose == :chosen and limits.allows(other.pose()))
          ?.pose()
        != step.pose()
  }
}

// Each stretch takes its hold and a breath to move, and each connecting pose before it takes two.
pub spec fn breaths_along(from: Position?, stretches: [Step], limits: Limits) -> Int {
  if stretches.size == 0 { return 0 }

  (earlier, last) = (stretches[..stretches.size - 1], stretches[stretches.size - 1])
  here = if earlier.size == 0 { from } else { some(earlier[earlier.size - 1].position) }
  connecting = distance(here, last.position, limits) else 0
  breaths_along(from, earlier, limits) + 2 * connecting + 1 + last.breaths
}
