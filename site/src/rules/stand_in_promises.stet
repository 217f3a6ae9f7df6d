// The words in which the claims about stand-ins are made. They use nothing of stand_ins.stet's, so
// that a slip there can't change what's claimed.
import ./gaps { gaps_along }
import ./limits { Limits }
import ./steps { Step, stretches_in }

pub spec fn chosen_and_allowed(steps: [Step], limits: Limits) -> [Step] {
  steps.filter(step => step.purpose == :chosen and limits.allows(step.pose()))
}

// Whether `step` is `other` itself, or else a stand-in for it with the same aim and written
// breaths. A chosen stretch has a stand-in only if it's ruled out.
pub spec fn takes_the_place_of(step: Step, other: Step, limits: Limits) -> Bool {
  step == other
    or (step.purpose == :stand_in(other.original())
      and step.pose().aim == other.pose().aim
      and step.breaths == other.written
      and step.written == other.written
      and not step.is_lengthened
      and (other.purpose != :chosen or not limits.allows(other.pose())))
}

// Those of the first `count` stretches that are allowed, less the stand-ins that she hasn't begun.
pub spec fn without_stand_ins(stretches: [Step], count: Int, limits: Limits) -> [Step] {
  if not (0 < count <= stretches.size) { return [] }
  last = stretches[count - 1]
  stays = limits.allows(last.pose()) and not is_new_stand_in(stretches, count - 1)
  without_stand_ins(stretches, count - 1, limits) + if stays { [last] } else { [] }
}

pub spec fn adds_no_gap(behind: [Step], planned: [Step], wanted: [Step], limits: Limits) -> Bool {
  from = behind.last()?.position
  gaps_along(from, planned, none, limits)
    <= gaps_along(from, without_stand_ins(wanted, wanted.size, limits), none, limits)
}

// No stand-in that she has yet to begin is the same pose as the stretch before it or after it.
pub spec fn repeats_nothing(previous: Step?, stretches: [Step]) -> Bool {
  every i, step in stretches {
    if is_new_stand_in(stretches, i) {
      before = if i == 0 { previous } else { some(stretches[i - 1]) }
      (step.position.side == :right or before?.pose() != step.pose())
        and (step.position.side == :left or stretches.get(i + 1)?.pose() != step.pose())
    }
  }
}

// The first stretch that's planned is the first that's wanted. After it, the stand-ins add no gap
// and repeat nothing.
pub spec fn comes_back_to(planned: [Step], wanted: [Step], limits: Limits) -> Bool {
  wanted.size > 0 and any back in 0..=planned.size {
    stretches_in(planned[..back]) == [wanted[0]]
      and adds_no_gap(planned[..back], planned[back..], wanted[1..], limits)
      and repeats_nothing(wanted[0], stretches_in(planned[back..]))
  }
}

pub spec fn is_new_stand_in(stretches: [Step], at: Int) -> Bool {
  0 <= at < stretches.size
    and stretches[at].purpose != :chosen
    and (at > 0 or stretches[at].position.side != :right)
}
