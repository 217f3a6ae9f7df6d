// Replaces the stretches that are ruled out.
import ./gaps { distance, gaps_add_up, gaps_along, gaps_between }
import ./limits { Limits }
import ./pairs { is_paired }
import ./poses { Pose, Position }
import ./stand_in_promises {
  adds_no_gap, chosen_and_allowed, is_new_stand_in, repeats_nothing, takes_the_place_of,
  without_stand_ins,
}
import ./steps { Step, hold, stretches_in }

// Returns the `wanted` stretches, with a stand-in, or else nothing, for each that's ruled out.
// `behind` has the steps that lead up to them. A stand-in from an earlier plan is weighed again,
// unless she has done its first side, since the way to it may have been ruled out since.
pub fn substitute(behind: [Step], wanted: [Step], limits: Limits) -> List<Step> {
  proved require every step in wanted { step.is_stretch() }
  proved require is_paired(stretches_in(behind) + wanted, limits)
  claim every step in result { step.is_stretch() and limits.allows(step.pose()) }
  claim every step in result {
    any other in wanted { takes_the_place_of(step, other, limits) }
  }

  claim is_paired(stretches_in(behind) + result, limits)
  claim chosen_and_allowed(result, limits) == chosen_and_allowed(wanted, limits)
  claim adds_no_gap(behind, result, wanted, limits)
  claim repeats_nothing(stretches_in(behind).last(), result)

  spec from = behind.last()?.position
  var kept = List<Step>()
  for at, step in wanted {
    invariant every other in kept { other.is_stretch() and limits.allows(other.pose()) }
    invariant every done in kept {
      any other in wanted { takes_the_place_of(done, other, limits) }
    }

    invariant is_paired(stretches_in(behind) + kept + owed(wanted, at, limits), limits)
    invariant chosen_and_allowed(kept, limits) == chosen_and_allowed(wanted[..at], limits)
    invariant repeats_nothing(stretches_in(behind).last(), kept)
    invariant if kept.size > 0 and is_new_stand_in(kept, kept.size - 1) {
      next_chosen(wanted[at..], limits)?.pose != kept[kept.size - 1].pose()
    }

    invariant at > 0 or kept.size == 0
    invariant gaps_along(from, kept, next_chosen(wanted[at..], limits), limits) <= gaps_along(
      from,
      without_stand_ins(wanted, at, limits),
      next_chosen(wanted[at..], limits),
      limits,
    )

    if is_settled(wanted, at, limits) {
      kept.push(step)
    } else if step.position.side != :right or at == 0 {
      // A pair gets one stand-in, at its left side, or at its right if the left has been done.
      stand_in = replacement(step, behind.list() + copy kept, wanted[at + 1..], limits)
      prove next_chosen(wanted[at..], limits) == next_chosen(wanted[at + 1..], limits)
      proof stretches_are_kept(behind, kept)
      proof gaps_add_up(from, kept, stand_in, next_chosen(wanted[at..], limits), limits)
      kept.extend(stand_in)
    }
  }

  kept
}

// Whether a stretch has to stay as it is: it's allowed, and she chose it or has done its left side.
fn is_settled(wanted: [Step], at: Int, limits: Limits) -> Bool {
  require 0 <= at < wanted.size

  step = wanted[at]
  limits.allows(step.pose())
    and (step.purpose == :chosen or (at == 0 and step.position.side == :right))
}

// The right side that has to come next, if there is one.
spec fn owed(wanted: [Step], at: Int, limits: Limits) -> [Step] {
  if 0 <= at < wanted.size
      and wanted[at].position.side == :right
      and is_settled(wanted, at, limits) {
    [wanted[at]]
  } else {
    []
  }
}

// A stand-in gets the written breaths of the step that it replaces, on both sides if it has two.
fn replacement(step: Step, before: [Step], after: [Step], limits: Limits) -> List<Step> {
  claim every other in result {
    other.purpose == :stand_in(step.original()) and limits.allows(other.pose())
  }

  claim every other in result {
    other.pose().aim == step.pose().aim
      and other.breaths == step.written
      and other.written == step.written
      and not other.is_lengthened
  }

  claim is_paired(result, limits)
  claim repeats_nothing(stretches_in(before).last(), result)
  claim every other in result {
    stretches_in(before).last()?.pose() != other.pose()
      and next_chosen(after, limits)?.pose != other.pose()
  }

  spec from = before.last()?.position
  spec to = next_chosen(after, limits)
  claim gaps_along(from, result, to, limits) <= gaps_along(from, [], to, limits)

  best = best_stand_in(step.pose(), Slot(before, after, limits), limits) else return []
  hold(best, step.written, :stand_in(step.original()))
}

// The stand-ins that come later may yet be dropped, so only a chosen stretch can be counted on.
pub fn next_chosen(after: [Step], limits: Limits) -> Position? {
  after.first_where(step => step.purpose == :chosen and limits.allows(step.pose()))?.position
}

// Where a stand-in would go, with the stretches beside it and in the rest of the session.
data Slot { from: Position?, to: Position?, beside: List<Pose?>, others: List<Step> }

fn Slot.new(before: [Step], after: [Step], limits: Limits) -> Slot {
  earlier = before.filter(step => step.is_stretch())
  later = after.filter(step => step.position.side != :right and limits.allows(step.pose()))
  to = next_chosen(after, limits)
  Slot {
    from: before.last()?.position,
    to,
    beside: [earlier.last()?.pose(), later.first()?.pose(), to?.pose],
    others: earlier + later,
  }
}

spec fn fits(pose: Pose, slot: Slot, limits: Limits) -> Bool {
  first = Position { pose, side: if pose.is_one_sided { :left } else { :both } }
  last = Position { pose, side: if pose.is_one_sided { :right } else { :both } }
  gaps = gaps_between(slot.from, first, limits)
    + gaps_between(first, last, limits)
    + gaps_between(last, slot.to, limits)
  not slot.beside.has(pose) and gaps <= gaps_between(slot.from, slot.to, limits)
}

// A stand-in that will still do keeps its place, so that a reroute changes no more than it must.
fn best_stand_in(planned: Pose, slot: Slot, limits: Limits) -> Pose? {
  claim match result {
    some(pose) => pose.aim == planned.aim and limits.allows(pose) and fits(pose, slot, limits)
    none => every pose in Pose.all {
      not (pose.aim == planned.aim and limits.allows(pose) and fits(pose, slot, limits))
    }
  }

  if limits.allows(planned) and not cost(planned, slot, limits).is_pointless { return planned }
  candidates = Pose.all.filter(pose => pose.aim == planned.aim and limits.allows(pose))
  best = try candidates.min_by(pose => cost(pose, slot, limits))
  if cost(best, slot, limits).is_pointless { none } else { best }
}

// What counts against a stand-in, from the most serious to the least.
data Cost { is_pointless: Bool, gaps: Int, repeats: Int, connections: Int }
Cost is Ordered

fn cost(pose: Pose, slot: Slot, limits: Limits) -> Cost {
  claim result.is_pointless == not fits(pose, slot, limits)

  positions = pose.positions()
  (first, last) = (positions[0], positions[positions.size - 1])
  (way_in, way_out) = (distance(slot.from, first, limits), distance(last, slot.to, limits))
  gaps = [way_in, distance(first, last, limits), way_out].count(way => way is none)
  gaps_anyway = if distance(slot.from, slot.to, limits) is none { 1 } else { 0 }
  Cost {
    is_pointless: slot.beside.has(pose) or gaps > gaps_anyway,
    gaps,
    repeats: slot.others.count(step => step.position == first),
    connections: (way_in else 0) + (way_out else 0),
  }
}

proof fn stretches_are_kept(steps: [Step], stretches: [Step]) {
  require every step in stretches { step.is_stretch() }
  claim stretches_in(steps + stretches) == stretches_in(steps) + stretches
}
