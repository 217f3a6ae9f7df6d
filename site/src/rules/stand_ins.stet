// Replaces the stretches that are ruled out.
import ./limits { Limits }
import ./pairs { is_paired }
import ./poses { Pose, Position }
import ./routes { find_route }
import ./steps { Step, hold, stretches_in }

// Returns the `wanted` stretches, with a stand-in, or else nothing, for each that's ruled out.
// `behind` has the steps that lead up to them. A stand-in from an earlier plan is weighed again,
// unless she has done its first side, since the way to it may have been ruled out since.
pub fn substitute(behind: [Step], wanted: [Step], limits: Limits) -> List<Step> {
  proved require every step in wanted { step.is_stretch() }
  proved require is_paired(stretches_in(behind) + wanted, limits)
  claim every step in result { step.is_stretch() and limits.allows(step.pose()) }
  claim every step in result {
    any other in wanted { takes_the_place_of(step, other, limits) }
  }

  claim is_paired(stretches_in(behind) + result, limits)
  claim chosen_and_allowed(result, limits) == chosen_and_allowed(wanted, limits)

  var kept = List<Step>()
  for at, step in wanted {
    invariant every other in kept { other.is_stretch() and limits.allows(other.pose()) }
    invariant every done in kept {
      any other in wanted { takes_the_place_of(done, other, limits) }
    }

    invariant is_paired(stretches_in(behind) + kept + owed(wanted, at, limits), limits)
    invariant chosen_and_allowed(kept, limits) == chosen_and_allowed(wanted[..at], limits)

    if is_settled(wanted, at, limits) {
      kept.push(step)
    } else if step.position.side != :right or at == 0 {
      // A pair gets one stand-in, at its left side, or at its right if the left has been done.
      kept.extend(replacement(step, behind.list() + copy kept, wanted[at + 1..], limits))
    }
  }

  kept
}

pub spec fn chosen_and_allowed(steps: [Step], limits: Limits) -> [Step] {
  steps.filter(step => step.purpose == :chosen and limits.allows(step.pose()))
}

// Whether `step` is `other` itself, or else a stand-in for it with the same aim and breaths. A
// chosen stretch has a stand-in only if it's ruled out.
pub spec fn takes_the_place_of(step: Step, other: Step, limits: Limits) -> Bool {
  step == other
    or (step.purpose == :stand_in(other.original())
      and step.pose().aim == other.pose().aim
      and step.breaths == other.breaths
      and (other.purpose != :chosen or not limits.allows(other.pose())))
}

// Whether a stretch has to stay as it is: it's allowed, and she chose it or has done its left side.
fn is_settled(wanted: [Step], at: Int, limits: Limits) -> Bool {
  require 0 <= at < wanted.size

  step = wanted[at]
  limits.allows(step.pose())
    and (step.purpose == :chosen or (at == 0 and step.position.side == :right))
}

// The right side that has to come next, if there is one.
spec fn owed(wanted: [Step], at: Int, limits: Limits) -> [Step] {
  if 0 <= at < wanted.size
      and wanted[at].position.side == :right
      and is_settled(wanted, at, limits) {
    [wanted[at]]
  } else {
    []
  }
}

// A stand-in gets the breaths of the step that it replaces, on both sides if it has two.
fn replacement(step: Step, before: [Step], after: [Step], limits: Limits) -> List<Step> {
  claim every other in result {
    other.purpose == :stand_in(step.original()) and limits.allows(other.pose())
  }

  claim every other in result {
    other.pose().aim == step.pose().aim and other.breaths == step.breaths
  }

  claim is_paired(result, limits)

  to_come = after.filter(
    other => other.is_stretch() and other.position.side != :right and limits.allows(other.pose())
  )
  best = best_stand_in(step.pose(), before, to_come, limits) else return []
  hold(best, step.breaths, :stand_in(step.original()))
}

// A stand-in that will still do keeps its place, so that a reroute changes no more than it must.
fn best_stand_in(planned: Pose, before: [Step], after: [Step], limits: Limits) -> Pose? {
  if limits.allows(planned) and not cost(planned, before, after, limits).is_pointless {
    return planned
  }

  candidates = Pose.all.filter(pose => pose.aim == planned.aim and limits.allows(pose))
  best = try candidates.min_by(pose => cost(pose, before, after, limits))
  if cost(best, before, after, limits).is_pointless { none } else { best }
}

// What counts against a stand-in, from the most serious to the least.
data Cost { is_pointless: Bool, gaps: Int, repeats: Int, connections: Int }
Cost is Ordered

fn cost(pose: Pose, before: [Step], after: [Step], limits: Limits) -> Cost {
  positions = pose.positions()
  (first, last) = (positions[0], positions[positions.size - 1])

  // The stand-ins that come later may yet be dropped, so only a chosen stretch can be counted on.
  next_chosen = after.first_where(step => step.purpose == :chosen)
  (from, to) = (before.last()?.position, next_chosen?.position)
  (way_in, way_out) = (distance(from, first, limits), distance(last, to, limits))
  gaps = [way_in, distance(first, last, limits), way_out].count(way => way is none)
  gaps_anyway = if distance(from, to, limits) is none { 1 } else { 0 }
  beside = [before.last_where(step => step.is_stretch()), after.first(), next_chosen]
  Cost {
    is_pointless: beside.any(step => step?.pose() == pose) or gaps > gaps_anyway,
    gaps,
    repeats: times_held(before, first) + times_held(after, first),
    connections: (way_in else 0) + (way_out else 0),
  }
}

// How many connecting poses it takes to get from one position to another, or none if there's a gap.
// There's no `from` at the start of a session, and no `to` at its end.
fn distance(from: Position?, to: Position?, limits: Limits) -> Size? {
  start = from else return 0
  if to is some(finish) { return find_route(start, finish, limits)?.size }

  // Even with nothing more to do, she has to get from her last stretch to somewhere restful.
  restful = Position.all().filter(it => it.pose.aim == :rest and limits.allows(it.pose))
  if restful.any(finish => find_route(start, finish, limits) is not none) { 0 } else { none }
}

fn times_held(steps: [Step], position: Position) -> Int {
  steps.count(step => step.is_stretch() and step.position == position)
}
