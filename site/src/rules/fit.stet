// Fits the stretches that she hasn't begun into the breaths that there's room for.
import ./fit_promises {
  apart_from, breaths_along, cannot_be_shorter, differ_only_in_holds, foreshadows_nothing,
  has_fair_hold, is_cut_from, is_full, lacks_only, may_be_cut, times_asked,
}
import ./gaps { distance, gaps_add_up, gaps_along, gaps_between }
import ./holds { at_shortest, share_out }
import ./limits { Limits }
import ./pairs { is_paired }
import ./plan { can_follow, join }
import ./poses { Aim, Pose, Position }
import ./stand_in_promises { repeats_nothing }
import ./stand_ins { next_chosen }
import ./steps { Step, length, stretches_in }

// `cut` has the pose that she asked for, for each stretch that's left out.
pub data Fitted { steps: List<Step>, cut: List<Pose> }

// `served` has the aims of the stretches that she has done or begun.
pub fn fit(behind: [Step], stretches: [Step], served: [Aim], room: Int, limits: Limits) -> Fitted {
  proved require are_whole(stretches, limits)
  claim can_follow(result.steps, behind, limits) and is_paired(stretches_in(result.steps), limits)
  claim is_cut_from(result.steps, stretches, result.cut, behind, limits)
  claim every step in stretches_in(result.steps) { has_fair_hold(step) }
  claim is_full(stretches_in(result.steps), room - length(result.steps))
  claim length(result.steps) <= room
    or cannot_be_shorter(stretches_in(result.steps), behind, limits)

  // Nothing is cut if shorter holds are enough.
  claim result.cut.is_empty()
    or breaths_along(behind.last()?.position, at_shortest(stretches), limits) > room

  spec previous = stretches_in(behind).last()
  from = behind.last()?.position
  var kept = at_shortest(stretches), cut = List<Pose>()
  proof holds_change_only_the_length(from, kept, stretches, none, limits)
  proof holds_change_no_stretch(kept, stretches, cut, previous)
  while measure(from, kept, limits).breaths > room {
    invariant are_whole(kept, limits)
      and every step in kept { step.breaths == min(3, step.written) }

    // However many cuts there have been, the rest are in order and no worse joined.
    invariant lacks_only(kept, stretches, cut)
    invariant gaps_along(from, kept, none, limits) <= gaps_along(from, stretches, none, limits)
    invariant repeats_nothing(previous, kept) or not repeats_nothing(previous, stretches)

    at = best_cut(behind, kept, served, limits) else break
    proof a_cut_adds_no_gap(behind, kept, at, at + kept[at].sides(), limits)
    proof a_cut_takes_one_stretch(kept, at, at + kept[at].sides(), stretches, cut, limits)
    cut.push(kept[at].original())
    kept = without(kept, at)
  }

  spare = room - measure(from, kept, limits).breaths
  shared = share_out(kept, spare)
  proof holds_change_only_the_length(from, shared, kept, none, limits)
  proof holds_change_no_stretch(shared, kept, cut, previous)
  prove lacks_only(shared, stretches, cut)
  Fitted { steps: join(behind, shared, limits), cut }
}

// They're stretches that she may do, and none lacks a side.
pub spec fn are_whole(stretches: [Step], limits: Limits) -> Bool {
  is_paired(stretches, limits)
    and every step in stretches { step.is_stretch() and limits.allows(step.pose()) }
}

// What speaks for leaving a stretch out, from the most important to the least.
data Merit { shares_aim: Bool, saving: Int }
Merit is Ordered

// The index of the stretch to leave out next, or of its left side.
fn best_cut(behind: [Step], stretches: [Step], served: [Aim], limits: Limits) -> Int? {
  proved require are_whole(stretches, limits)
  claim match result {
    some(at) => may_be_cut(stretches, at, behind, limits)
    none => every i in 0..stretches.size { not may_be_cut(stretches, i, behind, limits) }
  }

  var best: (Int, Merit)? = none
  for at, step in stretches {
    invariant match best {
      some((i, _)) => may_be_cut(stretches, i, behind, limits)
      none => every i in 0..at { not may_be_cut(stretches, i, behind, limits) }
    }

    saving = saving_of(behind, stretches, at, limits) else continue
    aim = step.pose().aim
    shares_aim = served.has(aim) or stretches.count(other => other.pose().aim == aim) > step.sides()
    merit = Merit { shares_aim, saving }
    if best is some((_, highest)) and merit <= highest { continue }
    best = (at, merit)
  }

  (try best).0
}

// The breaths that it would save to leave out the stretch that starts here, if that may be done.
fn saving_of(behind: [Step], stretches: [Step], at: Int, limits: Limits) -> Int? {
  proved require are_whole(stretches, limits) and 0 <= at < stretches.size
  claim (result is not none) == may_be_cut(stretches, at, behind, limits)

  next = at + stretches[at].sides()
  if stretches[at].position.side == :right or next >= stretches.size { return none }

  from = if at == 0 { behind.last()?.position } else { some(stretches[at - 1].position) }
  through = measure(from, stretches[at..next + 1], limits)
  past = measure(from, stretches[next..next + 1], limits)
  if past.breaths >= through.breaths or past.gaps > through.gaps { return none }

  previous = behind.filter(step => step.is_stretch()).last()
  if has_repeat(previous, without(stretches, at), limits) { return none }
  through.breaths - past.breaths
}

fn without(stretches: [Step], at: Int) -> List<Step> {
  stretches[..at].list() + stretches[at + stretches[at].sides()..].list()
}

// Whether a stand-in is the same pose as a stretch beside it, or as the next that she chose.
fn has_repeat(previous: Step?, stretches: [Step], limits: Limits) -> Bool {
  proved require stretches.first()?.position.side != :right
  claim result
    == not (repeats_nothing(previous, stretches) and foreshadows_nothing(stretches, limits))

  for at, step in stretches {
    if step.purpose == :chosen { continue }
    before = if at == 0 { previous } else { some(stretches[at - 1]) }
    if step.position.side != :right and before?.pose() == step.pose() { return true }
    if step.position.side != :left and stretches.get(at + 1)?.pose() == step.pose() { return true }
    if next_chosen(stretches[at..], limits)?.pose == step.pose() { return true }
  }

  false
}

// What some stretches come to, once they're joined up.
data Measure { breaths: Int, gaps: Int }

fn measure(from: Position?, stretches: [Step], limits: Limits) -> Measure {
  spec end = if stretches.size == 0 { from } else { stretches.last()?.position }
  claim result.breaths == breaths_along(from, stretches, limits)
  claim result.gaps + gaps_between(end, none, limits) == gaps_along(from, stretches, none, limits)

  var breaths = 0, gaps = 0, here = from
  for at, step in stretches {
    invariant here == if at == 0 { from } else { some(stretches[at - 1].position) }
    invariant gaps + gaps_between(here, none, limits)
      == gaps_along(from, stretches[..at], none, limits)

    match distance(here, step.position, limits) {
      some(connecting) => breaths += 2 * connecting
      none => gaps += 1
    }

    breaths += 1 + step.breaths
    here = step.position
  }

  Measure { breaths, gaps }
}

proof fn holds_change_only_the_length(
  from: Position?,
  steps: [Step],
  others: [Step],
  to: Position?,
  limits: Limits,
) {
  require differ_only_in_holds(steps, others)
  claim gaps_along(from, steps, to, limits) == gaps_along(from, others, to, limits)
  claim breaths_along(from, steps, limits) - length(steps)
    == breaths_along(from, others, limits) - length(others)

  if steps.size > 0 {
    last = steps.size - 1
    holds_change_only_the_length(from, steps[..last], others[..last], steps[last].position, limits)
  }
}

proof fn holds_change_no_stretch(steps: [Step], others: [Step], cut: [Pose], previous: Step?) {
  require differ_only_in_holds(steps, others)
  claim apart_from(steps, cut) == apart_from(others, cut)
  claim every pose: Pose { times_asked(steps, pose) == times_asked(others, pose) }
  claim repeats_nothing(previous, steps) == repeats_nothing(previous, others)

  prove steps.map(step => step.as_written()) == others.map(step => step.as_written())
}

proof fn a_cut_adds_no_gap(behind: [Step], stretches: [Step], at: Int, next: Int, limits: Limits) {
  require 0 <= at < stretches.size and next == at + stretches[at].sides()
  require may_be_cut(stretches, at, behind, limits)

  spec from = behind.last()?.position
  claim gaps_along(from, stretches[..at] + stretches[next..], none, limits)
    <= gaps_along(from, stretches, none, limits)

  (before, after) = (stretches[..at], stretches[next + 1..])
  (through, past) = (stretches[at..next + 1], stretches[next..next + 1])
  gaps_add_up(from, before + through, after, none, limits)
  gaps_add_up(from, before + past, after, none, limits)
}

proof fn a_cut_takes_one_stretch(
  kept: [Step],
  at: Int,
  next: Int,
  wanted: [Step],
  cut: [Pose],
  limits: Limits,
) {
  require 0 <= at < next < kept.size
    and next == at + kept[at].sides()
    and kept[at].position.side != :right
  require are_whole(kept, limits) and lacks_only(kept, wanted, cut)
  claim are_whole(kept[..at] + kept[next..], limits)
  claim lacks_only(kept[..at] + kept[next..], wanted, cut + [kept[at].original()])

  (gone, pose) = (kept[at..next], kept[at].original())
  prove kept == kept[..at] + gone + kept[next..]
  prove gone == if next == at + 1 { [kept[at]] } else { [kept[at], kept[at + 1]] }
  prove every step in gone { step.original() == pose }
  prove apart_from(gone, cut + [pose]).size == 0
  prove every other: Pose {
    times_asked(gone, other) == if other == pose { 1 } else { 0 }
  }

  apart_from_adds_up(kept[..at], kept[next..], cut + [pose])
  apart_from_adds_up(kept[..at], gone, cut + [pose])
  apart_from_adds_up(kept[..at] + gone, kept[next..], cut + [pose])
  prove apart_from(kept[..at] + kept[next..], cut + [pose]) == apart_from(kept, cut + [pose])
  one_more_cut(kept, cut, pose)
  one_more_cut(wanted, cut, pose)
}

proof fn apart_from_adds_up(steps: [Step], more: [Step], cut: [Pose]) {
  claim apart_from(steps + more, cut) == apart_from(steps, cut) + apart_from(more, cut)
}

proof fn one_more_cut(stretches: [Step], cut: [Pose], pose: Pose) {
  claim apart_from(stretches, cut + [pose])
    == apart_from(stretches, cut).filter(step => step.original() != pose)
}
