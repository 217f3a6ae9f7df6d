// Turns the stretches that someone wants into steps that they can follow today.
import ./fit_promises { breaths_along }
import ./gaps { distance, gaps_add_up, gaps_along }
import ./limits { Limits }
import ./pairs { is_paired }
import ./poses { Position }
import ./routes { find_route, is_cut_off, is_route }
import ./stand_in_promises {
  adds_no_gap, comes_back_to, chosen_and_allowed, repeats_nothing, takes_the_place_of,
}
import ./stand_ins { substitute }
import ./steps { Step, length, stretches_in }
import ./transitions { leads_to }

// Plans the steps that come after `behind`, which is empty at the start of a session.
pub fn plan(behind: [Step], wanted: [Step], limits: Limits) -> List<Step> {
  proved require is_paired(stretches_in(behind) + stretches_in(wanted), limits)
  claim is_plan_for(result, behind, wanted, limits)
  claim repeats_nothing(stretches_in(behind).last(), stretches_in(result))
  claim adds_no_gap(behind, result, stretches_in(wanted), limits)

  proof chosen_steps_are_stretches(wanted, limits)
  join(behind, substitute(behind, wanted.filter(step => step.is_stretch()), limits), limits)
}

// Puts the connecting poses before each stretch.
pub fn join(behind: [Step], stretches: [Step], limits: Limits) -> List<Step> {
  proved require every step in stretches { step.is_stretch() and limits.allows(step.pose()) }
  spec start = behind.last()?.position
  claim stretches_in(result) == stretches and can_follow(result, behind, limits)
  claim chosen_and_allowed(result, limits) == chosen_and_allowed(stretches, limits)
  claim gaps_along(start, result, none, limits) == gaps_along(start, stretches, none, limits)
  claim length(result) == breaths_along(start, stretches, limits)

  var planned = List<Step>()
  for at, stretch in stretches {
    invariant stretches_in(planned) == stretches[..at]
    invariant chosen_and_allowed(planned, limits) == chosen_and_allowed(stretches[..at], limits)
    invariant every step in planned { limits.allows(step.pose()) }
    invariant every i in 1..planned.size {
      is_joined_if_possible(planned[i - 1], planned[i], limits)
    }

    invariant if behind.size > 0 and planned.size > 0 {
      is_joined_if_possible(behind[behind.size - 1], planned[0], limits)
    }

    invariant length(planned) == breaths_along(start, stretches[..at], limits)
    invariant planned.last() == stretches[..at].last()
    invariant gaps_along(start, planned, none, limits)
      == gaps_along(start, stretches[..at], none, limits)

    previous = if planned.is_empty() { behind.last() } else { planned.last() }
    leg = if previous is some(from) { approach(from, stretch, limits) } else { [stretch] }
    proof gaps_add_up(start, planned, leg, none, limits)
    proof gaps_add_up(start, stretches[..at], [stretch], none, limits)
    planned.extend(leg)
  }

  planned
}

// Leads her back to the first stretch that's wanted, which she came out of or lengthened, and plans
// on from there. She has begun it, so even a stand-in isn't weighed again.
pub fn plan_return(behind: [Step], wanted: [Step], limits: Limits) -> List<Step> {
  proved require is_paired(stretches_in(behind) + stretches_in(wanted), limits)
  proved require stretches_in(wanted).size > 0 and limits.allows(stretches_in(wanted)[0].pose())
  claim is_plan_for(result, behind, wanted, limits)
  claim stretches_in(result).first() == stretches_in(wanted)[0]
  claim comes_back_to(result, stretches_in(wanted), limits)

  stretches = wanted.filter(step => step.is_stretch())
  way_back = if behind.last() is some(from) {
    approach(from, stretches[0], limits)
  } else {
    [stretches[0]]
  }

  proof chosen_steps_are_stretches(wanted, limits)
  prove stretches == [stretches[0]] + stretches[1..]
  prove stretches_in(stretches[1..]) == stretches[1..]
  prove stretches_in(behind + way_back) == stretches_in(behind) + [stretches[0]]
  prove stretches_in(behind + way_back) + stretches[1..] == stretches_in(behind) + stretches
  onward = plan(behind.list() + copy way_back, stretches[1..], limits)
  prove stretches_in(behind) + stretches_in(way_back + onward)
    == stretches_in(behind + way_back) + stretches_in(onward)
  prove chosen_and_allowed(stretches, limits)
    == chosen_and_allowed([stretches[0]], limits) + chosen_and_allowed(stretches[1..], limits)
  prove chosen_and_allowed(way_back + onward, limits) == chosen_and_allowed(stretches, limits)
  prove (way_back + onward)[..way_back.size] == way_back
  prove (way_back + onward)[way_back.size..] == onward
  way_back + onward
}

// The planned steps are allowed, joined and paired. They have each wanted stretch that she chose
// and may do, and no stretch that isn't wanted or a stand-in for one.
pub spec fn is_plan_for(planned: [Step], behind: [Step], wanted: [Step], limits: Limits) -> Bool {
  can_follow(planned, behind, limits)
    and (every step in stretches_in(planned) {
      any other in stretches_in(wanted) { takes_the_place_of(step, other, limits) }
    })
    and is_paired(stretches_in(behind) + stretches_in(planned), limits)
    and chosen_and_allowed(planned, limits) == chosen_and_allowed(wanted, limits)
}

pub spec fn can_follow(planned: [Step], behind: [Step], limits: Limits) -> Bool {
  (every step in planned { limits.allows(step.pose()) })
    and (every i in 1..planned.size { is_joined_if_possible(planned[i - 1], planned[i], limits) })
    and (behind.size == 0
      or planned.size == 0
      or is_joined_if_possible(behind[behind.size - 1], planned[0], limits))
}

proof fn chosen_steps_are_stretches(steps: [Step], limits: Limits) {
  claim chosen_and_allowed(stretches_in(steps), limits) == chosen_and_allowed(steps, limits)
}

// Two steps may be left without a transition only if there's no route between them at all.
pub spec fn is_joined_if_possible(from: Step, to: Step, limits: Limits) -> Bool {
  leads_to(from.position, to.position) or is_cut_off(from.position, to.position, limits)
}

// The connecting steps that lead to a stretch, and then the stretch itself.
fn approach(from: Step, stretch: Step, limits: Limits) -> List<Step> {
  proved require stretch.is_stretch() and limits.allows(stretch.pose())
  claim result.size > 0 and is_joined_if_possible(from, result[0], limits)
  claim every i in 1..result.size { is_joined_if_possible(result[i - 1], result[i], limits) }
  claim every step in result { limits.allows(step.pose()) }
  claim stretches_in(result) == [stretch]
  claim chosen_and_allowed(result, limits) == chosen_and_allowed([stretch], limits)
  claim result.last() == stretch
  claim length(result)
    == 2 * (distance(from.position, stretch.position, limits) else 0) + 1 + stretch.breaths
  claim gaps_along(from.position, result, none, limits)
    == gaps_along(from.position, [stretch], none, limits)

  via = find_route(from.position, stretch.position, limits) else return [stretch]
  connecting = via.map(position => Step { position, breaths: 1, written: 1, purpose: :connecting })
  proof a_route_has_no_gaps(from.position, connecting, stretch.position, limits)
  prove every step in connecting { step.breaths == 1 }
  prove length(connecting) == 2 * connecting.size
  prove distance(from.position, stretch.position, limits) == via.size
  prove (connecting + [stretch])[..connecting.size] == connecting
  prove not is_cut_off(from.position, stretch.position, limits)
  connecting + [stretch]
}

proof fn a_route_has_no_gaps(from: Position, via: [Step], to: Position, limits: Limits) {
  spec last = if via.size == 0 { from } else { via[via.size - 1].position }

  require every i in 0..via.size {
    leads_to(if i == 0 { from } else { via[i - 1].position }, via[i].position)
  }

  require leads_to(last, to)

  claim gaps_along(from, via, to, limits) == 0

  prove is_route(last, [], to, limits)
  if via.size > 0 { a_route_has_no_gaps(from, via[..via.size - 1], last, limits) }
}

// Whether the library has no transition into the step at this index. The page has to say so.
pub fn has_gap_before(steps: [Step], at: Int) -> Bool {
  0 < at < steps.size and not leads_to(steps[at - 1].position, steps[at].position)
}
