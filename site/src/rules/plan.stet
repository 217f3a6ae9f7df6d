// Turns the stretches that someone wants into steps that they can follow today.
import ./limits { Limits }
import ./pairs { is_paired }
import ./poses { Pose, Position }
import ./routes { find_route, is_cut_off }
import ./stand_ins { chosen_and_allowed, substitute, takes_the_place_of }
import ./steps { Purpose, Step, stretches_in }
import ./transitions { leads_to }

// Plans the steps that come after `behind`, which is empty at the start of a session.
pub fn plan(behind: [Step], wanted: [Step], limits: Limits) -> List<Step> {
  proved require is_paired(stretches_in(behind) + stretches_in(wanted), limits)
  claim every step in result { limits.allows(step.pose()) }
  claim every i in 1..result.size { is_joined_if_possible(result[i - 1], result[i], limits) }
  claim if behind.size > 0 and result.size > 0 {
    is_joined_if_possible(behind[behind.size - 1], result[0], limits)
  }

  claim every step in stretches_in(result) {
    any other in stretches_in(wanted) { takes_the_place_of(step, other, limits) }
  }

  claim is_paired(stretches_in(behind) + stretches_in(result), limits)
  claim chosen_and_allowed(result, limits) == chosen_and_allowed(wanted, limits)

  proof chosen_steps_are_stretches(wanted, limits)
  stretches = substitute(behind, wanted.filter(step => step.is_stretch()), limits)
  var planned = List<Step>()
  for at, stretch in stretches {
    invariant stretches_in(planned) == stretches[..at]
    invariant chosen_and_allowed(planned, limits) == chosen_and_allowed(stretches[..at], limits)

    previous = if planned.is_empty() { behind.last() } else { planned.last() }
    leg = if previous is some(from) { approach(from, stretch, limits) } else { [stretch] }
    planned.extend(leg)
  }

  planned
}

proof fn chosen_steps_are_stretches(steps: [Step], limits: Limits) {
  claim chosen_and_allowed(stretches_in(steps), limits) == chosen_and_allowed(steps, limits)
}

// Two steps may be left without a transition only if there's no route between them at all.
pub spec fn is_joined_if_possible(from: Step, to: Step, limits: Limits) -> Bool {
  leads_to(from.position, to.position) or is_cut_off(from.position, to.position, limits)
}

// The connecting steps that lead to a stretch, and then the stretch itself.
fn approach(from: Step, stretch: Step, limits: Limits) -> List<Step> {
  proved require stretch.is_stretch() and limits.allows(stretch.pose())
  claim result.size > 0 and is_joined_if_possible(from, result[0], limits)
  claim every i in 1..result.size { is_joined_if_possible(result[i - 1], result[i], limits) }
  claim every step in result { limits.allows(step.pose()) }
  claim stretches_in(result) == [stretch]
  claim chosen_and_allowed(result, limits) == chosen_and_allowed([stretch], limits)

  via = find_route(from.position, stretch.position, limits) else return [stretch]
  via.map(position => Step { position, breaths: 1, purpose: :connecting }) + [stretch]
}

// Whether the library has no transition into the step at this index. The page has to say so.
pub fn has_gap_before(steps: [Step], at: Int) -> Bool {
  0 < at < steps.size and not leads_to(steps[at - 1].position, steps[at].position)
}

// What became of a stretch that's no longer planned. It was left out if it has no stand-ins.
pub data Change { key pose: Pose, stand_ins: List<Pose> }

pub fn changes(wanted: [Step], planned: [Step]) -> List<Change> {
  gone = wanted.filter(step => step.is_stretch() and not planned.has(step))
  poses_of(gone).map(pose => {
    purposes =
      gone.filter(step => step.pose() == pose).map(step => Purpose.stand_in(step.original()))
    Change { pose, stand_ins: poses_of(planned.filter(step => purposes.has(step.purpose))) }
  })
}

fn poses_of(steps: [Step]) -> List<Pose> { Set.of(steps.map(step => step.pose())).keys() }
