// How long each stretch is held, when a session is fitted to her time.
import ./fit_promises { differ_only_in_holds, has_fair_hold, is_full }
import ./limits { Limits }
import ./pairs { is_paired }
import ./steps { Step, length, most_breaths }

const fewest_breaths = 3
const most_times_written = 3

pub fn at_shortest(stretches: [Step]) -> List<Step> {
  claim differ_only_in_holds(result, stretches)
  claim every step in result { step.breaths == min(3, step.written) }

  stretches.map(step => Step { ..step, breaths: min(fewest_breaths, step.written) })
}

// Adds the spare breaths one at a time, and to both sides at once.
pub fn share_out(stretches: [Step], spare: Int) -> List<Step> {
  proved require is_paired(stretches, Limits {}) and every step in stretches { has_fair_hold(step) }
  claim is_paired(result, Limits {}) and every step in result { has_fair_hold(step) }
  claim differ_only_in_holds(result, stretches)
  claim if spare < 0 { result == stretches } else { length(result) <= length(stretches) + spare }

  // No breath is left over that a hold could take.
  claim is_full(result, length(stretches) + spare - length(result))

  var shared = stretches.list(), unused = spare
  while next_to_grow(shared, unused) is some(at) {
    invariant length(shared) + unused == length(stretches) + spare

    unused -= shared[at].sides()
    shared[at].breaths += 1
    if shared[at].position.side == :left { shared[at + 1].breaths += 1 }
  }

  shared
}

// Of the holds that can grow, the first that's the smallest fraction of its written breaths.
fn next_to_grow(stretches: [Step], spare: Int) -> Int? {
  claim match result {
    some(at) => 0 <= at < stretches.size and can_grow(stretches[at], spare)
    none => every step in stretches { not can_grow(step, spare) }
  }

  var best: Int? = none
  for at, step in stretches {
    if not can_grow(step, spare) { continue }
    if best is some(other) and not is_further_behind(step, stretches[other]) { continue }
    best = at
  }

  best
}

// A right side only grows with its left.
fn can_grow(step: Step, spare: Int) -> Bool {
  step.position.side != :right
    and step.sides() <= spare
    and step.breaths < min(most_times_written * step.written, most_breaths)
}

fn is_further_behind(step: Step, other: Step) -> Bool {
  step.breaths * other.written < other.breaths * step.written
}
