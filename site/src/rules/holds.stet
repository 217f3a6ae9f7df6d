// How long each stretch is held, when a session is fitted to her time.
import ./steps { Step, most_breaths }

const fewest_breaths = 3
const most_times_written = 3

pub fn at_shortest(stretches: [Step]) -> List<Step> {
  stretches.map(step => Step { ..step, breaths: min(fewest_breaths, step.written) })
}

// Adds the spare breaths one at a time, and to both sides at once.
pub fn share_out(stretches: [Step], spare: Int) -> List<Step> {
  var shared = stretches.list(), unused = spare
  while next_to_grow(shared, unused) is some(at) {
    unused -= shared[at].sides()
    shared[at].breaths += 1
    if shared[at].position.side == :left { shared[at + 1].breaths += 1 }
  }

  shared
}

// Of the holds that can grow, the first that's the smallest fraction of its written breaths.
fn next_to_grow(stretches: [Step], spare: Int) -> Int? {
  var best: Int? = none
  for at, step in stretches {
    if step.position.side == :right or not can_grow(step, spare) { continue }
    if best is some(other) and not is_further_behind(step, stretches[other]) { continue }
    best = at
  }

  best
}

fn can_grow(step: Step, spare: Int) -> Bool {
  step.sides() <= spare and step.breaths < min(most_times_written * step.written, most_breaths)
}

fn is_further_behind(step: Step, other: Step) -> Bool {
  step.breaths * other.written < other.breaths * step.written
}
