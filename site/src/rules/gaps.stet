// Counts the gaps along some steps. Where there's no `from`, the session starts, and where there's
// no `to`, it ends. To end with no way to any restful pose counts as a gap.
import ./limits { Limits }
import ./poses { Position }
import ./routes { find_route, is_cut_off }
import ./steps { Step }

pub spec fn is_gap(from: Position?, to: Position?, limits: Limits) -> Bool {
  start = from else return false
  if to is some(finish) { return is_cut_off(start, finish, limits) }
  every finish: Position {
    if finish.pose.aim == :rest and limits.allows(finish.pose) { is_cut_off(start, finish, limits) }
  }
}

pub spec fn gaps_between(from: Position?, to: Position?, limits: Limits) -> Int {
  if is_gap(from, to, limits) { 1 } else { 0 }
}

pub spec fn gaps_along(from: Position?, steps: [Step], to: Position?, limits: Limits) -> Int {
  if steps.size == 0 { return gaps_between(from, to, limits) }

  last = steps[steps.size - 1].position
  gaps_along(from, steps[..steps.size - 1], last, limits) + gaps_between(last, to, limits)
}

// How many connecting poses it takes to get from one position to another.
pub fn distance(from: Position?, to: Position?, limits: Limits) -> Size? {
  claim (result is none) == is_gap(from, to, limits)

  start = from else return 0
  if to is some(finish) { return find_route(start, finish, limits)?.size }
  if is_stranded(start, limits) { none } else { 0 }
}

fn is_stranded(start: Position, limits: Limits) -> Bool {
  claim result == is_gap(start, none, limits)

  positions = Position.all()
  for at, finish in positions {
    invariant every i in 0..at {
      not is_restful(positions[i], limits) or is_cut_off(start, positions[i], limits)
    }

    if is_restful(finish, limits) and find_route(start, finish, limits) is not none { return false }
  }

  true
}

fn is_restful(position: Position, limits: Limits) -> Bool {
  position.pose.aim == :rest and limits.allows(position.pose)
}

pub proof fn gaps_add_up(
  from: Position?,
  steps: [Step],
  more: [Step],
  to: Position?,
  limits: Limits,
) {
  spec middle = if steps.size == 0 { from } else { some(steps[steps.size - 1].position) }
  claim gaps_along(from, steps + more, to, limits) - gaps_along(from, steps, to, limits)
    == gaps_along(middle, more, to, limits) - gaps_along(middle, [], to, limits)

  if more.size > 0 {
    gaps_add_up(from, steps, more[..more.size - 1], more[more.size - 1].position, limits)
  }
}
