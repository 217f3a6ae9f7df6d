// Finds the connecting poses between two positions.
import ./limits { Limits }
import ./poses { Position }
import ./transitions { leads_to }

// A route never passes through a one-sided pose, which would give that side an extra breath.
pub fn can_pass_through(position: Position, limits: Limits) -> Bool {
  position.side == :both and limits.allows(position.pose)
}

// Where someone ends up who starts at `from` and goes through `via`.
pub spec fn end_of(from: Position, via: [Position]) -> Position {
  if via.is_empty() { from } else { via[via.size - 1] }
}

pub spec fn is_walk(from: Position, via: [Position], limits: Limits) -> Bool {
  every i in 0..via.size {
    via[i].side == :both
      and limits.allows(via[i].pose)
      and leads_to(if i == 0 { from } else { via[i - 1] }, via[i])
  }
}

pub spec fn is_route(from: Position, via: [Position], to: Position, limits: Limits) -> Bool {
  is_walk(from, via, limits) and leads_to(end_of(from, via), to)
}

pub spec fn is_cut_off(from: Position, to: Position, limits: Limits) -> Bool {
  every via: List<Position> { not is_route(from, via, to, limits) }
}

// Returns the fewest positions to pass through between `from` and `to`, by a breadth-first search.
pub fn find_route(from: Position, to: Position, limits: Limits) -> List<Position>? {
  claim if result is some(via) { is_route(from, via, to, limits) }
  claim if result is none { is_cut_off(from, to, limits) }

  var reached: List<Position> = [from], walks: List<List<Position>> = [[]], next = 0
  while next < reached.size {
    invariant walks.size == reached.size and 0 <= next <= reached.size and reached.has(from)
    invariant every i in 0..walks.size {
      is_walk(from, walks[i], limits) and end_of(from, walks[i]) == reached[i]
    }

    invariant every i in 0..next { is_explored(reached[i], reached, to, limits) }

    (here, walk) = (reached[next], copy walks[next])
    if leads_to(here, to) { return walk }
    found = neighbors(here, limits).filter(position => not reached.has(position))
    walks.extend(found.map(position => walk + [position]))
    reached.extend(found)
    next += 1
  }

  prove every via: List<Position> { not is_route(from, via, to, limits) } by {
    stays_inside(reached, from, via, to, limits)
  }

  none
}

// Plain poses come first, so that of two routes that are equally short, the gentler is found.
fn neighbors(here: Position, limits: Limits) -> List<Position> {
  claim every position: Position {
    result.has(position) == (can_pass_through(position, limits) and leads_to(here, position))
  }

  Position.all()
    .filter(position => can_pass_through(position, limits) and leads_to(here, position))
    .sorted_by(position => position.pose.aim is not :base | :rest)
}

spec fn is_explored(here: Position, reached: [Position], to: Position, limits: Limits) -> Bool {
  not leads_to(here, to) and every position: Position {
    if can_pass_through(position, limits) and leads_to(here, position) { reached.has(position) }
  }
}

// Once everything that was reached has been explored, no walk can get anywhere else.
proof fn stays_inside(
  reached: [Position],
  from: Position,
  via: [Position],
  to: Position,
  limits: Limits,
) {
  require reached.has(from)
  require every i in 0..reached.size { is_explored(reached[i], reached, to, limits) }
  claim if is_walk(from, via, limits) { reached.has(end_of(from, via)) }
  claim not is_route(from, via, to, limits)

  if via.size > 0 { stays_inside(reached, from, via[..via.size - 1], to, limits) }
}
