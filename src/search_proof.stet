// Why the breadth-first search in search.stet misses no route.
part of search

// If the move is allowed from `wax`, the search has found where it leads, within `limit` moves.
spec fn has_step(
  offices: Bureaucracy,
  found: Map<Wax, List<Move>>,
  wax: Wax,
  move: Move,
  limit: Int,
) -> Bool {
  if offices.after(wax, move) is some(next) {
    found.has(next) and found[next].size <= limit
  } else {
    true
  }
}

// Every move has been tried from the state at this position.
spec fn is_expanded(offices: Bureaucracy, found: Map<Wax, List<Move>>, at: Int) -> Bool {
  0 <= at < found.size and every move: Move {
    has_step(offices, found, found.key_at(at), move, found.value_at(at).size + 1)
  }
}

spec fn is_nearest_first(found: Map<Wax, List<Move>>) -> Bool {
  every j in 0..found.size {
    every i in 0..j { found.value_at(i).size <= found.value_at(j).size }
  }
}

// `after` is `before` with more entries at its end, whose routes all have this many moves.
spec fn is_extension(
  before: Map<Wax, List<Move>>,
  after: Map<Wax, List<Move>>,
  moves: Int,
) -> Bool {
  before.size <= after.size
    and (every wax, route in before { after.get(wax) == route })
    and (every i in 0..before.size {
      after.key_at(i) == before.key_at(i) and after.value_at(i) == before.value_at(i)
    })
    and (every i in before.size..after.size { after.value_at(i).size == moves })
}

// Once every state has been expanded, any route ends at a state that was found in as few moves.
proof fn no_route_is_missed(
  offices: Bureaucracy,
  start: Wax,
  found: Map<Wax, List<Move>>,
  route: [Move],
) {
  require found.has(start) and found[start].is_empty()
  require every at in 0..found.size { is_expanded(offices, found, at) }
  claim if outcome(offices, start, route) is some(end) {
    found.has(end) and found[end].size <= route.size
  }

  if route.last() is some(last) {
    no_route_is_missed(offices, start, found, route[..route.size - 1])
  }
}
