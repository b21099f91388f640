// What a route, which is a list of moves, does to the wax, and when it wins.
import ./bureaucracy { Bureaucracy, Move }
import ./route_lemmas
import ./wax { Wax }

// The wax at the end of a route, or none if any of its moves is refused.
pub spec fn outcome(offices: Bureaucracy, start: Wax, route: [Move]) -> Wax? {
  last = route.last() else return start
  before = outcome(offices, start, route[..route.size - 1]) else return none
  offices.after(before, last)
}

pub spec fn wins(offices: Bureaucracy, start: Wax, route: [Move]) -> Bool {
  outcome(offices, start, route) is some(end) and offices.permit_office.approves(end)
}

pub spec fn is_shortest_win(offices: Bureaucracy, start: Wax, route: [Move]) -> Bool {
  wins(offices, start, route) and every other: [Move] {
    if wins(offices, start, other) { route.size <= other.size }
  }
}

// Returns `start`, and then the wax after each move, up to the first that's refused.
pub fn trail(offices: Bureaucracy, start: Wax, route: [Move]) -> List<Wax> {
  claim 1 <= result.size <= route.size + 1
  claim result.get(route.size) == outcome(offices, start, route)
  claim every count in 0..=route.size {
    result.get(count) == outcome(offices, start, route[..count])
  }

  var reached: List<Wax> = [start]
  for at, move in route {
    invariant reached.size == at + 1

    // Each item so far is the wax after that many moves.
    invariant every count in 0..=at { outcome(offices, start, route[..count]) == reached[count] }

    next = offices.after(reached[at], move) else break
    reached.push(next)
  }

  proof route_lemmas.a_refusal_ends_the_route(offices, start, route, reached.size)
  reached
}

// Returns the wax where the route ends, or none if any of its moves is refused.
pub fn wax_after(offices: Bureaucracy, start: Wax, route: [Move]) -> Wax? {
  claim result == outcome(offices, start, route)

  // Item n of a trail is the wax after n moves, and a refusal cuts the trail short of that.
  trail(offices, start, route).get(route.size)
}
