// The search for a list of moves that ends in the permit.
import ./bureaucracy { Bureaucracy, Clerk, Ministry, Move }
import ./wax { Wax }

const all_moves: List<Move> = Ministry.all.map(ministry => Move.visit(ministry)) + [Move.remelt]

// Returns every state that the wax can reach, with a shortest route to it. The nearest come first.
pub fn explore(offices: Bureaucracy, start: Wax) -> Map<Wax, List<Move>> {
  // A Map keeps its entries in order, so those from `done` on are the search's queue.
  var found = Map<Wax, List<Move>>(), done = 0
  found[start] = []
  while done < found.size {
    wax = copy found.key_at(done)
    route = copy found.value_at(done)
    for move in all_moves {
      if offices.after(wax, move) is some(next) and not found.has(next) {
        found[next] = route + [move]
      }
    }

    done += 1
  }

  found
}

// Returns the route to the first of the states that the clerk approves of.
pub fn nearest_approved(reachable: Map<Wax, List<Move>>, clerk: Clerk) -> List<Move>? {
  for wax, route in reachable {
    if clerk.approves(wax) { return route }
  }

  none
}

// Returns a shortest route to the permit, or none if it's out of reach.
pub fn solve(offices: Bureaucracy, start: Wax) -> List<Move>? {
  nearest_approved(explore(offices, start), offices.permit_office)
}
