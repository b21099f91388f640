// The search for a route that ends in the permit.
part search_proof

import ./bureaucracy { Bureaucracy, Clerk, Move, all_moves }
import ./route_lemmas
import ./routes { outcome, wins }
import ./wax { Wax }

// Returns every state that the wax can reach, with a shortest route to it. The nearest come first.
pub fn explore(offices: Bureaucracy, start: Wax) -> Map<Wax, List<Move>> {
  claim every wax, route in result { outcome(offices, start, route) == wax }
  claim result.has(start) and result[start].is_empty()
  claim every at in 0..result.size { is_expanded(offices, result, at) }
  claim is_nearest_first(result)
  claim every other: [Move] {
    if outcome(offices, start, other) is some(end) {
      result.has(end) and result[end].size <= other.size
    }
  } by {
    no_route_is_missed(offices, start, result, other)
  }

  // A Map keeps its entries in order, so those from `done` on are the search's queue.
  var found = Map<Wax, List<Move>>(), done = 0
  found[start] = []
  while done < found.size {
    invariant 0 <= done <= found.size
    invariant every wax, route in found { outcome(offices, start, route) == wax }
    invariant found.has(start) and found[start].is_empty()
    invariant every at in 0..done { is_expanded(offices, found, at) }
    invariant is_nearest_first(found)
    invariant if done < found.size {
      every at in 0..found.size { found.value_at(at).size <= found.value_at(done).size + 1 }
    }

    expand(offices, start, edit found, done)
    done += 1
  }

  found
}

// Adds the new states that are one move on from the state at this position.
fn expand(offices: Bureaucracy, start: Wax, edit found: Map<Wax, List<Move>>, at: Int) {
  require 0 <= at < found.size
  proved require every wax, route in found { outcome(offices, start, route) == wax }
  proved require every _, route in found { route.size <= found.value_at(at).size + 1 }
  claim every wax, route in found { outcome(offices, start, route) == wax }
  claim is_extension(old found, found, (old found).value_at(at).size + 1)
  claim is_expanded(offices, found, at)

  wax = copy found.key_at(at)
  route = copy found.value_at(at)
  for tried, move in all_moves {
    invariant every _, way in found { way.size <= route.size + 1 }
    invariant every earlier in all_moves[..tried] {
      has_step(offices, found, wax, earlier, route.size + 1)
    }

    if offices.after(wax, move) is some(next) and not found.has(next) {
      found[next] = route + [move]
    }
  }
}

// Returns the route to the first of the states that the clerk approves of.
pub fn nearest_approved(reachable: Map<Wax, List<Move>>, clerk: Clerk) -> List<Move>? {
  for wax, route in reachable {
    if clerk.approves(wax) { return route }
  }

  none
}

// Returns a shortest route to the permit, or none if it's out of reach.
pub fn solve(offices: Bureaucracy, start: Wax) -> List<Move>? {
  claim if result is some(route) { wins(offices, start, route) }
  claim every other: [Move] {
    if wins(offices, start, other) { result is some(route) and route.size <= other.size }
  }

  nearest_approved(explore(offices, start), offices.permit_office)
}

// Returns the first route that wins within `limit` moves and finishes with `ending`. `explore`
// tries the moves in order, so routes of one length come alphabetically, with the remelt after Ink.
pub fn win_ending_with(
  offices: Bureaucracy,
  start: Wax,
  reachable: Map<Wax, List<Move>>,
  limit: Size,
  ending: [Move],
) -> List<Move>? {
  proved require every wax, route in reachable { outcome(offices, start, route) == wax }
  proved require every other: [Move] {
    if outcome(offices, start, other) is some(end) {
      reachable.has(end) and reachable[end].size <= other.size
    }
  }

  claim if result is some(route) {
    wins(offices, start, route) and route.size <= limit and route.ends_with(ending)
  }

  claim every other: [Move] {
    if wins(offices, start, other) and other.size <= limit and other.ends_with(ending) {
      result is not none
    }
  } by {
    route_lemmas.legs_join_up(offices, start, other, other.size - ending.size)
  }

  for wax, route in reachable {
    if route.size + ending.size <= limit
        and routes.wax_after(offices, wax, ending) is some(end)
        and offices.permit_office.approves(end) {
      proof route_lemmas.legs_join_up(offices, start, route + ending, route.size)
      return route + ending
    }
  }

  none
}
