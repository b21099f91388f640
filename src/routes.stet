// The search for a list of moves that ends in the permit.
part search_proof

import ./bureaucracy { Bureaucracy, Clerk, Ministry, Move }
import ./wax { Mark, Wax }

pub const all_moves: List<Move> = Ministry.all.map(ministry => Move.visit(ministry)) + [Move.remelt]

// The wax at the end of a route, or none if any of its moves is refused.
pub spec fn outcome(offices: Bureaucracy, start: Wax, route: [Move]) -> Wax? {
  last = route.last() else return start
  before = outcome(offices, start, route[..route.size - 1]) else return none
  offices.after(before, last)
}

pub spec fn wins(offices: Bureaucracy, start: Wax, route: [Move]) -> Bool {
  outcome(offices, start, route) is some(end) and offices.permit_office.approves(end)
}

pub spec fn is_shortest_win(offices: Bureaucracy, start: Wax, route: [Move]) -> Bool {
  wins(offices, start, route) and every other: [Move] {
    if wins(offices, start, other) { route.size <= other.size }
  }
}

// Returns `start`, and then the wax after each move, up to the first that's refused.
pub fn trail(offices: Bureaucracy, start: Wax, route: [Move]) -> List<Wax> {
  claim 1 <= result.size <= route.size + 1
  claim result.get(route.size) == outcome(offices, start, route)
  claim every count in 0..=route.size {
    result.get(count) == outcome(offices, start, route[..count])
  }

  var reached: List<Wax> = [start]
  for at, move in route {
    invariant reached.size == at + 1
    invariant every count in 0..=at { outcome(offices, start, route[..count]) == reached[count] }

    next = offices.after(reached[at], move) else break
    reached.push(next)
  }

  proof a_refusal_ends_the_route(offices, start, route, reached.size)
  reached
}

proof fn a_refusal_ends_the_route(offices: Bureaucracy, start: Wax, route: [Move], count: Int) {
  claim if 0 <= count <= route.size and outcome(offices, start, route[..count]) is none {
    every later in count..=route.size { outcome(offices, start, route[..later]) is none }
  }

  if 0 <= count < route.size { a_refusal_ends_the_route(offices, start, route, count + 1) }
}

// No route remelts twice, or gets more stamps out of the wax than two meltings' worth.
pub proof fn wax_runs_out(offices: Bureaucracy, start: Wax, route: [Move]) {
  require not start.is_remelted
  claim if outcome(offices, start, route) is some(end) {
    route.count(move => move is :remelt) == (if end.is_remelted { 1 } else { 0 })
      and end.thickness == start.thickness
      and route.count(move => move is :visit(_)) + end.stamps_left
        <= start.thickness * (if end.is_remelted { 2 } else { 1 })
  }

  if not route.is_empty() { wax_runs_out(offices, start, route[..route.size - 1]) }
}

// A route that's open on thin wax is open on thicker wax too, and leaves the same marks.
pub proof fn thicker_wax_will_do(offices: Bureaucracy, thin: Wax, thick: Wax, route: [Move]) {
  require thin.spaces == thick.spaces and thin.is_remelted == thick.is_remelted
  require thin.thickness <= thick.thickness and thin.stamps_left <= thick.stamps_left
  claim if outcome(offices, thin, route) is some(thin_end) {
    outcome(offices, thick, route) is some(thick_end)
      and thin_end.spaces == thick_end.spaces
      and thin_end.is_remelted == thick_end.is_remelted
      and thin_end.thickness <= thick_end.thickness
      and thin_end.stamps_left <= thick_end.stamps_left
  }

  if not route.is_empty() {
    thicker_wax_will_do(offices, thin, thick, route[..route.size - 1])
  }
}

// Only a visit puts a mark on the wax, so a thumbprint that's gone never comes back.
pub proof fn marks_come_from_visits(offices: Bureaucracy, start: Wax, route: [Move], mark: Mark) {
  claim if outcome(offices, start, route) is some(end)
      and end.shows(mark)
      and not start.shows(mark) {
    mark != :thumb
      and any ministry: Ministry { ministry.mark == mark and route.has(:visit(ministry)) }
  }

  if not route.is_empty() {
    marks_come_from_visits(offices, start, route[..route.size - 1], mark)
  }
}

// The Permit Office has no say in where a route leads.
pub proof fn only_desks_matter(one: Bureaucracy, other: Bureaucracy, start: Wax, route: [Move]) {
  require one.desks == other.desks
  claim outcome(one, start, route) == outcome(other, start, route)

  if not route.is_empty() {
    only_desks_matter(one, other, start, route[..route.size - 1])
  }
}

// Returns every state that the wax can reach, with a shortest route to it. The nearest come first.
pub fn explore(offices: Bureaucracy, start: Wax) -> Map<Wax, List<Move>> {
  claim every wax, route in result { outcome(offices, start, route) == wax }
  claim result.has(start) and result[start].is_empty()
  claim every at in 0..result.size { is_expanded(offices, result, at) }
  claim is_nearest_first(result)
  claim every other: [Move] {
    if outcome(offices, start, other) is some(end) {
      result.has(end) and result[end].size <= other.size
    }
  } by {
    no_route_is_missed(offices, start, result, other)
  }

  // A Map keeps its entries in order, so those from `done` on are the search's queue.
  var found = Map<Wax, List<Move>>(), done = 0
  found[start] = []
  while done < found.size {
    invariant 0 <= done <= found.size
    invariant every wax, route in found { outcome(offices, start, route) == wax }
    invariant found.has(start) and found[start].is_empty()
    invariant every at in 0..done { is_expanded(offices, found, at) }
    invariant is_nearest_first(found)
    invariant if done < found.size {
      every at in 0..found.size { found.value_at(at).size <= found.value_at(done).size + 1 }
    }

    expand(offices, start, edit found, done)
    done += 1
  }

  found
}

// Adds the new states that are one move on from the state at this position.
fn expand(offices: Bureaucracy, start: Wax, edit found: Map<Wax, List<Move>>, at: Int) {
  require 0 <= at < found.size
  proved require every wax, route in found { outcome(offices, start, route) == wax }
  proved require every _, route in found { route.size <= found.value_at(at).size + 1 }
  claim every wax, route in found { outcome(offices, start, route) == wax }
  claim is_extension(old found, found, (old found).value_at(at).size + 1)
  claim is_expanded(offices, found, at)

  wax = copy found.key_at(at)
  route = copy found.value_at(at)
  for tried, move in all_moves {
    invariant every _, way in found { way.size <= route.size + 1 }
    invariant every earlier in all_moves[..tried] {
      has_step(offices, found, wax, earlier, route.size + 1)
    }

    if offices.after(wax, move) is some(next) and not found.has(next) {
      found[next] = route + [move]
    }
  }
}

// Returns the route to the first of the states that the clerk approves of.
pub fn nearest_approved(reachable: Map<Wax, List<Move>>, clerk: Clerk) -> List<Move>? {
  for wax, route in reachable {
    if clerk.approves(wax) { return route }
  }

  none
}

// Returns a shortest route to the permit, or none if it's out of reach.
pub fn solve(offices: Bureaucracy, start: Wax) -> List<Move>? {
  claim if result is some(route) { wins(offices, start, route) }
  claim every other: [Move] {
    if wins(offices, start, other) { result is some(route) and route.size <= other.size }
  }

  nearest_approved(explore(offices, start), offices.permit_office)
}

// Returns the first route that wins within `limit` moves and finishes with `ending`. `explore`
// tries the moves in order, so routes of one length come alphabetically, with the remelt after Ink.
pub fn win_ending_with(
  offices: Bureaucracy,
  start: Wax,
  reachable: Map<Wax, List<Move>>,
  limit: Size,
  ending: [Move],
) -> List<Move>? {
  proved require every wax, route in reachable { outcome(offices, start, route) == wax }
  proved require every other: [Move] {
    if outcome(offices, start, other) is some(end) {
      reachable.has(end) and reachable[end].size <= other.size
    }
  }

  claim if result is some(route) {
    wins(offices, start, route) and route.size <= limit and route.ends_with(ending)
  }

  claim every other: [Move] {
    if wins(offices, start, other) and other.size <= limit and other.ends_with(ending) {
      result is not none
    }
  } by {
    legs_join_up(offices, start, other, other.size - ending.size)
  }

  for wax, route in reachable {
    if route.size + ending.size <= limit
        and trail(offices, wax, ending).get(ending.size) is some(end)
        and offices.permit_office.approves(end) {
      proof legs_join_up(offices, start, route + ending, route.size)
      return route + ending
    }
  }

  none
}

// The rest of a route depends only on the wax that its first `count` moves leave.
proof fn legs_join_up(offices: Bureaucracy, start: Wax, route: [Move], count: Int) {
  claim if 0 <= count <= route.size {
    outcome(offices, start, route)
      == if outcome(offices, start, route[..count]) is some(middle) {
        outcome(offices, middle, route[count..])
      } else {
        none
      }
  }

  if 0 <= count < route.size { legs_join_up(offices, start, route[..route.size - 1], count) }
}
