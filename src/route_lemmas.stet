// Facts about where routes lead, for the proofs in other files.
import ./bureaucracy { Bureaucracy, Ministry, Move }
import ./routes { outcome }
import ./wax { Mark, Wax }

// Once a move is refused, no later point on the route is reached. So if a route has an outcome,
// each of its moves is accepted.
pub proof fn a_refusal_ends_the_route(offices: Bureaucracy, start: Wax, route: [Move], count: Int) {
  claim if 0 <= count <= route.size and outcome(offices, start, route[..count]) is none {
    every later in count..=route.size { outcome(offices, start, route[..later]) is none }
  }

  if 0 <= count < route.size { a_refusal_ends_the_route(offices, start, route, count + 1) }
}

// The rest of a route depends only on the wax that its first `count` moves leave.
pub proof fn legs_join_up(offices: Bureaucracy, start: Wax, route: [Move], count: Int) {
  claim if 0 <= count <= route.size {
    outcome(offices, start, route)
      == if outcome(offices, start, route[..count]) is some(middle) {
        outcome(offices, middle, route[count..])
      } else {
        none
      }
  }

  if 0 <= count < route.size { legs_join_up(offices, start, route[..route.size - 1], count) }
}

// No route remelts twice, or gets more stamps out of the wax than two meltings' worth.
pub proof fn wax_runs_out(offices: Bureaucracy, start: Wax, route: [Move]) {
  require not start.is_remelted
  claim if outcome(offices, start, route) is some(end) {
    route.count(move => move is :remelt) == (if end.is_remelted { 1 } else { 0 })
      and end.thickness == start.thickness
      and route.count(move => move is :visit(_)) + end.stamps_left
        <= start.thickness * (if end.is_remelted { 2 } else { 1 })
  }

  if not route.is_empty() { wax_runs_out(offices, start, route[..route.size - 1]) }
}

// A route that's open on thin wax is open on thicker wax too, and leaves the same marks.
pub proof fn thicker_wax_will_do(offices: Bureaucracy, thin: Wax, thick: Wax, route: [Move]) {
  require thin.spaces == thick.spaces and thin.is_remelted == thick.is_remelted
  require thin.thickness <= thick.thickness and thin.stamps_left <= thick.stamps_left
  claim if outcome(offices, thin, route) is some(thin_end) {
    outcome(offices, thick, route) is some(thick_end)
      and thin_end.spaces == thick_end.spaces
      and thin_end.is_remelted == thick_end.is_remelted
      and thin_end.thickness <= thick_end.thickness
      and thin_end.stamps_left <= thick_end.stamps_left
  }

  if not route.is_empty() {
    thicker_wax_will_do(offices, thin, thick, route[..route.size - 1])
  }
}

// Only a visit puts a mark on the wax, so a thumbprint that's gone never comes back.
pub proof fn marks_come_from_visits(offices: Bureaucracy, start: Wax, route: [Move], mark: Mark) {
  claim if outcome(offices, start, route) is some(end)
      and end.shows(mark)
      and not start.shows(mark) {
    mark != :thumb
      and any ministry: Ministry { ministry.mark == mark and route.has(:visit(ministry)) }
  }

  if not route.is_empty() {
    marks_come_from_visits(offices, start, route[..route.size - 1], mark)
  }
}

// The Permit Office has no say in where a route leads.
pub proof fn only_desks_matter(one: Bureaucracy, other: Bureaucracy, start: Wax, route: [Move]) {
  require one.desks == other.desks
  claim outcome(one, start, route) == outcome(other, start, route)

  if not route.is_empty() {
    only_desks_matter(one, other, start, route[..route.size - 1])
  }
}
