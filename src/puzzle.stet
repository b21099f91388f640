// A bureaucracy that's known to have a path to the permit.
import ./bureaucracy { Bureaucracy, Move }
import ./routes
import ./search
import ./wax { Wax }

pub type Puzzle {
  pub readonly offices: Bureaucracy,
  pub readonly start: Wax,
  pub readonly solution: List<Move>,
}
  claim routes.wins(@offices, @start, @solution)
  claim every other: [Move] {
    if routes.wins(@offices, @start, other) { @solution.size <= other.size }
  }

// This is the only way to make a Puzzle. It returns none if the permit is out of reach.
pub fn Puzzle.verified(offices: Bureaucracy, start: Wax) -> Puzzle? {
  claim if result is some(puzzle) {
    puzzle.offices == offices and puzzle.start == start
  } else {
    every route: [Move] { not routes.wins(offices, start, route) }
  }

  solution = try search.solve(offices, start)
  Puzzle { offices, start, solution }
}

// Returns the same petition on wax that takes this many stamps, or none if it can't be won there.
pub fn Puzzle.with_thickness(self, thickness: Size) -> Puzzle? {
  claim if result is some(puzzle) {
    puzzle.offices == @offices and puzzle.start == @start.with_thickness(thickness)
  } else {
    every route: [Move] {
      not routes.wins(@offices, @start.with_thickness(thickness), route)
    }
  }

  Puzzle.verified(@offices, @start.with_thickness(thickness))
}
