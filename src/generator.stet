// Draws random bureaucracies until one makes a good puzzle.
import random { Rng }
import ./bureaucracy { Bureaucracy, Clerk, Desk, Ministry, Move, ministry_count }
import ./puzzle { Puzzle }
import ./route_lemmas
import ./routes
import ./search
import ./wax { Mark, Space, Wax, space_count }

// The last three columns are about the shortest solution: its least and greatest number of moves,
// and how many different ministries it has to call at.
pub table Level | thickness: Size | permit_demands: Size | min_moves: Int | max_moves: Int
    | min_ministries: Int {
  easy   | 7 | 3 | 5  | 6  | 4
  normal | 6 | 3 | 8  | 10 | 6
  hard   | 7 | 4 | 12 | 15 | 7
}

// The wax's thickness is how many stamps it takes when it's fresh. A player may ask for these.
pub type Thickness = Int where 3 <= it <= 12

// On thinner wax than this, two meltings and the remelt between them make fewer moves than any of
// the level's petitions needs.
pub fn Level.min_thickness(self) -> Int { @min_moves / 2 }

const all_spaces: List<Space> = [0, 1, 2, 3, 4, 5]

// The ministries that ask only for a thumbprint. With two, the first move is already a choice.
const entrance_count = 2

// Judging a Permit Office is cheap next to exploring the ministries, so each draw gets several.
const permit_offices_per_draw = 30

// The numbers that README.md gives, written apart from the table so that a slip in it shows.
spec fn is_as_promised(puzzle: Puzzle, level: Level) -> Bool {
  thickness = puzzle.start.thickness
  moves = puzzle.solution.size
  demands = puzzle.offices.permit_office.demands.size
  refusals = puzzle.offices.permit_office.refuses.size
  puzzle.start.stamps_left == thickness and not puzzle.start.is_remelted and match level {
    :easy => thickness == 7 and 5 <= moves <= 6 and demands == 3 and refusals == 1
    :normal => thickness == 6 and 8 <= moves <= 10 and demands == 3 and refusals == 1
    :hard => thickness == 7 and 12 <= moves <= 15 and demands == 4 and refusals == 1
  }
}

spec fn can_be_reached(ministry: Ministry, offices: Bureaucracy, start: Wax) -> Bool {
  any route: [Move] {
    routes.outcome(offices, start, route) is not none and route.has(:visit(ministry))
  }
}

spec fn is_fair(desk: Desk) -> Bool {
  1 <= desk.clerk.demands.size <= 2
    and 1 <= desk.clerk.refuses.size <= 2
    and 2 <= desk.covers.size <= 3
}

// The same seed and level always give the same puzzle.
pub fn generate(seed: Int, level: Level) -> Puzzle {
  claim never panics
  claim is_as_promised(result, level)
  claim every ministry: Ministry { can_be_reached(ministry, result.offices, result.start) }
  claim every desk in result.offices.desks { is_fair(desk) }

  // Above the easy level, even the shortest route is too long for one melting of the wax.
  claim every route: [Move] {
    if level is not :easy and routes.wins(result.offices, result.start, route) {
      route.has(:remelt)
    }
  } by {
    route_lemmas.wax_runs_out(result.offices, result.start, route)
  }

  var rng = random.new(seed)
  loop {
    if draw_puzzle(edit rng, level) is some(puzzle) { return puzzle }
  }
}

// Returns the seed's petition, on the level's own wax unless `thickness` is given. It returns none
// if the petition can't be won on that wax.
pub fn deal(seed: Int, level: Level, thickness: Thickness?) -> Puzzle? {
  spec own = generate(seed, level)
  claim never panics
  claim if thickness is none { result == own }
  claim if thickness is some(chosen) and result is some(puzzle) {
    puzzle.offices == own.offices
      and puzzle.start.spaces == own.start.spaces
      and puzzle.start.thickness == chosen
      and puzzle.start.stamps_left == chosen
      and not puzzle.start.is_remelted
  }

  // Nobody is denied a petition that they could have won.
  claim every route: [Move] {
    if thickness is some(chosen)
        and routes.wins(own.offices, own.start.with_thickness(chosen), route) {
      result is not none
    }
  }

  // Wax that's at least as thick as the level's own is never refused.
  claim if thickness is some(chosen) and chosen >= own.start.thickness { result is not none } by {
    if thickness is some(chosen) {
      route_lemmas.thicker_wax_will_do(
        own.offices,
        own.start,
        own.start.with_thickness(chosen),
        own.solution,
      )
    }
  }

  claim if thickness is some(chosen) and chosen < level.min_thickness() { result is none } by {
    if result is some(puzzle) {
      route_lemmas.thicker_wax_will_do(own.offices, puzzle.start, own.start, puzzle.solution)
      route_lemmas.wax_runs_out(own.offices, puzzle.start, puzzle.solution)
    }
  }

  usual = generate(seed, level)
  if thickness is some(chosen) { usual.with_thickness(chosen) } else { usual }
}

fn draw_puzzle(edit rng: Rng, level: Level) -> Puzzle? {
  claim if result is some(puzzle) { is_as_promised(puzzle, level) }
  claim if result is some(puzzle) {
    every ministry: Ministry { can_be_reached(ministry, puzzle.offices, puzzle.start) }
  }

  claim if result is some(puzzle) {
    every desk in puzzle.offices.desks { is_fair(desk) }
  }

  start = Wax(rng.sample(all_spaces, 2), level.thickness)
  var offices = Bureaucracy { desks: draw_desks(edit rng), permit_office: no_requirements() }
  reachable = search.explore(offices, start)
  if not Mark.all.all(mark => reachable.any((wax, _) => wax.shows(mark))) { return none }

  spec explored = offices
  prove every ministry: Ministry { can_be_reached(ministry, explored, start) } by {
    prove Mark.all.has(ministry.mark)
    prove every wax, route in reachable {
      if wax.shows(ministry.mark) { route.has(:visit(ministry)) }
    } by {
      route_lemmas.marks_come_from_visits(explored, start, route, ministry.mark)
    }
  }

  goals = reachable.filter_map((wax, route) => if suits(level, route) { wax } else { none })
  for goal in rng.sample(goals, permit_offices_per_draw) {
    // Only the Permit Office is redrawn, so `reachable` stays true.
    invariant offices.desks == explored.desks

    offices.permit_office = draw_permit_office(edit rng, goal, level) else continue
    if search.nearest_approved(reachable, offices.permit_office) is some(route)
        and suits(level, route) {
      prove every other: [Move] {
        routes.outcome(offices, start, other) == routes.outcome(explored, start, other)
      } by {
        route_lemmas.only_desks_matter(offices, explored, start, other)
      }

      prove routes.is_shortest_win(offices, start, route)
      return Puzzle.verified(offices, start)
    }
  }

  none
}

fn suits(level: Level, route: [Move]) -> Bool {
  level.min_moves <= route.size <= level.max_moves
    and Ministry.all.count(ministry => route.has(:visit(ministry))) >= level.min_ministries
}

fn no_requirements() -> Clerk { Clerk { demands: [], refuses: [] } }

// Ranks the ministries at random. Each demands marks from those below it, so that no ring of them
// waits on one another.
fn draw_desks(edit rng: Rng) -> [Desk; ministry_count] {
  claim every desk in result { is_fair(desk) }

  var ranking = copy Ministry.all
  rng.shuffle(edit ranking)

  var desks = [Desk { clerk: no_requirements(), covers: [] }; ministry_count]
  for rank, ministry in ranking {
    invariant every done in ranking[..rank] { is_fair(desks[Int(done)]) }

    demands: List<Mark> = if rank < entrance_count {
      [:thumb]
    } else {
      draw_marks(edit rng, ranking[..rank].map(lower => lower.mark), one_or_two(edit rng))
    }

    others = Mark.all.filter(mark => mark != ministry.mark and not demands.has(mark))
    prove 1 <= demands.size <= 2

    // At most three marks are ruled out, so one of any four is left.
    prove others.has(:acorn) or others.has(:bell) or others.has(:crown) or others.has(:dodo)
    refuses = draw_marks(edit rng, others, one_or_two(edit rng))
    covers = rng.sample(all_spaces, 1 + one_or_two(edit rng)).sorted()
    desks[Int(ministry)] = Desk { clerk: Clerk { demands, refuses }, covers }
  }

  desks
}

// Returns a clerk who approves of `goal`, or none if it shows too few ministries' marks.
fn draw_permit_office(edit rng: Rng, goal: Wax, level: Level) -> Clerk? {
  claim if result is some(clerk) {
    clerk.demands.size == level.permit_demands and clerk.refuses.size == 1
  }

  marks = Ministry.all.map(ministry => ministry.mark)
  visible = marks.filter(mark => goal.shows(mark))
  if visible.size < level.permit_demands { return none }

  Clerk {
    demands: draw_marks(edit rng, visible, level.permit_demands),
    refuses: draw_marks(edit rng, marks.filter(mark => not goal.shows(mark)), 1),
  }
}

fn draw_marks(edit rng: Rng, marks: [Mark], count: Size) -> List<Mark> {
  rng.sample(marks, count).sorted_by(mark => Int(mark))
}

fn one_or_two(edit rng: Rng) -> Size {
  if rng.below(3) == 0 { 2 } else { 1 }
}
