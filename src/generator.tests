import ./model { Model }

fn expect_good_puzzle(seed: Int, level: Level) {
  puzzle = generate(seed, level)
  start = Model(puzzle.start)
  expect start.is_won_by(puzzle.offices, puzzle.solution)
  expect level.min_moves <= puzzle.solution.size <= level.max_moves
  expect Set.of(puzzle.solution.filter(move => move is :visit(_))).size >= level.min_ministries
  if level is not :easy { expect puzzle.solution.has(:remelt) }
  if level is :easy {
    expect not start.can_win_within(puzzle.offices, puzzle.solution.size - 1)
  }

  demands = puzzle.offices.permit_office.demands
  expect Set.of(demands).size == demands.size

  for desk in puzzle.offices.desks {
    expect not desk.clerk.demands.is_empty() and not desk.clerk.refuses.is_empty()
    expect not desk.clerk.demands.any(mark => desk.clerk.refuses.has(mark))
    expect 2 <= desk.covers.size <= 3
    expect Set.of(desk.covers).size == desk.covers.size
    expect [desk.clerk.demands, desk.clerk.refuses].all(marks => Set.of(marks).size == marks.size)
  }
}

test "any easy petition can be won, in no fewer moves than its solution" (seed: Int) {
  expect_good_puzzle(seed, :easy)
}

test "any normal petition can be won, and needs the remelt" (seed: Int) {
  expect_good_puzzle(seed, :normal)
}

test "hard petitions can be won" { expect_good_puzzle(each(1..=3), :hard) }

test "the seed decides the petition" {
  expect generate(7, :normal).offices == generate(7, :normal).offices
  expect generate(7, :normal).offices != generate(8, :normal).offices
}

test "some order of visits reaches each ministry" (seed: Int) {
  puzzle = generate(seed, :normal)
  reachable = search.explore(puzzle.offices, puzzle.start)
  for ministry in Ministry.all {
    expect reachable.any((_, route) => route.has(:visit(ministry)))
  }
}

// If none could, the game would never finish picking a seed.
test "some petitions can be won on the thinnest wax that each level allows" {
  (level, thickness) =
    each((Level.easy, Thickness(3)), (Level.normal, Thickness(4)), (Level.hard, Thickness(6)))
  expect max(level.min_thickness(), 3) == thickness
  expect [0, 1, 2, 3, 4, 5].any(seed => deal(seed, level, thickness) is not none)
}

test "a petition is dealt on other wax just when the model can win there, in as few moves" (
  seed: Int,
  thickness: Thickness,
) {
  usual = generate(seed, :easy)
  start = Model { ..Model(usual.start), thickness: thickness }
  if deal(seed, :easy, thickness) is some(puzzle) {
    expect puzzle.offices == usual.offices and Model(puzzle.start) == start
    expect start.is_won_by(usual.offices, puzzle.solution)
    expect not start.can_win_within(usual.offices, puzzle.solution.size - 1)
  } else {
    // A route is at most two meltings' stamps and the remelt.
    expect not start.can_win_within(usual.offices, 2 * thickness + 1)
  }
}
