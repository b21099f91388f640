import ./samples { small_bureaucracy, small_puzzle, small_route, small_wax }

test "a bureaucracy is kept only if it has a path to the permit" {
  expect Puzzle.verified(small_bureaucracy(), small_wax())?.solution == small_route

  var hopeless = small_bureaucracy()
  hopeless.permit_office.demands.push(:ibis)
  expect Puzzle.verified(hopeless, small_wax()) is none
}

test "other wax has the same offices and thumbprint, and its own shortest route" {
  (thickness, moves) = each((3, 5), (4, 4), (12, 4))
  puzzle = small_puzzle().with_thickness(thickness) else panic("it can be won")
  expect puzzle.offices == small_bureaucracy() and puzzle.start == Wax([0, 1], thickness)
  expect puzzle.solution.size == moves
}

test "a petition isn't put on wax that's too thin to win on" {
  expect small_puzzle().with_thickness(each(1, 2)) is none
}
