import ./samples { small_bureaucracy, small_route, small_wax }

test "a bureaucracy is kept only if it has a path to the permit" {
  expect Puzzle.verified(small_bureaucracy(), small_wax())?.solution == small_route

  var hopeless = small_bureaucracy()
  hopeless.permit_office.demands.push(:ibis)
  expect Puzzle.verified(hopeless, small_wax()) is none
}
