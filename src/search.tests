import ./samples { small_bureaucracy, small_route, small_wax }

test "finds the shortest route, which needs the remelt" {
  expect solve(small_bureaucracy(), small_wax()) == small_route
}

test "a petition that's ready needs no more moves" {
  ready = small_wax().stamped(:crown, [0]).stamped(:dodo, [1])
  expect solve(small_bureaucracy(), ready) == some([])
}

test "there's no route once the remelt is wasted" {
  expect solve(small_bureaucracy(), small_wax().remelted()) is none
}

test "there's no route if the wax is too thin" {
  expect solve(small_bureaucracy(), Wax([0, 1], 1)) is none
}
