test "fresh wax shows only the thumbprint" {
  expect Wax([1, 2], 5).spaces == [none, :thumb, :thumb, none, none, none]
}

test "a mark stays visible until its last space is covered" {
  half_covered = Wax([1, 2], 5).stamped(:acorn, [0, 1])
  expect half_covered.spaces == [:acorn, :acorn, :thumb, none, none, none]
  expect half_covered.shows(:thumb)

  covered = half_covered.stamped(:bell, [2, 5])
  expect covered.spaces == [:acorn, :acorn, :bell, none, none, :bell]
  expect not covered.shows(:thumb)
  expect covered.stamps_left == 3
}

test "remelting restores the thickness, and spares only the marks on the ribbon" {
  worn = Wax([0, 1, 2], 1).stamped(:eel, [3, 4, 5])
  expect worn.stamps_left == 0
  expect worn.remelted().spaces == [none, none, :thumb, :eel, none, none]
  expect worn.remelted().stamps_left == 1
}
