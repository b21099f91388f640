import ./samples { small_wax }

test "a refusal names each mark, and where an unwanted one is" {
  expect refusal([:missing(:acorn), :unwanted(:thumb), :too_thin], small_wax()) == """
      Refused: "I must see the Acorn, and no space shows it."
      Refused: "I will not have the Thumb, and there it is in spaces 1 and 2."
      Refused: "This wax is worn too thin to take my stamp."
    """
}

test "a mark is called obliterated only when none of it is left" {
  expect stamping(:bell, [1, 2], small_wax(), small_wax().stamped(:bell, [1, 2]))
    == "  Approved: the Bell comes down on spaces 2 and 3."
  expect stamping(:bell, [0, 1], small_wax(), small_wax().stamped(:bell, [0, 1]))
    == "  Approved: the Bell comes down on spaces 1 and 2, obliterating the Thumb."
}
