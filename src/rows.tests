import ./samples { small_bureaucracy, small_wax }

test "a survey tries every office on the same wax" {
  expect survey(small_bureaucracy(), small_wax()) == """
    You peer in at every window:
      (your wax)   T T . . . .   3 left
      Agriculture  T T A . . A   2 left
      Bridges      B B . . . .   2 left, obliterates Thumb
      Customs      refused: needs Acorn, Bell; has Thumb
      Delays       refused: needs Acorn; has Thumb
      Etiquette    refused: needs Ibis
      Ferries      refused: needs Ibis
      Grievances   refused: needs Ibis
      Heraldry     refused: needs Ibis
      Ink          refused: needs Ibis
      remelt       . . . . . .   3 left, obliterates Thumb
      permit       refused: needs Crown, Dodo
    """
}

test "a refusal has a fixed order, whatever order the clerk objects in" {
  expect refusal([:too_thin, :unwanted(:thumb), :missing(:bell), :unwanted(:eel), :missing(:acorn)])
    == "refused: needs Acorn, Bell; has Eel, Thumb; too thin"
  expect refusal([:too_thin]) == "refused: too thin"
  expect refusal([:already_remelted]) == "refused: already used"
}

test "a mark is obliterated only when no space shows it" {
  wax = small_wax().stamped(:eel, [2])
  expect approval(wax, wax.stamped(:bell, [1])) == "T B E . . .   1 left"
  expect approval(wax, wax.stamped(:bell, [0, 1, 2]))
    == "B B B . . .   1 left, obliterates Eel, Thumb"
}
