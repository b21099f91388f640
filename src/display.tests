import ./samples { small_bureaucracy, small_wax }

test "the directory lines each stamp up with the wax" {
  expect directory(small_bureaucracy(), small_wax()) == """
      Ministry     Mark    1 2 3 4 5 6   Demands        Refuses
      Agriculture  Acorn   . . A . . A   Thumb          Bell
      Bridges      Bell    B B . . . .   Thumb          Crown
      Customs      Crown   . . . C C .   Acorn, Bell    Thumb
      Delays       Dodo    . . . . D D   Acorn          Thumb
      Etiquette    Eel     E . . . . .   Ibis
      Ferries      Fish    F . . . . .   Ibis
      Grievances   Goose   G . . . . .   Ibis
      Heraldry     Hound   H . . . . .   Ibis
      Ink          Ibis    I . . . . .   Ibis
      (your wax)           T T . . . .

    The Permit Office demands the Crown and the Dodo, and refuses the Eel.
    """
}

test "the seal shows each space, and how worn the wax is" {
  expect seal(small_wax().stamped(:eel, [1, 5])) == """
       .---1-------2-------3-------4-------5-------6---.
      (  Thumb | Eel   |       |       |       | Eel    )   2 of 3 stamps left
       '----------------=== ribbon ====----------------'    remelt unused
    """
}
