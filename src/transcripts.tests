// The owner's cases for planning in pencil, with every reply in full.
import ./generator
import ./session { Session }

test "survey and route keep up with moves, refusals and undo" {
  var session = Session(generator.generate(1, :normal))
  expect session.respond("survey") == """
    You peer in at every window:
      (your wax)   . . . T T .   6 left
      Agriculture  refused: needs Bell
      Bridges      refused: needs Crown
      Customs      refused: needs Goose
      Delays       refused: needs Ibis
      Etiquette    refused: needs Acorn, Bell; has Thumb
      Ferries      refused: needs Eel; has Thumb
      Grievances   . . . G G .   5 left, obliterates Thumb
      Heraldry     H H . T T .   5 left
      Ink          refused: needs Goose
      remelt       . . . T . .   6 left
      permit       refused: needs Acorn, Eel, Ibis
    """
  expect session.respond("route") == """
    Your route so far:
      (fresh wax)  . . . T T .   6 left
    """
  expect session.respond("g") == """
    The clerk of Grievances sighs, having had a far worse day than you.
      Approved: the Goose comes down on spaces 4 and 5, obliterating the Thumb.

       .---1-------2-------3-------4-------5-------6---.
      (        |       |       | Goose | Goose |        )   5 of 6 stamps left
       '----------------=== ribbon ====----------------'    remelt unused
    """
  expect session.respond("c") == """
    The clerk of Customs asks whether you packed the petition yourself.
      Approved: the Crown comes down on spaces 2 and 3.

       .---1-------2-------3-------4-------5-------6---.
      (        | Crown | Crown | Goose | Goose |        )   4 of 6 stamps left
       '----------------=== ribbon ====----------------'    remelt unused
    """
  expect session.respond("a") == """
    The clerk of Agriculture brushes the straw off the counter.
      Refused: "I must see the Bell, and no space shows it."
      Refused: "I will not have the Goose, and there it is in spaces 4 and 5."
    """
  expect session.respond("SURVEY") == """
    You peer in at every window:
      (your wax)   . C C G G .   4 left
      Agriculture  refused: needs Bell; has Goose
      Bridges      B C B G G .   3 left
      Customs      . C C G G .   3 left
      Delays       refused: needs Ibis
      Etiquette    refused: needs Acorn, Bell
      Ferries      refused: needs Eel
      Grievances   refused: needs Thumb
      Heraldry     refused: needs Thumb
      Ink          I I C G G .   3 left
      remelt       . . C G . .   6 left
      permit       refused: needs Acorn, Eel, Ibis; has Goose
    """
  expect session.respond("route") == """
    Your route so far:
      (fresh wax)  . . . T T .   6 left
      Grievances   . . . G G .   5 left, obliterates Thumb
      Customs      . C C G G .   4 left
    """
  expect session.respond("undo") == """
    All record of your visit to Customs is mislaid.

       .---1-------2-------3-------4-------5-------6---.
      (        |       |       | Goose | Goose |        )   5 of 6 stamps left
       '----------------=== ribbon ====----------------'    remelt unused
    """
  expect session.respond("route") == """
    Your route so far:
      (fresh wax)  . . . T T .   6 left
      Grievances   . . . G G .   5 left, obliterates Thumb
    """
  expect session.respond("quit") == "You go home without a permit."
}
