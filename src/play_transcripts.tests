// The owner's cases for visits, the remelt, the permit and taking moves back.
import ./generator
import ./session { Session }

test "commands go by their short forms, in any case and with any spacing" {
  var session = Session(generator.generate(1, :normal))
  expect session.respond("visit Goose") == """
    The clerk of Grievances sighs, having had a far worse day than you.
      Approved: the Goose comes down on spaces 4 and 5, obliterating the Thumb.

       .---1-------2-------3-------4-------5-------6---.
      (        |       |       | Goose | Goose |        )   5 of 6 stamps left
       '----------------=== ribbon ====----------------'    remelt unused
    """
  expect session.respond("") == "No office answers to that. Type help for the commands."
  expect session.respond("  CUST\t") == """
    The clerk of Customs asks whether you packed the petition yourself.
      Approved: the Crown comes down on spaces 2 and 3.

       .---1-------2-------3-------4-------5-------6---.
      (        | Crown | Crown | Goose | Goose |        )   4 of 6 stamps left
       '----------------=== ribbon ====----------------'    remelt unused
    """
  expect session.respond("bell") == """
    The clerk of Bridges looks up from a model of a collapsed viaduct.
      Approved: the Bell comes down on spaces 1 and 3.

       .---1-------2-------3-------4-------5-------6---.
      (  Bell  | Crown | Bell  | Goose | Goose |        )   3 of 6 stamps left
       '----------------=== ribbon ====----------------'    remelt unused
    """
  expect session.respond("l") == """
      Ministry     Mark    1 2 3 4 5 6   Demands        Refuses
      Agriculture  Acorn   . . . A . A   Bell           Fish, Goose
      Bridges      Bell    B . B . . .   Crown          Acorn
      Customs      Crown   . C C . . .   Goose          Dodo
      Delays       Dodo    . . . D . D   Ibis           Eel
      Etiquette    Eel     E . E . E .   Acorn, Bell    Thumb
      Ferries      Fish    F F . F . .   Eel            Thumb
      Grievances   Goose   . . . G G .   Thumb          Ibis
      Heraldry     Hound   H H . . . .   Thumb          Acorn
      Ink          Ibis    I I . . . .   Goose          Dodo, Hound
      (your wax)           B C B G G .

    The Permit Office demands the Acorn, the Eel and the Ibis, and refuses the
    Goose.

       .---1-------2-------3-------4-------5-------6---.
      (  Bell  | Crown | Bell  | Goose | Goose |        )   3 of 6 stamps left
       '----------------=== ribbon ====----------------'    remelt unused
    """
  expect session.respond("u") == """
    All record of your visit to Bridges is mislaid.

       .---1-------2-------3-------4-------5-------6---.
      (        | Crown | Crown | Goose | Goose |        )   4 of 6 stamps left
       '----------------=== ribbon ====----------------'    remelt unused
    """
  expect session.respond("?") == session.respond("help")
  expect session.respond("thumb") == "No office answers to that. Type help for the commands."
  expect session.respond("visit bridges") == """
    The clerk of Bridges looks up from a model of a collapsed viaduct.
      Approved: the Bell comes down on spaces 1 and 3.

       .---1-------2-------3-------4-------5-------6---.
      (  Bell  | Crown | Bell  | Goose | Goose |        )   3 of 6 stamps left
       '----------------=== ribbon ====----------------'    remelt unused
    """
  expect session.respond("melt") == """
    You hold the wax over a candle. It runs smooth on both sides of the ribbon,
    obliterating the Crown.

       .---1-------2-------3-------4-------5-------6---.
      (        |       | Bell  | Goose |       |        )   6 of 6 stamps left
       '----------------=== ribbon ====----------------'    remelt used
    """
  expect session.respond("p") == """
    The Registrar of Permits holds your seal up to the window.
      Refused: "I must see the Acorn, and no space shows it."
      Refused: "I must see the Eel, and no space shows it."
      Refused: "I must see the Ibis, and no space shows it."
      Refused: "I will not have the Goose, and there it is in space 4."
    """
  expect session.respond("q") == "You go home without a permit."
}

test "undo brings back the remelt, and has nothing to take back from fresh wax" {
  var session = Session(generator.generate(1, :normal))
  expect session.respond("undo") == "There's nothing to take back."
  expect session.respond("permit") == """
    The Registrar of Permits holds your seal up to the window.
      Refused: "I must see the Acorn, and no space shows it."
      Refused: "I must see the Eel, and no space shows it."
      Refused: "I must see the Ibis, and no space shows it."
    """
  expect session.respond("g") == """
    The clerk of Grievances sighs, having had a far worse day than you.
      Approved: the Goose comes down on spaces 4 and 5, obliterating the Thumb.

       .---1-------2-------3-------4-------5-------6---.
      (        |       |       | Goose | Goose |        )   5 of 6 stamps left
       '----------------=== ribbon ====----------------'    remelt unused
    """
  expect session.respond("permit") == """
    The Registrar of Permits holds your seal up to the window.
      Refused: "I must see the Acorn, and no space shows it."
      Refused: "I must see the Eel, and no space shows it."
      Refused: "I must see the Ibis, and no space shows it."
      Refused: "I will not have the Goose, and there it is in spaces 4 and 5."
    """
  expect session.respond("remelt") == """
    You hold the wax over a candle. It runs smooth on both sides of the ribbon.

       .---1-------2-------3-------4-------5-------6---.
      (        |       |       | Goose |       |        )   6 of 6 stamps left
       '----------------=== ribbon ====----------------'    remelt used
    """
  expect session.respond("remelt")
    == "  Refused: the wax has been remelted once, and won't stand it again."
  expect session.respond("undo") == """
    All record of the remelt is mislaid.

       .---1-------2-------3-------4-------5-------6---.
      (        |       |       | Goose | Goose |        )   5 of 6 stamps left
       '----------------=== ribbon ====----------------'    remelt unused
    """
  expect session.respond("remelt") == """
    You hold the wax over a candle. It runs smooth on both sides of the ribbon.

       .---1-------2-------3-------4-------5-------6---.
      (        |       |       | Goose |       |        )   6 of 6 stamps left
       '----------------=== ribbon ====----------------'    remelt used
    """
  expect session.respond("restart") == """
    You queue for a fresh copy of the petition.

      Ministry     Mark    1 2 3 4 5 6   Demands        Refuses
      Agriculture  Acorn   . . . A . A   Bell           Fish, Goose
      Bridges      Bell    B . B . . .   Crown          Acorn
      Customs      Crown   . C C . . .   Goose          Dodo
      Delays       Dodo    . . . D . D   Ibis           Eel
      Etiquette    Eel     E . E . E .   Acorn, Bell    Thumb
      Ferries      Fish    F F . F . .   Eel            Thumb
      Grievances   Goose   . . . G G .   Thumb          Ibis
      Heraldry     Hound   H H . . . .   Thumb          Acorn
      Ink          Ibis    I I . . . .   Goose          Dodo, Hound
      (your wax)           . . . T T .

    The Permit Office demands the Acorn, the Eel and the Ibis, and refuses the
    Goose.

       .---1-------2-------3-------4-------5-------6---.
      (        |       |       | Thumb | Thumb |        )   6 of 6 stamps left
       '----------------=== ribbon ====----------------'    remelt unused
    """
  expect session.respond("undo") == "There's nothing to take back."
}
