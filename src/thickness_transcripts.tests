// The owner's cases for choosing the wax, with every reply in full. main.tests has their options.
import ./generator { Level, Thickness }
import ./session { Session }

fn start(seed: Int, level: Level, thickness: Thickness) -> Session {
  Session(generator.deal(seed, level, thickness) else panic("it can be won"))
}

test "on thinner wax, a stamp is refused sooner, and the hints allow for it" {
  var session = start(1, :normal, 4)
  expect session.respond("g") == """
    The clerk of Grievances sighs, having had a far worse day than you.
      Approved: the Goose comes down on spaces 4 and 5, obliterating the Thumb.

       .---1-------2-------3-------4-------5-------6---.
      (        |       |       | Goose | Goose |        )   3 of 4 stamps left
       '----------------=== ribbon ====----------------'    remelt unused
    """
  expect session.respond("c") == """
    The clerk of Customs asks whether you packed the petition yourself.
      Approved: the Crown comes down on spaces 2 and 3.

       .---1-------2-------3-------4-------5-------6---.
      (        | Crown | Crown | Goose | Goose |        )   2 of 4 stamps left
       '----------------=== ribbon ====----------------'    remelt unused
    """
  expect session.respond("b") == """
    The clerk of Bridges looks up from a model of a collapsed viaduct.
      Approved: the Bell comes down on spaces 1 and 3.

       .---1-------2-------3-------4-------5-------6---.
      (  Bell  | Crown | Bell  | Goose | Goose |        )   1 of 4 stamps left
       '----------------=== ribbon ====----------------'    remelt unused
    """
  expect session.respond("i") == """
    The clerk of Ink leaves blue fingerprints on the margin.
      Approved: the Ibis comes down on spaces 1 and 2, obliterating the Crown.

       .---1-------2-------3-------4-------5-------6---.
      (  Ibis  | Ibis  | Bell  | Goose | Goose |        )   0 of 4 stamps left
       '----------------=== ribbon ====----------------'    remelt unused
    """
  expect session.respond("d") == """
    The clerk of Delays will be with you shortly, and eventually is.
      Refused: "This wax is worn too thin to take my stamp."
    """
  expect session.respond("hint") == """
    The porter counts backward from the permit on his fingers.
      Last of all: Etiquette, for the Eel that the Permit Office demands.
    "That leaves 4 earlier moves for you to find."
    """
  expect session.respond("undo") == """
    All record of your visit to Ink is mislaid.

       .---1-------2-------3-------4-------5-------6---.
      (  Bell  | Crown | Bell  | Goose | Goose |        )   1 of 4 stamps left
       '----------------=== ribbon ====----------------'    remelt unused
    """
  expect session.respond("hint") == """
    The porter counts backward from the permit on his fingers.
      Last of all: Etiquette, for the Eel that the Permit Office demands.
      Before that: Agriculture, for the Acorn that Etiquette demands.
    "That leaves 3 earlier moves for you to find."
    """
  expect session.respond("r") == """
    You hold the wax over a candle. It runs smooth on both sides of the ribbon,
    obliterating the Crown.

       .---1-------2-------3-------4-------5-------6---.
      (        |       | Bell  | Goose |       |        )   4 of 4 stamps left
       '----------------=== ribbon ====----------------'    remelt used
    """
  expect session.respond("i") == """
    The clerk of Ink leaves blue fingerprints on the margin.
      Approved: the Ibis comes down on spaces 1 and 2.

       .---1-------2-------3-------4-------5-------6---.
      (  Ibis  | Ibis  | Bell  | Goose |       |        )   3 of 4 stamps left
       '----------------=== ribbon ====----------------'    remelt used
    """
  expect session.respond("d") == """
    The clerk of Delays will be with you shortly, and eventually is.
      Approved: the Dodo comes down on spaces 4 and 6, obliterating the Goose.

       .---1-------2-------3-------4-------5-------6---.
      (  Ibis  | Ibis  | Bell  | Dodo  |       | Dodo   )   2 of 4 stamps left
       '----------------=== ribbon ====----------------'    remelt used
    """
  expect session.respond("a") == """
    The clerk of Agriculture brushes the straw off the counter.
      Approved: the Acorn comes down on spaces 4 and 6, obliterating the Dodo.

       .---1-------2-------3-------4-------5-------6---.
      (  Ibis  | Ibis  | Bell  | Acorn |       | Acorn  )   1 of 4 stamps left
       '----------------=== ribbon ====----------------'    remelt used
    """
  expect session.respond("e") == """
    The clerk of Etiquette winces at the way you hold the petition.
      Approved: the Eel comes down on spaces 1, 3 and 5, obliterating the Bell.

       .---1-------2-------3-------4-------5-------6---.
      (  Eel   | Ibis  | Eel   | Acorn | Eel   | Acorn  )   0 of 4 stamps left
       '----------------=== ribbon ====----------------'    remelt used
    """
  expect session.respond("permit") == """
    The Registrar of Permits holds your seal up to the window.
      "I can find nothing wrong with it. How irregular."

      +===============================================+
      |          P E R M I T   G R A N T E D          |
      |   The bearer may now apply for a petition.    |
      +===============================================+

    You took 8 moves and 2 hints. It can't be done in fewer.
    """
}

test "thicker wax opens a shorter way, which the hint and the score go by" {
  var session = start(7, :normal, 7)
  expect session.respond("hint") == """
    The porter counts backward from the permit on his fingers.
      Last of all: Heraldry, for the Hound that the Permit Office demands.
    "That leaves 6 earlier moves for you to find."
    """
  expect session.respond("plan i e r i c g a h") == """
    Your plan, in pencil:
      (your wax)   . . T T . .   7 left
      Ink          I I T T . .   6 left
      Etiquette    E I T E E .   5 left
      remelt       . . T E . .   7 left, obliterates Ibis
      Ink          I I T E . .   6 left
      Customs      I I T C C .   5 left, obliterates Eel
      Grievances   I I G G C .   4 left, obliterates Thumb
      Agriculture  I I A G C A   3 left
      Heraldry     I I A H H H   2 left, obliterates Crown, Goose
      permit       would be granted
    """
  expect session.respond("go") == """
    You make the rounds:
      Ink          I I T T . .   6 left
      Etiquette    E I T E E .   5 left
      remelt       . . T E . .   7 left, obliterates Ibis
      Ink          I I T E . .   6 left
      Customs      I I T C C .   5 left, obliterates Eel
      Grievances   I I G G C .   4 left, obliterates Thumb
      Agriculture  I I A G C A   3 left
      Heraldry     I I A H H H   2 left, obliterates Crown, Goose

       .---1-------2-------3-------4-------5-------6---.
      (  Ibis  | Ibis  | Acorn | Hound | Hound | Hound  )   2 of 7 stamps left
       '----------------=== ribbon ====----------------'    remelt used
    """
  expect session.respond("permit") == """
    The Registrar of Permits holds your seal up to the window.
      "I can find nothing wrong with it. How irregular."

      +===============================================+
      |          P E R M I T   G R A N T E D          |
      |   The bearer may now apply for a petition.    |
      +===============================================+

    You took 8 moves and 1 hint. It can be done in 7.
    """
}

test "on the thickest wax, a hard petition is won with no remelt" {
  var session = start(0, :hard, 12)
  expect session.respond("r") == """
    You hold the wax over a candle. It runs smooth on both sides of the ribbon.

       .---1-------2-------3-------4-------5-------6---.
      (        |       | Thumb |       |       |        )   12 of 12 stamps left
       '----------------=== ribbon ====----------------'    remelt used
    """
  expect session.respond("restart") == """
    You queue for a fresh copy of the petition.

      Ministry     Mark    1 2 3 4 5 6   Demands        Refuses
      Agriculture  Acorn   . . . A A .   Bell, Ibis     Goose
      Bridges      Bell    . B . . B B   Hound, Ibis    Eel
      Customs      Crown   C . C . . .   Thumb          Eel
      Delays       Dodo    . D . D . .   Acorn          Hound
      Etiquette    Eel     . . E . . E   Fish           Goose
      Ferries      Fish    F . . . . F   Bell           Thumb
      Grievances   Goose   G . . . G G   Acorn, Ibis    Dodo, Fish
      Heraldry     Hound   . H . . H .   Thumb          Eel, Fish
      Ink          Ibis    I I . . . .   Hound          Goose
      (your wax)           . . T . . T

    The Permit Office demands the Crown, the Dodo, the Fish and the Goose, and
    refuses the Hound.

       .---1-------2-------3-------4-------5-------6---.
      (        |       | Thumb |       |       | Thumb  )   12 of 12 stamps left
       '----------------=== ribbon ====----------------'    remelt unused
    """
  expect session.respond("plan h i b a g c f d") == """
    Your plan, in pencil:
      (your wax)   . . T . . T   12 left
      Heraldry     . H T . H T   11 left
      Ink          I I T . H T   10 left
      Bridges      I B T . B B   9 left, obliterates Hound
      Agriculture  I B T A A B   8 left
      Grievances   G B T A G G   7 left, obliterates Ibis
      Customs      C B C A G G   6 left, obliterates Thumb
      Ferries      F B C A G F   5 left
      Delays       F D C D G F   4 left, obliterates Acorn, Bell
      permit       would be granted
    """
  expect session.respond("go") == """
    You make the rounds:
      Heraldry     . H T . H T   11 left
      Ink          I I T . H T   10 left
      Bridges      I B T . B B   9 left, obliterates Hound
      Agriculture  I B T A A B   8 left
      Grievances   G B T A G G   7 left, obliterates Ibis
      Customs      C B C A G G   6 left, obliterates Thumb
      Ferries      F B C A G F   5 left
      Delays       F D C D G F   4 left, obliterates Acorn, Bell

       .---1-------2-------3-------4-------5-------6---.
      (  Fish  | Dodo  | Crown | Dodo  | Goose | Fish   )   4 of 12 stamps left
       '----------------=== ribbon ====----------------'    remelt unused
    """
  expect session.respond("route") == """
    Your route so far:
      (fresh wax)  . . T . . T   12 left
      Heraldry     . H T . H T   11 left
      Ink          I I T . H T   10 left
      Bridges      I B T . B B   9 left, obliterates Hound
      Agriculture  I B T A A B   8 left
      Grievances   G B T A G G   7 left, obliterates Ibis
      Customs      C B C A G G   6 left, obliterates Thumb
      Ferries      F B C A G F   5 left
      Delays       F D C D G F   4 left, obliterates Acorn, Bell
    """
  expect session.respond("permit") == """
    The Registrar of Permits holds your seal up to the window.
      "I can find nothing wrong with it. How irregular."

      +===============================================+
      |          P E R M I T   G R A N T E D          |
      |   The bearer may now apply for a petition.    |
      +===============================================+

    You took 8 moves and 0 hints. It can't be done in fewer.
    """
}

test "on the thinnest wax, an easy petition is won with the remelt" {
  var session = start(3, :easy, 3)
  expect session.respond("plan h f c b") == """
    Your plan, in pencil:
      (your wax)   T . . . T .   3 left
      Heraldry     H . . . H .   2 left, obliterates Thumb
      Ferries      F . . F H F   1 left
      Customs      refused: has Hound
      Bridges      not reached
      permit       not reached
    """
  expect session.respond("h") == """
    The clerk of Heraldry peers at the wax through a gilt lens.
      Approved: the Hound comes down on spaces 1 and 5, obliterating the Thumb.

       .---1-------2-------3-------4-------5-------6---.
      (  Hound |       |       |       | Hound |        )   2 of 3 stamps left
       '----------------=== ribbon ====----------------'    remelt unused
    """
  expect session.respond("f") == """
    The clerk of Ferries drifts over from the far side of the office.
      Approved: the Fish comes down on spaces 1, 4 and 6.

       .---1-------2-------3-------4-------5-------6---.
      (  Fish  |       |       | Fish  | Hound | Fish   )   1 of 3 stamps left
       '----------------=== ribbon ====----------------'    remelt unused
    """
  expect session.respond("survey") == """
    You peer in at every window:
      (your wax)   F . . F H F   1 left
      Agriculture  refused: needs Thumb
      Bridges      refused: needs Crown
      Customs      refused: has Hound
      Delays       refused: needs Acorn
      Etiquette    refused: needs Goose
      Ferries      F . . F H F   0 left
      Grievances   refused: needs Acorn
      Heraldry     refused: needs Thumb; has Fish
      Ink          refused: needs Acorn
      remelt       . . . F . .   3 left, obliterates Hound
      permit       refused: needs Bell, Crown
    """
  expect session.respond("r") == """
    You hold the wax over a candle. It runs smooth on both sides of the ribbon,
    obliterating the Hound.

       .---1-------2-------3-------4-------5-------6---.
      (        |       |       | Fish  |       |        )   3 of 3 stamps left
       '----------------=== ribbon ====----------------'    remelt used
    """
  expect session.respond("c") == """
    The clerk of Customs asks whether you packed the petition yourself.
      Approved: the Crown comes down on spaces 1, 2 and 5.

       .---1-------2-------3-------4-------5-------6---.
      (  Crown | Crown |       | Fish  | Crown |        )   2 of 3 stamps left
       '----------------=== ribbon ====----------------'    remelt used
    """
  expect session.respond("b") == """
    The clerk of Bridges looks up from a model of a collapsed viaduct.
      Approved: the Bell comes down on spaces 2 and 5.

       .---1-------2-------3-------4-------5-------6---.
      (  Crown | Bell  |       | Fish  | Bell  |        )   1 of 3 stamps left
       '----------------=== ribbon ====----------------'    remelt used
    """
  expect session.respond("permit") == """
    The Registrar of Permits holds your seal up to the window.
      "I can find nothing wrong with it. How irregular."

      +===============================================+
      |          P E R M I T   G R A N T E D          |
      |   The bearer may now apply for a petition.    |
      +===============================================+

    You took 5 moves and 0 hints. It can't be done in fewer.
    """
}

test "wax of the level's own thickness plays as usual" {
  var session = start(1, :normal, 6)
  expect session.respond("g") == """
    The clerk of Grievances sighs, having had a far worse day than you.
      Approved: the Goose comes down on spaces 4 and 5, obliterating the Thumb.

       .---1-------2-------3-------4-------5-------6---.
      (        |       |       | Goose | Goose |        )   5 of 6 stamps left
       '----------------=== ribbon ====----------------'    remelt unused
    """
  expect session.respond("quit") == "You go home without a permit."
}
