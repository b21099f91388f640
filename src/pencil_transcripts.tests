// The owner's cases for planning in pencil, with every reply in full.
import ./generator
import ./session { Session }

test "survey and route keep up with moves, refusals and undo" {
  var session = Session(generator.generate(1, :normal))
  expect session.respond("survey") == """
    You peer in at every window:
      (your wax)   . . . T T .   6 left
      Agriculture  refused: needs Bell
      Bridges      refused: needs Crown
      Customs      refused: needs Goose
      Delays       refused: needs Ibis
      Etiquette    refused: needs Acorn, Bell; has Thumb
      Ferries      refused: needs Eel; has Thumb
      Grievances   . . . G G .   5 left, obliterates Thumb
      Heraldry     H H . T T .   5 left
      Ink          refused: needs Goose
      remelt       . . . T . .   6 left
      permit       refused: needs Acorn, Eel, Ibis
    """
  expect session.respond("route") == """
    Your route so far:
      (fresh wax)  . . . T T .   6 left
    """
  expect session.respond("g") == """
    The clerk of Grievances sighs, having had a far worse day than you.
      Approved: the Goose comes down on spaces 4 and 5, obliterating the Thumb.

       .---1-------2-------3-------4-------5-------6---.
      (        |       |       | Goose | Goose |        )   5 of 6 stamps left
       '----------------=== ribbon ====----------------'    remelt unused
    """
  expect session.respond("c") == """
    The clerk of Customs asks whether you packed the petition yourself.
      Approved: the Crown comes down on spaces 2 and 3.

       .---1-------2-------3-------4-------5-------6---.
      (        | Crown | Crown | Goose | Goose |        )   4 of 6 stamps left
       '----------------=== ribbon ====----------------'    remelt unused
    """
  expect session.respond("a") == """
    The clerk of Agriculture brushes the straw off the counter.
      Refused: "I must see the Bell, and no space shows it."
      Refused: "I will not have the Goose, and there it is in spaces 4 and 5."
    """
  expect session.respond("SURVEY") == """
    You peer in at every window:
      (your wax)   . C C G G .   4 left
      Agriculture  refused: needs Bell; has Goose
      Bridges      B C B G G .   3 left
      Customs      . C C G G .   3 left
      Delays       refused: needs Ibis
      Etiquette    refused: needs Acorn, Bell
      Ferries      refused: needs Eel
      Grievances   refused: needs Thumb
      Heraldry     refused: needs Thumb
      Ink          I I C G G .   3 left
      remelt       . . C G . .   6 left
      permit       refused: needs Acorn, Eel, Ibis; has Goose
    """
  expect session.respond("route") == """
    Your route so far:
      (fresh wax)  . . . T T .   6 left
      Grievances   . . . G G .   5 left, obliterates Thumb
      Customs      . C C G G .   4 left
    """
  expect session.respond("undo") == """
    All record of your visit to Customs is mislaid.

       .---1-------2-------3-------4-------5-------6---.
      (        |       |       | Goose | Goose |        )   5 of 6 stamps left
       '----------------=== ribbon ====----------------'    remelt unused
    """
  expect session.respond("route") == """
    Your route so far:
      (fresh wax)  . . . T T .   6 left
      Grievances   . . . G G .   5 left, obliterates Thumb
    """
  expect session.respond("quit") == "You go home without a permit."
}

test "a refused plan is mended, and then wins" {
  var session = Session(generator.generate(1, :normal))
  expect session.respond("plan g c b a e") == """
    Your plan, in pencil:
      (your wax)   . . . T T .   6 left
      Grievances   . . . G G .   5 left, obliterates Thumb
      Customs      . C C G G .   4 left
      Bridges      B C B G G .   3 left
      Agriculture  refused: has Goose
      Etiquette    not reached
      permit       not reached
    """
  expect session.respond("go") == """
    You stay where you are.
    Your plan, in pencil:
      (your wax)   . . . T T .   6 left
      Grievances   . . . G G .   5 left, obliterates Thumb
      Customs      . C C G G .   4 left
      Bridges      B C B G G .   3 left
      Agriculture  refused: has Goose
      Etiquette    not reached
      permit       not reached
    """
  expect session.respond("survey plan") == """
    You peer in at every window:
      (planned)    B C B G G .   3 left
      Agriculture  refused: has Goose
      Bridges      B C B G G .   2 left
      Customs      B C C G G .   2 left
      Delays       refused: needs Ibis
      Etiquette    refused: needs Acorn
      Ferries      refused: needs Eel
      Grievances   refused: needs Thumb
      Heraldry     refused: needs Thumb
      Ink          I I B G G .   2 left, obliterates Crown
      remelt       . . B G . .   6 left, obliterates Crown
      permit       refused: needs Acorn, Eel, Ibis; has Goose
    """
  expect session.respond("erase") == """
    Your plan, in pencil:
      (your wax)   . . . T T .   6 left
      Grievances   . . . G G .   5 left, obliterates Thumb
      Customs      . C C G G .   4 left
      Bridges      B C B G G .   3 left
      Agriculture  refused: has Goose
      permit       not reached
    """
  expect session.respond("erase") == """
    Your plan, in pencil:
      (your wax)   . . . T T .   6 left
      Grievances   . . . G G .   5 left, obliterates Thumb
      Customs      . C C G G .   4 left
      Bridges      B C B G G .   3 left
      permit       refused: needs Acorn, Eel, Ibis; has Goose
    """
  expect session.respond("then remelt Ink dodo agri e") == """
    Your plan, in pencil:
      (your wax)   . . . T T .   6 left
      Grievances   . . . G G .   5 left, obliterates Thumb
      Customs      . C C G G .   4 left
      Bridges      B C B G G .   3 left
      remelt       . . B G . .   6 left, obliterates Crown
      Ink          I I B G . .   5 left
      Delays       I I B D . D   4 left, obliterates Goose
      Agriculture  I I B A . A   3 left, obliterates Dodo
      Etiquette    E I E A E A   2 left, obliterates Bell
      permit       would be granted
    """
  expect session.respond("route") == """
    Your route so far:
      (fresh wax)  . . . T T .   6 left
    """
  expect session.respond("go") == """
    You make the rounds:
      Grievances   . . . G G .   5 left, obliterates Thumb
      Customs      . C C G G .   4 left
      Bridges      B C B G G .   3 left
      remelt       . . B G . .   6 left, obliterates Crown
      Ink          I I B G . .   5 left
      Delays       I I B D . D   4 left, obliterates Goose
      Agriculture  I I B A . A   3 left, obliterates Dodo
      Etiquette    E I E A E A   2 left, obliterates Bell

       .---1-------2-------3-------4-------5-------6---.
      (  Eel   | Ibis  | Eel   | Acorn | Eel   | Acorn  )   2 of 6 stamps left
       '----------------=== ribbon ====----------------'    remelt used
    """
  expect session.respond("plan") == "There's no plan."
  expect session.respond("permit") == """
    The Registrar of Permits holds your seal up to the window.
      "I can find nothing wrong with it. How irregular."

      +===============================================+
      |          P E R M I T   G R A N T E D          |
      |   The bearer may now apply for a petition.    |
      +===============================================+

    You took 8 moves and 0 hints. It can't be done in fewer.
    """
}

test "empty plans, wrong words and the help" {
  var session = Session(generator.generate(1, :normal))
  expect session.respond("plan") == "There's no plan."
  expect session.respond("erase") == "There's no plan."
  expect session.respond("go") == "There's no plan."
  expect session.respond("survey plan") == "There's no plan."
  expect session.respond("then") == "There's no plan."
  expect session.respond("then g") == """
    Your plan, in pencil:
      (your wax)   . . . T T .   6 left
      Grievances   . . . G G .   5 left, obliterates Thumb
      permit       refused: needs Acorn, Eel, Ibis; has Goose
    """
  expect session.respond("plan c permit x")
    == "Move 2 isn't a ministry or the remelt. The plan is unchanged."
  expect session.respond("then c b visit a")
    == "Move 3 isn't a ministry or the remelt. The plan is unchanged."
  expect session.respond("Then") == """
    Your plan, in pencil:
      (your wax)   . . . T T .   6 left
      Grievances   . . . G G .   5 left, obliterates Thumb
      permit       refused: needs Acorn, Eel, Ibis; has Goose
    """
  expect session.respond("erase") == "There's no plan."
  expect session.respond("go now") == "No office answers to that. Type help for the commands."
  expect session.respond("survey g") == "No office answers to that. Type help for the commands."
  expect session.respond("help") == """
    Your petition has one blob of wax, with six spaces. A clerk who sees every
    mark that the ministry demands, and none that it refuses, presses its mark
    over its own spaces, and whatever was there is gone. A mark counts as long as
    any space shows it. Each stamp wears the wax, but a refusal costs nothing.

      a to i    visit the ministry with that initial (its name or mark works too)
      permit    present the petition at the Permit Office
      remelt    once only: restore the wax, and wipe all spaces but 3 and 4
      hint      ask the porter, who works backward from the permit a move at a time
      undo      take back your last move
      restart   take back all of them
      survey    see what each office would do now (or after the plan: survey plan)
      plan      show your plan, or pencil in a new one: plan g c remelt b
      then      add moves to the end of the plan: then a e
      erase     rub out the plan's last move
      go        make all of the plan's moves, if none would be refused
      route     show the moves that you've made
      look      show the ministries and the wax again
      help      show this list
      quit      give up
    """
}

test "a plan that wears out the wax, or remelts it twice" {
  var session = Session(generator.generate(1, :normal))
  expect session.respond("plan g c c c c c e r") == """
    Your plan, in pencil:
      (your wax)   . . . T T .   6 left
      Grievances   . . . G G .   5 left, obliterates Thumb
      Customs      . C C G G .   4 left
      Customs      . C C G G .   3 left
      Customs      . C C G G .   2 left
      Customs      . C C G G .   1 left
      Customs      . C C G G .   0 left
      Etiquette    refused: needs Acorn, Bell; too thin
      remelt       not reached
      permit       not reached
    """
  expect session.respond("survey plan") == """
    You peer in at every window:
      (planned)    . C C G G .   0 left
      Agriculture  refused: needs Bell; has Goose; too thin
      Bridges      refused: too thin
      Customs      refused: too thin
      Delays       refused: needs Ibis; too thin
      Etiquette    refused: needs Acorn, Bell; too thin
      Ferries      refused: needs Eel; too thin
      Grievances   refused: needs Thumb; too thin
      Heraldry     refused: needs Thumb; too thin
      Ink          refused: too thin
      remelt       . . C G . .   6 left
      permit       refused: needs Acorn, Eel, Ibis; has Goose
    """
  expect session.respond("erase") == """
    Your plan, in pencil:
      (your wax)   . . . T T .   6 left
      Grievances   . . . G G .   5 left, obliterates Thumb
      Customs      . C C G G .   4 left
      Customs      . C C G G .   3 left
      Customs      . C C G G .   2 left
      Customs      . C C G G .   1 left
      Customs      . C C G G .   0 left
      Etiquette    refused: needs Acorn, Bell; too thin
      permit       not reached
    """
  expect session.respond("erase") == """
    Your plan, in pencil:
      (your wax)   . . . T T .   6 left
      Grievances   . . . G G .   5 left, obliterates Thumb
      Customs      . C C G G .   4 left
      Customs      . C C G G .   3 left
      Customs      . C C G G .   2 left
      Customs      . C C G G .   1 left
      Customs      . C C G G .   0 left
      permit       refused: needs Acorn, Eel, Ibis; has Goose
    """
  expect session.respond("then melt r b") == """
    Your plan, in pencil:
      (your wax)   . . . T T .   6 left
      Grievances   . . . G G .   5 left, obliterates Thumb
      Customs      . C C G G .   4 left
      Customs      . C C G G .   3 left
      Customs      . C C G G .   2 left
      Customs      . C C G G .   1 left
      Customs      . C C G G .   0 left
      remelt       . . C G . .   6 left
      remelt       refused: already used
      Bridges      not reached
      permit       not reached
    """
  expect session.respond("erase") == """
    Your plan, in pencil:
      (your wax)   . . . T T .   6 left
      Grievances   . . . G G .   5 left, obliterates Thumb
      Customs      . C C G G .   4 left
      Customs      . C C G G .   3 left
      Customs      . C C G G .   2 left
      Customs      . C C G G .   1 left
      Customs      . C C G G .   0 left
      remelt       . . C G . .   6 left
      remelt       refused: already used
      permit       not reached
    """
  expect session.respond("erase") == """
    Your plan, in pencil:
      (your wax)   . . . T T .   6 left
      Grievances   . . . G G .   5 left, obliterates Thumb
      Customs      . C C G G .   4 left
      Customs      . C C G G .   3 left
      Customs      . C C G G .   2 left
      Customs      . C C G G .   1 left
      Customs      . C C G G .   0 left
      remelt       . . C G . .   6 left
      permit       refused: needs Acorn, Eel, Ibis; has Goose
    """
  expect session.respond("go") == """
    You make the rounds:
      Grievances   . . . G G .   5 left, obliterates Thumb
      Customs      . C C G G .   4 left
      Customs      . C C G G .   3 left
      Customs      . C C G G .   2 left
      Customs      . C C G G .   1 left
      Customs      . C C G G .   0 left
      remelt       . . C G . .   6 left

       .---1-------2-------3-------4-------5-------6---.
      (        |       | Crown | Goose |       |        )   6 of 6 stamps left
       '----------------=== ribbon ====----------------'    remelt used
    """
  expect session.respond("survey") == """
    You peer in at every window:
      (your wax)   . . C G . .   6 left
      Agriculture  refused: needs Bell; has Goose
      Bridges      B . B G . .   5 left, obliterates Crown
      Customs      . C C G . .   5 left
      Delays       refused: needs Ibis
      Etiquette    refused: needs Acorn, Bell
      Ferries      refused: needs Eel
      Grievances   refused: needs Thumb
      Heraldry     refused: needs Thumb
      Ink          I I C G . .   5 left
      remelt       refused: already used
      permit       refused: needs Acorn, Eel, Ibis; has Goose
    """
  expect session.respond("undo") == """
    All record of the remelt is mislaid.

       .---1-------2-------3-------4-------5-------6---.
      (        | Crown | Crown | Goose | Goose |        )   0 of 6 stamps left
       '----------------=== ribbon ====----------------'    remelt unused
    """
  expect session.respond("plan") == """
    Your plan, in pencil:
      (your wax)   . C C G G .   0 left
      remelt       . . C G . .   6 left
      permit       refused: needs Acorn, Eel, Ibis; has Goose
    """
  expect session.respond("route") == """
    Your route so far:
      (fresh wax)  . . . T T .   6 left
      Grievances   . . . G G .   5 left, obliterates Thumb
      Customs      . C C G G .   4 left
      Customs      . C C G G .   3 left
      Customs      . C C G G .   2 left
      Customs      . C C G G .   1 left
      Customs      . C C G G .   0 left
    """
}

test "the plan follows typed moves, undo and restart" {
  var session = Session(generator.generate(1, :normal))
  expect session.respond("plan g c b") == """
    Your plan, in pencil:
      (your wax)   . . . T T .   6 left
      Grievances   . . . G G .   5 left, obliterates Thumb
      Customs      . C C G G .   4 left
      Bridges      B C B G G .   3 left
      permit       refused: needs Acorn, Eel, Ibis; has Goose
    """
  expect session.respond("c") == """
    The clerk of Customs asks whether you packed the petition yourself.
      Refused: "I must see the Goose, and no space shows it."
    """
  expect session.respond("h") == """
    The clerk of Heraldry peers at the wax through a gilt lens.
      Approved: the Hound comes down on spaces 1 and 2.

       .---1-------2-------3-------4-------5-------6---.
      (  Hound | Hound |       | Thumb | Thumb |        )   5 of 6 stamps left
       '----------------=== ribbon ====----------------'    remelt unused
    """
  expect session.respond("plan") == """
    Your plan, in pencil:
      (your wax)   H H . T T .   5 left
      Grievances   H H . G G .   4 left, obliterates Thumb
      Customs      H C C G G .   3 left
      Bridges      B C B G G .   2 left, obliterates Hound
      permit       refused: needs Acorn, Eel, Ibis; has Goose
    """
  expect session.respond("undo") == """
    All record of your visit to Heraldry is mislaid.

       .---1-------2-------3-------4-------5-------6---.
      (        |       |       | Thumb | Thumb |        )   6 of 6 stamps left
       '----------------=== ribbon ====----------------'    remelt unused
    """
  expect session.respond("g") == """
    The clerk of Grievances sighs, having had a far worse day than you.
      Approved: the Goose comes down on spaces 4 and 5, obliterating the Thumb.

       .---1-------2-------3-------4-------5-------6---.
      (        |       |       | Goose | Goose |        )   5 of 6 stamps left
       '----------------=== ribbon ====----------------'    remelt unused
    """
  expect session.respond("plan") == """
    Your plan, in pencil:
      (your wax)   . . . G G .   5 left
      Customs      . C C G G .   4 left
      Bridges      B C B G G .   3 left
      permit       refused: needs Acorn, Eel, Ibis; has Goose
    """
  expect session.respond("i") == """
    The clerk of Ink leaves blue fingerprints on the margin.
      Approved: the Ibis comes down on spaces 1 and 2.

       .---1-------2-------3-------4-------5-------6---.
      (  Ibis  | Ibis  |       | Goose | Goose |        )   4 of 6 stamps left
       '----------------=== ribbon ====----------------'    remelt unused
    """
  expect session.respond("c") == """
    The clerk of Customs asks whether you packed the petition yourself.
      Approved: the Crown comes down on spaces 2 and 3.

       .---1-------2-------3-------4-------5-------6---.
      (  Ibis  | Crown | Crown | Goose | Goose |        )   3 of 6 stamps left
       '----------------=== ribbon ====----------------'    remelt unused
    """
  expect session.respond("plan") == """
    Your plan, in pencil:
      (your wax)   I C C G G .   3 left
      Bridges      B C B G G .   2 left, obliterates Ibis
      permit       refused: needs Acorn, Eel, Ibis; has Goose
    """
  expect session.respond("restart") == """
    You queue for a fresh copy of the petition.

      Ministry     Mark    1 2 3 4 5 6   Demands        Refuses
      Agriculture  Acorn   . . . A . A   Bell           Fish, Goose
      Bridges      Bell    B . B . . .   Crown          Acorn
      Customs      Crown   . C C . . .   Goose          Dodo
      Delays       Dodo    . . . D . D   Ibis           Eel
      Etiquette    Eel     E . E . E .   Acorn, Bell    Thumb
      Ferries      Fish    F F . F . .   Eel            Thumb
      Grievances   Goose   . . . G G .   Thumb          Ibis
      Heraldry     Hound   H H . . . .   Thumb          Acorn
      Ink          Ibis    I I . . . .   Goose          Dodo, Hound
      (your wax)           . . . T T .

    The Permit Office demands the Acorn, the Eel and the Ibis, and refuses the
    Goose.

       .---1-------2-------3-------4-------5-------6---.
      (        |       |       | Thumb | Thumb |        )   6 of 6 stamps left
       '----------------=== ribbon ====----------------'    remelt unused
    """
  expect session.respond("plan") == """
    Your plan, in pencil:
      (your wax)   . . . T T .   6 left
      Grievances   . . . G G .   5 left, obliterates Thumb
      Customs      . C C G G .   4 left
      Bridges      B C B G G .   3 left
      permit       refused: needs Acorn, Eel, Ibis; has Goose
    """
  expect session.respond("go") == """
    You make the rounds:
      Grievances   . . . G G .   5 left, obliterates Thumb
      Customs      . C C G G .   4 left
      Bridges      B C B G G .   3 left

       .---1-------2-------3-------4-------5-------6---.
      (  Bell  | Crown | Bell  | Goose | Goose |        )   3 of 6 stamps left
       '----------------=== ribbon ====----------------'    remelt unused
    """
  expect session.respond("undo") == """
    All record of your visit to Bridges is mislaid.

       .---1-------2-------3-------4-------5-------6---.
      (        | Crown | Crown | Goose | Goose |        )   4 of 6 stamps left
       '----------------=== ribbon ====----------------'    remelt unused
    """
  expect session.respond("then i") == """
    Your plan, in pencil:
      (your wax)   . C C G G .   4 left
      Bridges      B C B G G .   3 left
      Ink          I I B G G .   2 left, obliterates Crown
      permit       refused: needs Acorn, Eel; has Goose
    """
  expect session.respond("undo") == """
    All record of your visit to Customs is mislaid.

       .---1-------2-------3-------4-------5-------6---.
      (        |       |       | Goose | Goose |        )   5 of 6 stamps left
       '----------------=== ribbon ====----------------'    remelt unused
    """
  expect session.respond("plan") == """
    Your plan, in pencil:
      (your wax)   . . . G G .   5 left
      Customs      . C C G G .   4 left
      Bridges      B C B G G .   3 left
      Ink          I I B G G .   2 left, obliterates Crown
      permit       refused: needs Acorn, Eel; has Goose
    """
}

test "a new plan doesn't get the old one's moves back" {
  var session = Session(generator.generate(1, :normal))
  expect session.respond("plan g c") == """
    Your plan, in pencil:
      (your wax)   . . . T T .   6 left
      Grievances   . . . G G .   5 left, obliterates Thumb
      Customs      . C C G G .   4 left
      permit       refused: needs Acorn, Eel, Ibis; has Goose
    """
  expect session.respond("go") == """
    You make the rounds:
      Grievances   . . . G G .   5 left, obliterates Thumb
      Customs      . C C G G .   4 left

       .---1-------2-------3-------4-------5-------6---.
      (        | Crown | Crown | Goose | Goose |        )   4 of 6 stamps left
       '----------------=== ribbon ====----------------'    remelt unused
    """
  expect session.respond("plan b") == """
    Your plan, in pencil:
      (your wax)   . C C G G .   4 left
      Bridges      B C B G G .   3 left
      permit       refused: needs Acorn, Eel, Ibis; has Goose
    """
  expect session.respond("undo") == """
    All record of your visit to Customs is mislaid.

       .---1-------2-------3-------4-------5-------6---.
      (        |       |       | Goose | Goose |        )   5 of 6 stamps left
       '----------------=== ribbon ====----------------'    remelt unused
    """
  expect session.respond("plan") == """
    Your plan, in pencil:
      (your wax)   . . . G G .   5 left
      Bridges      refused: needs Crown
      permit       not reached
    """
  expect session.respond("b") == """
    The clerk of Bridges looks up from a model of a collapsed viaduct.
      Refused: "I must see the Crown, and no space shows it."
    """
  expect session.respond("plan") == """
    Your plan, in pencil:
      (your wax)   . . . G G .   5 left
      Bridges      refused: needs Crown
      permit       not reached
    """
  expect session.respond("restart") == """
    You queue for a fresh copy of the petition.

      Ministry     Mark    1 2 3 4 5 6   Demands        Refuses
      Agriculture  Acorn   . . . A . A   Bell           Fish, Goose
      Bridges      Bell    B . B . . .   Crown          Acorn
      Customs      Crown   . C C . . .   Goose          Dodo
      Delays       Dodo    . . . D . D   Ibis           Eel
      Etiquette    Eel     E . E . E .   Acorn, Bell    Thumb
      Ferries      Fish    F F . F . .   Eel            Thumb
      Grievances   Goose   . . . G G .   Thumb          Ibis
      Heraldry     Hound   H H . . . .   Thumb          Acorn
      Ink          Ibis    I I . . . .   Goose          Dodo, Hound
      (your wax)           . . . T T .

    The Permit Office demands the Acorn, the Eel and the Ibis, and refuses the
    Goose.

       .---1-------2-------3-------4-------5-------6---.
      (        |       |       | Thumb | Thumb |        )   6 of 6 stamps left
       '----------------=== ribbon ====----------------'    remelt unused
    """
  expect session.respond("plan") == """
    Your plan, in pencil:
      (your wax)   . . . T T .   6 left
      Bridges      refused: needs Crown
      permit       not reached
    """
  expect session.respond("survey plan") == """
    You peer in at every window:
      (planned)    . . . T T .   6 left
      Agriculture  refused: needs Bell
      Bridges      refused: needs Crown
      Customs      refused: needs Goose
      Delays       refused: needs Ibis
      Etiquette    refused: needs Acorn, Bell; has Thumb
      Ferries      refused: needs Eel; has Thumb
      Grievances   . . . G G .   5 left, obliterates Thumb
      Heraldry     H H . T T .   5 left
      Ink          refused: needs Goose
      remelt       . . . T . .   6 left
      permit       refused: needs Acorn, Eel, Ibis
    """
  expect session.respond("go") == """
    You stay where you are.
    Your plan, in pencil:
      (your wax)   . . . T T .   6 left
      Bridges      refused: needs Crown
      permit       not reached
    """
}

test "hints ignore the plan, and each move of a go is scored" {
  var session = Session(generator.generate(7, :easy))
  expect session.respond("plan f e h d g c") == """
    Your plan, in pencil:
      (your wax)   T . . . T .   7 left
      Ferries      F . . . T F   6 left
      Etiquette    E E . . T F   5 left
      Heraldry     E E H . H F   4 left, obliterates Thumb
      Delays       D E H . D F   3 left
      Grievances   D E G G D G   2 left, obliterates Fish, Hound
      Customs      D E C C D G   1 left
      permit       would be granted
    """
  expect session.respond("hint") == """
    The porter counts backward from the permit on his fingers.
      Last of all: Customs, for the Crown that the Permit Office demands.
    "That leaves 5 earlier moves for you to find."
    """
  expect session.respond("plan f f e h d g c") == """
    Your plan, in pencil:
      (your wax)   T . . . T .   7 left
      Ferries      F . . . T F   6 left
      Ferries      F . . . T F   5 left
      Etiquette    E E . . T F   4 left
      Heraldry     E E H . H F   3 left, obliterates Thumb
      Delays       D E H . D F   2 left
      Grievances   D E G G D G   1 left, obliterates Fish, Hound
      Customs      D E C C D G   0 left
      permit       would be granted
    """
  expect session.respond("go") == """
    You make the rounds:
      Ferries      F . . . T F   6 left
      Ferries      F . . . T F   5 left
      Etiquette    E E . . T F   4 left
      Heraldry     E E H . H F   3 left, obliterates Thumb
      Delays       D E H . D F   2 left
      Grievances   D E G G D G   1 left, obliterates Fish, Hound
      Customs      D E C C D G   0 left

       .---1-------2-------3-------4-------5-------6---.
      (  Dodo  | Eel   | Crown | Crown | Dodo  | Goose  )   0 of 7 stamps left
       '----------------=== ribbon ====----------------'    remelt unused
    """
  expect session.respond("survey") == """
    You peer in at every window:
      (your wax)   D E C C D G   0 left
      Agriculture  refused: needs Bell; too thin
      Bridges      refused: needs Thumb; too thin
      Customs      refused: too thin
      Delays       refused: needs Fish; too thin
      Etiquette    refused: needs Fish; has Crown; too thin
      Ferries      refused: needs Thumb; has Dodo, Eel; too thin
      Grievances   refused: too thin
      Heraldry     refused: has Dodo; too thin
      Ink          refused: needs Bell; has Goose; too thin
      remelt       . . C C . .   7 left, obliterates Dodo, Eel, Goose
      permit       would be granted
    """
  expect session.respond("route") == """
    Your route so far:
      (fresh wax)  T . . . T .   7 left
      Ferries      F . . . T F   6 left
      Ferries      F . . . T F   5 left
      Etiquette    E E . . T F   4 left
      Heraldry     E E H . H F   3 left, obliterates Thumb
      Delays       D E H . D F   2 left
      Grievances   D E G G D G   1 left, obliterates Fish, Hound
      Customs      D E C C D G   0 left
    """
  expect session.respond("permit") == """
    The Registrar of Permits holds your seal up to the window.
      "I can find nothing wrong with it. How irregular."

      +===============================================+
      |          P E R M I T   G R A N T E D          |
      |   The bearer may now apply for a petition.    |
      +===============================================+

    You took 7 moves and 1 hint. It can be done in 6.
    """
}

test "a hard petition is won by one plan" {
  var session = Session(generator.generate(7, :hard))
  expect session.respond("survey") == """
    You peer in at every window:
      (your wax)   . T T . . .   7 left
      Agriculture  refused: needs Ibis
      Bridges      B B T . . .   6 left
      Customs      refused: needs Acorn, Fish
      Delays       refused: needs Crown
      Etiquette    refused: needs Crown
      Ferries      refused: needs Bell
      Grievances   refused: needs Fish
      Heraldry     refused: needs Goose; has Thumb
      Ink          . I T I . .   6 left
      remelt       . . T . . .   7 left
      permit       refused: needs Dodo, Fish, Goose, Hound
    """
  expect session.respond("plan i a b f c r b d f g f h") == """
    Your plan, in pencil:
      (your wax)   . T T . . .   7 left
      Ink          . I T I . .   6 left
      Agriculture  . A T A . .   5 left, obliterates Ibis
      Bridges      B B T A . .   4 left
      Ferries      B F T A F .   3 left
      Customs      B C T C F .   2 left, obliterates Acorn
      remelt       . . T C . .   7 left, obliterates Bell, Fish
      Bridges      B B T C . .   6 left
      Delays       B B D D D .   5 left, obliterates Crown, Thumb
      Ferries      B F D D F .   4 left
      Grievances   B G G D F .   3 left
      Ferries      B F G D F .   2 left
      Heraldry     B F G D H H   1 left
      permit       would be granted
    """
  expect session.respond("go") == """
    You make the rounds:
      Ink          . I T I . .   6 left
      Agriculture  . A T A . .   5 left, obliterates Ibis
      Bridges      B B T A . .   4 left
      Ferries      B F T A F .   3 left
      Customs      B C T C F .   2 left, obliterates Acorn
      remelt       . . T C . .   7 left, obliterates Bell, Fish
      Bridges      B B T C . .   6 left
      Delays       B B D D D .   5 left, obliterates Crown, Thumb
      Ferries      B F D D F .   4 left
      Grievances   B G G D F .   3 left
      Ferries      B F G D F .   2 left
      Heraldry     B F G D H H   1 left

       .---1-------2-------3-------4-------5-------6---.
      (  Bell  | Fish  | Goose | Dodo  | Hound | Hound  )   1 of 7 stamps left
       '----------------=== ribbon ====----------------'    remelt used
    """
  expect session.respond("permit") == """
    The Registrar of Permits holds your seal up to the window.
      "I can find nothing wrong with it. How irregular."

      +===============================================+
      |          P E R M I T   G R A N T E D          |
      |   The bearer may now apply for a petition.    |
      +===============================================+

    You took 12 moves and 0 hints. It can't be done in fewer.
    """
}

test "a struck move comes back to a plan that was emptied, but not to one that was replaced" {
  var session = Session(generator.generate(1, :normal))
  expect session.respond("plan g c") == """
    Your plan, in pencil:
      (your wax)   . . . T T .   6 left
      Grievances   . . . G G .   5 left, obliterates Thumb
      Customs      . C C G G .   4 left
      permit       refused: needs Acorn, Eel, Ibis; has Goose
    """
  expect session.respond("g") == """
    The clerk of Grievances sighs, having had a far worse day than you.
      Approved: the Goose comes down on spaces 4 and 5, obliterating the Thumb.

       .---1-------2-------3-------4-------5-------6---.
      (        |       |       | Goose | Goose |        )   5 of 6 stamps left
       '----------------=== ribbon ====----------------'    remelt unused
    """
  expect session.respond("plan c") == """
    Your plan, in pencil:
      (your wax)   . . . G G .   5 left
      Customs      . C C G G .   4 left
      permit       refused: needs Acorn, Eel, Ibis; has Goose
    """
  expect session.respond("undo") == """
    All record of your visit to Grievances is mislaid.

       .---1-------2-------3-------4-------5-------6---.
      (        |       |       | Thumb | Thumb |        )   6 of 6 stamps left
       '----------------=== ribbon ====----------------'    remelt unused
    """
  expect session.respond("plan") == """
    Your plan, in pencil:
      (your wax)   . . . T T .   6 left
      Customs      refused: needs Goose
      permit       not reached
    """
  expect session.respond("plan g") == """
    Your plan, in pencil:
      (your wax)   . . . T T .   6 left
      Grievances   . . . G G .   5 left, obliterates Thumb
      permit       refused: needs Acorn, Eel, Ibis; has Goose
    """
  expect session.respond("g") == """
    The clerk of Grievances sighs, having had a far worse day than you.
      Approved: the Goose comes down on spaces 4 and 5, obliterating the Thumb.

       .---1-------2-------3-------4-------5-------6---.
      (        |       |       | Goose | Goose |        )   5 of 6 stamps left
       '----------------=== ribbon ====----------------'    remelt unused
    """
  expect session.respond("then c") == """
    Your plan, in pencil:
      (your wax)   . . . G G .   5 left
      Customs      . C C G G .   4 left
      permit       refused: needs Acorn, Eel, Ibis; has Goose
    """
  expect session.respond("erase") == "There's no plan."
  expect session.respond("erase") == "There's no plan."
  expect session.respond("restart") == """
    You queue for a fresh copy of the petition.

      Ministry     Mark    1 2 3 4 5 6   Demands        Refuses
      Agriculture  Acorn   . . . A . A   Bell           Fish, Goose
      Bridges      Bell    B . B . . .   Crown          Acorn
      Customs      Crown   . C C . . .   Goose          Dodo
      Delays       Dodo    . . . D . D   Ibis           Eel
      Etiquette    Eel     E . E . E .   Acorn, Bell    Thumb
      Ferries      Fish    F F . F . .   Eel            Thumb
      Grievances   Goose   . . . G G .   Thumb          Ibis
      Heraldry     Hound   H H . . . .   Thumb          Acorn
      Ink          Ibis    I I . . . .   Goose          Dodo, Hound
      (your wax)           . . . T T .

    The Permit Office demands the Acorn, the Eel and the Ibis, and refuses the
    Goose.

       .---1-------2-------3-------4-------5-------6---.
      (        |       |       | Thumb | Thumb |        )   6 of 6 stamps left
       '----------------=== ribbon ====----------------'    remelt unused
    """
  expect session.respond("plan") == """
    Your plan, in pencil:
      (your wax)   . . . T T .   6 left
      Grievances   . . . G G .   5 left, obliterates Thumb
      permit       refused: needs Acorn, Eel, Ibis; has Goose
    """
}
