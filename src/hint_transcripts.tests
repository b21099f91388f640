// The owner's cases for the hints, and for what the porter remembers.
import ./generator
import ./screen
import ./session { Session }
import ./typing { initials_of }

// Asks for a hint, and returns the initials of its moves, after a ? for each that's left to find.
fn hint(edit session: Session) -> Text {
  given = screen.read_hint(session.respond("hint"))
  "? ".repeat(given.untold) + initials_of(given.steps.map(step => step.move))
}

test "after a detour is undone, the hints carry on from where they were" {
  var session = Session(generator.generate(2, :normal))
  expect hint(edit session) == "? ? ? ? ? ? ? h"
  expect hint(edit session) == "? ? ? ? ? ? r h"
  expect hint(edit session) == "? ? ? ? ? i r h"
  expect hint(edit session) == "? ? ? ? c i r h"
  expect hint(edit session) == "? ? ? a c i r h"
  _ = session.respond("e")
  expect hint(edit session) == "? ? ? ? ? ? c h"
  _ = session.respond("undo")
  expect session.respond("hint") == """
    The porter counts backward from the permit on his fingers.
      Last of all: Heraldry, for the Hound that the Permit Office demands.
      Before that: remelt, or the wax will be too thin for Heraldry.
      Before that: Ink, for the Ibis that the Permit Office demands.
      Before that: Customs, for the Crown that Heraldry demands.
      Before that: Agriculture, for the Acorn that Customs demands.
      Before that: Ink, for the Ibis that Agriculture demands.
    "That leaves 2 earlier moves for you to find."
    """
}

test "a player who follows the hints keeps the moves that they were given" {
  var session = Session(generator.generate(5, :normal))
  expect hint(edit session) == "? ? ? ? ? ? ? ? f"
  expect hint(edit session) == "? ? ? ? ? ? ? g f"
  expect hint(edit session) == "? ? ? ? ? ? r g f"
  expect hint(edit session) == "? ? ? ? ? a r g f"
  expect hint(edit session) == "? ? ? ? i a r g f"
  expect hint(edit session) == "? ? ? h i a r g f"
  expect hint(edit session) == "? ? b h i a r g f"
  _ = session.respond("h")
  expect hint(edit session) == "d b h i a r g f"
  _ = session.respond("d")
  expect hint(edit session) == "b h i a r g f"
  _ = session.respond("plan b h i a r g f")
  _ = session.respond("go")
  expect session.respond("permit") == """
    The Registrar of Permits holds your seal up to the window.
      "I can find nothing wrong with it. How irregular."

      +===============================================+
      |          P E R M I T   G R A N T E D          |
      |   The bearer may now apply for a petition.    |
      +===============================================+

    You took 9 moves and 9 hints. It can't be done in fewer.
    """
}

test "the hints for two routes each carry on, across go and restart" {
  var session = Session(generator.generate(2, :normal))
  expect hint(edit session) == "? ? ? ? ? ? ? h"
  expect hint(edit session) == "? ? ? ? ? ? r h"
  _ = session.respond("plan e")
  _ = session.respond("go")
  expect hint(edit session) == "? ? ? ? ? ? c h"
  expect hint(edit session) == "? ? ? ? ? r c h"
  _ = session.respond("restart")
  expect hint(edit session) == "? ? ? ? i r c h"
  _ = session.respond("go")
  expect session.respond("hint") == """
    The porter counts backward from the permit on his fingers.
      Last of all: Heraldry, for the Hound that the Permit Office demands.
      Before that: Customs, for the Crown that Heraldry demands.
      Before that: remelt, or the wax will be too thin for Customs.
      Before that: Ink, for the Ibis that Customs demands.
      Before that: Agriculture, for the Acorn that Customs demands.
    "That leaves 3 earlier moves for you to find."
    """
}

test "a hint with another last move doesn't replace the first" {
  var session = Session(generator.generate(19, :easy))
  expect hint(edit session) == "? ? ? ? c"
  _ = session.respond("h")
  expect hint(edit session) == "? ? ? i"
  _ = session.respond("undo")
  expect session.respond("hint") == """
    The porter counts backward from the permit on his fingers.
      Last of all: Ink, for the Ibis that the Permit Office demands.
      Before that: Agriculture, for the Acorn that the Permit Office demands.
    "That leaves 3 earlier moves for you to find."
    """
}

test "the hints carry on after an early remelt is undone" {
  var session = Session(generator.generate(43, :easy))
  expect hint(edit session) == "? ? ? ? b"
  expect hint(edit session) == "? ? ? h b"
  expect hint(edit session) == "? ? f h b"
  _ = session.respond("r")
  expect hint(edit session) == "? ? d h b"
  _ = session.respond("undo")
  expect session.respond("hint") == """
    The porter counts backward from the permit on his fingers.
      Last of all: Bridges, for the Bell that the Permit Office demands.
      Before that: Heraldry, for the Hound that Bridges demands.
      Before that: Delays, for the Dodo that Heraldry demands.
      Before that: Ferries, for the Fish that Bridges demands.
    "That leaves 1 earlier move for you to find."
    """
}

test "the porter remembers on chosen wax too" {
  var session = Session(generator.deal(17, :hard, 9) else panic("it can be won"))
  expect hint(edit session) == "? ? ? ? ? ? ? ? h"
  expect hint(edit session) == "? ? ? ? ? ? ? a h"
  _ = session.respond("i")
  expect hint(edit session) == "? ? ? ? ? ? ? ? ? ? c h"
  expect hint(edit session) == "? ? ? ? ? ? ? ? ? f c h"
  expect hint(edit session) == "? ? ? ? ? ? ? ? c f c h"
  _ = session.respond("undo")
  expect session.respond("hint") == """
    The porter counts backward from the permit on his fingers.
      Last of all: Heraldry, for the Hound that the Permit Office demands.
      Before that: Customs, for the Crown that the Permit Office demands.
      Before that: Grievances, for the Goose that Customs demands.
    "That leaves 6 earlier moves for you to find."
    """
}

test "the hints carry on after the player has been stuck" {
  var session = Session(generator.generate(6, :normal))
  expect hint(edit session) == "? ? ? ? ? ? ? i"
  expect hint(edit session) == "? ? ? ? ? ? f i"
  expect hint(edit session) == "? ? ? ? ? d f i"
  _ = session.respond("r")
  expect session.respond("hint") == """
    The porter shakes his head. "No order of visits leads from that wax to the
    permit. Undo 1 move, and there's still a way."
    """
  _ = session.respond("undo")
  _ = session.respond("g")
  expect session.respond("hint") == """
    The porter counts backward from the permit on his fingers.
      Last of all: Ink, for the Ibis that the Permit Office demands.
      Before that: Ferries, for the Fish that the Permit Office demands.
      Before that: Delays, for the Dodo that the Permit Office demands.
      Before that: Customs, for the Crown that Ferries demands.
    "That leaves 4 earlier moves for you to find."
    """
}

test "the hints reach the next move, repeat the whole route, and end at the Permit Office" {
  var session = Session(generator.generate(1, :normal))
  expect session.respond("g") == """
    The clerk of Grievances sighs, having had a far worse day than you.
      Approved: the Goose comes down on spaces 4 and 5, obliterating the Thumb.

       .---1-------2-------3-------4-------5-------6---.
      (        |       |       | Goose | Goose |        )   5 of 6 stamps left
       '----------------=== ribbon ====----------------'    remelt unused
    """
  expect session.respond("c") == """
    The clerk of Customs asks whether you packed the petition yourself.
      Approved: the Crown comes down on spaces 2 and 3.

       .---1-------2-------3-------4-------5-------6---.
      (        | Crown | Crown | Goose | Goose |        )   4 of 6 stamps left
       '----------------=== ribbon ====----------------'    remelt unused
    """
  expect session.respond("b") == """
    The clerk of Bridges looks up from a model of a collapsed viaduct.
      Approved: the Bell comes down on spaces 1 and 3.

       .---1-------2-------3-------4-------5-------6---.
      (  Bell  | Crown | Bell  | Goose | Goose |        )   3 of 6 stamps left
       '----------------=== ribbon ====----------------'    remelt unused
    """
  expect session.respond("hint") == """
    The porter counts backward from the permit on his fingers.
      Last of all: Etiquette, for the Eel that the Permit Office demands.
    "That leaves 4 earlier moves for you to find."
    """
  expect session.respond("hint") == """
    The porter counts backward from the permit on his fingers.
      Last of all: Etiquette, for the Eel that the Permit Office demands.
      Before that: Agriculture, for the Acorn that Etiquette demands.
    "That leaves 3 earlier moves for you to find."
    """
  expect session.respond("hint") == """
    The porter counts backward from the permit on his fingers.
      Last of all: Etiquette, for the Eel that the Permit Office demands.
      Before that: Agriculture, for the Acorn that Etiquette demands.
      Before that: Delays, to blot out the Goose that Agriculture refuses.
    "That leaves 2 earlier moves for you to find."
    """
  expect session.respond("hint") == """
    The porter counts backward from the permit on his fingers.
      Last of all: Etiquette, for the Eel that the Permit Office demands.
      Before that: Agriculture, for the Acorn that Etiquette demands.
      Before that: Delays, to blot out the Goose that Agriculture refuses.
      Before that: Ink, for the Ibis that Delays demands.
    "That leaves 1 earlier move for you to find."
    """
  expect session.respond("hint") == """
    The porter counts backward from the permit on his fingers.
      Last of all: Etiquette, for the Eel that the Permit Office demands.
      Before that: Agriculture, for the Acorn that Etiquette demands.
      Before that: Delays, to blot out the Goose that Agriculture refuses.
      Before that: Ink, for the Ibis that Delays demands.
      Before that: remelt, to blot out part of the Goose that Agriculture refuses.
    "And that's your next move."
    """
  expect session.respond("hint") == """
    The porter counts backward from the permit on his fingers.
      Last of all: Etiquette, for the Eel that the Permit Office demands.
      Before that: Agriculture, for the Acorn that Etiquette demands.
      Before that: Delays, to blot out the Goose that Agriculture refuses.
      Before that: Ink, for the Ibis that Delays demands.
      Before that: remelt, to blot out part of the Goose that Agriculture refuses.
    "And that's your next move."
    """
  expect session.respond("plan r i d a e") == """
    Your plan, in pencil:
      (your wax)   B C B G G .   3 left
      remelt       . . B G . .   6 left, obliterates Crown
      Ink          I I B G . .   5 left
      Delays       I I B D . D   4 left, obliterates Goose
      Agriculture  I I B A . A   3 left, obliterates Dodo
      Etiquette    E I E A E A   2 left, obliterates Bell
      permit       would be granted
    """
  expect session.respond("go") == """
    You make the rounds:
      remelt       . . B G . .   6 left, obliterates Crown
      Ink          I I B G . .   5 left
      Delays       I I B D . D   4 left, obliterates Goose
      Agriculture  I I B A . A   3 left, obliterates Dodo
      Etiquette    E I E A E A   2 left, obliterates Bell

       .---1-------2-------3-------4-------5-------6---.
      (  Eel   | Ibis  | Eel   | Acorn | Eel   | Acorn  )   2 of 6 stamps left
       '----------------=== ribbon ====----------------'    remelt used
    """
  expect session.respond("hint")
    == "The porter nods. \"That will do. Take it to the Permit Office.\""
  expect session.respond("permit") == """
    The Registrar of Permits holds your seal up to the window.
      "I can find nothing wrong with it. How irregular."

      +===============================================+
      |          P E R M I T   G R A N T E D          |
      |   The bearer may now apply for a petition.    |
      +===============================================+

    You took 8 moves and 7 hints. It can't be done in fewer.
    """
}

test "the porter counts the moves to undo until there's a way again" {
  var session = Session(generator.generate(6, :normal))
  expect session.respond("g") == """
    The clerk of Grievances sighs, having had a far worse day than you.
      Approved: the Goose comes down on spaces 4 and 6.

       .---1-------2-------3-------4-------5-------6---.
      (  Thumb |       |       | Goose | Thumb | Goose  )   5 of 6 stamps left
       '----------------=== ribbon ====----------------'    remelt unused
    """
  expect session.respond("e") == """
    The clerk of Etiquette winces at the way you hold the petition.
      Approved: the Eel comes down on spaces 1 and 5, obliterating the Thumb.

       .---1-------2-------3-------4-------5-------6---.
      (  Eel   |       |       | Goose | Eel   | Goose  )   4 of 6 stamps left
       '----------------=== ribbon ====----------------'    remelt unused
    """
  expect session.respond("a") == """
    The clerk of Agriculture brushes the straw off the counter.
      Approved: the Acorn comes down on spaces 1 and 6.

       .---1-------2-------3-------4-------5-------6---.
      (  Acorn |       |       | Goose | Eel   | Acorn  )   3 of 6 stamps left
       '----------------=== ribbon ====----------------'    remelt unused
    """
  expect session.respond("b") == """
    The clerk of Bridges looks up from a model of a collapsed viaduct.
      Approved: the Bell comes down on spaces 1 and 2.

       .---1-------2-------3-------4-------5-------6---.
      (  Bell  | Bell  |       | Goose | Eel   | Acorn  )   2 of 6 stamps left
       '----------------=== ribbon ====----------------'    remelt unused
    """
  expect session.respond("hint") == """
    The porter shakes his head. "No order of visits leads from that wax to the
    permit. Undo 3 moves, and there's still a way."
    """
  expect session.respond("undo") == """
    All record of your visit to Bridges is mislaid.

       .---1-------2-------3-------4-------5-------6---.
      (  Acorn |       |       | Goose | Eel   | Acorn  )   3 of 6 stamps left
       '----------------=== ribbon ====----------------'    remelt unused
    """
  expect session.respond("hint") == """
    The porter shakes his head. "No order of visits leads from that wax to the
    permit. Undo 2 moves, and there's still a way."
    """
  expect session.respond("undo") == """
    All record of your visit to Agriculture is mislaid.

       .---1-------2-------3-------4-------5-------6---.
      (  Eel   |       |       | Goose | Eel   | Goose  )   4 of 6 stamps left
       '----------------=== ribbon ====----------------'    remelt unused
    """
  expect session.respond("undo") == """
    All record of your visit to Etiquette is mislaid.

       .---1-------2-------3-------4-------5-------6---.
      (  Thumb |       |       | Goose | Thumb | Goose  )   5 of 6 stamps left
       '----------------=== ribbon ====----------------'    remelt unused
    """
  expect session.respond("hint") == """
    The porter counts backward from the permit on his fingers.
      Last of all: Ink, for the Ibis that the Permit Office demands.
    "That leaves 7 earlier moves for you to find."
    """
}
