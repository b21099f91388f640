// The owner's cases for what the porter remembers.
import ./generator
import ./screen
import ./session { Session }

// Asks for a hint, and returns the initials of its moves, after a ? for each that's left to find.
fn hint(edit session: Session) -> Text {
  given = screen.read_hint(session.respond("hint"))
  "? ".repeat(given.untold)
    + given.steps.map(step => step.move.title()[..1].lower_ascii()).join(" ")
}

test "after a detour is undone, the hints carry on from where they were" {
  var session = Session(generator.generate(2, :normal))
  expect hint(edit session) == "? ? ? ? ? ? ? h"
  expect hint(edit session) == "? ? ? ? ? ? r h"
  expect hint(edit session) == "? ? ? ? ? i r h"
  expect hint(edit session) == "? ? ? ? c i r h"
  expect hint(edit session) == "? ? ? a c i r h"
  _ = session.respond("e")
  expect hint(edit session) == "? ? ? ? ? ? c h"
  _ = session.respond("undo")
  expect session.respond("hint") == """
    The porter counts backward from the permit on his fingers.
      Last of all: Heraldry, for the Hound that the Permit Office demands.
      Before that: remelt, or the wax will be too thin for Heraldry.
      Before that: Ink, for the Ibis that the Permit Office demands.
      Before that: Customs, for the Crown that Heraldry demands.
      Before that: Agriculture, for the Acorn that Customs demands.
      Before that: Ink, for the Ibis that Agriculture demands.
    "That leaves 2 earlier moves for you to find."
    """
}

test "a player who follows the hints keeps the moves that they were given" {
  var session = Session(generator.generate(5, :normal))
  expect hint(edit session) == "? ? ? ? ? ? ? ? f"
  expect hint(edit session) == "? ? ? ? ? ? ? g f"
  expect hint(edit session) == "? ? ? ? ? ? r g f"
  expect hint(edit session) == "? ? ? ? ? a r g f"
  expect hint(edit session) == "? ? ? ? i a r g f"
  expect hint(edit session) == "? ? ? h i a r g f"
  expect hint(edit session) == "? ? b h i a r g f"
  _ = session.respond("h")
  expect hint(edit session) == "d b h i a r g f"
  _ = session.respond("d")
  expect hint(edit session) == "b h i a r g f"
  _ = session.respond("plan b h i a r g f")
  _ = session.respond("go")
  expect session.respond("permit") == """
    The Registrar of Permits holds your seal up to the window.
      "I can find nothing wrong with it. How irregular."

      +===============================================+
      |          P E R M I T   G R A N T E D          |
      |   The bearer may now apply for a petition.    |
      +===============================================+

    You took 9 moves and 9 hints. It can't be done in fewer.
    """
}

test "the hints for two routes each carry on, across go and restart" {
  var session = Session(generator.generate(2, :normal))
  expect hint(edit session) == "? ? ? ? ? ? ? h"
  expect hint(edit session) == "? ? ? ? ? ? r h"
  _ = session.respond("plan e")
  _ = session.respond("go")
  expect hint(edit session) == "? ? ? ? ? ? c h"
  expect hint(edit session) == "? ? ? ? ? r c h"
  _ = session.respond("restart")
  expect hint(edit session) == "? ? ? ? i r c h"
  _ = session.respond("go")
  expect session.respond("hint") == """
    The porter counts backward from the permit on his fingers.
      Last of all: Heraldry, for the Hound that the Permit Office demands.
      Before that: Customs, for the Crown that Heraldry demands.
      Before that: remelt, or the wax will be too thin for Customs.
      Before that: Ink, for the Ibis that Customs demands.
      Before that: Agriculture, for the Acorn that Customs demands.
    "That leaves 3 earlier moves for you to find."
    """
}

test "a hint with another last move doesn't replace the first" {
  var session = Session(generator.generate(19, :easy))
  expect hint(edit session) == "? ? ? ? c"
  _ = session.respond("h")
  expect hint(edit session) == "? ? ? i"
  _ = session.respond("undo")
  expect session.respond("hint") == """
    The porter counts backward from the permit on his fingers.
      Last of all: Ink, for the Ibis that the Permit Office demands.
      Before that: Agriculture, for the Acorn that the Permit Office demands.
    "That leaves 3 earlier moves for you to find."
    """
}

test "the hints carry on after an early remelt is undone" {
  var session = Session(generator.generate(43, :easy))
  expect hint(edit session) == "? ? ? ? b"
  expect hint(edit session) == "? ? ? h b"
  expect hint(edit session) == "? ? f h b"
  _ = session.respond("r")
  expect hint(edit session) == "? ? d h b"
  _ = session.respond("undo")
  expect session.respond("hint") == """
    The porter counts backward from the permit on his fingers.
      Last of all: Bridges, for the Bell that the Permit Office demands.
      Before that: Heraldry, for the Hound that Bridges demands.
      Before that: Delays, for the Dodo that Heraldry demands.
      Before that: Ferries, for the Fish that Bridges demands.
    "That leaves 1 earlier move for you to find."
    """
}

test "the porter remembers on chosen wax too" {
  var session = Session(generator.deal(17, :hard, 9) else panic("it can be won"))
  expect hint(edit session) == "? ? ? ? ? ? ? ? h"
  expect hint(edit session) == "? ? ? ? ? ? ? a h"
  _ = session.respond("i")
  expect hint(edit session) == "? ? ? ? ? ? ? ? ? ? c h"
  expect hint(edit session) == "? ? ? ? ? ? ? ? ? f c h"
  expect hint(edit session) == "? ? ? ? ? ? ? ? c f c h"
  _ = session.respond("undo")
  expect session.respond("hint") == """
    The porter counts backward from the permit on his fingers.
      Last of all: Heraldry, for the Hound that the Permit Office demands.
      Before that: Customs, for the Crown that the Permit Office demands.
      Before that: Grievances, for the Goose that Customs demands.
    "That leaves 6 earlier moves for you to find."
    """
}

test "the hints carry on after the player has been stuck" {
  var session = Session(generator.generate(6, :normal))
  expect hint(edit session) == "? ? ? ? ? ? ? i"
  expect hint(edit session) == "? ? ? ? ? ? f i"
  expect hint(edit session) == "? ? ? ? ? d f i"
  _ = session.respond("r")
  expect session.respond("hint") == """
    The porter shakes his head. "No order of visits leads from that wax to the
    permit. Undo 1 move, and there's still a way."
    """
  _ = session.respond("undo")
  _ = session.respond("g")
  expect session.respond("hint") == """
    The porter counts backward from the permit on his fingers.
      Last of all: Ink, for the Ibis that the Permit Office demands.
      Before that: Ferries, for the Fish that the Permit Office demands.
      Before that: Delays, for the Dodo that the Permit Office demands.
      Before that: Customs, for the Crown that Ferries demands.
    "That leaves 4 earlier moves for you to find."
    """
}
