// The owner's cases for what the porter remembers.
import ./generator
import ./screen
import ./session { Session }

// Asks for a hint, and returns the initials of its moves, after a ? for each that's left to find.
fn hint(edit session: Session) -> Text {
  given = screen.read_hint(session.respond("hint"))
  "? ".repeat(given.untold)
    + given.steps.map(step => step.move.title()[..1].lower_ascii()).join(" ")
}

test "after a detour is undone, the hints carry on from where they were" {
  var session = Session(generator.generate(2, :normal))
  expect hint(edit session) == "? ? ? ? ? ? ? h"
  expect hint(edit session) == "? ? ? ? ? ? r h"
  expect hint(edit session) == "? ? ? ? ? i r h"
  expect hint(edit session) == "? ? ? ? c i r h"
  expect hint(edit session) == "? ? ? a c i r h"
  _ = session.respond("e")
  expect hint(edit session) == "? ? ? ? ? ? c h"
  _ = session.respond("undo")
  expect session.respond("hint") == """
    The porter counts backward from the permit on his fingers.
      Last of all: Heraldry, for the Hound that the Permit Office demands.
      Before that: remelt, or the wax will be too thin for Heraldry.
      Before that: Ink, for the Ibis that the Permit Office demands.
      Before that: Customs, for the Crown that Heraldry demands.
      Before that: Agriculture, for the Acorn that Customs demands.
      Before that: Ink, for the Ibis that Agriculture demands.
    "That leaves 2 earlier moves for you to find."
    """
}

test "a player who follows the hints keeps the moves that they were given" {
  var session = Session(generator.generate(5, :normal))
  expect hint(edit session) == "? ? ? ? ? ? ? ? f"
  expect hint(edit session) == "? ? ? ? ? ? ? g f"
  expect hint(edit session) == "? ? ? ? ? ? r g f"
  expect hint(edit session) == "? ? ? ? ? a r g f"
  expect hint(edit session) == "? ? ? ? i a r g f"
  expect hint(edit session) == "? ? ? h i a r g f"
  expect hint(edit session) == "? ? b h i a r g f"
  _ = session.respond("h")
  expect hint(edit session) == "d b h i a r g f"
  _ = session.respond("d")
  expect hint(edit session) == "b h i a r g f"
  _ = session.respond("plan b h i a r g f")
  _ = session.respond("go")
  expect session.respond("permit") == """
    The Registrar of Permits holds your seal up to the window.
      "I can find nothing wrong with it. How irregular."

      +===============================================+
      |          P E R M I T   G R A N T E D          |
      |   The bearer may now apply for a petition.    |
      +===============================================+

    You took 9 moves and 9 hints. It can't be done in fewer.
    """
}
