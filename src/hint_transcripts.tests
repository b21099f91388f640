// The owner's cases for what the porter remembers.
import ./generator
import ./screen
import ./session { Session }

// Asks for a hint, and returns the initials of its moves, after a ? for each that's left to find.
fn hint(edit session: Session) -> Text {
  given = screen.read_hint(session.respond("hint"))
  "? ".repeat(given.untold)
    + given.steps.map(step => step.move.title()[..1].lower_ascii()).join(" ")
}

test "after a detour is undone, the hints carry on from where they were" {
  var session = Session(generator.generate(2, :normal))
  expect hint(edit session) == "? ? ? ? ? ? ? h"
  expect hint(edit session) == "? ? ? ? ? ? r h"
  expect hint(edit session) == "? ? ? ? ? i r h"
  expect hint(edit session) == "? ? ? ? c i r h"
  expect hint(edit session) == "? ? ? a c i r h"
  _ = session.respond("e")
  expect hint(edit session) == "? ? ? ? ? ? c h"
  _ = session.respond("undo")
  expect session.respond("hint") == """
    The porter counts backward from the permit on his fingers.
      Last of all: Heraldry, for the Hound that the Permit Office demands.
      Before that: remelt, or the wax will be too thin for Heraldry.
      Before that: Ink, for the Ibis that the Permit Office demands.
      Before that: Customs, for the Crown that Heraldry demands.
      Before that: Agriculture, for the Acorn that Customs demands.
      Before that: Ink, for the Ibis that Agriculture demands.
    "That leaves 2 earlier moves for you to find."
    """
}
