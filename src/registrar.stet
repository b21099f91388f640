// What the Registrar of Permits says, and the score that comes with the permit.
import ./bureaucracy { Objection }
import ./clerks
import ./prose
import ./wax { Wax }

const greeting = "The Registrar of Permits holds your seal up to the window."

const permit = """
    +===============================================+
    |          P E R M I T   G R A N T E D          |
    |   The bearer may now apply for a petition.    |
    +===============================================+
  """

pub fn refusal(objections: [Objection], wax: Wax) -> Text {
  "{greeting}\n{clerks.refusal(objections, wax)}"
}

// The player took `moves`, where `fewest` would have done.
pub fn approval(moves: Int, fewest: Int, hints: Int) -> Text {
  verdict = "\"I can find nothing wrong with it. How irregular.\""
  "{greeting}\n  {verdict}\n\n{permit}\n\n{score(moves, fewest, hints)}"
}

fn score(moves: Int, fewest: Int, hints: Int) -> Text {
  taken = "{moves.with_noun("move", "moves")} and {hints.with_noun("hint", "hints")}"
  comparison = if moves == fewest {
    "It can't be done in fewer."
  } else {
    "It can be done in {fewest}."
  }

  prose.paragraph("You took {taken}. {comparison}")
}
