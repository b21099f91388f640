// Draws what moves would do to the wax, with one row for each. Nothing here makes a move.
import ./bureaucracy { Bureaucracy, Move, Objection }
import ./display
import ./routes
import ./wax { Mark, Wax }

// Tries each move, and the permit, on the same wax.
pub fn survey(offices: Bureaucracy, wax_name: Str, wax: Wax) -> Text {
  var lines: List<Text> = ["You peer in at every window:", row(wax_name, sketch(wax))]
  lines.append(routes.all_moves.map(move => move_row(offices, wax, move)))
  lines.push(permit_row(offices, wax))
  lines.join("\n")
}

pub fn plan(offices: Bureaucracy, wax: Wax, moves: [Move]) -> Text {
  var lines: List<Text> = ["Your plan, in pencil:", row("(your wax)", sketch(wax))]
  lines.append(in_turn(offices, wax, moves))
  lines.push(permit_row(offices, routes.trail(offices, wax, moves).get(moves.size)))
  lines.join("\n")
}

pub fn rounds(offices: Bureaucracy, start: Wax, moves: [Move]) -> Text {
  "You make the rounds:\n{in_turn(offices, start, moves).join("\n")}"
}

pub fn route(offices: Bureaucracy, fresh: Wax, moves: [Move]) -> Text {
  var lines: List<Text> = ["Your route so far:", row("(fresh wax)", sketch(fresh))]
  lines.append(in_turn(offices, fresh, moves))
  lines.join("\n")
}

// Tries each move on the wax that the one before it leaves.
fn in_turn(offices: Bureaucracy, start: Wax, moves: [Move]) -> List<Text> {
  trail = routes.trail(offices, start, moves)
  List.filled_by(moves.size, at => move_row(offices, trail.get(at), moves[at]))
}

// `reached` is the wax that gets this far, or none if an earlier move is refused.
fn move_row(offices: Bureaucracy, reached: Wax?, move: Move) -> Text {
  wax = reached else return row(move.title(), "not reached")
  if offices.after(wax, move) is some(after) { return row(move.title(), approval(wax, after)) }
  row(move.title(), refusal(offices.objections(wax, move)))
}

fn permit_row(offices: Bureaucracy, reached: Wax?) -> Text {
  wax = reached else return row("permit", "not reached")
  objections = offices.permit_office.objections(wax)
  row("permit", if objections.is_empty() { "would be granted" } else { refusal(objections) })
}

fn row(name: Str, entry: Str) -> Text { "  {name.pad_end(13)}{entry}" }

fn sketch(wax: Wax) -> Text { "{display.initials(wax.spaces)}   {wax.stamps_left} left" }

fn approval(before: Wax, after: Wax) -> Text {
  lost = before.marks_lost(after)
  sketch(after) + if lost.is_empty() { "" } else { ", obliterates {display.titles(lost)}" }
}

fn refusal(objections: [Objection]) -> Text {
  missing = Mark.all.filter(mark => objections.has(:missing(mark)))
  unwanted = Mark.all.filter(mark => objections.has(:unwanted(mark)))
  var parts = List<Text>()
  if not missing.is_empty() { parts.push("needs {display.titles(missing)}") }
  if not unwanted.is_empty() { parts.push("has {display.titles(unwanted)}") }
  if objections.has(:too_thin) { parts.push("too thin") }
  if objections.has(:already_remelted) { parts.push("already used") }
  "refused: {parts.join("; ")}"
}
