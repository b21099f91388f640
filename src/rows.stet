// Draws what moves would do to the wax, with one row for each. Nothing here makes a move.
import ./bureaucracy { Bureaucracy, Move, Objection, all_moves }
import ./display
import ./routes { outcome }
import ./text_lemmas
import ./wax { Mark, Wax }

// The text has a row for the wax, and one for each move and the permit, all tried on that wax.
spec fn is_survey(text: Str, offices: Bureaucracy, wax_name: Str, wax: Wax) -> Bool {
  text.contains(wax_row(wax_name, wax))
    and (every move: Move { text.contains(move_row(offices, wax, move)) })
    and text.ends_with(permit_row(offices, wax))
}

pub fn survey(offices: Bureaucracy, wax: Wax) -> Text {
  claim is_survey(result, offices, "(your wax)", wax)

  every_window(offices, "(your wax)", wax)
}

// Surveys the wax where the moves end, or just before the first that's refused.
pub fn survey_plan(offices: Bureaucracy, wax: Wax, moves: [Move]) -> Text {
  claim any count in 0..=moves.size {
    outcome(offices, wax, moves[..count]) is some(planned)
      and (count == moves.size or offices.after(planned, moves[count]) is none)
      and is_survey(result, offices, "(planned)", planned)
  }

  trail = routes.trail(offices, wax, moves)
  every_window(offices, "(planned)", trail[trail.size - 1])
}

// Tries each move, and the permit, on the same wax.
fn every_window(offices: Bureaucracy, wax_name: Str, wax: Wax) -> Text {
  claim is_survey(result, offices, wax_name, wax)

  var lines: List<Text> = ["You peer in at every window:", wax_row(wax_name, wax)]
  lines.append(all_moves.map(move => move_row(offices, wax, move)))
  lines.push(permit_row(offices, wax))
  prove every move: Move { all_moves.has(move) }
  prove every move: Move { lines.has(move_row(offices, wax, move)) }
  proof text_lemmas.join_has_each(lines, "\n")
  lines.join("\n")
}

pub fn plan(offices: Bureaucracy, wax: Wax, moves: [Move]) -> Text {
  claim result.contains(wax_row("(your wax)", wax))
  claim every line in in_turn(offices, wax, moves) { result.contains(line) }
  claim result.ends_with(permit_row(offices, outcome(offices, wax, moves)))

  var lines: List<Text> = ["Your plan, in pencil:", wax_row("(your wax)", wax)]
  lines.append(in_turn(offices, wax, moves))
  lines.push(permit_row(offices, routes.wax_after(offices, wax, moves)))
  lines.join("\n")
}

pub fn rounds(offices: Bureaucracy, start: Wax, moves: [Move]) -> Text {
  claim result.ends_with(in_turn(offices, start, moves).join("\n"))

  "You make the rounds:\n{in_turn(offices, start, moves).join("\n")}"
}

pub fn route(offices: Bureaucracy, fresh: Wax, moves: [Move]) -> Text {
  claim result.contains(wax_row("(fresh wax)", fresh))
  claim every line in in_turn(offices, fresh, moves) { result.contains(line) }

  var lines: List<Text> = ["Your route so far:", wax_row("(fresh wax)", fresh)]
  lines.append(in_turn(offices, fresh, moves))
  lines.join("\n")
}

// Tries each move on the wax that the one before it leaves.
fn in_turn(offices: Bureaucracy, start: Wax, moves: [Move]) -> List<Text> {
  claim result.size == moves.size
  claim every at in 0..moves.size {
    result[at] == move_row(offices, outcome(offices, start, moves[..at]), moves[at])
  }

  trail = routes.trail(offices, start, moves)
  List.filled_by(moves.size, at => move_row(offices, trail.get(at), moves[at]))
}

fn wax_row(name: Str, wax: Wax) -> Text { row(name, sketch(wax)) }

// `reached` is the wax that gets this far, or none if an earlier move is refused.
fn move_row(offices: Bureaucracy, reached: Wax?, move: Move) -> Text {
  claim result.starts_with("  {move.title()} ")
  claim match reached {
    none => result.ends_with("not reached")
    some(wax) if offices.after(wax, move) is some(after) => result.ends_with(approval(wax, after))
    some(wax) => result.ends_with(refusal(offices.objections(wax, move)))
  }

  wax = reached else return row(move.title(), "not reached")
  if offices.after(wax, move) is some(after) { return row(move.title(), approval(wax, after)) }
  row(move.title(), refusal(offices.objections(wax, move)))
}

fn permit_row(offices: Bureaucracy, reached: Wax?) -> Text {
  claim match reached {
    none => result.ends_with("not reached")
    some(wax) if offices.permit_office.approves(wax) => result.ends_with("would be granted")
    some(wax) => result.ends_with(refusal(offices.permit_office.objections(wax)))
  }

  wax = reached else return row("permit", "not reached")
  objections = offices.permit_office.objections(wax)
  row("permit", if objections.is_empty() { "would be granted" } else { refusal(objections) })
}

fn row(name: Str, entry: Str) -> Text { "  {name.pad_end(13)}{entry}" }

fn sketch(wax: Wax) -> Text { "{display.initials(wax.spaces)}   {wax.stamps_left} left" }

fn approval(before: Wax, after: Wax) -> Text {
  claim result.starts_with("{display.initials(after.spaces)}   {after.stamps_left} left")
  claim if before.marks_lost(after).is_empty() {
    result == sketch(after)
  } else {
    result == "{sketch(after)}, obliterates {display.titles(before.marks_lost(after))}"
  }

  lost = before.marks_lost(after)
  sketch(after) + if lost.is_empty() { "" } else { ", obliterates {display.titles(lost)}" }
}

fn refusal(objections: [Objection]) -> Text {
  spec needed = Mark.all.filter(mark => objections.has(:missing(mark)))
  spec refused = Mark.all.filter(mark => objections.has(:unwanted(mark)))
  claim every objection in objections {
    match objection {
      :missing(_) => result.contains("needs {display.titles(needed)}")
      :unwanted(_) => result.contains("has {display.titles(refused)}")
      :too_thin => result.contains("too thin")
      :already_remelted => result.contains("already used")
    }
  }

  // No other mark is named, not even by its capital letter.
  claim every mark: Mark {
    if display.may_name(result, mark) {
      objections.has(:missing(mark)) or objections.has(:unwanted(mark))
    }
  }

  missing = Mark.all.filter(mark => objections.has(:missing(mark)))
  unwanted = Mark.all.filter(mark => objections.has(:unwanted(mark)))
  var parts = List<Text>()
  if not missing.is_empty() { parts.push("needs {display.titles(missing)}") }
  if not unwanted.is_empty() { parts.push("has {display.titles(unwanted)}") }
  if objections.has(:too_thin) { parts.push("too thin") }
  if objections.has(:already_remelted) { parts.push("already used") }
  "refused: {parts.join("; ")}"
}
