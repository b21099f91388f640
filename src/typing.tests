// How the tests type lines, and write a list of moves in short.
import ./bureaucracy { Move }
import ./model { every_move, name_of }
import ./session { Session }

// Types the lines, which have commas between them, and returns the last reply.
pub fn enter(edit session: Session, lines: Str) -> Text {
  var reply = ""
  for line in lines.split(',') { reply = session.respond(line) }
  reply
}

// Returns what this line would print, and leaves the session as it is.
pub fn reply_to(session: Session, line: Str) -> Text {
  var tried = copy session
  tried.respond(line)
}

// Writes the moves as in "g c r b", where r is the remelt.
pub fn initials_of(moves: [Move]) -> Text { moves.map(move => initial_of(move)).join(" ") }

pub fn moves_of(initials: Str) -> List<Move> {
  initials.words().map(initial => {
    every_move.first_where(move => initial_of(move) == initial) else panic("it's a move's initial")
  })
}

fn initial_of(move: Move) -> Text { name_of(move)[..1].lower_ascii() }
