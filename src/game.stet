// One attempt at a puzzle: the moves that were accepted, and the wax that they led to.
import ./bureaucracy { Move, Objection }
import ./puzzle { Puzzle }
import ./routes
import ./wax { Wax }

pub type Game { pub readonly puzzle: Puzzle, pub readonly moves: List<Move>, pub readonly wax: Wax }
  claim routes.outcome(@puzzle.offices, @puzzle.start, @moves) == @wax

pub fn Game.new(puzzle: Puzzle) -> Game { Game { puzzle, moves: [], wax: puzzle.start } }

// Makes the move, or else returns the reasons why it's refused.
pub fn Game.play(edit self, move: Move) -> List<Objection> {
  claim result == @puzzle.offices.objections(old @wax, move)
  claim @puzzle == old @puzzle
  claim if result.is_empty() { @moves == old @moves + [move] } else { self == old self }

  next = @puzzle.offices.after(@wax, move) else return @puzzle.offices.objections(@wax, move)
  @wax = next
  @moves.push(move)
  []
}
