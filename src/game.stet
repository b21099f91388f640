// One attempt at a puzzle: the moves that were accepted, and the wax that they led to.
import ./bureaucracy { Move, Objection }
import ./puzzle { Puzzle }
import ./routes
import ./wax { Wax }

pub type Game {
  pub readonly puzzle: Puzzle,
  pub readonly moves: List<Move> = [],
  pub readonly earlier: List<Wax> = [],  // the wax before each of the moves
  pub readonly wax: Wax,
}
  claim routes.outcome(@puzzle.offices, @puzzle.start, @moves) == @wax
  claim @earlier.size == @moves.size
  claim every at in 0..@moves.size {
    routes.outcome(@puzzle.offices, @puzzle.start, @moves[..at]) == @earlier[at]
  }

pub fn Game.new(take puzzle: Puzzle) -> Game {
  claim result.puzzle == puzzle and result.moves.is_empty() and result.wax == puzzle.start

  Game { wax: puzzle.start, puzzle }
}

// Makes the move, or else returns the reasons why it's refused.
pub fn Game.play(edit self, move: Move) -> List<Objection> {
  claim result == @puzzle.offices.objections(old @wax, move)
  claim @puzzle == old @puzzle
  claim if result.is_empty() { @moves == old @moves + [move] } else { self == old self }

  next = @puzzle.offices.after(@wax, move) else return @puzzle.offices.objections(@wax, move)
  @earlier.push(@wax)
  @wax = next
  @moves.push(move)
  []
}

// Takes back the last move and returns it, or returns none if there have been no moves.
pub fn Game.undo(edit self) -> Move? {
  claim result == (old @moves).last()
  claim @puzzle == old @puzzle
  claim if result is some(move) { old @moves == @moves + [move] } else { self == old self }

  @wax = try @earlier.pop()
  @moves.pop()
}
