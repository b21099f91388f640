// The moves that the player has written in pencil. Any of them may be one that would be refused.
import ./bureaucracy { Move }

pub type Plan {
  pub readonly moves: List<Move>,

  // For each move that's been made since this plan was begun, and not undone: the move if it was
  // struck off, or none if it wasn't. Older moves have no entry, so undoing them puts nothing back.
  pub readonly struck: List<Move?> = [],
}

pub fn Plan.new(take moves: List<Move>) -> Plan { Plan { moves } }

pub fn Plan.extend(edit self, moves: [Move]) { @moves.extend(moves) }

pub fn Plan.erase(edit self) { _ = @moves.pop() }

// The plan as it would be if no move had been struck off. Play never loses or reorders these.
pub spec fn Plan.unstruck(self) -> [Move] { @struck.filter_map(entry => entry) + @moves }

// Keeps up with a move that was accepted.
pub fn Plan.follow(edit self, move: Move) {
  claim @unstruck() == (old self).unstruck()

  if @moves.first() == move { @struck.push(@moves.remove(0)) } else { @struck.push(none) }
}

pub fn Plan.undo(edit self) {
  claim @unstruck() == (old self).unstruck()

  if @struck.pop() is some(some(move)) { @moves.insert(0, move) }
}

pub fn Plan.restart(edit self) {
  claim @struck.is_empty() and @moves == (old self).unstruck()

  while not @struck.is_empty() { @undo() }
}
