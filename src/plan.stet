// The moves that the player has written in pencil. Any of them may be one that would be refused.
import ./bureaucracy { Move }

pub type Plan { pub readonly moves: List<Move> }

pub fn Plan.new(take moves: List<Move>) -> Plan { Plan { moves } }

pub fn Plan.extend(edit self, moves: [Move]) { @moves.extend(moves) }

pub fn Plan.erase(edit self) { _ = @moves.pop() }
