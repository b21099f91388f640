// Plays one game both in a real session and in the model, for the random games to compare.
import ./bureaucracy { Move }
import ./model { Model, name_of }
import ./pencil_model { Player }
import ./puzzle { Puzzle }
import ./session { Session }

pub data Lockstep { session: Session, player: Player }

pub fn Lockstep.new(puzzle: Puzzle) -> Lockstep {
  Lockstep {
    session: Session(puzzle),
    player: Player { offices: puzzle.offices, fresh: Model(puzzle.start) },
  }
}

pub fn Lockstep.play(edit self, move: Move) {
  @player.play(move)
  _ = @session.respond(name_of(move))
}

pub fn Lockstep.undo(edit self) {
  @player.undo()
  _ = @session.respond("undo")
}

pub fn Lockstep.restart(edit self) {
  while not @player.made.is_empty() { @player.undo() }
  _ = @session.respond("restart")
}
