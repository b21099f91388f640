// The conversation with the player: a line comes in, and some lines go out. It uses no ports.
part promises

import ./bureaucracy { Move, Objection }
import ./clerks
import ./commands { Command }
import ./display
import ./game { Game }
import ./plan { Plan }
import ./porter { Porter }
import ./puzzle { Puzzle }
import ./registrar
import ./route_lemmas
import ./routes
import ./rows

pub type Status = playing | granted | abandoned

pub type Session { game: Game, plan: Plan, porter: Porter, pub readonly status: Status = :playing }
  claim if @status is :granted { @game.puzzle.offices.permit_office.approves(@game.wax) }

  // The plan's record lines up with the game's last moves, so undo puts back the move that it
  // undoes.
  claim @plan.struck.size <= @game.moves.size
  claim every at, entry in @plan.struck {
    entry is none or entry == @game.moves[@game.moves.size - @plan.struck.size + at]
  }

pub fn Session.new(puzzle: Puzzle) -> Session {
  claim result.game.puzzle == puzzle and result.game.moves.is_empty() and result.status is :playing
  claim result.plan.moves.is_empty()

  Session { game: Game(puzzle), plan: Plan([]), porter: Porter() }
}

const no_plan = "There's no plan."

pub fn Session.opening(self) -> Text {
  claim never panics
  claim result.ends_with(@look())

  "{commands.help}\n\n{@look()}"
}

pub fn Session.respond(edit self, line: Str) -> Text {
  proved require @status is :playing
  spec typed = commands.parse(line)
  claim never panics except [porter.lose_count]
  claim keeps_promise(typed, old self, self, result)

  // No command changes the petition, only a hint involves the porter, and only two end the game.
  claim @game.puzzle == old @game.puzzle
  claim typed is some(:hint) or @porter == old @porter
  claim (@status is :abandoned) == (typed is some(:quit))
  claim if @status is :granted { typed is some(:permit) }

  // The wax never changes without being drawn again, so the last seal on the screen is never stale.
  claim if @game.wax != old @game.wax { result.ends_with(display.seal(@game.wax)) }

  command =
    commands.parse(line) else return "No office answers to that. Type help for the commands."
  match command {
    :move(move) => @play(move)
    :permit => @apply_for_permit()
    :hint => @porter.hint(@game)
    :undo => @undo()
    :restart => @restart()
    :survey => rows.survey(@game.puzzle.offices, @game.wax)
    :survey_plan => @survey_plan()
    :show_plan => @show_plan()
    :replace_plan(moves) => {
      @plan = Plan(moves)
      @show_plan()
    }
    :extend_plan(moves) => {
      @plan.extend(moves)
      @show_plan()
    }
    :unknown_move(place) => "Move {place} isn't a ministry or the remelt. The plan is unchanged."
    :erase => {
      @plan.erase()
      @show_plan()
    }
    :go => @go()
    :route => rows.route(@game.puzzle.offices, @game.puzzle.start, @game.moves)
    :look => @look()
    :help => commands.help
    :quit => {
      @status = :abandoned
      "You go home without a permit."
    }
  }
}

fn Session.look(self) -> Text {
  claim result.starts_with(display.directory(@game.puzzle.offices, @game.wax))
  claim result.ends_with(display.seal(@game.wax))

  "{display.directory(@game.puzzle.offices, @game.wax)}\n\n{display.seal(@game.wax)}"
}

fn Session.show_plan(self) -> Text {
  if @plan.moves.is_empty() { return no_plan }
  rows.plan(@game.puzzle.offices, @game.wax, @plan.moves)
}

fn Session.survey_plan(self) -> Text {
  if @plan.moves.is_empty() { return no_plan }
  rows.survey_plan(@game.puzzle.offices, @game.wax, @plan.moves)
}

// Makes the move, or else returns the reasons why it's refused. Typing it and `go` both come here.
fn Session.make_move(edit self, move: Move) -> List<Objection> {
  proved require @status is :playing
  claim if @game.puzzle.offices.after(old @game.wax, move) is some(next) {
    @game.wax == next and @game.moves == old @game.moves + [move]
  }

  objections = @game.play(move)
  if objections.is_empty() { @plan.follow(move) }
  objections
}

fn Session.play(edit self, move: Move) -> Text {
  proved require @status is :playing

  before = @game.wax
  objections = @make_move(move)
  greeting = if move is :visit(ministry) { clerks.greeting(ministry) + "\n" } else { "" }
  if not objections.is_empty() { return greeting + clerks.refusal(objections, before) }

  action = match move {
    :visit(ministry) =>
      clerks.stamping(ministry.mark, @game.puzzle.offices.desk(ministry).covers, before, @game.wax)
    :remelt => clerks.remelting(before, @game.wax)
  }

  "{greeting}{action}\n\n{display.seal(@game.wax)}"
}

fn Session.go(edit self) -> Text {
  proved require @status is :playing

  spec planned = (old @plan).moves
  claim go_promise(old self, self, result)
  claim @game.puzzle == old @game.puzzle and @porter == old @porter and @status is :playing

  if @plan.moves.is_empty() { return no_plan }
  if routes.wax_after(@game.puzzle.offices, @game.wax, @plan.moves) is none {
    return "You stay where you are.\n{@show_plan()}"
  }

  rounds = rows.rounds(@game.puzzle.offices, @game.wax, @plan.moves)
  for at, move in copy @plan.moves {
    invariant @game.puzzle == old @game.puzzle and @porter == old @porter and @status is :playing
    invariant routes.outcome(@game.puzzle.offices, old @game.wax, planned[..at]) == @game.wax
    invariant @game.moves == old @game.moves + planned[..at] and @plan.moves == planned[at..]
    invariant @plan.struck == old @plan.struck + planned[..at].map(made => some(made))

    // The whole plan is accepted, so this move is.
    proof route_lemmas.a_refusal_ends_the_route(
      @game.puzzle.offices,
      old @game.wax,
      planned,
      at + 1,
    )
    prove routes.outcome(@game.puzzle.offices, old @game.wax, planned[..at + 1]) is not none
    _ = @make_move(move)
  }

  "{rounds}\n\n{display.seal(@game.wax)}"
}

fn Session.undo(edit self) -> Text {
  proved require @status is :playing

  move = @game.undo() else return "There's nothing to take back."
  @plan.undo()
  undone = match move {
    :visit(ministry) => "your visit to {ministry.title}"
    :remelt => "the remelt"
  }

  "All record of {undone} is mislaid.\n\n{display.seal(@game.wax)}"
}

fn Session.restart(edit self) -> Text {
  proved require @status is :playing

  @game = Game(@game.puzzle)
  @plan.restart()
  "You queue for a fresh copy of the petition.\n\n{@look()}"
}

fn Session.apply_for_permit(edit self) -> Text {
  proved require @status is :playing
  claim (@status is :granted) == @game.puzzle.offices.permit_office.approves(@game.wax)
  claim @game == old @game

  objections = @game.puzzle.offices.permit_office.objections(@game.wax)
  if not objections.is_empty() { return registrar.refusal(objections, @game.wax) }

  @status = :granted
  registrar.approval(@game.moves.size, @game.puzzle.solution.size, @porter.hints_given)
}
