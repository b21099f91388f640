// The conversation with the player: a line comes in, and some lines go out. It uses no ports.
import ./bureaucracy { Move, Objection }
import ./clerks
import ./commands
import ./display
import ./game { Game }
import ./plan { Plan }
import ./porter { Porter }
import ./puzzle { Puzzle }
import ./registrar
import ./routes
import ./rows

pub type Status = playing | granted | abandoned

pub type Session { game: Game, plan: Plan, porter: Porter, pub readonly status: Status = :playing }
  claim if @status is :granted { @game.puzzle.offices.permit_office.approves(@game.wax) }

  // The plan's record lines up with the game's last moves, so undo puts back the move that it
  // undoes.
  claim @plan.struck.size <= @game.moves.size
  claim every at, entry in @plan.struck {
    entry is none or entry == @game.moves[@game.moves.size - @plan.struck.size + at]
  }

pub fn Session.new(puzzle: Puzzle) -> Session {
  claim result.game.puzzle == puzzle and result.game.moves.is_empty() and result.status is :playing
  claim result.plan.moves.is_empty()

  Session { game: Game(puzzle), plan: Plan([]), porter: Porter() }
}

const no_plan = "There's no plan."

pub fn Session.opening(self) -> Text {
  claim never panics
  claim result.ends_with(@look())

  "{commands.help}\n\n{@look()}"
}

pub fn Session.respond(edit self, line: Str) -> Text {
  proved require @status is :playing
  spec offices = (old @game).puzzle.offices
  spec typed = commands.parse(line)
  spec planned = (old @plan).moves
  spec struck = (old @plan).struck
  claim never panics except [porter.lose_count]
  claim @game.puzzle == old @game.puzzle

  // The wax never changes without being drawn again, so the last seal on the screen is never stale.
  claim if @game.wax != old @game.wax { result.ends_with(display.seal(@game.wax)) }
  claim if typed is some(:look | :restart) { result.ends_with(@look()) }

  claim match typed {
    some(:move(move)) => if offices.after(old @game.wax, move) is some(next) {
      @game.wax == next and @game.moves == old @game.moves + [move]
    } else {
      self == old self
        and result.ends_with(clerks.refusal(offices.objections(@game.wax, move), @game.wax))
    }
    some(:permit) => if offices.permit_office.approves(old @game.wax) {
      @status is :granted and @game == old @game
    } else {
      self == old self
        and result.ends_with(clerks.refusal(offices.permit_office.objections(@game.wax), @game.wax))
    }
    some(:undo) => @game.moves == (old @game.moves)[..max(old @game.moves.size - 1, 0)]
    some(:restart) => @game.moves.is_empty()
    some(:survey | :survey_plan | :show_plan | :unknown_move(_) | :route) => self == old self
    some(:replace_plan(_) | :extend_plan(_) | :erase) => @game == old @game
    some(:go) => if routes.outcome(offices, old @game.wax, planned) is some(end) {
      @game.wax == end and @game.moves == old @game.moves + planned
    } else {
      self == old self
    }
    some(:hint | :look | :help | :quit) | none => @game == old @game
  }

  // The plan follows the play, and otherwise changes only when it's edited.
  claim match typed {
    some(:move(move)) if @game != old @game => if planned.first() == move {
      @plan.moves == planned[1..] and @plan.struck == struck + [some(move)]
    } else {
      @plan.moves == planned and @plan.struck == struck + [none]
    }
    some(:go) if @game != old @game =>
      @plan.moves.is_empty() and @plan.struck == struck + planned.map(move => some(move))
    some(:undo) if struck.last() is some(entry) => struck == @plan.struck + [entry]
      and if entry is some(move) { @plan.moves == [move] + planned } else { @plan.moves == planned }
    some(:restart) => @plan.moves == (old @plan).unstruck()
    some(:replace_plan(moves)) => @plan.moves == moves and @plan.struck.is_empty()
    some(:extend_plan(moves)) => @plan.moves == planned + moves and @plan.struck == struck
    some(:erase) => @plan.moves == planned[..max(planned.size - 1, 0)] and @plan.struck == struck
    else => @plan == old @plan
  }

  // Rows are drawn for the wax and the moves that the player asked about.
  claim match typed {
    some(:survey) => result == rows.survey(offices, "(your wax)", @game.wax)
    some(:survey_plan) => result == @survey_plan()
    some(:show_plan | :replace_plan(_) | :extend_plan(_) | :erase) if not @plan.moves.is_empty() =>
      result == rows.plan(offices, @game.wax, @plan.moves)
    some(:go) if @game != old @game =>
      result.starts_with(rows.rounds(offices, old @game.wax, planned))
    some(:go) => result.ends_with(@show_plan())
    some(:route) => result == rows.route(offices, @game.puzzle.start, @game.moves)
    else => true
  }

  claim (@status is :abandoned) == (typed is some(:quit))
  claim if @status is :granted { typed is some(:permit) }
  claim @porter.hints_given == old @porter.hints_given + if typed is some(:hint) { 1 } else { 0 }
  claim typed is some(:hint) or @porter == old @porter

  command =
    commands.parse(line) else return "No office answers to that. Type help for the commands."
  match command {
    :move(move) => @play(move)
    :permit => @apply_for_permit()
    :hint => @porter.hint(@game)
    :undo => @undo()
    :restart => @restart()
    :survey => rows.survey(@game.puzzle.offices, "(your wax)", @game.wax)
    :survey_plan => @survey_plan()
    :show_plan => @show_plan()
    :replace_plan(moves) => {
      @plan = Plan(moves)
      @show_plan()
    }
    :extend_plan(moves) => {
      @plan.extend(moves)
      @show_plan()
    }
    :unknown_move(place) => "Move {place} isn't a ministry or the remelt. The plan is unchanged."
    :erase => {
      @plan.erase()
      @show_plan()
    }
    :go => @go()
    :route => rows.route(@game.puzzle.offices, @game.puzzle.start, @game.moves)
    :look => @look()
    :help => commands.help
    :quit => {
      @status = :abandoned
      "You go home without a permit."
    }
  }
}

fn Session.look(self) -> Text {
  claim result.starts_with(display.directory(@game.puzzle.offices, @game.wax))
  claim result.ends_with(display.seal(@game.wax))

  "{display.directory(@game.puzzle.offices, @game.wax)}\n\n{display.seal(@game.wax)}"
}

fn Session.show_plan(self) -> Text {
  if @plan.moves.is_empty() { return no_plan }
  rows.plan(@game.puzzle.offices, @game.wax, @plan.moves)
}

fn Session.survey_plan(self) -> Text {
  spec offices = @game.puzzle.offices
  claim @plan.moves.is_empty() or any count in 0..=@plan.moves.size {
    routes.outcome(offices, @game.wax, @plan.moves[..count]) is some(wax)
      and (count == @plan.moves.size or offices.after(wax, @plan.moves[count]) is none)
      and result == rows.survey(offices, "(planned)", wax)
  }

  if @plan.moves.is_empty() { return no_plan }
  trail = routes.trail(@game.puzzle.offices, @game.wax, @plan.moves)
  rows.survey(@game.puzzle.offices, "(planned)", trail[trail.size - 1])
}

// Makes the move, or else returns the reasons why it's refused. Typing it and `go` both come here.
fn Session.make_move(edit self, move: Move) -> List<Objection> {
  proved require @status is :playing
  claim if @game.puzzle.offices.after(old @game.wax, move) is some(next) {
    @game.wax == next and @game.moves == old @game.moves + [move]
  }

  objections = @game.play(move)
  if objections.is_empty() { @plan.follow(move) }
  objections
}

fn Session.play(edit self, move: Move) -> Text {
  proved require @status is :playing

  before = @game.wax
  objections = @make_move(move)
  greeting = if move is :visit(ministry) { clerks.greeting(ministry) + "\n" } else { "" }
  if not objections.is_empty() { return greeting + clerks.refusal(objections, before) }

  action = match move {
    :visit(ministry) =>
      clerks.stamping(ministry.mark, @game.puzzle.offices.desk(ministry).covers, before, @game.wax)
    :remelt => clerks.remelting(before, @game.wax)
  }

  "{greeting}{action}\n\n{display.seal(@game.wax)}"
}

fn Session.go(edit self) -> Text {
  proved require @status is :playing

  spec planned = (old @plan).moves
  claim if not planned.is_empty()
      and routes.outcome(@game.puzzle.offices, old @game.wax, planned) is some(end) {
    @game.wax == end
      and @game.moves == old @game.moves + planned
      and @plan.moves.is_empty()
      and @plan.struck == old @plan.struck + planned.map(move => some(move))
      and result.starts_with(rows.rounds(@game.puzzle.offices, old @game.wax, planned))
      and result.ends_with(display.seal(end))
  } else {
    self == old self and result.ends_with(@show_plan())
  }

  claim @game.puzzle == old @game.puzzle and @porter == old @porter and @status is :playing

  if @plan.moves.is_empty() { return no_plan }
  trail = routes.trail(@game.puzzle.offices, @game.wax, @plan.moves)
  if trail.get(@plan.moves.size) is none { return "You stay where you are.\n{@show_plan()}" }

  rounds = rows.rounds(@game.puzzle.offices, @game.wax, @plan.moves)
  for at, move in copy @plan.moves {
    invariant @game.puzzle == old @game.puzzle and @porter == old @porter and @status is :playing
    invariant routes.outcome(@game.puzzle.offices, old @game.wax, planned[..at]) == @game.wax
    invariant @game.moves == old @game.moves + planned[..at] and @plan.moves == planned[at..]
    invariant @plan.struck == old @plan.struck + planned[..at].map(made => some(made))

    prove routes.outcome(@game.puzzle.offices, old @game.wax, planned[..at + 1])
      == trail.get(at + 1)
    prove @game.puzzle.offices.after(@game.wax, move) == trail[at + 1]
    _ = @make_move(move)
  }

  "{rounds}\n\n{display.seal(@game.wax)}"
}

fn Session.undo(edit self) -> Text {
  proved require @status is :playing

  move = @game.undo() else return "There's nothing to take back."
  @plan.undo()
  undone = match move {
    :visit(ministry) => "your visit to {ministry.title}"
    :remelt => "the remelt"
  }

  "All record of {undone} is mislaid.\n\n{display.seal(@game.wax)}"
}

fn Session.restart(edit self) -> Text {
  proved require @status is :playing

  @game = Game(@game.puzzle)
  @plan.restart()
  "You queue for a fresh copy of the petition.\n\n{@look()}"
}

fn Session.apply_for_permit(edit self) -> Text {
  proved require @status is :playing
  claim (@status is :granted) == @game.puzzle.offices.permit_office.approves(@game.wax)
  claim @game == old @game

  objections = @game.puzzle.offices.permit_office.objections(@game.wax)
  if not objections.is_empty() { return registrar.refusal(objections, @game.wax) }

  @status = :granted
  registrar.approval(@game.moves.size, @game.puzzle.solution.size, @porter.hints_given)
}
