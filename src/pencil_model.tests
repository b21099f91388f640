// The pencil commands again, slow and plain, from the owner's words. It's built on the model of the
// rules, and calls none of the game's functions.
import ./bureaucracy { Bureaucracy, Clerk, Move }
import ./model { Model, every_move, name_of }
import ./wax { Mark }

// Plans are numbered, and `struck_from` is the one that the move was struck off, if any.
pub data Made { move: Move, struck_from: Int?, wax: Model }

pub data Player {
  offices: Bureaucracy,
  fresh: Model,
  made: List<Made> = [],
  plan: List<Move> = [],
  plan_number: Int = 0,
}

pub fn Player.wax(self) -> Model { @made.last()?.wax else @fresh }

// Where the plan ends, or just before its first refusal.
pub fn Player.planned_wax(self) -> Model {
  var wax = @wax()
  for move in @plan { wax = wax.moved(@offices, move) else break }
  wax
}

pub fn Player.play(edit self, move: Move) {
  wax = @wax().moved(@offices, move) else return
  is_first = @plan.first() == move
  @made.push(Made { move, struck_from: if is_first { @plan_number } else { none }, wax })
  if is_first { @plan = @plan[1..] }
}

pub fn Player.undo(edit self) {
  last = @made.pop() else return
  if last.struck_from == @plan_number { @plan = [last.move] + @plan }
}

pub fn Player.go(edit self) -> Text {
  shown = @shown_plan()
  if @plan.is_empty() { return shown }
  if shown.contains("not reached") { return "You stay where you are.\n{shown}" }

  var text = "You make the rounds:"
  for move in copy @plan {
    text += @move_row(@wax(), move)
    @play(move)
  }

  text
}

pub fn Player.shown_plan(self) -> Text {
  if @plan.is_empty() { return "There's no plan." }

  var wax = @wax(), is_stopped = false
  var text = "Your plan, in pencil:" + row("(your wax)", picture(wax))
  for move in @plan {
    text += if is_stopped { row(name_of(move), "not reached") } else { @move_row(wax, move) }
    if wax.moved(@offices, move) is some(next) { wax = next } else { is_stopped = true }
  }

  text + if is_stopped { row("permit", "not reached") } else { @permit_row(wax) }
}

pub fn Player.survey(self, name: Str, wax: Model) -> Text {
  var text = "You peer in at every window:" + row(name, picture(wax))
  for move in every_move { text += @move_row(wax, move) }
  text + @permit_row(wax)
}

pub fn Player.route(self) -> Text {
  var text = "Your route so far:" + row("(fresh wax)", picture(@fresh))
  for at, made in @made {
    text += @move_row(if at == 0 { @fresh } else { @made[at - 1].wax }, made.move)
  }

  text
}

fn Player.move_row(self, wax: Model, move: Move) -> Text {
  entry = if wax.moved(@offices, move) is some(next) {
    lost = Mark.all.filter(mark => wax.sees(mark) and not next.sees(mark))
    picture(next) + listed(", obliterates", lost)
  } else if move is :visit(ministry) {
    refusal(@offices.desks[Int(ministry)].clerk, wax, is_too_thin: wax.stamps_used == wax.thickness)
  } else {
    "refused: already used"
  }

  row(name_of(move), entry)
}

fn Player.permit_row(self, wax: Model) -> Text {
  if wax.satisfies(@offices.permit_office) { return row("permit", "would be granted") }
  row("permit", refusal(@offices.permit_office, wax))
}

fn refusal(clerk: Clerk, wax: Model, is_too_thin: Bool = false) -> Text {
  parts = [
    listed("needs", clerk.demands.filter(mark => not wax.sees(mark))),
    listed("has", clerk.refuses.filter(mark => wax.sees(mark))),
    if is_too_thin { "too thin" } else { "" },
  ]
  "refused: " + parts.filter(part => part != "").join("; ")
}

fn listed(lead: Str, marks: [Mark]) -> Text {
  if marks.is_empty() { "" } else { "{lead} {marks.map(mark => mark.title).sorted().join(", ")}" }
}

fn picture(wax: Model) -> Text {
  letters = wax.piles.map(pile => if pile.last() is some(mark) { mark.title[..1] } else { "." })
  "{letters.join(" ")}   {wax.thickness - wax.stamps_used} left"
}

fn row(name: Str, entry: Str) -> Text { "\n  {name}{" ".repeat(13 - name.size)}{entry}" }
