// What each command promises. `Session.respond` is proved to keep every one of these.
//
// A promise compares the session `before` a command with the session `after` it, and may say what
// the `reply` is.
part of session

spec fn keeps_promise(command: Command?, before: Session, after: Session, reply: Str) -> Bool {
  offices = before.game.puzzle.offices
  match command {
    some(:move(move)) => move_promise(move, before, after, reply)
    some(:permit) => permit_promise(before, after, reply)
    some(:hint) => hint_promise(before, after)
    some(:undo) => undo_promise(before, after)
    some(:restart) => restart_promise(before, after, reply)
    some(:replace_plan(moves)) => pencil_promise(moves, [], before, after, reply)
    some(:extend_plan(moves)) =>
      pencil_promise(before.plan.moves + moves, before.plan.struck, before, after, reply)
    some(:erase) =>
      pencil_promise(all_but_last(before.plan.moves), before.plan.struck, before, after, reply)
    some(:go) => go_promise(before, after, reply)
    some(:quit) => after.game == before.game and after.plan == before.plan

    // The rest change nothing.
    some(:survey) => after == before and reply == rows.survey(offices, before.game.wax)
    some(:survey_plan) => after == before and surveys_plan(reply, before)
    some(:show_plan) => after == before and shows_plan(reply, before)
    some(:route) =>
      after == before and reply == rows.route(offices, before.game.puzzle.start, before.game.moves)
    some(:look) => after == before and reply == before.look()
    some(:help | :unknown_move(_)) | none => after == before
  }
}

// A move is made, and struck off the plan if it's the first there. Or else it's refused, with its
// reasons, and nothing changes.
spec fn move_promise(move: Move, before: Session, after: Session, reply: Str) -> Bool {
  offices = before.game.puzzle.offices
  wax = before.game.wax
  if offices.after(wax, move) is some(next) {
    after.game.wax == next
      and after.game.moves == before.game.moves + [move]
      and if before.plan.moves.first() == move {
        after.plan.moves == before.plan.moves[1..]
          and after.plan.struck == before.plan.struck + [some(move)]
      } else {
        after.plan.moves == before.plan.moves and after.plan.struck == before.plan.struck + [none]
      }
  } else {
    after == before and reply.ends_with(clerks.refusal(offices.objections(wax, move), wax))
  }
}

// The permit is granted. Or else it's refused, with its reasons, and nothing changes.
spec fn permit_promise(before: Session, after: Session, reply: Str) -> Bool {
  clerk = before.game.puzzle.offices.permit_office
  wax = before.game.wax
  if clerk.approves(wax) {
    after.status is :granted and after.game == before.game and after.plan == before.plan
  } else {
    after == before and reply.ends_with(clerks.refusal(clerk.objections(wax), wax))
  }
}

// A hint is counted, and leaves the game and the plan alone. `Porter.hint` claims what it tells.
spec fn hint_promise(before: Session, after: Session) -> Bool {
  after.porter.hints_given == before.porter.hints_given + 1
    and after.game == before.game
    and after.plan == before.plan
}

// The last move is taken back. If it was struck off this plan, it returns to the front.
spec fn undo_promise(before: Session, after: Session) -> Bool {
  after.game.moves == all_but_last(before.game.moves)
    and if before.plan.struck.last() is some(entry) {
      before.plan.struck == after.plan.struck + [entry]
        and if entry is some(move) {
          after.plan.moves == [move] + before.plan.moves
        } else {
          after.plan.moves == before.plan.moves
        }
    } else {
      after.plan == before.plan
    }
}

// Every move is taken back, and the plan gets back all that were struck off it.
spec fn restart_promise(before: Session, after: Session, reply: Str) -> Bool {
  after.game.moves.is_empty()
    and after.plan.moves == before.plan.unstruck()
    and reply.ends_with(after.look())
}

// `plan`, `then` and `erase` leave the game alone, and show a plan that now has these `moves`, and
// this record of what was `struck` off it.
spec fn pencil_promise(
  moves: [Move],
  struck: [Move?],
  before: Session,
  after: Session,
  reply: Str,
) -> Bool {
  after.game == before.game
    and after.plan.moves == moves
    and after.plan.struck == struck
    and shows_plan(reply, after)
}

// All of the plan's moves are made and struck off, as if they'd been typed. If there are none, or
// any would be refused, nothing changes.
spec fn go_promise(before: Session, after: Session, reply: Str) -> Bool {
  offices = before.game.puzzle.offices
  planned = before.plan.moves
  if not planned.is_empty() and routes.outcome(offices, before.game.wax, planned) is some(end) {
    after.game.wax == end
      and after.game.moves == before.game.moves + planned
      and after.plan.moves.is_empty()
      and after.plan.struck == before.plan.struck + planned.map(move => some(move))
      and reply.starts_with(rows.rounds(offices, before.game.wax, planned))
      and reply.ends_with(display.seal(end))
  } else {
    after == before and reply.ends_with(before.show_plan())
  }
}

spec fn shows_plan(reply: Str, session: Session) -> Bool {
  session.plan.moves.is_empty()
    or reply == rows.plan(session.game.puzzle.offices, session.game.wax, session.plan.moves)
}

spec fn surveys_plan(reply: Str, session: Session) -> Bool {
  session.plan.moves.is_empty()
    or reply == rows.survey_plan(session.game.puzzle.offices, session.game.wax, session.plan.moves)
}

spec fn all_but_last(moves: [Move]) -> [Move] { moves[..max(moves.size - 1, 0)] }
