// Random games, in which the directory, the seal and the clerks' words are read back from the
// screen and compared with the model of the rules.
import ./bureaucracy { Bureaucracy, Clerk, Move }
import ./generator { Level, Thickness }
import ./model { Model, every_move, name_of }
import ./puzzle { Puzzle }
import ./screen { Directory, Refusal, seal_of }
import ./session { Session }
import ./typing { reply_to }
import ./wax { Mark, Space }

fn refusals_of(model: Model, clerk: Clerk) -> List<Refusal> {
  var refusals = List<Refusal>()
  for mark in clerk.demands {
    if not model.sees(mark) {
      refusals.push(Refusal { objection: :missing(mark), spaces: [] })
    }
  }

  for mark in clerk.refuses {
    spaces = [0, 1, 2, 3, 4, 5].filter(at => model.piles[at].last() == mark).map(at => Space(at))
    if not spaces.is_empty() {
      refusals.push(Refusal { objection: :unwanted(mark), spaces })
    }
  }

  refusals
}

fn expect_whole_view(printed: Str, offices: Bureaucracy, model: Model) {
  expect screen.read_directory(printed) == Directory { offices, your_wax: seal_of(model).spaces }
  expect screen.read_seal(printed) == seal_of(model)
}

fn expect_true_report(printed: Str, offices: Bureaucracy, model: Model, move: Move) {
  refusals = match move {
    :visit(ministry) => refusals_of(model, offices.desks[Int(ministry)].clerk)
      + if model.stamps_used == model.thickness {
        [Refusal { objection: :too_thin, spaces: [] }]
      } else {
        []
      }
    :remelt => if model.remelts > 0 {
      [Refusal { objection: :already_remelted, spaces: [] }]
    } else {
      []
    }
  }

  expect screen.read_refusals(printed) == refusals
  next = model.moved(offices, move) else return
  expect screen.read_seal(printed) == seal_of(next)

  (action, losses) = printed.cut_text("\n\n").0.cut_text("obliterating")
  expect screen.marks_in(losses else "")
    == Mark.all.filter(mark => model.sees(mark) and not next.sees(mark))
  if move is :visit(ministry) {
    expect action.starts_with("The clerk of {ministry.title} ")
    expect screen.marks_in(action) == [ministry.mark]
    expect screen.spaces_in(action) == offices.desks[Int(ministry)].covers
  }
}

// At each turn this tries every command that reports on the wax. It then goes on by a move that's
// accepted, or now and then by an undo.
fn expect_true_screens(puzzle: Puzzle, picks: [u8]) {
  offices = puzzle.offices
  var session = Session(puzzle), model = Model(puzzle.start), earlier = List<Model>()
  expect_whole_view(session.opening(), offices, model)
  for turn, pick in picks {
    expect_whole_view(reply_to(session, "look"), offices, model)
    expect_whole_view(reply_to(session, "restart"), offices, Model(puzzle.start))
    expect screen.read_seal(reply_to(session, "undo")) == earlier.last().map(last => seal_of(last))

    verdict = reply_to(session, "permit")
    expect screen.read_refusals(verdict) == refusals_of(model, offices.permit_office)
    expect verdict.contains("G R A N T E D") == model.satisfies(offices.permit_office)

    for move in every_move {
      expect_true_report(reply_to(session, name_of(move)), offices, model, move)
    }

    accepted = every_move.filter_map(move => model.moved(offices, move).map(next => (move, next)))
    if accepted.is_empty() or (turn % 5 == 4 and not earlier.is_empty()) {
      _ = session.respond("undo")
      model = earlier.pop() else panic("the first move can be made")
    } else {
      (move, next) = accepted[Int(pick) % accepted.size]
      _ = session.respond(name_of(move))
      earlier.push(model)
      model = next
    }
  }
}

test "all that's printed agrees with the model, wherever the player goes" (
  seed: Int,
  picks: [u8; 16],
) {
  expect_true_screens(generator.generate(seed, each(Level.easy, Level.normal)), picks)
}

test "all that's printed agrees with the model on any wax that's dealt" (
  seed: Int,
  thickness: Thickness,
  picks: [u8; 16],
) {
  puzzle = generator.deal(seed, each(Level.easy, Level.normal), thickness) else return
  expect_true_screens(puzzle, picks)
  expect Session(puzzle).opening().lines().all(line => line.size < 80)
}

test "whatever is typed, the reply fits an 80-column terminal" (
  seed: Int,
  picks: [u8; 60],
  junk: Text,
) {
  words =
    "a b c d e f g h i remelt permit hint hint undo restart survey route look help".words().list()
  var session = Session(generator.generate(seed, :normal))
  var printed = session.opening() + "\n" + session.respond(junk)
  for pick in picks {
    if session.status is :playing {
      printed += "\n" + session.respond(words[Int(pick) % words.size])
    }
  }

  expect printed.is_ascii() and printed.lines().all(line => line.size < 80)
}
