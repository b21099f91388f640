import random
import ./bureaucracy { Bureaucracy, Clerk }
import ./generator { Level, Stamps }
import ./model { Model, every_move, name_of }
import ./pencil_model { Player }
import ./samples { small_puzzle }
import ./screen { Directory, Refusal, Seal }
import ./typing { enter, initials_of, reply_to }
import ./wax { Mark, Space }

test "an approved visit says what was stamped and lost, and draws the wax" {
  var session = Session(small_puzzle())
  expect enter(edit session, "a, b") == """
    The clerk of Bridges looks up from a model of a collapsed viaduct.
      Approved: the Bell comes down on spaces 1 and 2, obliterating the Thumb.

       .---1-------2-------3-------4-------5-------6---.
      (  Bell  | Bell  | Acorn |       |       | Acorn  )   1 of 3 stamps left
       '----------------=== ribbon ====----------------'    remelt unused
    """
}

test "a refusal gives its reasons, and changes nothing" {
  var session = Session(small_puzzle())
  expect enter(edit session, "permit") == """
    The Registrar of Permits holds your seal up to the window.
      Refused: "I must see the Crown, and no space shows it."
      Refused: "I must see the Dodo, and no space shows it."
    """
  expect enter(edit session, "d") == """
    The clerk of Delays will be with you shortly, and eventually is.
      Refused: "I must see the Acorn, and no space shows it."
      Refused: "I will not have the Thumb, and there it is in spaces 1 and 2."
    """
  expect session == Session(small_puzzle())
}

test "worn wax has to be remelted, which works only once" {
  var session = Session(small_puzzle())
  expect enter(edit session, "a, b, c, d").ends_with("worn too thin to take my stamp.\"")
  expect enter(edit session, "remelt").contains("obliterating the Bell.")
  expect enter(edit session, "remelt")
    == "  Refused: the wax has been remelted once, and won't stand it again."
}

test "the permit ends the game, with a score" {
  (route, score) = each(
    ("a, b, c, remelt, d", "You took 5 moves and 0 hints. It can't be done in fewer."),
    ("hint, restart, a, b, c, remelt, d, d", "You took 6 moves and 1 hint. It can be done in 5."),
    (
      "permit, a, undo, a, d, hint, hint, b, c, remelt, d, d, d",
      "You took 7 moves and 2 hints. It can be done in 5.",
    ),
  )
  var session = Session(small_puzzle())
  expect enter(edit session, "{route}, permit").ends_with(score)
  expect session.status == :granted
}

test "the opening and the help list each command, and name the spaces that a remelt spares" {
  session = Session(small_puzzle())
  printed = each(session.opening(), reply_to(session, "help"))
  for word in "permit remelt hint undo restart survey plan then erase go route look help quit".words() {
    expect printed.contains("\n  {word} ")
  }

  remelt =
    printed.lines().first_where(line => line.starts_with("  remelt ")) else panic("it's listed")
  expect screen.spaces_in(remelt) == [2, 3]
}

test "undo takes back accepted moves, and passes over refusals" {
  var session = Session(small_puzzle())
  expect enter(edit session, "a, remelt, c, undo")
    .starts_with("All record of the remelt is mislaid.")
  expect enter(edit session, "undo")
    .starts_with("All record of your visit to Agriculture is mislaid.")
  expect enter(edit session, "undo") == "There's nothing to take back."
  expect session == Session(small_puzzle())
}

test "restart goes back to the fresh wax" {
  var session = Session(small_puzzle())
  _ = enter(edit session, "a, b, remelt, restart")
  expect session == Session(small_puzzle())
}

test "the route has the moves that were accepted and not undone" {
  var session = Session(small_puzzle())
  expect enter(edit session, "b, restart, a, d, b, remelt, undo, c, remelt, route") == """
    Your route so far:
      (fresh wax)  T T . . . .   3 left
      Agriculture  T T A . . A   2 left
      Bridges      B B A . . A   1 left, obliterates Thumb
      Customs      B B A C C A   0 left
      remelt       . . A C . .   3 left, obliterates Bell
    """
}

test "a plan keeps the moves after its first refusal, and is surveyed just before it" {
  var session = Session(small_puzzle())
  expect session.respond("plan a d b") == """
    Your plan, in pencil:
      (your wax)   T T . . . .   3 left
      Agriculture  T T A . . A   2 left
      Delays       refused: has Thumb
      Bridges      not reached
      permit       not reached
    """
  expect session.respond("survey plan").lines()[1] == "  (planned)    T T A . . A   2 left"
}

test "a plan is built up by then and erase, and costs nothing" {
  var session = Session(small_puzzle())
  for line in ["then e", "plan a b", "then c d", "then r x", "erase", "plan x"] {
    _ = session.respond(line)
  }

  expect session.respond("then r d").ends_with("\n  permit       would be granted")
  expect session.respond("survey plan").lines()[1] == "  (planned)    . . A C D D   2 left"
  expect session == Session { ..Session(small_puzzle()), plan: Plan(samples.small_route) }
}

test "an empty plan isn't shown or surveyed" {
  var session = Session(small_puzzle())
  expect session.respond(each("plan", "then", "erase", "survey plan")) == "There's no plan."
  _ = session.respond("then a")
  expect session.respond("erase") == "There's no plan."
}

fn plan_after(lines: Str) -> Text {
  var session = Session(small_puzzle())
  _ = enter(edit session, lines)
  initials_of(session.plan.moves)
}

test "only an accepted move that's the plan's first is struck off" {
  expect plan_after("plan a a b, a") == "a b"
  expect plan_after("plan r a, melt") == "a"
  expect plan_after("plan b a, a") == "b a"
  expect plan_after("plan c a, c, permit") == "c a"
}

test "undo puts back a move that was struck off, and no other" {
  expect plan_after("plan a b, a, c, undo") == "a b"
  expect plan_after("plan a b, a, a, undo") == "b"
  expect plan_after("plan a b, a, a, undo, undo, undo") == "a b"
  expect plan_after("a, then a b, undo") == "a b"
  expect plan_after("plan a b c, a, a, b, remelt, restart") == "a b c"
  expect plan_after("plan a b, a, restart, restart, undo") == "a b"
}

test "only a new plan stops a struck move from coming back" {
  back = each("undo", "restart")
  expect plan_after("plan a b, a, plan b, {back}") == "b"
  expect plan_after("plan a b, a, plan, plan x, {back}") == "a b"
  expect plan_after("plan a b, a, erase, erase, {back}") == "a"
  expect plan_after("plan a, a, then d, {back}") == "a d"
  expect plan_after("plan a, a, plan b c, b, undo, {back}") == "b c"
}

test "go does just what typing the moves does, and doesn't present the petition" {
  var sent = Session(small_puzzle())
  _ = sent.respond("plan a b c r d")
  var typed = copy sent
  _ = enter(edit typed, "a, b, c, r, d")
  expect sent.respond("go") == """
    You make the rounds:
      Agriculture  T T A . . A   2 left
      Bridges      B B A . . A   1 left, obliterates Thumb
      Customs      B B A C C A   0 left
      remelt       . . A C . .   3 left, obliterates Bell
      Delays       . . A C D D   2 left

       .---1-------2-------3-------4-------5-------6---.
      (        |       | Acorn | Crown | Dodo  | Dodo   )   2 of 3 stamps left
       '----------------=== ribbon ====----------------'    remelt used
    """
  expect sent == typed and sent.status == :playing
  expect sent.respond("go") == "There's no plan."
  expect sent.respond("permit").contains("You took 5 moves and 0 hints.")
}

test "go makes no move if any would be refused" {
  var session = Session(small_puzzle())
  shown = session.respond(each("plan c a", "plan a d b", "plan a b c d", "plan r r"))
  before = session
  expect session.respond("go") == "You stay where you are.\n{shown}"
  expect session == before
}

test "the moves of a go are undone one at a time" {
  expect plan_after("plan a b c, go, undo, undo") == "b c"
}

test "the porter remembers what he told, after an undo or a restart" {
  var session = Session(small_puzzle())
  way_back = each("undo", "restart")
  expect enter(edit session, "hint, hint, a, {way_back}, hint").contains("leaves 2 earlier moves")
}

test "a player who reads only the hints wins, after any false start" (
  seed: Int,
  false_start: [Move; 12],
) {
  var session = Session(generator.generate(seed, each(Level.easy, Level.normal)))
  for move in false_start { _ = session.play(move) }

  var hint = session.respond("hint")
  if hint.replace("\n", " ").cut_text("Undo ").1 is some(rest) {
    count = rest.cut(' ').0.to_int() else panic("the hint has a count")
    for _ in 0..count {
      expect reply_to(session, "hint").contains("No order of visits")
      _ = session.respond("undo")
    }
  }

  for _ in 0..14 { hint = session.respond("hint") }
  steps = hint.lines().filter_map(line => line.cut_text(": ").1)
  for _, step in reverse steps {
    expect not session.respond(step.cut(',').0).contains("Refused")
  }

  expect session.respond("hint").contains("Take it to the Permit Office.")
  expect session.respond("permit").contains("G R A N T E D")
}

test "whatever is typed, the reply fits an 80-column terminal" (
  seed: Int,
  picks: [u8; 60],
  junk: Text,
) {
  words =
    "a b c d e f g h i remelt permit hint hint undo restart survey route look help".words().list()
  var session = Session(generator.generate(seed, :normal))
  var printed = session.opening() + "\n" + session.respond(junk)
  for pick in picks {
    if session.status is :playing {
      printed += "\n" + session.respond(words[Int(pick) % words.size])
    }
  }

  expect printed.is_ascii() and printed.lines().all(line => line.size < 80)
}

fn seal_of(model: Model) -> Seal {
  Seal {
    spaces: model.piles.map(pile => pile.last()),
    stamps_left: model.thickness - model.stamps,
    thickness: model.thickness,
    is_remelted: model.remelts > 0,
  }
}

fn refusals_of(model: Model, clerk: Clerk) -> List<Refusal> {
  var refusals = List<Refusal>()
  for mark in clerk.demands {
    if not model.sees(mark) {
      refusals.push(Refusal { objection: :missing(mark), spaces: [] })
    }
  }

  for mark in clerk.refuses {
    spaces = [0, 1, 2, 3, 4, 5].filter(at => model.piles[at].last() == mark).map(at => Space(at))
    if not spaces.is_empty() {
      refusals.push(Refusal { objection: :unwanted(mark), spaces })
    }
  }

  refusals
}

fn expect_whole_view(printed: Str, offices: Bureaucracy, model: Model) {
  expect screen.read_directory(printed) == Directory { offices, your_wax: seal_of(model).spaces }
  expect screen.read_seal(printed) == seal_of(model)
}

fn expect_true_report(printed: Str, offices: Bureaucracy, model: Model, move: Move) {
  refusals = match move {
    :visit(ministry) => refusals_of(model, offices.desks[Int(ministry)].clerk)
      + if model.stamps == model.thickness {
        [Refusal { objection: :too_thin, spaces: [] }]
      } else {
        []
      }
    :remelt => if model.remelts > 0 {
      [Refusal { objection: :already_remelted, spaces: [] }]
    } else {
      []
    }
  }

  expect screen.read_refusals(printed) == refusals
  next = model.moved(offices, move) else return
  expect screen.read_seal(printed) == seal_of(next)

  (action, losses) = printed.cut_text("\n\n").0.cut_text("obliterating")
  expect screen.marks_in(losses else "")
    == Mark.all.filter(mark => model.sees(mark) and not next.sees(mark))
  if move is :visit(ministry) {
    expect action.starts_with("The clerk of {ministry.title} ")
    expect screen.marks_in(action) == [ministry.mark]
    expect screen.spaces_in(action) == offices.desks[Int(ministry)].covers
  }
}

// At each turn this tries every command that reports on the wax. It then goes on by a move that's
// accepted, or now and then by an undo.
fn expect_true_screens(puzzle: Puzzle, picks: [u8]) {
  offices = puzzle.offices
  var session = Session(puzzle), model = Model(puzzle.start), earlier = List<Model>()
  expect_whole_view(session.opening(), offices, model)
  for turn, pick in picks {
    expect_whole_view(reply_to(session, "look"), offices, model)
    expect_whole_view(reply_to(session, "restart"), offices, Model(puzzle.start))
    expect screen.read_seal(reply_to(session, "undo")) == earlier.last().map(last => seal_of(last))

    verdict = reply_to(session, "permit")
    expect screen.read_refusals(verdict) == refusals_of(model, offices.permit_office)
    expect verdict.contains("G R A N T E D") == model.satisfies(offices.permit_office)

    for move in every_move {
      expect_true_report(reply_to(session, name_of(move)), offices, model, move)
    }

    accepted = every_move.filter_map(move => model.moved(offices, move).map(next => (move, next)))
    if accepted.is_empty() or (turn % 5 == 4 and not earlier.is_empty()) {
      _ = session.respond("undo")
      model = earlier.pop() else panic("the first move can be made")
    } else {
      (move, next) = accepted[Int(pick) % accepted.size]
      _ = session.respond(name_of(move))
      earlier.push(model)
      model = next
    }
  }
}

test "all that's printed agrees with the model, wherever the player goes" (
  seed: Int,
  picks: [u8; 16],
) {
  expect_true_screens(generator.generate(seed, each(Level.easy, Level.normal)), picks)
}

// Random moves are mostly refused, so this usually chooses among those that are accepted.
fn likely_move(edit rng: random.Rng, offices: Bureaucracy, wax: Model) -> Move {
  accepted = every_move.filter(move => wax.moved(offices, move) is not none)
  choices = if accepted.is_empty() or rng.below(8) == 0 { every_move } else { accepted }
  choices[rng.below(choices.size)]
}

// Adds some moves to the model's plan, and returns the words for them.
fn pencil_in(edit rng: random.Rng, edit player: Player) -> Text {
  var words = ""
  for _ in 0..=rng.below(5) {
    move = likely_move(edit rng, player.offices, player.planned_wax())
    player.plan.push(move)
    words += " {name_of(move)}"
  }

  words
}

type Turn = move | planned_move | undo | restart | plan | then | erase | go

fn take_turn(turn: Turn, edit rng: random.Rng, edit session: Session, edit player: Player) {
  match turn {
    :move | :planned_move => {
      other = likely_move(edit rng, player.offices, player.wax())
      move = if turn is :planned_move { player.plan.first() else other } else { other }
      player.play(move)
      _ = session.respond(name_of(move))
    }
    :undo => for _ in 0..=rng.below(3) {
      player.undo()
      _ = session.respond("undo")
    }
    :restart => {
      while not player.made.is_empty() { player.undo() }
      _ = session.respond("restart")
    }
    :plan | :then => {
      if turn is :plan {
        player.plan.clear()
        player.plan_number += 1
      }

      words = pencil_in(edit rng, edit player)
      expect session.respond(turn.name + words) == player.shown_plan()
    }
    :erase => {
      _ = player.plan.pop()
      expect session.respond("erase") == player.shown_plan()
    }
    :go => {
      (printed, expected) = (session.respond("go"), player.go())
      expect printed.cut_text("\n\n").0 == expected
      expect screen.read_seal(printed)
        == if expected.starts_with("You make") { some(seal_of(player.wax())) } else { none }
    }
  }
}

fn expect_true_rows(puzzle: Puzzle, seed: Int, turns: [Turn]) {
  var rng = random.new(seed), session = Session(puzzle)
  var player = Player { offices: puzzle.offices, fresh: Model(puzzle.start) }
  for turn in turns {
    take_turn(turn, edit rng, edit session, edit player)
    planned = player.survey("(planned)", player.planned_wax())
    for (line, expected) in [
      ("plan", player.shown_plan()),
      ("survey", player.survey("(your wax)", player.wax())),
      ("survey plan", if player.plan.is_empty() { "There's no plan." } else { planned }),
      ("route", player.route()),
    ] {
      printed = session.respond(line)
      expect printed == expected and printed.lines().all(row => row.size < 80)
    }

    expect screen.read_seal(session.respond("look")) == seal_of(player.wax())
  }

  // A player who made the same moves without a pencil gets the same hint.
  var plain = Session(puzzle)
  for made in player.made { _ = plain.respond(name_of(made.move)) }
  expect session.respond("hint") == plain.respond("hint")
}

test "the pencil commands agree with the model, and fit the terminal, whatever is played" (
  seed: Int,
  turns: [Turn; 40],
) {
  expect_true_rows(generator.generate(seed, each(Level.easy, Level.normal)), seed, turns)
}

test "the screen and the rows agree with the model on any wax that's dealt" (
  seed: Int,
  stamps: Stamps,
  picks: [u8; 16],
  turns: [Turn; 40],
) {
  puzzle = generator.deal(seed, each(Level.easy, Level.normal), stamps) else return
  expect_true_screens(puzzle, picks)
  expect_true_rows(puzzle, seed, turns)
  expect Session(puzzle).opening().lines().all(line => line.size < 80)
}
