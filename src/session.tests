// Short examples of each command, on the small sample petition.
import ./samples { small_puzzle }
import ./screen
import ./typing { enter, initials_of, reply_to }

test "an approved visit says what was stamped and lost, and draws the wax" {
  var session = Session(small_puzzle())
  expect enter(edit session, "a, b") == """
    The clerk of Bridges looks up from a model of a collapsed viaduct.
      Approved: the Bell comes down on spaces 1 and 2, obliterating the Thumb.

       .---1-------2-------3-------4-------5-------6---.
      (  Bell  | Bell  | Acorn |       |       | Acorn  )   1 of 3 stamps left
       '----------------=== ribbon ====----------------'    remelt unused
    """
}

test "a refusal gives its reasons, and changes nothing" {
  var session = Session(small_puzzle())
  expect enter(edit session, "permit") == """
    The Registrar of Permits holds your seal up to the window.
      Refused: "I must see the Crown, and no space shows it."
      Refused: "I must see the Dodo, and no space shows it."
    """
  expect enter(edit session, "d") == """
    The clerk of Delays will be with you shortly, and eventually is.
      Refused: "I must see the Acorn, and no space shows it."
      Refused: "I will not have the Thumb, and there it is in spaces 1 and 2."
    """
  expect session == Session(small_puzzle())
}

test "worn wax has to be remelted, which works only once" {
  var session = Session(small_puzzle())
  expect enter(edit session, "a, b, c, d").ends_with("worn too thin to take my stamp.\"")
  expect enter(edit session, "remelt").contains("obliterating the Bell.")
  expect enter(edit session, "remelt")
    == "  Refused: the wax has been remelted once, and won't stand it again."
}

test "the permit ends the game, with a score" {
  (route, score) = each(
    ("a, b, c, remelt, d", "You took 5 moves and 0 hints. It can't be done in fewer."),
    ("hint, restart, a, b, c, remelt, d, d", "You took 6 moves and 1 hint. It can be done in 5."),
    (
      "permit, a, undo, a, d, hint, hint, b, c, remelt, d, d, d",
      "You took 7 moves and 2 hints. It can be done in 5.",
    ),
  )
  var session = Session(small_puzzle())
  expect enter(edit session, "{route}, permit").ends_with(score)
  expect session.status == :granted
}

test "the opening and the help list each command, and name the spaces that a remelt spares" {
  session = Session(small_puzzle())
  printed = each(session.opening(), reply_to(session, "help"))
  for word in "permit remelt hint undo restart survey plan then erase go route look help quit".words() {
    expect printed.contains("\n  {word} ")
  }

  remelt =
    printed.lines().first_where(line => line.starts_with("  remelt ")) else panic("it's listed")
  expect screen.spaces_in(remelt) == [2, 3]
}

test "undo takes back accepted moves, and passes over refusals" {
  var session = Session(small_puzzle())
  expect enter(edit session, "a, remelt, c, undo")
    .starts_with("All record of the remelt is mislaid.")
  expect enter(edit session, "undo")
    .starts_with("All record of your visit to Agriculture is mislaid.")
  expect enter(edit session, "undo") == "There's nothing to take back."
  expect session == Session(small_puzzle())
}

test "restart goes back to the fresh wax" {
  var session = Session(small_puzzle())
  _ = enter(edit session, "a, b, remelt, restart")
  expect session == Session(small_puzzle())
}

test "the route has the moves that were accepted and not undone" {
  var session = Session(small_puzzle())
  expect enter(edit session, "b, restart, a, d, b, remelt, undo, c, remelt, route") == """
    Your route so far:
      (fresh wax)  T T . . . .   3 left
      Agriculture  T T A . . A   2 left
      Bridges      B B A . . A   1 left, obliterates Thumb
      Customs      B B A C C A   0 left
      remelt       . . A C . .   3 left, obliterates Bell
    """
}

test "a plan keeps the moves after its first refusal, and is surveyed just before it" {
  var session = Session(small_puzzle())
  expect session.respond("plan a d b") == """
    Your plan, in pencil:
      (your wax)   T T . . . .   3 left
      Agriculture  T T A . . A   2 left
      Delays       refused: has Thumb
      Bridges      not reached
      permit       not reached
    """
  expect session.respond("survey plan").lines()[1] == "  (planned)    T T A . . A   2 left"
}

test "a plan is built up by then and erase, and costs nothing" {
  var session = Session(small_puzzle())
  for line in ["then e", "plan a b", "then c d", "then r x", "erase", "plan x"] {
    _ = session.respond(line)
  }

  expect session.respond("then r d").ends_with("\n  permit       would be granted")
  expect session.respond("survey plan").lines()[1] == "  (planned)    . . A C D D   2 left"
  expect session == Session { ..Session(small_puzzle()), plan: Plan(samples.small_route) }
}

test "an empty plan isn't shown or surveyed" {
  var session = Session(small_puzzle())
  expect session.respond(each("plan", "then", "erase", "survey plan")) == "There's no plan."
  _ = session.respond("then a")
  expect session.respond("erase") == "There's no plan."
}

fn plan_after(lines: Str) -> Text {
  var session = Session(small_puzzle())
  _ = enter(edit session, lines)
  initials_of(session.plan.moves)
}

test "only an accepted move that's the plan's first is struck off" {
  expect plan_after("plan a a b, a") == "a b"
  expect plan_after("plan r a, melt") == "a"
  expect plan_after("plan b a, a") == "b a"
  expect plan_after("plan c a, c, permit") == "c a"
}

test "undo puts back a move that was struck off, and no other" {
  expect plan_after("plan a b, a, c, undo") == "a b"
  expect plan_after("plan a b, a, a, undo") == "b"
  expect plan_after("plan a b, a, a, undo, undo, undo") == "a b"
  expect plan_after("a, then a b, undo") == "a b"
  expect plan_after("plan a b c, a, a, b, remelt, restart") == "a b c"
  expect plan_after("plan a b, a, restart, restart, undo") == "a b"
}

test "only a new plan stops a struck move from coming back" {
  back = each("undo", "restart")
  expect plan_after("plan a b, a, plan b, {back}") == "b"
  expect plan_after("plan a b, a, plan, plan x, {back}") == "a b"
  expect plan_after("plan a b, a, erase, erase, {back}") == "a"
  expect plan_after("plan a, a, then d, {back}") == "a d"
  expect plan_after("plan a, a, plan b c, b, undo, {back}") == "b c"
}

test "go does just what typing the moves does, and doesn't present the petition" {
  var sent = Session(small_puzzle())
  _ = sent.respond("plan a b c r d")
  var typed = copy sent
  _ = enter(edit typed, "a, b, c, r, d")
  expect sent.respond("go") == """
    You make the rounds:
      Agriculture  T T A . . A   2 left
      Bridges      B B A . . A   1 left, obliterates Thumb
      Customs      B B A C C A   0 left
      remelt       . . A C . .   3 left, obliterates Bell
      Delays       . . A C D D   2 left

       .---1-------2-------3-------4-------5-------6---.
      (        |       | Acorn | Crown | Dodo  | Dodo   )   2 of 3 stamps left
       '----------------=== ribbon ====----------------'    remelt used
    """
  expect sent == typed and sent.status == :playing
  expect sent.respond("go") == "There's no plan."
  expect sent.respond("permit").contains("You took 5 moves and 0 hints.")
}

test "go makes no move if any would be refused" {
  var session = Session(small_puzzle())
  shown = session.respond(each("plan c a", "plan a d b", "plan a b c d", "plan r r"))
  before = session
  expect session.respond("go") == "You stay where you are.\n{shown}"
  expect session == before
}

test "the moves of a go are undone one at a time" {
  expect plan_after("plan a b c, go, undo, undo") == "b c"
}

test "the porter remembers what he told, after an undo or a restart" {
  var session = Session(small_puzzle())
  way_back = each("undo", "restart")
  expect enter(edit session, "hint, hint, a, {way_back}, hint").contains("leaves 2 earlier moves")
}
