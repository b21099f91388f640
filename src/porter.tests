import random
import ./bureaucracy { Bureaucracy }
import ./generator { Level, Stamps }
import ./model { Model, every_move, name_of }
import ./pencil_model { Player }
import ./puzzle { Puzzle }
import ./samples { small_puzzle, small_wax }
import ./screen { Purpose, Step }
import ./session { Session }
import ./typing { moves_of }

fn Porter.ask(edit self, game: Game, times: Int) -> Text {
  for _ in 1..times { _ = @hint(game) }
  @hint(game)
}

fn game_after(moves: [Move]) -> Game {
  var game = Game(small_puzzle())
  for move in moves { expect game.play(move).is_empty() }
  game
}

test "the first hint gives away only the last move" {
  var porter = Porter()
  expect porter.hint(game_after([])) == """
    The porter counts backward from the permit on his fingers.
      Last of all: Delays, for the Dodo that the Permit Office demands.
    "That leaves 4 earlier moves for you to find."
    """
}

test "enough hints reach back to the next move, and no further" {
  var porter = Porter()
  expect porter.ask(game_after([]), each(5, 6)) == """
    The porter counts backward from the permit on his fingers.
      Last of all: Delays, for the Dodo that the Permit Office demands.
      Before that: remelt, or the wax will be too thin for Delays.
      Before that: Customs, for the Crown that the Permit Office demands.
      Before that: Bridges, for the Bell that Customs demands.
      Before that: Agriculture, for the Acorn that Customs demands.
    "And that's your next move."
    """
}

test "hints carry on from where they were, after a move or an undo" {
  var porter = Porter()
  _ = porter.ask(game_after([]), 2)
  expect porter.hint(game_after([:visit(:agriculture)])).contains("leaves 1 earlier move for")

  almost = game_after([:visit(:agriculture), :visit(:bridges), :visit(:customs), :remelt])
  expect porter.hint(almost).ends_with("next move.\"")
  expect porter.hint(game_after([])).contains("leaves 1 earlier move for")
}

test "hints start again when the route has a different ending" {
  var porter = Porter { told: [[:visit(:delays), :visit(:customs)]] }
  expect porter.hint(game_after([])).contains("leaves 4 earlier moves")
}

test "hints resume from the part of the ending that's still the same" {
  var porter = Porter { told: [[:visit(:ink), :visit(:customs), :visit(:delays)]] }
  expect porter.hint(game_after([])).contains("leaves 3 earlier moves")
}

test "a tie goes to the ending that was told most recently, and then by the alphabet" {
  // `d h b`, `h b d` and `h d b` all lead to `h i a r g f`, and win in the fewest moves.
  (told, next) = each(
    ("b h i a r g f, d h i a r g f", "b d h i a r g f"),
    ("d h i a r g f, b h i a r g f", "h b h i a r g f"),
    ("b h i a r g f, d h i a r g f, b h i a r g f", "h b h i a r g f"),
    ("b h i a r g f, d h i a r g f, h i a r g f, e", "b d h i a r g f"),
  )
  var porter = Porter()
  for initials in told.split(',') { porter.remember(moves_of(initials)) }
  hint = screen.read_hint(porter.hint(Game(generator.generate(5, :normal))))
  expect hint.steps.map(step => step.move) == moves_of(next)
}

test "a hint that's repeated is kept only once" {
  var porter = Porter()
  _ = porter.ask(game_after([]), 20)
  expect porter.told.map(moves => moves.size) == [1, 2, 3, 4, 5]
}

test "a stuck player is told how far to go back" {
  var porter = Porter()
  expect porter.hint(game_after([:remelt])).contains("Undo 1 move,")

  astray: List<Move> = [:visit(:agriculture), :visit(:bridges), :visit(:delays)]
  expect porter.hint(game_after(astray)).contains("Undo 1 move,")
  expect porter.hint(game_after(astray + [:remelt])).contains("Undo 2 moves,")
}

test "a move blots out a mark, or only part of it" {
  reason = Reason { office: :ministry(:delays), objection: :unwanted(:eel) }
  before = small_wax().stamped(:eel, [2, 3])
  expect explain(:visit(:ink), reason, before.stamped(:ibis, [2, 3]))
    == "Ink, to blot out the Eel that Delays refuses."
  expect explain(:visit(:ink), reason, before.stamped(:ibis, [3, 4]))
    == "Ink, to blot out part of the Eel that Delays refuses."
}

fn does_its_job(purpose: Purpose, before: Model, after: Model) -> Bool {
  match purpose {
    :press(mark) => after.spaces_showing(mark) > before.spaces_showing(mark)
    :hide(mark) => before.sees(mark) and not after.sees(mark)
    :shrink(mark) => 0 < after.spaces_showing(mark) < before.spaces_showing(mark)
    :restore => after.stamps < before.stamps
  }
}

// A player who leaves out the step gets as far as the office that it names, and is refused as told.
fn is_needed(step: Step, later: [Step], offices: Bureaucracy, before: Model) -> Bool {
  var model = copy before, done = 0
  while done < later.size {
    model = model.moved(offices, later[done].move) else break
    done += 1
  }

  if later.get(done)?.move != step.ministry.map(ministry => Move.visit(ministry)) { return false }
  clerk =
    step.ministry.map(ministry => offices.desks[Int(ministry)].clerk) else offices.permit_office
  match step.purpose {
    :press(mark) => clerk.demands.has(mark) and not model.sees(mark)
    :hide(mark) | :shrink(mark) => clerk.refuses.has(mark) and model.sees(mark)
    :restore => step.ministry is not none and model.stamps == model.thickness
  }
}

fn expect_true_hints(puzzle: Puzzle, false_start: [Move]) {
  var game = Game(puzzle), porter = Porter()
  for move in false_start { _ = game.play(move) }
  while hints.advise(game, []) is :take_back(_) { _ = game.undo() }
  offices = game.puzzle.offices
  var model = Model(game.wax)
  if model.satisfies(offices.permit_office) {
    expect porter.hint(game).contains("Take it to the Permit Office.")
    return
  }

  // Each hint repeats the one before it, and adds just one move.
  var hint = screen.read_hint(porter.hint(game))
  expect hint.steps.size == 1
  while hint.untold > 0 {
    longer = screen.read_hint(porter.hint(game))
    expect longer.steps[1..] == hint.steps and longer.untold == hint.untold - 1
    hint = longer
  }

  for at, step in hint.steps {
    next = model.moved(offices, step.move) else panic("a hinted move is allowed")
    expect does_its_job(step.purpose, model, next)
    expect is_needed(step, hint.steps[at + 1..], offices, model)
    model = next
  }

  expect model.satisfies(offices.permit_office)
}

test "all that the porter says of a route comes true in the model" (
  seed: Int,
  false_start: List<Move>,
) {
  expect_true_hints(generator.generate(seed, each(Level.easy, Level.normal)), false_start)
}

test "all that the porter says of a long route comes true in the model" {
  expect_true_hints(generator.generate(each(1..=8), :hard), [])
}

test "all that the porter says comes true on any wax that's dealt" (
  seed: Int,
  stamps: Stamps,
  false_start: List<Move>,
) {
  puzzle = generator.deal(seed, each(Level.easy, Level.normal), stamps) else return
  expect_true_hints(puzzle, false_start)
}

// A hint that listed moves, and the wax that the player had when they asked for it.
data Heard { wax: Model, ending: List<Move>, untold: Int }

// Plays at random, with many hints, detours, undos and restarts, and reads back the hints.
fn hints_heard(puzzle: Puzzle, seed: Int) -> List<Heard> {
  var rng = random.new(seed), session = Session(puzzle), heard = List<Heard>()
  var player = Player { offices: puzzle.offices, fresh: Model(puzzle.start) }
  for _ in 0..60 {
    match rng.below(12) {
      0 => {
        while not player.made.is_empty() { player.undo() }
        _ = session.respond("restart")
      }
      1..=2 => {
        player.undo()
        _ = session.respond("undo")
      }
      3..=6 => {
        accepted = every_move.filter(move => player.wax().moved(player.offices, move) is not none)
        move = rng.choice(accepted) else continue
        player.play(move)
        _ = session.respond(name_of(move))
      }
      else => {
        reply = session.respond("hint")
        if not reply.contains("Last of all") { continue }
        hint = screen.read_hint(reply)
        ending = hint.steps.map(step => step.move)
        heard.push(Heard { wax: player.wax(), ending, untold: hint.untold })
      }
    }
  }

  heard
}

// The owner's rule, slow and plain. `told` has every earlier hint, in order.
fn model_hint(shortest: [List<Move>], told: [List<Move>]) -> List<Move> {
  alphabetical = shortest.sorted_by(route => route.map(move => (move is :remelt, name_of(move))))
  for size in reverse 1..=shortest[0].size {
    for _, earlier in reverse told {
      for route in alphabetical {
        if earlier.ends_with(route.last_items(size)) { return route.last_items(size + 1) }
      }
    }
  }

  alphabetical[0].last_items(1)
}

fn expect_progress(puzzle: Puzzle, seed: Int) {
  var told = List<List<Move>>(), searched = Map<Model, List<List<Move>>>()
  for hint in hints_heard(puzzle, seed) {
    // The hint tells a new ending, or else the whole route.
    expect hint.untold == 0 or not told.any(earlier => earlier.ends_with(hint.ending))

    // It follows a shortest route, and goes past every told ending that finishes any of them.
    shortest = searched.get_or_insert_by(hint.wax, () => hint.wax.shortest_wins(puzzle.offices))
    expect shortest.any(route => route[hint.untold..] == hint.ending)
    for route in shortest {
      ending = route.last_items(hint.ending.size)
      expect hint.untold == 0 or not told.any(earlier => earlier.ends_with(ending))
    }

    expect hint.ending == model_hint(shortest, told)
    told.push(hint.ending)
  }
}

test "each hint takes the player further, in any game" (seed: Int, level: Level, stamps: Stamps?) {
  set_time_limit(120s)
  expect_progress(generator.deal(seed, level, stamps) else return, seed)
}

// A quick run draws only a few games for the test above, so these are always played too.
test "each hint takes the player further, on the first petitions" {
  seed = each(1..=20)
  expect_progress(generator.generate(seed, each(Level.easy, Level.normal)), seed)
}
