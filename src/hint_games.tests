// Random games, in which the hints are read back from the screen and compared with the models.
import random
import ./bureaucracy { Bureaucracy, Move }
import ./game { Game }
import ./generator { Level, Thickness }
import ./hint_model { model_hint }
import ./hints
import ./lockstep { Lockstep }
import ./model { Model, name_of }
import ./porter { Porter }
import ./puzzle { Puzzle }
import ./screen { Purpose, Step }
import ./session { Session }
import ./typing { reply_to }

test "a player who reads only the hints wins, after any false start" (
  seed: Int,
  false_start: [Move; 12],
) {
  var session = Session(generator.generate(seed, each(Level.easy, Level.normal)))
  for move in false_start { _ = session.respond(name_of(move)) }

  var hint = session.respond("hint")
  if hint.replace("\n", " ").cut_text("Undo ").1 is some(rest) {
    count = rest.cut(' ').0.to_int() else panic("the hint has a count")
    for _ in 0..count {
      expect reply_to(session, "hint").contains("No order of visits")
      _ = session.respond("undo")
    }
  }

  for _ in 0..14 { hint = session.respond("hint") }
  steps = hint.lines().filter_map(line => line.cut_text(": ").1)
  for _, step in reverse steps {
    expect not session.respond(step.cut(',').0).contains("Refused")
  }

  expect session.respond("hint").contains("Take it to the Permit Office.")
  expect session.respond("permit").contains("G R A N T E D")
}

fn does_its_job(purpose: Purpose, before: Model, after: Model) -> Bool {
  match purpose {
    :press(mark) => after.spaces_showing(mark) > before.spaces_showing(mark)
    :hide(mark) => before.sees(mark) and not after.sees(mark)
    :shrink(mark) => 0 < after.spaces_showing(mark) < before.spaces_showing(mark)
    :restore => after.stamps_used < before.stamps_used
  }
}

// A player who leaves out the step gets as far as the office that it names, and is refused as told.
fn is_needed(step: Step, later: [Step], offices: Bureaucracy, before: Model) -> Bool {
  var model = copy before, done = 0
  while done < later.size {
    model = model.moved(offices, later[done].move) else break
    done += 1
  }

  if later.get(done)?.move != step.ministry.map(ministry => Move.visit(ministry)) { return false }
  clerk =
    step.ministry.map(ministry => offices.desks[Int(ministry)].clerk) else offices.permit_office
  match step.purpose {
    :press(mark) => clerk.demands.has(mark) and not model.sees(mark)
    :hide(mark) | :shrink(mark) => clerk.refuses.has(mark) and model.sees(mark)
    :restore => step.ministry is not none and model.stamps_used == model.thickness
  }
}

fn expect_true_hints(puzzle: Puzzle, false_start: [Move]) {
  var game = Game(puzzle), porter = Porter()
  for move in false_start { _ = game.play(move) }
  while hints.advise(game, []) is :take_back(_) { _ = game.undo() }
  offices = game.puzzle.offices
  var model = Model(game.wax)
  if model.satisfies(offices.permit_office) {
    expect porter.hint(game).contains("Take it to the Permit Office.")
    return
  }

  // Each hint repeats the one before it, and adds just one move.
  var hint = screen.read_hint(porter.hint(game))
  expect hint.steps.size == 1
  while hint.untold > 0 {
    longer = screen.read_hint(porter.hint(game))
    expect longer.steps[1..] == hint.steps and longer.untold == hint.untold - 1
    hint = longer
  }

  for at, step in hint.steps {
    next = model.moved(offices, step.move) else panic("a hinted move is allowed")
    expect does_its_job(step.purpose, model, next)
    expect is_needed(step, hint.steps[at + 1..], offices, model)
    model = next
  }

  expect model.satisfies(offices.permit_office)
}

test "all that the porter says of a route comes true in the model" (
  seed: Int,
  false_start: List<Move>,
) {
  expect_true_hints(generator.generate(seed, each(Level.easy, Level.normal)), false_start)
}

test "all that the porter says of a long route comes true in the model" {
  expect_true_hints(generator.generate(each(1..=8), :hard), [])
}

test "all that the porter says comes true on any wax that's dealt" (
  seed: Int,
  thickness: Thickness,
  false_start: List<Move>,
) {
  puzzle = generator.deal(seed, each(Level.easy, Level.normal), thickness) else return
  expect_true_hints(puzzle, false_start)
}

// A hint that listed moves, and the wax that the player had when they asked for it.
data Heard { wax: Model, ending: List<Move>, untold: Int }

// Plays at random, with many hints, detours, undos and restarts, and reads back the hints.
fn hints_heard(puzzle: Puzzle, seed: Int) -> List<Heard> {
  var rng = random.new(seed), both = Lockstep(puzzle), heard = List<Heard>()
  for _ in 0..60 {
    wax = both.player.wax()
    match rng.below(12) {
      0 => both.restart()
      1..=2 => both.undo()
      3..=6 => both.play(rng.choice(wax.accepted_moves(puzzle.offices)) else continue)
      else => {
        reply = both.session.respond("hint")
        if not reply.contains("Last of all") { continue }
        hint = screen.read_hint(reply)
        ending = hint.steps.map(step => step.move)
        heard.push(Heard { wax, ending, untold: hint.untold })
      }
    }
  }

  heard
}

fn expect_progress(puzzle: Puzzle, seed: Int) {
  var told = List<List<Move>>(), searched = Map<Model, List<List<Move>>>()
  for hint in hints_heard(puzzle, seed) {
    // The hint tells a new ending, or else the whole route.
    expect hint.untold == 0 or not told.any(earlier => earlier.ends_with(hint.ending))

    // It follows a shortest route, and goes past every told ending that finishes any of them.
    shortest = searched.get_or_insert_by(hint.wax, () => hint.wax.shortest_wins(puzzle.offices))
    expect shortest.any(route => route[hint.untold..] == hint.ending)
    for route in shortest {
      ending = route.last_items(hint.ending.size)
      expect hint.untold == 0 or not told.any(earlier => earlier.ends_with(ending))
    }

    expect hint.ending == model_hint(shortest, told)
    told.push(hint.ending)
  }
}

test "each hint takes the player further, in any game" (
  seed: Int,
  level: Level,
  thickness: Thickness?,
) {
  set_time_limit(120s)
  expect_progress(generator.deal(seed, level, thickness) else return, seed)
}

// A quick run draws only a few games for the test above, so these are always played too.
test "each hint takes the player further, on the first petitions" {
  seed = each(1..=20)
  expect_progress(generator.generate(seed, each(Level.easy, Level.normal)), seed)
}
