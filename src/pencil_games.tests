// Random games that mix play with the pencil commands, whose rows have to match the model's letter
// for letter.
import random
import ./bureaucracy { Bureaucracy, Move }
import ./generator { Level, Stamps }
import ./model { Model, every_move, name_of }
import ./pencil_model { Player }
import ./puzzle { Puzzle }
import ./screen { seal_of }
import ./session { Session }

// Random moves are mostly refused, so this usually chooses among those that are accepted.
fn likely_move(edit rng: random.Rng, offices: Bureaucracy, wax: Model) -> Move {
  accepted = every_move.filter(move => wax.moved(offices, move) is not none)
  choices = if accepted.is_empty() or rng.below(8) == 0 { every_move } else { accepted }
  choices[rng.below(choices.size)]
}

// Adds some moves to the model's plan, and returns the words for them.
fn pencil_in(edit rng: random.Rng, edit player: Player) -> Text {
  var words = ""
  for _ in 0..=rng.below(5) {
    move = likely_move(edit rng, player.offices, player.planned_wax())
    player.plan.push(move)
    words += " {name_of(move)}"
  }

  words
}

type Turn = move | planned_move | undo | restart | plan | then | erase | go

fn take_turn(turn: Turn, edit rng: random.Rng, edit session: Session, edit player: Player) {
  match turn {
    :move | :planned_move => {
      other = likely_move(edit rng, player.offices, player.wax())
      move = if turn is :planned_move { player.plan.first() else other } else { other }
      player.play(move)
      _ = session.respond(name_of(move))
    }
    :undo => for _ in 0..=rng.below(3) {
      player.undo()
      _ = session.respond("undo")
    }
    :restart => {
      while not player.made.is_empty() { player.undo() }
      _ = session.respond("restart")
    }
    :plan | :then => {
      if turn is :plan {
        player.plan.clear()
        player.plan_number += 1
      }

      words = pencil_in(edit rng, edit player)
      expect session.respond(turn.name + words) == player.shown_plan()
    }
    :erase => {
      _ = player.plan.pop()
      expect session.respond("erase") == player.shown_plan()
    }
    :go => {
      (printed, expected) = (session.respond("go"), player.go())
      expect printed.cut_text("\n\n").0 == expected
      expect screen.read_seal(printed)
        == if expected.starts_with("You make") { some(seal_of(player.wax())) } else { none }
    }
  }
}

fn expect_true_rows(puzzle: Puzzle, seed: Int, turns: [Turn]) {
  var rng = random.new(seed), session = Session(puzzle)
  var player = Player { offices: puzzle.offices, fresh: Model(puzzle.start) }
  for turn in turns {
    take_turn(turn, edit rng, edit session, edit player)
    planned = player.survey("(planned)", player.planned_wax())
    for (line, expected) in [
      ("plan", player.shown_plan()),
      ("survey", player.survey("(your wax)", player.wax())),
      ("survey plan", if player.plan.is_empty() { "There's no plan." } else { planned }),
      ("route", player.route()),
    ] {
      printed = session.respond(line)
      expect printed == expected and printed.lines().all(row => row.size < 80)
    }

    expect screen.read_seal(session.respond("look")) == seal_of(player.wax())
  }

  // A player who made the same moves without a pencil gets the same hint.
  var plain = Session(puzzle)
  for made in player.made { _ = plain.respond(name_of(made.move)) }
  expect session.respond("hint") == plain.respond("hint")
}

test "the pencil commands agree with the model, and fit the terminal, whatever is played" (
  seed: Int,
  turns: [Turn; 40],
) {
  expect_true_rows(generator.generate(seed, each(Level.easy, Level.normal)), seed, turns)
}

test "the pencil commands agree with the model on any wax that's dealt" (
  seed: Int,
  stamps: Stamps,
  turns: [Turn; 40],
) {
  puzzle = generator.deal(seed, each(Level.easy, Level.normal), stamps) else return
  expect_true_rows(puzzle, seed, turns)
}
