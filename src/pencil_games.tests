// Random games that mix play with the pencil commands, whose rows have to match the model's letter
// for letter.
import random
import ./bureaucracy { Bureaucracy, Move }
import ./generator { Level, Thickness }
import ./lockstep { Lockstep }
import ./model { Model, every_move, name_of }
import ./pencil_model { Player }
import ./puzzle { Puzzle }
import ./screen { seal_of }
import ./session { Session }

// Random moves are mostly refused, so this usually chooses among those that are accepted.
fn likely_move(edit rng: random.Rng, offices: Bureaucracy, wax: Model) -> Move {
  accepted = wax.accepted_moves(offices)
  choices = if accepted.is_empty() or rng.below(8) == 0 { every_move } else { accepted }
  choices[rng.below(choices.size)]
}

// Adds some moves to the model's plan, and returns the words for them.
fn pencil_in(edit rng: random.Rng, edit player: Player) -> Text {
  var words = ""
  for _ in 0..=rng.below(5) {
    move = likely_move(edit rng, player.offices, player.planned_wax())
    player.plan.push(move)
    words += " {name_of(move)}"
  }

  words
}

type Turn = move | planned_move | undo | restart | plan | then | erase | go

fn take_turn(turn: Turn, edit rng: random.Rng, edit both: Lockstep) {
  match turn {
    :move | :planned_move => {
      other = likely_move(edit rng, both.player.offices, both.player.wax())
      both.play(if turn is :planned_move { both.player.plan.first() else other } else { other })
    }
    :undo => for _ in 0..=rng.below(3) { both.undo() }
    :restart => both.restart()
    :plan | :then => {
      if turn is :plan {
        both.player.plan.clear()
        both.player.plan_number += 1
      }

      words = pencil_in(edit rng, edit both.player)
      expect both.session.respond(turn.name + words) == both.player.shown_plan()
    }
    :erase => {
      _ = both.player.plan.pop()
      expect both.session.respond("erase") == both.player.shown_plan()
    }
    :go => {
      (printed, expected) = (both.session.respond("go"), both.player.go())
      expect printed.cut_text("\n\n").0 == expected
      expect screen.read_seal(printed)
        == if expected.starts_with("You make") { some(seal_of(both.player.wax())) } else { none }
    }
  }
}

fn expect_true_rows(puzzle: Puzzle, seed: Int, turns: [Turn]) {
  var rng = random.new(seed), both = Lockstep(puzzle)
  for turn in turns {
    take_turn(turn, edit rng, edit both)
    player = both.player
    planned = player.survey("(planned)", player.planned_wax())
    for (line, expected) in [
      ("plan", player.shown_plan()),
      ("survey", player.survey("(your wax)", player.wax())),
      ("survey plan", if player.plan.is_empty() { "There's no plan." } else { planned }),
      ("route", player.route()),
    ] {
      printed = both.session.respond(line)
      expect printed == expected and printed.lines().all(row => row.size < 80)
    }

    expect screen.read_seal(both.session.respond("look")) == seal_of(player.wax())
  }

  // A player who made the same moves without a pencil gets the same hint.
  var plain = Session(puzzle)
  for made in both.player.made { _ = plain.respond(name_of(made.move)) }
  expect both.session.respond("hint") == plain.respond("hint")
}

test "the pencil commands agree with the model, and fit the terminal, whatever is played" (
  seed: Int,
  turns: [Turn; 40],
) {
  expect_true_rows(generator.generate(seed, each(Level.easy, Level.normal)), seed, turns)
}

test "the pencil commands agree with the model on any wax that's dealt" (
  seed: Int,
  thickness: Thickness,
  turns: [Turn; 40],
) {
  puzzle = generator.deal(seed, each(Level.easy, Level.normal), thickness) else return
  expect_true_rows(puzzle, seed, turns)
}
