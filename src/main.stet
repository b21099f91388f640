// Reads the options, deals a petition, and passes lines between the player and the session.
import cli
import io
import ./generator { Level, Thickness }
import ./puzzle { Puzzle }
import ./session { Session }

// Carry one wax seal through nine ministries, and come out with a permit.
data Options {
  seed: Int?,              // which petition to play (a random one if it's left out)
  level: Level = :normal,  // how long the way to the permit is
  thickness: Thickness?,   // how many stamps the wax takes, in place of the level's number
}

Options is cli.Cli { level as "--level", thickness as "--stamps" }

// A seed that the game picks is short enough to pass on to a friend.
const random_seeds = 1_000_000

fn main() -> u8 {
  // The petition is the one that was asked for.
  claim before generator.deal(dealt_seed, dealt_level, dealt_thickness) {
    any cli.read<Options>(_, _, _, _, _) returned asked {
      dealt_level == asked.level
        and dealt_thickness == asked.thickness
        and (asked.seed is none or asked.seed == dealt_seed)
    }
  }

  claim before Session.new(puzzle) { last generator.deal returned some(puzzle) }

  options = cli.read<Options>("ministries") catch e { return cli.report(e) }
  (seed, puzzle) = choose_petition(options) catch e { return cli.report(e) }
  var session = Session(puzzle)
  Console.print("NINE MINISTRIES, ONE SEAL\n{heading(seed, options)}\n")
  converse(edit session) catch e { return io.report(1, "ministries: {e}") }
  Console.print("To play this petition again: {replay_options(seed, options)}")
  0
}

fn heading(seed: Int, options: Options) -> Text {
  match options.thickness {
    some(chosen) => "Petition {seed} ({options.level.name}, {chosen} stamps)"
    none => "Petition {seed} ({options.level.name})"
  }
}

fn replay_options(seed: Int, options: Options) -> Text {
  match options.thickness {
    some(chosen) => "--level {options.level.name} --seed {seed} --stamps {chosen}"
    none => "--level {options.level.name} --seed {seed}"
  }
}

// Returns a seed and its petition. Fails if the wax is too thin for the petition that was asked
// for, or for all that the game could pick.
fn choose_petition(options: Options) -> (Int, Puzzle) {
  claim if succeeds {
    generator.deal(result.0, options.level, options.thickness) == result.1
  }

  claim if options.thickness is none { succeeds }
  claim if options.seed is some(asked) {
    if succeeds {
      result.0 == asked
    } else {
      generator.deal(asked, options.level, options.thickness) is none
    }
  }

  claim if options.seed is none {
    fails == (options.thickness is some(chosen) and chosen < options.level.min_thickness())
  }

  level = options.level
  if options.thickness is some(chosen) and chosen < level.min_thickness() {
    fail cli.invalid(
      "ministries",
      "no {level.name} petition can be won with --stamps below {level.min_thickness()}",
    )
  }

  seed = options.seed else return pick_petition(level, options.thickness)
  puzzle = generator.deal(seed, level, options.thickness) else fail cli.invalid(
    "ministries",
    "petition {seed} ({level.name}) can't be won with so few --stamps",
  )

  (seed, puzzle)
}

// Picks seeds until one's petition can be won. About three in ten can, or more, even at the level's
// `min_thickness`.
fn pick_petition(level: Level, thickness: Thickness?) -> (Int, Puzzle) {
  loop {
    seed = Random.below(random_seeds)
    if generator.deal(seed, level, thickness) is some(puzzle) { return (seed, puzzle) }
  }
}

// Returns when the game or the input ends.
fn converse(edit session: Session) {
  Console.print("{session.opening()}\n")
  var input = io.stdin()
  while session.status is :playing {
    Console.print("Where to?")
    line = input.read_line() else return
    Console.print("\n{session.respond(line.utf8_lossy())}\n")
  }
}
