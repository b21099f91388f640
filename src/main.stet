// Reads the options, and deals a petition.
import cli
import ./display
import ./generator { Level }

// Carry one wax seal through nine ministries, and come out with a permit.
data Options {
  seed: Int?,              // which petition to play (a random one if it's left out)
  level: Level = :normal,  // how long the way to the permit is
}

Options is cli.Cli { level as "--level" }

// A seed that the game picks is short enough to pass on to a friend.
const random_seeds = 1_000_000

fn main() -> u8 {
  options = cli.read<Options>("ministries") catch e { return cli.report(e) }
  seed = options.seed else Random.below(random_seeds)
  puzzle = generator.generate(seed, options.level)
  Console.print("Petition {seed} ({options.level.name})\n")
  Console.print(display.directory(puzzle.offices, puzzle.start))
  Console.print(display.seal(puzzle.start))
  0
}
