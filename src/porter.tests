import ./generator
import ./samples { small_puzzle, small_wax }
import ./screen
import ./typing { moves_of }

fn Porter.ask(edit self, game: Game, times: Int) -> Text {
  for _ in 1..times { _ = @hint(game) }
  @hint(game)
}

fn game_after(moves: [Move]) -> Game {
  var game = Game(small_puzzle())
  for move in moves { expect game.play(move).is_empty() }
  game
}

test "the first hint gives away only the last move" {
  var porter = Porter()
  expect porter.hint(game_after([])) == """
    The porter counts backward from the permit on his fingers.
      Last of all: Delays, for the Dodo that the Permit Office demands.
    "That leaves 4 earlier moves for you to find."
    """
}

test "enough hints reach back to the next move, and no further" {
  var porter = Porter()
  expect porter.ask(game_after([]), each(5, 6)) == """
    The porter counts backward from the permit on his fingers.
      Last of all: Delays, for the Dodo that the Permit Office demands.
      Before that: remelt, or the wax will be too thin for Delays.
      Before that: Customs, for the Crown that the Permit Office demands.
      Before that: Bridges, for the Bell that Customs demands.
      Before that: Agriculture, for the Acorn that Customs demands.
    "And that's your next move."
    """
}

test "hints carry on from where they were, after a move or an undo" {
  var porter = Porter()
  _ = porter.ask(game_after([]), 2)
  expect porter.hint(game_after([:visit(:agriculture)])).contains("leaves 1 earlier move for")

  almost = game_after([:visit(:agriculture), :visit(:bridges), :visit(:customs), :remelt])
  expect porter.hint(almost).ends_with("next move.\"")
  expect porter.hint(game_after([])).contains("leaves 1 earlier move for")
}

test "a told ending that finishes no shortest route adds nothing to a hint" {
  var porter = Porter { told: [[:visit(:delays), :visit(:customs)]] }
  expect porter.hint(game_after([])).contains("leaves 4 earlier moves")
}

test "a hint builds on as much of a told ending as finishes a shortest route" {
  var porter = Porter { told: [[:visit(:ink), :visit(:customs), :visit(:delays)]] }
  expect porter.hint(game_after([])).contains("leaves 3 earlier moves")
}

test "a tie goes to the ending that was told most recently, and then by the alphabet" {
  // `d h b`, `h b d` and `h d b` all lead to `h i a r g f`, and win in the fewest moves.
  (told, next) = each(
    ("b h i a r g f, d h i a r g f", "b d h i a r g f"),
    ("d h i a r g f, b h i a r g f", "h b h i a r g f"),
    ("b h i a r g f, d h i a r g f, b h i a r g f", "h b h i a r g f"),
    ("b h i a r g f, d h i a r g f, h i a r g f, e", "b d h i a r g f"),
  )
  var porter = Porter()
  for initials in told.split(',') { porter.remember(moves_of(initials)) }
  hint = screen.read_hint(porter.hint(Game(generator.generate(5, :normal))))
  expect hint.steps.map(step => step.move) == moves_of(next)
}

test "a hint that's repeated is kept only once" {
  var porter = Porter()
  _ = porter.ask(game_after([]), 20)
  expect porter.told.map(moves => moves.size) == [1, 2, 3, 4, 5]
}

test "a stuck player is told how far to go back" {
  var porter = Porter()
  expect porter.hint(game_after([:remelt])).contains("Undo 1 move,")

  astray: List<Move> = [:visit(:agriculture), :visit(:bridges), :visit(:delays)]
  expect porter.hint(game_after(astray)).contains("Undo 1 move,")
  expect porter.hint(game_after(astray + [:remelt])).contains("Undo 2 moves,")
}

test "a move blots out a mark, or only part of it" {
  reason = Reason { office: :ministry(:delays), objection: :unwanted(:eel) }
  before = small_wax().stamped(:eel, [2, 3])
  expect explain(:visit(:ink), reason, before.stamped(:ibis, [2, 3]))
    == "Ink, to blot out the Eel that Delays refuses."
  expect explain(:visit(:ink), reason, before.stamped(:ibis, [3, 4]))
    == "Ink, to blot out part of the Eel that Delays refuses."
}
