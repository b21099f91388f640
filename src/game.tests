import ./generator
import ./model { Model, every_move }

// Random moves are mostly refused, so this tries all of them at each turn, and goes on with one
// that was accepted.
test "a game agrees with the model on every move, until none is left" (seed: Int, picks: [u8; 14]) {
  var game = Game(generator.generate(seed, :normal))
  var model = Model(game.wax)
  for pick in picks {
    var accepted = List<(Game, Model)>()
    for move in every_move {
      var tried = copy game
      objections = tried.play(move)
      if model.moved(game.puzzle.offices, move) is some(next) {
        expect objections.is_empty()
        expect tried.wax.spaces.map(mark => mark) == next.piles.map(pile => pile.last())
        accepted.push((tried, next))
        expect tried.undo() == move
        expect tried == game
      } else {
        expect not objections.is_empty() and tried == game
      }
    }

    if accepted.is_empty() { return }
    (next_game, next_model) = accepted[Int(pick) % accepted.size]
    game = next_game
    model = next_model
  }

  expect false  // Normal wax is spent after 13 moves at most.
}
