// Which moves a hint lists, slow and plain, from the owner's words. It calls none of the game's
// functions.
import ./bureaucracy { Move }
import ./model { name_of }

// `shortest` has every shortest route that wins, and `told` has every earlier hint, in order.
pub fn model_hint(shortest: [List<Move>], told: [List<Move>]) -> List<Move> {
  alphabetical = shortest.sorted_by(route => route.map(move => (move is :remelt, name_of(move))))
  for size in reverse 1..=shortest[0].size {
    for _, earlier in reverse told {
      for route in alphabetical {
        if earlier.ends_with(route.last_items(size)) { return route.last_items(size + 1) }
      }
    }
  }

  alphabetical[0].last_items(1)
}
