// Finds a way from the player's wax to the permit, and the reason for each of its moves.
import ./bureaucracy { Bureaucracy, Ministry, Move, Objection }
import ./game { Game }
import ./routes { is_shortest_win, wins }
import ./wax { Wax }

pub type Advice = follow(List<Move>) | take_back(moves: Int)

pub type Office = ministry(Ministry) | permit_office

// Who would refuse the petition if a move were left out of the route, and why.
pub data Reason { office: Office, objection: Objection }

spec fn is_hopeless(offices: Bureaucracy, wax: Wax) -> Bool {
  every route: [Move] { not wins(offices, wax, route) }
}

pub fn advise(game: Game) -> Advice {
  spec offices = game.puzzle.offices
  claim never panics
  claim if result is :follow(route) { is_shortest_win(offices, game.wax, route) }
  claim if result is :take_back(count) {
    is_hopeless(offices, game.wax)
      and 1 <= count <= game.earlier.size
      and not is_hopeless(offices, game.earlier[game.earlier.size - count])
  }

  // The player gives up no more moves than they have to.
  claim if result is :take_back(count) {
    every at in game.earlier.size - count + 1..game.earlier.size {
      is_hopeless(offices, game.earlier[at])
    }
  }

  if routes.solve(game.puzzle.offices, game.wax) is some(route) { return :follow(route) }
  for at, wax in reverse game.earlier {
    if routes.solve(game.puzzle.offices, wax) is not none {
      return :take_back(game.earlier.size - at)
    }
  }

  prove wins(offices, game.puzzle.start, game.puzzle.solution)
  prove routes.outcome(offices, game.puzzle.start, game.moves[..0]) == game.puzzle.start
  prove if game.moves.is_empty() {
    game.wax == game.puzzle.start
  } else {
    game.earlier[0] == game.puzzle.start
  }

  prove every at in 0..game.earlier.size { is_hopeless(offices, game.earlier[at]) }
  panic("a puzzle can be won from its start")
}

// Walks a shortest route without one of its moves, as far as the first refusal. There has to be
// one, or the route could have been shorter.
pub fn reason_for(offices: Bureaucracy, start: Wax, route: [Move], skipped: Int) -> Reason {
  require 0 <= skipped < route.size

  var wax = start
  for move in route[..skipped] + route[skipped + 1..] {
    if move is :visit(ministry) and offices.objections(wax, move).first() is some(objection) {
      return Reason { office: :ministry(ministry), objection }
    }

    wax = offices.after(wax, move) else panic("a route remelts only once")
  }

  objection = offices.permit_office.objections(wax).first()
    else panic("a shortest route has no move to spare")
  Reason { office: :permit_office, objection }
}
