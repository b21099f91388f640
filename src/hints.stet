// Finds a way from the player's wax to the permit, and the reason for each of its moves.
part reason_proof

import ./bureaucracy { Bureaucracy, Clerk, Ministry, Move, Objection, is_unmet }
import ./game { Game }
import ./route_lemmas { a_refusal_ends_the_route }
import ./routes { is_shortest_win, outcome, wins }
import ./search
import ./wax { Wax, space_count }

// The player has already been told the last `known` moves of the route.
pub data Way { route: List<Move>, known: Size }

pub type Advice = follow(Way) | take_back(moves: Int)

pub type Office = ministry(Ministry) | permit_office

// Who would refuse the petition if a move were left out of the route, and why.
pub data Reason { office: Office, objection: Objection }

spec fn is_hopeless(offices: Bureaucracy, wax: Wax) -> Bool {
  every route: [Move] { not wins(offices, wax, route) }
}

pub spec fn was_told(ending: [Move], told: [List<Move>]) -> Bool {
  any moves in told { moves.ends_with(ending) }
}

pub spec fn finishes_shortest_win(ending: [Move], offices: Bureaucracy, start: Wax) -> Bool {
  any route: [Move] {
    is_shortest_win(offices, start, route) and route.ends_with(ending)
  }
}

spec fn is_best_known(way: Way, offices: Bureaucracy, start: Wax, told: [List<Move>]) -> Bool {
  way.known <= way.route.size
    and (way.known == 0 or was_told(way.route.last_items(way.known), told))
    and every ending: [Move] {
      if was_told(ending, told) and finishes_shortest_win(ending, offices, start) {
        ending.size <= way.known
      }
    }
}

// Of the shortest routes, returns the one that finishes with the longest ending that has been told.
// Returns none if the permit is out of reach.
fn best_known_way(offices: Bureaucracy, start: Wax, told: [List<Move>]) -> Way? {
  claim if result is none { is_hopeless(offices, start) }
  claim if result is some(way) { is_shortest_win(offices, start, way.route) }
  claim if result is some(way) { is_best_known(way, offices, start, told) }

  reachable = search.explore(offices, start)
  var best = Way { route: try search.nearest_approved(reachable, offices.permit_office), known: 0 }
  fewest = best.route.size

  // An older hint has to do better than the later ones, so a tie goes to the most recent.
  for at, moves in reverse told {
    invariant wins(offices, start, best.route) and best.route.size == fewest
    invariant is_best_known(best, offices, start, told[at..])

    while best.known < min(moves.size, fewest) {
      invariant wins(offices, start, best.route) and best.known <= best.route.size == fewest
      invariant best.known == 0 or was_told(best.route.last_items(best.known), told[at..])

      ending = moves.last_items(best.known + 1)
      route = search.win_ending_with(offices, start, reachable, fewest, ending) else break
      best = Way { route, known: ending.size }
    }
  }

  best
}

// `told` has the moves that each earlier hint listed, with the most recent last.
pub fn advise(game: Game, told: [List<Move>]) -> Advice {
  spec offices = game.puzzle.offices
  claim never panics
  claim if result is :follow(way) { is_shortest_win(offices, game.wax, way.route) }
  claim if result is :follow(way) { is_best_known(way, offices, game.wax, told) }
  claim if result is :take_back(count) {
    is_hopeless(offices, game.wax)
      and 1 <= count <= game.earlier.size
      and not is_hopeless(offices, game.earlier[game.earlier.size - count])
  }

  // The player gives up no more moves than they have to.
  claim if result is :take_back(count) {
    every at in game.earlier.size - count + 1..game.earlier.size {
      is_hopeless(offices, game.earlier[at])
    }
  }

  if best_known_way(game.puzzle.offices, game.wax, told) is some(way) { return :follow(way) }
  for at, wax in reverse game.earlier {
    if search.solve(game.puzzle.offices, wax) is not none {
      return :take_back(game.earlier.size - at)
    }
  }

  prove if game.moves.is_empty() {
    game.wax == game.puzzle.start
  } else {
    game.earlier[0] == game.puzzle.start
  }

  panic("a puzzle can be won from its start")
}

spec fn clerk_at(offices: Bureaucracy, office: Office) -> Clerk {
  match office {
    :ministry(ministry) => offices.desk(ministry).clerk
    :permit_office => offices.permit_office
  }
}

// The office comes later on the route, and the move at `at` does what the reason says it's for.
spec fn explains(reason: Reason, offices: Bureaucracy, start: Wax, route: [Move], at: Int) -> Bool {
  move = route.get(at) else return false
  before = outcome(offices, start, route[..at]) else return false
  after = offices.after(before, move) else return false
  if reason.office is :ministry(ministry) and not route[at + 1..].has(:visit(ministry)) {
    return false
  }

  clerk = clerk_at(offices, reason.office)
  match reason.objection {
    :missing(mark) => clerk.demands.has(mark) and move is :visit(giver) and giver.mark == mark
    :unwanted(mark) => clerk.refuses.has(mark) and any space in 0..space_count {
      before.spaces[space] == mark and after.spaces[space] != mark
    }
    :too_thin => move is :remelt and reason.office is :ministry(_)
    :already_remelted => false
  }
}

// A player who takes this route gets as far as the office, which really makes that objection.
spec fn is_refused_for(reason: Reason, offices: Bureaucracy, start: Wax, route: [Move]) -> Bool {
  match reason.office {
    :ministry(ministry) => any at in 0..route.size {
      route[at] == :visit(ministry)
        and outcome(offices, start, route[..at]) is some(wax)
        and offices.objections(wax, route[at]).has(reason.objection)
    }
    :permit_office => outcome(offices, start, route) is some(wax)
      and is_unmet(reason.objection, offices.permit_office, wax)
  }
}

// Walks a shortest route without one of its moves, as far as the first refusal. There has to be
// one, or the route could have been shorter.
pub fn reason_for(offices: Bureaucracy, start: Wax, route: [Move], skipped: Int) -> Reason {
  require 0 <= skipped < route.size
  proved require is_shortest_win(offices, start, route)
  claim never panics
  claim explains(result, offices, start, route, skipped)
  claim is_refused_for(result, offices, start, route[..skipped] + route[skipped + 1..])

  shorter = route[..skipped] + route[skipped + 1..]
  var wax = start
  for at, move in shorter {
    invariant outcome(offices, start, shorter[..at]) == wax

    proof a_refused_move_explains(offices, start, route, skipped, at, wax)
    if move is :visit(ministry) and offices.objections(wax, move).first() is some(objection) {
      return Reason { office: :ministry(ministry), objection }
    }

    wax = offices.after(wax, move) else panic("a route remelts only once")
  }

  proof a_refused_permit_explains(offices, start, route, skipped, wax)

  // No ministry refused the shorter route. It can't win, so the Permit Office has to object.
  prove not wins(offices, start, shorter)
  objection = offices.permit_office.objections(wax).first()
    else panic("a shortest route has no move to spare")
  Reason { office: :permit_office, objection }
}
