import ./generator
import ./model { Model }
import ./samples { small_bureaucracy, small_puzzle, small_route, small_wax }

test "each move is explained by the first office that would object without it" {
  (at, office, objection) = each(
    (0, Office.ministry(:customs), Objection.missing(:acorn)),
    (1, Office.ministry(:customs), Objection.missing(:bell)),
    (2, Office.permit_office, Objection.missing(:crown)),
    (3, Office.ministry(:delays), Objection.too_thin),
    (4, Office.permit_office, Objection.missing(:dodo)),
  )
  expect reason_for(small_bureaucracy(), small_wax(), small_route, at)
    == Reason { office, objection }
}

test "a stuck player is sent back to the last point from which the permit was in reach" {
  var game = Game(small_puzzle())
  for move in [Move.visit(:agriculture), :visit(:bridges), :visit(:delays)] { _ = game.play(move) }
  expect advise(game, []) == :take_back(1)

  _ = game.play(:remelt)
  expect advise(game, []) == :take_back(2)
}

fn expect_true_reasons(offices: Bureaucracy, start: Wax, route: [Move]) {
  var wax = start
  for at, move in route {
    reason = reason_for(offices, start, route, at)
    clerk = match reason.office {
      :ministry(ministry) => {
        expect route[at + 1..].has(:visit(ministry))
        offices.desk(ministry).clerk
      }
      :permit_office => offices.permit_office
    }

    next = offices.after(wax, move) else panic("the route is allowed")
    match reason.objection {
      :missing(mark) =>
        expect clerk.demands.has(mark) and move is :visit(giver) and giver.mark == mark
      :unwanted(mark) => {
        expect clerk.refuses.has(mark)
        expect next.spaces.count(space => space == mark) < wax.spaces.count(space => space == mark)
      }
      :too_thin => expect move == :remelt
      :already_remelted => expect false
    }

    wax = next
  }
}

test "wherever a player wanders, the advice is sound and its reasons are true" (
  seed: Int,
  moves: [Move; 24],
) {
  var game = Game(generator.generate(seed, :normal))
  offices = game.puzzle.offices
  for move in moves {
    match advise(game, []) {
      :follow(Way { route, .. }) => {
        expect Model(game.wax).is_won_by(offices, route)
        expect_true_reasons(offices, game.wax, route)
      }
      :take_back(count) => {
        if game.wax.is_remelted {
          expect not Model(game.wax).can_win_within(offices, game.wax.stamps_left)
        }

        for left in reverse 0..count {
          _ = game.undo()
          expect (advise(game, []) is :follow(_)) == (left == 0)
        }
      }
    }

    _ = game.play(move)
  }
}
