// The rules again, slow and plain, from the spec's words. It reads a bureaucracy's data, and calls
// none of the game's functions. Each space is a pile of impressions, of which the top one shows.
import ./bureaucracy { Bureaucracy, Clerk, Ministry, Move }
import ./wax { Mark, Wax }

// The tests have their own list of the moves and their own names for them, so that a slip in the
// game's would show.
pub const every_move: List<Move> =
  Ministry.all.map(ministry => Move.visit(ministry)) + [Move.remelt]

pub fn name_of(move: Move) -> Text {
  if move is :visit(ministry) { ministry.title } else { "remelt" }
}

pub data Model { piles: List<List<Mark>>, thickness: Int, stamps_used: Int, remelts: Int }

pub fn Model.new(wax: Wax) -> Model {
  Model {
    piles: wax.spaces.map(space => if space is some(mark) { [mark] } else { List<Mark>() }),
    thickness: wax.thickness,
    stamps_used: wax.thickness - wax.stamps_left,
    remelts: if wax.is_remelted { 1 } else { 0 },
  }
}

pub fn Model.sees(self, mark: Mark) -> Bool { @piles.any(pile => pile.last() == mark) }

pub fn Model.spaces_showing(self, mark: Mark) -> Int { @piles.count(pile => pile.last() == mark) }

pub fn Model.satisfies(self, clerk: Clerk) -> Bool {
  clerk.demands.all(mark => @sees(mark)) and clerk.refuses.all(mark => not @sees(mark))
}

// Returns none if the move is refused.
pub fn Model.moved(self, offices: Bureaucracy, move: Move) -> Model? {
  var next = copy self
  match move {
    :visit(ministry) => {
      desk = offices.desks[Int(ministry)]
      if not @satisfies(desk.clerk) or @stamps_used == @thickness { return none }
      for space in desk.covers { next.piles[space].push(ministry.mark) }
      next.stamps_used += 1
    }
    :remelt => {
      if @remelts == 1 { return none }
      for space in [0, 1, 4, 5] { next.piles[space].clear() }
      next.stamps_used = 0
      next.remelts += 1
    }
  }

  next
}

pub fn Model.accepted_moves(self, offices: Bureaucracy) -> List<Move> {
  every_move.filter(move => @moved(offices, move) is not none)
}

pub fn Model.is_won_by(self, offices: Bureaucracy, route: [Move]) -> Bool {
  first = route.first() else return @satisfies(offices.permit_office)
  @moved(offices, first) is some(next) and next.is_won_by(offices, route[1..])
}

// Tries every order of moves, with no memory of the states that it has seen.
pub fn Model.can_win_within(self, offices: Bureaucracy, moves: Int) -> Bool {
  if moves < 0 { return false }
  @satisfies(offices.permit_office) or every_move.any(move => {
    @moved(offices, move) is some(next) and next.can_win_within(offices, moves - 1)
  })
}

// All that decides which moves can follow.
fn Model.position(self) -> (List<Mark?>, Int, Int) {
  (@piles.map(pile => pile.last()), @stamps_used, @remelts)
}

// Returns every shortest route that wins. It tries all routes of one length and then of the next,
// and drops only those that come to where a shorter one has been.
pub fn Model.shortest_wins(self, offices: Bureaucracy) -> List<List<Move>> {
  var walks: List<(List<Move>, Model)> = [([], self)], seen = Set<(List<Mark?>, Int, Int)>()
  loop {
    won = walks.filter(((_, end)) => end.satisfies(offices.permit_office))
    if walks.is_empty() or not won.is_empty() { return won.map(((route, _)) => route) }
    for (_, end) in walks { seen.add(end.position()) }
    walks = walks.flat_map(((route, end)) => every_move.filter_map(move => {
      next = try end.moved(offices, move)
      if seen.has(next.position()) { none } else { some((route + [move], next)) }
    }))
  }
}
