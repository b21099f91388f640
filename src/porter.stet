// The porter gives the hints. Each one reaches a move further back from the permit.
import ./bureaucracy { Move }
import ./game { Game }
import ./hints { Reason, Way, finishes_shortest_win, was_told }
import ./prose
import ./routes
import ./wax { Wax }

pub type Porter {
  told: List<List<Move>> = [],  // the moves that each hint listed, with the most recent last
  pub readonly hints_given: Int = 0,
}

pub fn Porter.new() -> Porter { Porter {} }

// This is the one panic that `Session.respond` allows. It takes 2^63 hints.
fn lose_count() -> never { panic("the count of hints fits in an Int") }

// These moves are a new ending, and longer than any told ending that finishes a shortest route.
spec fn goes_further(given: [Move], game: Game, told: [List<Move>]) -> Bool {
  not was_told(given, told) and every ending: [Move] {
    if was_told(ending, told) and finishes_shortest_win(ending, game.puzzle.offices, game.wax) {
      given.size > ending.size
    }
  }
}

pub fn Porter.hint(edit self, game: Game) -> Text {
  // Nothing that has been told is forgotten.
  claim every ending: [Move] {
    if was_told(ending, old @told) { was_told(ending, @told) }
  }

  // He remembers the moves that he lists, and they take the player further.
  claim if hints.advise(game, old @told) is :follow(way) and not way.route.is_empty() {
    @told.last() is some(given)
      and given == way.route.last_items(way.known + 1)
      and result == explain_ending(game, way.route, given.size)
      and (given == way.route or goes_further(given, game, old @told))
  } else {
    @told == old @told
  }

  @hints_given = @hints_given.checked_add(1) else lose_count()
  match hints.advise(game, @told) {
    :take_back(count) => prose.paragraph(
      "The porter shakes his head. \"No order of visits leads from that wax to the permit. Undo {count.with_noun("move", "moves")}, and there's still a way.\""
    )
    :follow(Way { route, known }) => {
      if route.is_empty() {
        return "The porter nods. \"That will do. Take it to the Permit Office.\""
      }

      count = min(known + 1, route.size)
      @remember(route.last_items(count))
      explain_ending(game, route, count)
    }
  }
}

// A hint that's repeated moves to the end, so asking for it again and again takes no more memory.
fn Porter.remember(edit self, moves: [Move]) {
  @told.retain(earlier => earlier != moves)
  @told.push(moves)
}

fn explain_ending(game: Game, route: [Move], count: Int) -> Text {
  proved require routes.is_shortest_win(game.puzzle.offices, game.wax, route)
  proved require 1 <= count <= route.size

  var lines: List<Text> = ["The porter counts backward from the permit on his fingers."]
  trail = routes.trail(game.puzzle.offices, game.wax, route)
  untold = route.size - count
  for at in reverse untold..route.size {
    lead = if at == route.size - 1 { "  Last of all: " } else { "  Before that: " }
    reason = hints.reason_for(game.puzzle.offices, game.wax, route, at)
    after = trail[at + 1]  // The trail begins with the wax before the first move.
    lines.push(prose.paragraph(explain(route[at], reason, after), lead))
  }

  lines.push(
    if untold == 0 {
      "\"And that's your next move.\""
    } else {
      "\"That leaves {untold.with_noun("earlier move", "earlier moves")} for you to find.\""
    }
  )
  lines.join("\n")
}

// `after` is the wax that the move leaves.
fn explain(move: Move, reason: Reason, after: Wax) -> Text {
  proved require reason.objection is not :already_remelted

  office = match reason.office {
    :ministry(ministry) => ministry.title
    :permit_office => "the Permit Office"
  }

  purpose = match reason.objection {
    :missing(mark) => "for the {mark.title} that {office} demands"
    :unwanted(mark) if after.shows(mark) =>
      "to blot out part of the {mark.title} that {office} refuses"
    :unwanted(mark) => "to blot out the {mark.title} that {office} refuses"
    :too_thin => "or the wax will be too thin for {office}"
    :already_remelted => panic("no office objects to a remelt")
  }

  "{move.title()}, {purpose}."
}
