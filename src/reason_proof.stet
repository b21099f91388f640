// Why the first refusal on a route with a move left out says what that move was for.
part of hints

// `wax` differs from the wax after `count` moves of the route only by what the skipped move did.
spec fn lacks_only(
  offices: Bureaucracy,
  start: Wax,
  route: [Move],
  skipped: Int,
  count: Int,
  wax: Wax,
) -> Bool {
  0 <= skipped < count <= route.size
    and outcome(offices, start, route[..skipped]) is some(before)
    and offices.after(before, route[skipped]) is some(after)
    and outcome(offices, start, route[..count]) is some(whole)
    and (every space in 0..space_count {
      wax.spaces[space] == whole.spaces[space]
        or (wax.spaces[space] == before.spaces[space]
          and whole.spaces[space] == after.spaces[space])
    })
    and wax.thickness == whole.thickness
    and (whole.is_remelted or not wax.is_remelted)
    and (route[skipped] is :remelt or wax.stamps_left >= whole.stamps_left)
}

proof fn only_the_skipped_move_shows(
  offices: Bureaucracy,
  start: Wax,
  route: [Move],
  skipped: Int,
  count: Int,
) {
  require 0 <= skipped <= count < route.size and outcome(offices, start, route) is not none

  spec shorter = route[..skipped] + route[skipped + 1..]
  claim if outcome(offices, start, shorter[..count]) is some(wax) {
    lacks_only(offices, start, route, skipped, count + 1, wax)
  }

  a_refusal_ends_the_route(offices, start, route, count + 1)
  if count > skipped {
    only_the_skipped_move_shows(offices, start, route, skipped, count - 1)
  }
}

// A clerk who approves of the whole route's wax can only object to the lack of the skipped move.
proof fn a_refused_move_explains(
  offices: Bureaucracy,
  start: Wax,
  route: [Move],
  skipped: Int,
  at: Int,
  wax: Wax,
) {
  spec shorter = route[..skipped] + route[skipped + 1..]

  require 0 <= skipped < route.size and 0 <= at < shorter.size and wins(offices, start, route)
  require outcome(offices, start, shorter[..at]) == wax

  claim if shorter[at] is :remelt { not wax.is_remelted }
  claim if shorter[at] is :visit(ministry)
      and offices.objections(wax, shorter[at]).first() is some(objection) {
    explains(Reason { office: :ministry(ministry), objection }, offices, start, route, skipped)
  }

  a_refusal_ends_the_route(offices, start, route, at + 1)
  if at < skipped {
    prove shorter[..at] == route[..at] and shorter[at] == route[at]
    prove offices.after(wax, shorter[at]) is not none
  } else {
    only_the_skipped_move_shows(offices, start, route, skipped, at)
    a_refusal_ends_the_route(offices, start, route, at + 2)
    prove shorter[at] == route[at + 1]
    prove route[skipped + 1..].has(shorter[at])
    prove outcome(offices, start, route[..at + 1]) is some(whole)
      and offices.after(whole, shorter[at]) is not none
  }
}

proof fn a_refused_permit_explains(
  offices: Bureaucracy,
  start: Wax,
  route: [Move],
  skipped: Int,
  wax: Wax,
) {
  require 0 <= skipped < route.size and wins(offices, start, route)
  require outcome(offices, start, route[..skipped] + route[skipped + 1..]) == wax
  claim if offices.permit_office.objections(wax).first() is some(objection) {
    explains(Reason { office: :permit_office, objection }, offices, start, route, skipped)
  }

  only_the_skipped_move_shows(offices, start, route, skipped, route.size - 1)
  prove route[..route.size] == route
  prove lacks_only(offices, start, route, skipped, route.size, wax)
  prove if offices.permit_office.objections(wax).first() is some(objection) {
    is_unmet(objection, offices.permit_office, wax)
  }
}
