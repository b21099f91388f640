// What the clerks say, and what the player sees them do.
import ./bureaucracy { Ministry, Objection }
import ./prose
import ./wax { Mark, Space, Wax, space_count }

table clerk(ministry: Ministry) -> Str {
  :agriculture => "brushes the straw off the counter"
  :bridges     => "looks up from a model of a collapsed viaduct"
  :customs     => "asks whether you packed the petition yourself"
  :delays      => "will be with you shortly, and eventually is"
  :etiquette   => "winces at the way you hold the petition"
  :ferries     => "drifts over from the far side of the office"
  :grievances  => "sighs, having had a far worse day than you"
  :heraldry    => "peers at the wax through a gilt lens"
  :ink         => "leaves blue fingerprints on the margin"
}

pub fn greeting(ministry: Ministry) -> Text {
  prose.paragraph("The clerk of {ministry.title} {clerk(ministry)}.")
}

// Gives each objection a line of its own.
pub fn refusal(objections: [Objection], wax: Wax) -> Text {
  claim every objection in objections {
    result.contains(prose.paragraph(complaint(objection, wax), "  Refused: "))
  }

  lines = objections.map(objection => prose.paragraph(complaint(objection, wax), "  Refused: "))
  lines.join("\n")
}

fn complaint(objection: Objection, wax: Wax) -> Text {
  claim match objection {
    :missing(mark) => result.contains("must see the {mark.title},")
    :unwanted(mark) => result.contains("will not have the {mark.title},")
      and result.contains("in {prose.spaces(spaces_showing(mark, wax))}.")
    :too_thin => result.contains("too thin")
    :already_remelted => result.contains("remelted once")
  }

  match objection {
    :missing(mark) => "\"I must see the {mark.title}, and no space shows it.\""
    :unwanted(mark) => "\"I will not have the {mark.title}, and there it is in {prose.spaces(spaces_showing(mark, wax))}.\""
    :too_thin => "\"This wax is worn too thin to take my stamp.\""
    :already_remelted => "the wax has been remelted once, and won't stand it again."
  }
}

fn spaces_showing(mark: Mark, wax: Wax) -> List<Space> {
  claim every space: Space { result.has(space) == (wax.spaces[space] == mark) }

  var found = List<Space>()
  for space in 0..space_count {
    if wax.spaces[space] == mark { found.push(space) }
  }

  found
}

pub fn stamping(mark: Mark, covers: [Space], before: Wax, after: Wax) -> Text {
  pressed = "the {mark.title} comes down on {prose.spaces(covers)}"
  prose.paragraph("{pressed}{losses(before, after)}.", "  Approved: ")
}

pub fn remelting(before: Wax, after: Wax) -> Text {
  prose.paragraph(
    "You hold the wax over a candle. It runs smooth on both sides of the ribbon{losses(before, after)}."
  )
}

fn losses(before: Wax, after: Wax) -> Text {
  lost = before.marks_lost(after)
  if lost.is_empty() { "" } else { ", obliterating {prose.marks(lost)}" }
}
