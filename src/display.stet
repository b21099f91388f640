// Draws the directory of ministries and the wax.
import ./bureaucracy { Bureaucracy, Ministry }
import ./prose
import ./wax { Mark, Space, Wax, space_count }

// The wax goes in the last row, so that the player can see what each stamp would cover.
pub fn directory(offices: Bureaucracy, wax: Wax) -> Text {
  var rows: List<Text> = [row("Ministry", "Mark", "1 2 3 4 5 6", "Demands", "Refuses")]
  for ministry in Ministry.all {
    desk = offices.desk(ministry)
    stamp = initials(space => if desk.covers.has(space) { ministry.mark } else { none })
    rows.push(
      row(
        ministry.title,
        ministry.mark.title,
        stamp,
        titles(desk.clerk.demands),
        titles(desk.clerk.refuses),
      )
    )
  }

  rows.push(row("(your wax)", "", initials(space => wax.spaces[space]), "", ""))
  permit = offices.permit_office
  goal = "The Permit Office demands {prose.marks(permit.demands)}, and refuses {prose.marks(permit.refuses)}."
  "{rows.join("\n")}\n\n{prose.paragraph(goal)}"
}

fn row(ministry: Str, mark: Str, spaces: Str, demands: Str, refuses: Str) -> Text {
  "  {ministry.pad_end(13)}{mark.pad_end(8)}{spaces}   {demands.pad_end(15)}{refuses}".trim_end()
}

fn titles(marks: [Mark]) -> Text { marks.map(mark => mark.title).join(", ") }

fn initials(mark_at: fn(Space) -> Mark?) -> Text {
  var letters = List<Text>()
  for space in 0..space_count { letters.push(mark_at(space)?.title.first_bytes(1) else ".") }
  letters.join(" ")
}

pub fn seal(wax: Wax) -> Text {
  cells = wax.spaces.map(mark => (mark?.title else "").pad_end(5))
  remelt = if wax.is_remelted { "remelt used" } else { "remelt unused" }
  """
       .---1-------2-------3-------4-------5-------6---.
      (  {cells.join(" | ")}  )   {wax.stamps_left} of {wax.thickness} stamps left
       '----------------=== ribbon ====----------------'    {remelt}
    """
}

pub const granted_permit = """
    +===============================================+
    |          P E R M I T   G R A N T E D          |
    |   The bearer may now apply for a petition.    |
    +===============================================+
  """
