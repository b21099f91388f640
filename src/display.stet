// Draws the directory of ministries and the wax.
import ./bureaucracy { Bureaucracy, Clerk, Desk, Ministry }
import ./prose
import ./text_lemmas
import ./wax { Mark, Space, Wax, space_count }

// The wax goes in the last row, so that the player can see what each stamp would cover.
pub fn directory(offices: Bureaucracy, wax: Wax) -> Text {
  claim every ministry: Ministry {
    result.contains(ministry_row(ministry, offices.desk(ministry)))
  }

  claim result.contains(row("(your wax)", "", initials(wax.spaces), "", ""))
  claim result.ends_with(prose.paragraph(goal(offices.permit_office)))

  heading = row("Ministry", "Mark", "1 2 3 4 5 6", "Demands", "Refuses")
  ministries = Ministry.all.map(ministry => ministry_row(ministry, offices.desk(ministry)))
  your_wax = row("(your wax)", "", initials(wax.spaces), "", "")
  table_text = "{heading}\n{ministries.join("\n")}\n{your_wax}"
  proof text_lemmas.join_has_each(ministries, "\n")
  prove every ministry: Ministry {
    ministries[Int(ministry)] == ministry_row(ministry, offices.desk(ministry))
  }

  drawn = "{table_text}\n\n{prose.paragraph(goal(offices.permit_office))}"
  prove appears_at(drawn, your_wax, table_text.size - your_wax.size)
  drawn
}

fn ministry_row(ministry: Ministry, desk: Desk) -> Text {
  claim result == row(
    ministry.title,
    ministry.mark.title,
    initials(impression(ministry.mark, desk.covers)),
    titles(desk.clerk.demands),
    titles(desk.clerk.refuses),
  )

  stamp = initials(impression(ministry.mark, desk.covers))
  row(
    ministry.title,
    ministry.mark.title,
    stamp,
    titles(desk.clerk.demands),
    titles(desk.clerk.refuses),
  )
}

fn goal(permit: Clerk) -> Text {
  claim result.contains("demands {prose.marks(permit.demands)},")
  claim result.contains("refuses {prose.marks(permit.refuses)}.")

  "The Permit Office demands {prose.marks(permit.demands)}, and refuses {prose.marks(permit.refuses)}."
}

fn row(ministry: Str, mark: Str, spaces: Str, demands: Str, refuses: Str) -> Text {
  "  {ministry.pad_end(13)}{mark.pad_end(8)}{spaces}   {demands.pad_end(15)}{refuses}".trim_end()
}

// A text can't name a mark without that mark's capital letter, which is in no other mark's title.
// Claims rule a mark out by that letter, since unlike a word, it can't form where two texts join.
pub spec fn may_name(text: Str, mark: Mark) -> Bool { text.has(mark.title[0]) }

pub fn titles(marks: [Mark]) -> Text {
  claim every mark in marks { result.contains(mark.title) }
  claim every mark: Mark {
    if may_name(result, mark) { marks.has(mark) }
  }

  names = marks.map(mark => mark.title)
  proof text_lemmas.join_has_each(names, ", ")
  names.join(", ")
}

// What the stamp would leave on blank wax.
fn impression(mark: Mark, covers: [Space]) -> [Mark?; space_count] {
  claim every space in 0..space_count {
    result[space] == if covers.has(space) { some(mark) } else { none }
  }

  var spaces: [Mark?; space_count] = [none; space_count]
  for space in covers { spaces[space] = mark }
  spaces
}

pub fn initials(spaces: [Mark?; space_count]) -> Text {
  claim result.size == 11
  claim every space in 0..space_count {
    result[2 * space] == if spaces[space] is some(mark) { mark.title[0] } else { '.' }
  }

  letters = spaces.map(mark => initial(mark))
  proof text_lemmas.join_spaces_evenly(letters, " ", 1)
  letters.join(" ")
}

fn initial(space: Mark?) -> Text {
  claim result.size == 1 and result[0] == if space is some(mark) { mark.title[0] } else { '.' }

  space?.title.first_bytes(1) else "."
}

fn cell(space: Mark?) -> Text {
  claim result.size == 5
  claim if space is some(mark) { result.starts_with(mark.title) } else { result == "     " }

  (space?.title else "").pad_end(5)
}

// How many bytes of the seal come before a space's cell, which stands under the space's number.
spec fn cell_offset(space: Int) -> Int {
  top_line = "   .---1-------2-------3-------4-------5-------6---.\n".size
  left_edge = "  (  ".size
  cell_and_divider = "Acorn | ".size
  top_line + left_edge + space * cell_and_divider
}

pub fn seal(wax: Wax) -> Text {
  claim every space in 0..space_count {
    appears_at(result, cell(wax.spaces[space]), cell_offset(space))
  }

  claim result.contains(" {wax.stamps_left} of {wax.thickness} stamps left")
  claim result.ends_with(if wax.is_remelted { "remelt used" } else { "remelt unused" })

  cells = wax.spaces.map(mark => cell(mark))
  proof text_lemmas.join_spaces_evenly(cells, " | ", 5)
  remelt = if wax.is_remelted { "remelt used" } else { "remelt unused" }
  """
       .---1-------2-------3-------4-------5-------6---.
      (  {cells.join(" | ")}  )   {wax.stamps_left} of {wax.thickness} stamps left
       '----------------=== ribbon ====----------------'    {remelt}
    """
}
