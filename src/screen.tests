// Reads back what the game prints, as a player does. It calls none of the code that draws.
import ./bureaucracy { Bureaucracy, Clerk, Desk, Ministry, Objection, ministry_count }
import ./wax { Mark, Space }

pub data Seal { spaces: List<Mark?>, stamps_left: Int, thickness: Int, is_remelted: Bool }
pub data Directory { offices: Bureaucracy, your_wax: List<Mark?> }

// `spaces` is where the clerk points.
pub data Refusal { objection: Objection, spaces: List<Space> }

const separators = ascii_set(" \n,.\"")

pub fn marks_in(text: Str) -> List<Mark> {
  text.split_in(separators).filter_map(word => Mark.all.first_where(mark => mark.title == word))
}

pub fn spaces_in(text: Str) -> List<Space> {
  text.split_in(separators).filter_map(word => word.to_int()).map(number => Space(number - 1))
}

// Undoes the wrapping of lines.
pub fn unwrapped(text: Str) -> Text { text.words().list().join(" ") }

// Returns none if the text has no picture of the wax.
pub fn read_seal(printed: Str) -> Seal? {
  picture = try printed.cut_text("---6---.\n").1
  [middle, bottom, ..] = picture.lines() else panic("a seal has three lines")
  (cells, some(wear)) = middle.cut(')') else panic("the wax has a right edge")
  [left, "of", thickness, "stamps", "left"] = wear.words().list() else panic("the wear is given")
  Seal {
    spaces: cells.split('|').map(cell => marks_in(cell).first()),
    stamps_left: left.to_int() else panic("it's a number"),
    thickness: thickness.to_int() else panic("it's a number"),
    is_remelted: match bottom.words().list() {
      [.., "remelt", "used"] => true
      [.., "remelt", "unused"] => false
      else => panic("the seal says whether the remelt is used")
    },
  }
}

// Returns none if the text has no directory. Each column is found by its heading.
pub fn read_directory(printed: Str) -> Directory? {
  lines = printed.lines()
  top = try lines.find_where(line => line.trim().starts_with("Ministry "))
  [spaces_at, demands_at, refuses_at] = ["1", "Demands", "Refuses"].map(heading => {
    lines[top].find_bytes(heading) else panic("the column has a heading")
  }) else panic("there are three")

  var desks = [Desk { clerk: Clerk { demands: [], refuses: [] }, covers: [] }; ministry_count]
  for at, ministry in Ministry.all {
    row = lines[top + 1 + at].pad_end(refuses_at)
    expect row[..spaces_at].words().list() == [ministry.title, ministry.mark.title]
    for space, mark in read_initials(row[spaces_at..demands_at]) {
      if mark is not none {
        expect mark == ministry.mark
        desks[at].covers.push(Space(space))
      }
    }

    desks[at].clerk.demands = marks_in(row[demands_at..refuses_at])
    desks[at].clerk.refuses = marks_in(row[refuses_at..])
  }

  your_row = lines[top + 1 + ministry_count]
  expect your_row[..spaces_at].trim() == "(your wax)"
  Directory {
    offices: Bureaucracy { desks, permit_office: read_permit_office(unwrapped(printed)) },
    your_wax: read_initials(your_row[spaces_at..]),
  }
}

fn read_initials(column: Str) -> List<Mark?> {
  column.words().map(letter => Mark.all.first_where(mark => mark.title[..1] == letter))
}

fn read_permit_office(text: Str) -> Clerk {
  rest = text.cut_text("The Permit Office demands").1 else panic("the goal is given")
  (demands, some(refuses)) = rest.cut('.').0.cut_text("refuses") else panic("it has two parts")
  Clerk { demands: marks_in(demands), refuses: marks_in(refuses) }
}

pub fn read_refusals(printed: Str) -> List<Refusal> {
  unwrapped(printed).split_text("Refused: ").list()[1..].map(complaint => {
    objection: Objection = match marks_in(complaint) {
      [mark] if complaint.contains("I must see") => :missing(mark)
      [mark] if complaint.contains("I will not have") => :unwanted(mark)
      [] if complaint.contains("too thin") => :too_thin
      [] if complaint.contains("remelted once") => :already_remelted
      else => panic("a refusal names one requirement")
    }

    Refusal { objection, spaces: spaces_in(complaint) }
  })
}
