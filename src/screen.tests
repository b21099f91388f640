// Reads back what the game prints, as a player does. It calls none of the code that draws.
import ./bureaucracy { Bureaucracy, Clerk, Desk, Ministry, Move, Objection, ministry_count }
import ./model { Model }
import ./wax { Mark, Space }

pub data Seal { spaces: List<Mark?>, stamps_left: Int, thickness: Int, is_remelted: Bool }
pub data Directory { offices: Bureaucracy, your_wax: List<Mark?> }

// `spaces` is where the clerk points.
pub data Refusal { objection: Objection, spaces: List<Space> }

// `steps` is in the order of play, and `untold` moves come before them.
pub data Hint { steps: List<Step>, untold: Int }

// `ministry` is the one that needs the move, or none for the Permit Office.
pub data Step { move: Move, purpose: Purpose, ministry: Ministry? }
pub type Purpose = press(Mark) | hide(Mark) | shrink(Mark) | restore

const separators = ascii_set(" \n,.\"")

pub fn marks_in(text: Str) -> List<Mark> {
  text.split_in(separators).filter_map(word => Mark.all.first_where(mark => mark.title == word))
}

pub fn spaces_in(text: Str) -> List<Space> {
  text.split_in(separators).filter_map(word => word.to_int()).map(number => Space(number - 1))
}

// Undoes the wrapping of lines.
pub fn unwrapped(text: Str) -> Text { text.words().list().join(" ") }

// What `read_seal` should find for this wax.
pub fn seal_of(model: Model) -> Seal {
  Seal {
    spaces: model.piles.map(pile => pile.last()),
    stamps_left: model.thickness - model.stamps_used,
    thickness: model.thickness,
    is_remelted: model.remelts > 0,
  }
}

// Returns none if the text has no picture of the wax.
pub fn read_seal(printed: Str) -> Seal? {
  picture = try printed.cut_text("---6---.\n").1
  [middle, bottom, ..] = picture.lines() else panic("a seal has three lines")
  (cells, some(wear)) = middle.cut(')') else panic("the wax has a right edge")
  [left, "of", thickness, "stamps", "left"] = wear.words().list() else panic("the wear is given")
  Seal {
    spaces: cells.split('|').map(cell => marks_in(cell).first()),
    stamps_left: left.to_int() else panic("it's a number"),
    thickness: thickness.to_int() else panic("it's a number"),
    is_remelted: match bottom.words().list() {
      [.., "remelt", "used"] => true
      [.., "remelt", "unused"] => false
      else => panic("the seal says whether the remelt is used")
    },
  }
}

// Returns none if the text has no directory. Each column is found by its heading.
pub fn read_directory(printed: Str) -> Directory? {
  lines = printed.lines()
  top = try lines.find_where(line => line.trim().starts_with("Ministry "))
  [spaces_at, demands_at, refuses_at] = ["1", "Demands", "Refuses"].map(heading => {
    lines[top].find_bytes(heading) else panic("the column has a heading")
  }) else panic("there are three")

  var desks = [Desk { clerk: Clerk { demands: [], refuses: [] }, covers: [] }; ministry_count]
  for at, ministry in Ministry.all {
    row = lines[top + 1 + at].pad_end(refuses_at)
    expect row[..spaces_at].words().list() == [ministry.title, ministry.mark.title]
    for space, mark in read_initials(row[spaces_at..demands_at]) {
      if mark is not none {
        expect mark == ministry.mark
        desks[at].covers.push(Space(space))
      }
    }

    desks[at].clerk.demands = marks_in(row[demands_at..refuses_at])
    desks[at].clerk.refuses = marks_in(row[refuses_at..])
  }

  your_row = lines[top + 1 + ministry_count]
  expect your_row[..spaces_at].trim() == "(your wax)"
  Directory {
    offices: Bureaucracy { desks, permit_office: read_permit_office(unwrapped(printed)) },
    your_wax: read_initials(your_row[spaces_at..]),
  }
}

fn read_initials(column: Str) -> List<Mark?> {
  column.words().map(letter => Mark.all.first_where(mark => mark.title[..1] == letter))
}

fn read_permit_office(text: Str) -> Clerk {
  rest = text.cut_text("The Permit Office demands").1 else panic("the goal is given")
  (demands, some(refuses)) = rest.cut('.').0.cut_text("refuses") else panic("it has two parts")
  Clerk { demands: marks_in(demands), refuses: marks_in(refuses) }
}

pub fn read_refusals(printed: Str) -> List<Refusal> {
  unwrapped(printed).split_text("Refused: ").list()[1..].map(complaint => {
    objection: Objection = match marks_in(complaint) {
      [mark] if complaint.contains("I must see") => :missing(mark)
      [mark] if complaint.contains("I will not have") => :unwanted(mark)
      [] if complaint.contains("too thin") => :too_thin
      [] if complaint.contains("remelted once") => :already_remelted
      else => panic("a refusal names one requirement")
    }

    Refusal { objection, spaces: spaces_in(complaint) }
  })
}

// Reads a hint that names some moves.
pub fn read_hint(printed: Str) -> Hint {
  (listing, some(closing)) = unwrapped(printed).cut('"') else panic("the porter has a last word")
  sentences = listing.split_text(": ").list()[1..].map(rest => rest.cut('.').0)
  Hint {
    steps: sentences.reversed().map(sentence => read_step(sentence)),
    untold: match closing.words().list() {
      ["And", "that's", "your", "next", ..] => 0
      ["That", "leaves", count, ..] => count.to_int() else panic("it's a number")
      else => panic("the porter says how many moves are left to find")
    },
  }
}

fn read_step(sentence: Str) -> Step {
  (action, some(why)) = sentence.cut_text(", ") else panic("a move has a reason")
  purpose: Purpose = match marks_in(why) {
    [mark] if why.starts_with("for the") and why.ends_with("demands") => :press(mark)
    [mark] if why.starts_with("to blot out the") and why.ends_with("refuses") => :hide(mark)
    [mark] if why.starts_with("to blot out part of") and why.ends_with("refuses") => :shrink(mark)
    [] if why.contains("too thin") => :restore
    else => panic("a reason names one requirement")
  }

  ministry = ministry_in(why)
  expect (ministry is none) == why.contains("the Permit Office")
  if action == "remelt" { return Step { move: :remelt, purpose, ministry } }
  Step { move: :visit(ministry_in(action) else panic("it's a visit")), purpose, ministry }
}

fn ministry_in(text: Str) -> Ministry? {
  Ministry.all.first_where(ministry => text.words().has(ministry.title))
}
