// The nine ministries and the Permit Office: whom they turn away, and what a visit does to the wax.
import ./wax { Mark, Space, Wax, space_count }

pub table Ministry | title: Str    | mark: Mark {
  agriculture      | "Agriculture" | :acorn
  bridges          | "Bridges"     | :bell
  customs          | "Customs"     | :crown
  delays           | "Delays"      | :dodo
  etiquette        | "Etiquette"   | :eel
  ferries          | "Ferries"     | :fish
  grievances       | "Grievances"  | :goose
  heraldry         | "Heraldry"    | :hound
  ink              | "Ink"         | :ibis
}

pub const ministry_count = 9

pub data Clerk { demands: List<Mark>, refuses: List<Mark> }
pub data Desk { clerk: Clerk, covers: List<Space> }

// `desks` is in the order of `Ministry.all`.
pub data Bureaucracy { desks: [Desk; ministry_count], permit_office: Clerk }

pub type Move = visit(Ministry) | remelt
pub type Objection = missing(Mark) | unwanted(Mark) | too_thin | already_remelted

// A survey lists the moves in this order, and the search tries them in it.
pub const all_moves: List<Move> = Ministry.all.map(ministry => Move.visit(ministry)) + [Move.remelt]

pub fn Move.title(self) -> Str {
  match self {
    :visit(ministry) => ministry.title
    :remelt => "remelt"
  }
}

spec fn is_visible(mark: Mark, wax: Wax) -> Bool {
  any space in 0..space_count { wax.spaces[space] == mark }
}

pub spec fn is_unmet(objection: Objection, clerk: Clerk, wax: Wax) -> Bool {
  match objection {
    :missing(mark) => clerk.demands.has(mark) and not is_visible(mark, wax)
    :unwanted(mark) => clerk.refuses.has(mark) and is_visible(mark, wax)
    :too_thin | :already_remelted => false
  }
}

pub fn Clerk.approves(self, wax: Wax) -> Bool {
  claim result
    == ((every mark in @demands { is_visible(mark, wax) })
      and (every mark in @refuses { not is_visible(mark, wax) }))

  @demands.all(mark => wax.shows(mark)) and not @refuses.any(mark => wax.shows(mark))
}

pub fn Clerk.objections(self, wax: Wax) -> List<Objection> {
  // The clerk names every requirement that's unmet, and nothing else.
  claim every objection: Objection { result.has(objection) == is_unmet(objection, self, wax) }
  claim result.is_empty() == @approves(wax)

  missing = @demands.filter(mark => not wax.shows(mark)).map(mark => Objection.missing(mark))
  unwanted = @refuses.filter(mark => wax.shows(mark)).map(mark => Objection.unwanted(mark))
  missing + unwanted
}

pub fn Bureaucracy.desk(self, ministry: Ministry) -> read Desk { @desks[Int(ministry)] }

// Returns the wax after the move, or none if the move is refused.
pub fn Bureaucracy.after(self, wax: Wax, move: Move) -> Wax? {
  claim if move is :visit(ministry) {
    (result is not none) == (@desk(ministry).clerk.approves(wax) and wax.stamps_left > 0)
  }

  claim if move is :visit(ministry) and result is some(next) {
    next == wax.stamped(ministry.mark, @desk(ministry).covers)
  }

  claim if move is :remelt {
    result == if wax.is_remelted { none } else { some(wax.remelted()) }
  }

  match move {
    :visit(ministry) => {
      desk = @desk(ministry)
      if wax.stamps_left == 0 or not desk.clerk.approves(wax) { return none }
      wax.stamped(ministry.mark, desk.covers)
    }
    :remelt => if wax.is_remelted { none } else { wax.remelted() }
  }
}

pub fn Bureaucracy.objections(self, wax: Wax, move: Move) -> List<Objection> {
  // A refused move always has a reason, and each reason is true.
  claim result.is_empty() == (@after(wax, move) is not none)
  claim every objection in result {
    match move {
      :visit(ministry) => is_unmet(objection, @desk(ministry).clerk, wax)
        or (objection is :too_thin and wax.stamps_left == 0)
      :remelt => objection is :already_remelted and wax.is_remelted
    }
  }

  // The player hears all of the clerk's objections at once.
  claim if move is :visit(ministry) {
    every objection: Objection {
      if is_unmet(objection, @desk(ministry).clerk, wax) { result.has(objection) }
    }
  }

  claim if move is :visit(_) and wax.stamps_left == 0 { result.has(:too_thin) }

  match move {
    :visit(ministry) => {
      var found = @desk(ministry).clerk.objections(wax)
      if wax.stamps_left == 0 { found.push(:too_thin) }
      found
    }
    :remelt => if wax.is_remelted { [:already_remelted] } else { [] }
  }
}
