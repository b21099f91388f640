// The blob of wax on the petition: what it shows, how it wears, and what remelting does to it.

// Each ministry's mark begins with the ministry's initial. The thumbprint is the petitioner's own.
pub table Mark | title: Str {
  acorn        | "Acorn"
  bell         | "Bell"
  crown        | "Crown"
  dodo         | "Dodo"
  eel          | "Eel"
  fish         | "Fish"
  goose        | "Goose"
  hound        | "Hound"
  ibis         | "Ibis"
  thumb        | "Thumb"
}

// Whatever is filtered from `Mark.all` is printed as it comes, and has to be alphabetical.
expect Mark.all.map(mark => mark.title).is_sorted()

pub const space_count = 6

// The player sees these numbered from 1.
pub type Space = Int where 0 <= it < space_count

// The wax keeps no record of marks that were pressed over, so nobody can judge it by them.
pub type Wax {
  pub readonly spaces: [Mark?; space_count],
  pub readonly thickness: Size,  // how many stamps it takes when it's fresh
  pub readonly stamps_left: Size,
  pub readonly is_remelted: Bool,
}
  claim @stamps_left <= @thickness

// Returns fresh wax, with the petitioner's thumbprint on these spaces.
pub fn Wax.new(thumbprint: [Space], thickness: Size) -> Wax {
  claim every space in 0..space_count {
    result.spaces[space] == if thumbprint.has(space) { some(Mark.thumb) } else { none }
  }

  claim result.thickness == thickness and result.stamps_left == thickness and not result.is_remelted

  Wax {
    spaces: overlaid([none; space_count], :thumb, thumbprint),
    thickness,
    stamps_left: thickness,
    is_remelted: false,
  }
}

// Returns fresh wax that shows the same marks, and takes this many stamps.
pub fn Wax.with_thickness(self, thickness: Size) -> Wax {
  Wax { spaces: @spaces, thickness, stamps_left: thickness, is_remelted: false }
}

pub fn Wax.shows(self, mark: Mark) -> Bool {
  claim result == any space in 0..space_count { @spaces[space] == mark }

  @spaces.has(mark)
}

// Returns the marks that this wax shows and `after` doesn't, in alphabetical order.
pub fn Wax.marks_lost(self, after: Wax) -> List<Mark> {
  claim every mark: Mark { result.has(mark) == (@shows(mark) and not after.shows(mark)) }

  Mark.all.filter(mark => @shows(mark) and not after.shows(mark))
}

pub fn Wax.stamped(self, mark: Mark, covers: [Space]) -> Wax {
  proved require @stamps_left > 0
  claim every space in 0..space_count {
    if covers.has(space) {
      result.spaces[space] == mark
    } else {
      result.spaces[space] == @spaces[space]
    }
  }

  claim result.stamps_left == @stamps_left - 1
  claim result.thickness == @thickness and result.is_remelted == @is_remelted

  Wax { ..self, spaces: overlaid(@spaces, mark, covers), stamps_left: @stamps_left - 1 }
}

// The ribbon runs under the two middle spaces, and shields them from the flame.
pub fn is_on_ribbon(space: Space) -> Bool { space == 2 or space == 3 }

pub fn Wax.remelted(self) -> Wax {
  proved require not @is_remelted
  claim result.spaces == [none, none, @spaces[2], @spaces[3], none, none]
  claim result.stamps_left == @thickness and result.thickness == @thickness
  claim result.is_remelted

  var spaces = @spaces
  for space in 0..space_count {
    if not is_on_ribbon(space) { spaces[space] = none }
  }

  Wax { ..self, spaces, stamps_left: @thickness, is_remelted: true }
}

fn overlaid(spaces: [Mark?; space_count], mark: Mark, covers: [Space]) -> [Mark?; space_count] {
  var after = spaces
  for space in 0..space_count {
    if covers.has(space) { after[space] = mark }
  }

  after
}
