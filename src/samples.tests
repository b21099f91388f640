// A small bureaucracy, written by hand, that the tests share.
import ./bureaucracy { Bureaucracy, Clerk, Desk, Move }
import ./puzzle { Puzzle }
import ./wax { Mark, Space, Wax }

fn desk(covers: List<Space>, demands: List<Mark>, refuses: List<Mark>) -> Desk {
  Desk { clerk: Clerk { demands, refuses }, covers }
}

pub fn small_bureaucracy() -> Bureaucracy {
  closed = desk([0], [:ibis], [])  // Nobody can get an Ibis, since Ink demands one too.
  Bureaucracy {
    desks: [
      desk([2, 5], [:thumb], [:bell]),          // Agriculture
      desk([0, 1], [:thumb], [:crown]),         // Bridges
      desk([3, 4], [:acorn, :bell], [:thumb]),  // Customs
      desk([4, 5], [:acorn], [:thumb]),         // Delays
      closed,
      closed,
      closed,
      closed,
      closed,
    ],
    permit_office: Clerk { demands: [:crown, :dodo], refuses: [:eel] },
  }
}

pub fn small_wax() -> Wax { Wax([0, 1], 3) }

// The only shortest way to the permit.
pub const small_route: List<Move> = [
  :visit(:agriculture),
  :visit(:bridges),
  :visit(:customs),
  :remelt,
  :visit(:delays),
]

pub fn small_puzzle() -> Puzzle {
  Puzzle.verified(small_bureaucracy(), small_wax()) else panic("the sample can be won")
}
