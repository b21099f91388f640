// What the player can type, and the help that explains it.
import ./bureaucracy { Ministry, Move }

pub type Command =
  | move(Move)
  | permit
  | hint
  | undo
  | restart
  | survey
  | survey_plan
  | show_plan
  | replace_plan(List<Move>)
  | extend_plan(List<Move>)
  | unknown_move(place: Int)  // in a plan, counting from 1
  | erase
  | go
  | route
  | look
  | help
  | quit

pub const help = """
  Your petition has one blob of wax, with six spaces. A clerk who sees every
  mark that the ministry demands, and none that it refuses, presses its mark
  over its own spaces, and whatever was there is gone. A mark counts as long as
  any space shows it. Each stamp wears the wax, but a refusal costs nothing.

    a to i    visit the ministry with that initial (its name or mark works too)
    permit    present the petition at the Permit Office
    remelt    once only: restore the wax, and wipe all spaces but 3 and 4
    hint      ask the porter, who works backward from the permit a move at a time
    undo      take back your last move
    restart   take back all of them
    survey    see what each office would do now (or after the plan: survey plan)
    plan      show your plan, or pencil in a new one: plan g c remelt b
    then      add moves to the end of the plan: then a e
    erase     rub out the plan's last move
    go        make all of the plan's moves, if none would be refused
    route     show the moves that you've made
    look      show the ministries and the wax again
    help      show this list
    quit      give up
  """

// Returns none if the line isn't a command.
pub fn parse(line: Str) -> Command? {
  lower = line.lower_ascii()
  words = lower.words().list()
  match words {
    [word] if means_remelt(word) => :move(:remelt)
    ["hint"] => :hint
    ["undo"] | ["u"] => :undo
    ["restart"] => :restart
    ["survey"] => :survey
    ["survey", "plan"] => :survey_plan
    ["plan"] | ["then"] => :show_plan
    ["plan", ..] => with_moves(words[1..], moves => :replace_plan(moves))
    ["then", ..] => with_moves(words[1..], moves => :extend_plan(moves))
    ["erase"] => :erase
    ["go"] => :go
    ["route"] => :route
    ["look"] | ["l"] => :look
    ["help"] | ["?"] => :help
    ["quit"] | ["q"] => :quit
    ["permit", "office"] | ["visit", "permit", "office"] => :permit
    [name] | ["visit", name] => office_named(name)
    else => none
  }
}

// Makes the command from the moves that the words name, unless one of them isn't a move.
fn with_moves(words: [Str], command: fn([Move]) -> Command) -> Command {
  var moves = List<Move>()
  for at, word in words {
    move = move_named(word) else return :unknown_move(at + 1)
    moves.push(move)
  }

  command(moves)
}

fn move_named(word: Str) -> Move? {
  if means_remelt(word) { :remelt } else { visit_named(word) }
}

fn means_remelt(word: Str) -> Bool { word is "remelt" | "melt" | "r" }

fn office_named(name: Str) -> Command? {
  if name is "permit" | "p" { return :permit }
  :move(try visit_named(name))
}

fn visit_named(name: Str) -> Move? {
  :visit(try Ministry.all.first_where(ministry => is_called(ministry, name)))
}

fn is_called(ministry: Ministry, name: Str) -> Bool {
  ministry.name.starts_with(name) or ministry.mark.name == name
}
