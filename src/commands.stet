// What the player can type.
import ./bureaucracy { Ministry, Move }

pub type Command = move(Move) | permit | hint | undo | restart | survey | route | look | help | quit

pub const help = """
    a to i    visit the ministry with that initial (its name or mark works too)
    permit    present the petition at the Permit Office
    remelt    once only: restore the wax, and wipe all spaces but 3 and 4
    hint      ask the porter, who works backward from the permit a move at a time
    undo      take back your last move
    restart   take back all of them
    survey    see what each office would do now
    route     show the moves that you've made
    look      show the ministries and the wax again
    help      show this list
    quit      give up
  """

// Returns none if the line isn't a command.
pub fn parse(line: Str) -> Command? {
  lower = line.lower_ascii()
  match lower.words().list() {
    ["remelt"] | ["melt"] | ["r"] => :move(:remelt)
    ["hint"] => :hint
    ["undo"] | ["u"] => :undo
    ["restart"] => :restart
    ["survey"] => :survey
    ["route"] => :route
    ["look"] | ["l"] => :look
    ["help"] | ["?"] => :help
    ["quit"] | ["q"] => :quit
    ["permit", "office"] | ["visit", "permit", "office"] => :permit
    [name] | ["visit", name] => office_named(name)
    else => none
  }
}

fn office_named(name: Str) -> Command? {
  if name is "permit" | "p" { return :permit }
  ministry = try Ministry.all.first_where(each_one => is_called(each_one, name))
  :move(:visit(ministry))
}

fn is_called(ministry: Ministry, name: Str) -> Bool {
  ministry.name.starts_with(name) or ministry.mark.name == name
}
