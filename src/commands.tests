test "a ministry goes by its initial, its name or its mark" {
  ministry = each(Ministry.all)
  name = each(ministry.title[..1], ministry.title[..3], ministry.title, ministry.mark.title)
  expect parse(name) == :move(:visit(ministry))
  expect parse("  visit\t{name} ") == :move(:visit(ministry))
  expect parse("plan {name}") == :replace_plan([:visit(ministry)])
}

expect parse("REMELT") == :move(:remelt)
expect parse("visit Permit Office") == :permit
expect parse("Survey  PLAN") == :survey_plan
expect parse("help") == :help

test "each command goes by its word, and by the short forms in NOTES.md" {
  (words, command) = each(
    ("permit p", Command.permit),
    ("remelt melt r", Command.move(:remelt)),
    ("hint", Command.hint),
    ("undo u", Command.undo),
    ("restart", Command.restart),
    ("survey", Command.survey),
    ("plan then", Command.show_plan),
    ("erase", Command.erase),
    ("go", Command.go),
    ("route", Command.route),
    ("look l", Command.look),
    ("help ?", Command.help),
    ("quit q", Command.quit),
  )
  for word in words.words() {
    expect parse(word) == command and parse(word.upper_ascii()) == command
  }
}

test "a plan's moves are read in order" {
  moves: List<Move> = [:visit(:heraldry), :remelt, :visit(:ink), :remelt, :remelt]
  expect parse("PLAN h Remelt ibis melt\tR") == :replace_plan(moves)
  expect parse(" Then h remelt ibis MELT r ") == :extend_plan(moves)
}

test "the first word of a plan that isn't a move is found by its place" {
  verb = each("plan", "then")
  word = each("permit", "p", "visit", "thumb", "plan", "go", "erase", "hint", "u", "re", "a,", "é")
  expect parse("{verb} {word}") == :unknown_move(1)
  expect parse("{verb} a  r {word} b x") == :unknown_move(3)
}

test "anything else isn't a command" {
  expect parse(each("", "visit", "thumb", "a b", "inks", "visit remelt", "é")) is none
}

test "only plan and then take moves" {
  expect parse(each("survey g", "survey plan g", "erase g", "go g", "route g", "visit plan"))
    is none
}
