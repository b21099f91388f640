test "a ministry goes by its initial, its name or its mark" {
  ministry = each(Ministry.all)
  name = each(ministry.title[..1], ministry.title[..3], ministry.title, ministry.mark.title)
  expect parse(name) == :move(:visit(ministry))
  expect parse("  visit\t{name} ") == :move(:visit(ministry))
}

expect parse("REMELT") == :move(:remelt)
expect parse("visit Permit Office") == :permit
expect parse("help") == :help

test "each command goes by its word, and by the short forms in NOTES.md" {
  (words, command) = each(
    ("permit p", Command.permit),
    ("remelt melt r", Command.move(:remelt)),
    ("hint", Command.hint),
    ("undo u", Command.undo),
    ("restart", Command.restart),
    ("survey", Command.survey),
    ("route", Command.route),
    ("look l", Command.look),
    ("help ?", Command.help),
    ("quit q", Command.quit),
  )
  for word in words.words() {
    expect parse(word) == command and parse(word.upper_ascii()) == command
  }
}

test "anything else isn't a command" {
  expect parse(each("", "visit", "thumb", "a b", "inks", "visit remelt", "é")) is none
}
