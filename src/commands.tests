test "a ministry goes by its initial, its name or its mark" {
  ministry = each(Ministry.all)
  name = each(ministry.title[..1], ministry.title[..3], ministry.title, ministry.mark.title)
  expect parse(name) == :move(:visit(ministry))
  expect parse("  visit\t{name} ") == :move(:visit(ministry))
}

expect parse("REMELT") == :move(:remelt)
expect parse("visit Permit Office") == :permit
expect parse("help") == :help

test "anything else isn't a command" {
  expect parse(each("", "visit", "thumb", "a b", "inks", "visit remelt", "é")) is none
}
