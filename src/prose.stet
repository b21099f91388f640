// Small helpers for writing English sentences.
import unicode/wrapping
import ./text_lemmas
import ./wax { Mark, Space }

const line_width = 78

// Breaks the text into lines. The first begins with `lead`, and the others are indented to match.
pub fn paragraph(text: Str, lead: Str = "") -> Text {
  lines = wrapping.at_spaces(text, F64(line_width - lead.size), word => F64(word.size))
  lead + lines.join("\n" + " ".repeat(lead.size))
}

pub fn listed(items: [Text]) -> Text {
  claim every item in items { result.contains(item) }

  if items.size <= 2 { return items.join(" and ") }
  proof text_lemmas.join_has_each(items[..items.size - 1], ", ")
  items[..items.size - 1].join(", ") + " and " + items[items.size - 1]
}

pub fn marks(named: [Mark]) -> Text {
  claim every mark in named { result.contains("the {mark.title}") }

  listed(named.map(mark => "the {mark.title}"))
}

pub fn spaces(named: [Space]) -> Text {
  claim every space in named { result.contains("{space + 1}") }

  noun = if named.size == 1 { "space" } else { "spaces" }
  "{noun} {listed(named.map(space => "{space + 1}"))}"
}

expect marks([:eel]) == "the Eel"
expect marks([:acorn, :bell, :crown]) == "the Acorn, the Bell and the Crown"
expect spaces([0]) == "space 1"
expect spaces([2, 5]) == "spaces 3 and 6"
expect paragraph("a ".repeat(39), "> ") == "> " + "a ".repeat(37) + "a\n  a"
