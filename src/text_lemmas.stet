// Facts about joined text, for the claims about what's printed.

pub proof fn join_has_each(parts: [[u8]], separator: [u8]) {
  claim every part in parts { parts.join(separator).contains(part) }

  if parts.size > 1 { join_has_each(parts[..parts.size - 1], separator) }
}

pub proof fn join_spaces_evenly(parts: [[u8]], separator: [u8], width: Int) {
  require parts.size > 0 and every part in parts { part.size == width }

  spec step = width + separator.size
  claim parts.join(separator).size == parts.size * step - separator.size
  claim every at in 0..parts.size { appears_at(parts.join(separator), parts[at], at * step) }

  if parts.size > 1 {
    join_spaces_evenly(parts[..parts.size - 1], separator, width)
  }
}
