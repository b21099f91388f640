import ./samples { small_puzzle }

// Types each of the words as a line, and returns the last reply.
fn Session.enter(edit self, words: Str) -> Text {
  var reply = ""
  for word in words.words() { reply = @respond(word) }
  reply
}

test "an approved visit says what was stamped and lost, and draws the wax" {
  var session = Session(small_puzzle())
  expect session.enter("a b") == """
    The clerk of Bridges looks up from a model of a collapsed viaduct.
      Approved: the Bell comes down on spaces 1 and 2, obliterating the Thumb.

       .---1-------2-------3-------4-------5-------6---.
      (  Bell  | Bell  | Acorn |       |       | Acorn  )   1 of 3 stamps left
       '----------------=== ribbon ====----------------'    remelt unused
    """
}

test "a refusal gives its reasons, and changes nothing" {
  var session = Session(small_puzzle())
  expect session.enter("permit") == """
    The Registrar of Permits holds your seal up to the window.
      Refused: "I must see the Crown, and no space shows it."
      Refused: "I must see the Dodo, and no space shows it."
    """
  expect session.enter("d") == """
    The clerk of Delays will be with you shortly, and eventually is.
      Refused: "I must see the Acorn, and no space shows it."
      Refused: "I will not have the Thumb, and there it is in spaces 1 and 2."
    """
  expect session == Session(small_puzzle())
}

test "worn wax has to be remelted, which works only once" {
  var session = Session(small_puzzle())
  expect session.enter("a b c d").ends_with("worn too thin to take my stamp.\"")
  expect session.enter("remelt").contains("obliterating the Bell.")
  expect session.enter("remelt")
    == "  Refused: the wax has been remelted once, and won't stand it again."
}

test "the permit ends the game, with a score" {
  (route, score) = each(
    ("a b c remelt d", "You took 5 moves. It can't be done in fewer."),
    ("a b c remelt d d", "You took 6 moves. It can be done in 5."),
  )
  var session = Session(small_puzzle())
  expect session.enter("{route} permit").ends_with(score)
  expect session.status == :granted
}

test "undo takes back accepted moves, and passes over refusals" {
  var session = Session(small_puzzle())
  expect session.enter("a remelt c undo").starts_with("All record of the remelt is mislaid.")
  expect session.enter("undo").starts_with("All record of your visit to Agriculture is mislaid.")
  expect session.enter("undo") == "There's nothing to take back."
  expect session == Session(small_puzzle())
}

test "restart goes back to the fresh wax" {
  var session = Session(small_puzzle())
  _ = session.enter("a b remelt restart")
  expect session == Session(small_puzzle())
}
