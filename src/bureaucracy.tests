import ./samples { small_bureaucracy, small_wax }

test "each ministry has a mark of its own, with the same initial" {
  ministry = each(Ministry.all)
  expect ministry.mark.title[0] == ministry.title[0]
  expect Ministry.all.count(other => other.title[0] == ministry.title[0]) == 1
}

test "a visit presses the ministry's mark over its spaces" {
  next = small_bureaucracy().after(small_wax(), :visit(:agriculture))
  expect next?.spaces == [:thumb, :thumb, :acorn, none, none, :acorn]
}

test "a refusal lists all that's wrong" {
  expect small_bureaucracy().after(small_wax(), :visit(:customs)) is none
  expect small_bureaucracy().objections(Wax([0], 0), :visit(:customs))
    == [:missing(:acorn), :missing(:bell), :unwanted(:thumb), :too_thin]
}

test "a mark that was pressed over neither satisfies nor offends" {
  buried = small_wax().stamped(:acorn, [2]).stamped(:bell, [0, 1])
  expect small_bureaucracy().objections(buried, :visit(:customs)) == []
  expect small_bureaucracy().objections(buried, :visit(:bridges)) == [:missing(:thumb)]
}

test "a second remelt is refused" {
  expect small_bureaucracy().objections(small_wax(), :remelt) == []
  expect small_bureaucracy().objections(small_wax().remelted(), :remelt) == [:already_remelted]
}
