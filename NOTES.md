# Notes

## Open questions about the spec
None.

## Rules that must always hold
1. A stamp replaces exactly the spaces it covers, and leaves the others as they were.
2. Clerks judge only what is still visible. If the wax shows all that they demand and nothing that
   they refuse, and can take their stamp, I'm never turned away. Otherwise I always am.
3. Every refusal names a requirement that is actually unmet, and costs me nothing.
4. Every stamp wears the wax, worn-out wax takes no stamp, and I can remelt it only once.
5. Every petition that I'm dealt can be won.
6. A hint never misleads me. It works backward from the permit along a shortest route that wins from
   where I stand, each of its reasons is true, and it says that I'm stuck only if I am.
7. I can plan from what's printed. The directory leaves out nothing that an office demands or
   refuses, and the seal and each refusal describe the wax as it is now.
8. A row never misleads me: making those moves does exactly what it shows, and a refusal lists every
   unmet requirement and no other.
9. Pencil costs nothing: of `survey`, `plan`, `then`, `erase`, `go` and `route`, only `go` changes
   my wax or my score. None counts as a hint, or says whether the permit is still within reach.
10. `go` leaves me exactly where typing its moves would, or exactly where I was.
11. With `--stamps N`, fresh or remelted wax takes exactly N stamps.
12. The options on the last line bring back the very game that I played.
13. Without `--stamps`, every game is exactly as it was before that option was added, except for
    which moves a hint lists.
14. A hint that lists moves tells me an ending that I haven't been told before, unless it gives the
    whole route.
15. If an ending that I've been told finishes a shortest route from my wax, the next hint gives more
    moves than that ending has, or the whole route.

## Other rules
- A visit or a remelt is one move. Refusals, moves that were undone and presenting the petition
  don't count toward the score.
- Undo and restart don't reset the count of hints.
- Undoing the remelt brings back the worn wax and the remelt together.
- A ministry may be visited any number of times. A stamp wears the wax even if it changes no space.
- The thumbprint can't be pressed again once it's gone.
- The permit has to be asked for, and the Permit Office accepts wax that's too thin for a stamp.
- Every ministry demands one or two marks, refuses one or two, covers two or three spaces, and can
  be reached by some order of visits on the level's own wax. Thinner wax may put one out of reach,
  without saying so.
- Wax on which the petition can't be won is a wrong option: nothing is printed but a message on
  standard error that names `--stamps`.
- Without `--seed`, the game picks among the petitions that can be won on the wax. It refuses only
  wax that's too thin for the whole level: 3 stamps on normal, and 3 to 5 on hard.
- The opening's second line and the last line give the stamps whenever `--stamps` is given, even if
  it's the level's own number.
- An ending has been told if any earlier hint ended with those moves, in that order. Nothing makes
  the porter forget one, not even `restart`.
- Of the shortest routes that win from my wax, a hint follows the one that finishes with the longest
  ending that has been told. It gives that ending and the move before it, or the whole route if
  there's no move before it. It ignores the plan.
- If routes tie, a hint follows the one whose ending was told most recently, even by a hint that
  only repeated it. If they still tie, or none has a told ending, it follows the first in
  alphabetical order, comparing from my next move, with the remelt after Ink.
- A hint says that a move will "blot out" a mark only if no space shows it afterward. Otherwise it
  says "blot out part of".
- Commands ignore case. The start of a ministry's name will do, and `visit` may come before it.
  `p`, `r`, `u`, `l`, `q` and `?` stand for permit, remelt, undo, look, quit and help, and `melt`
  for remelt. `h` is Heraldry.
- Each word after `plan` or `then` is a one-word way to type a visit or the remelt. Any other, even
  `permit` or `visit`, leaves the plan unchanged, and the first such word is reported by its place.
- A row lists marks alphabetically, and a refusal's parts in the order `needs`, `has`, `too thin`.
- A plan keeps the moves after its first refusal. Their rows, and the permit's, say `not reached`.
- An accepted move that is the plan's first is struck off it. Undoing that move puts it back at the
  front, unless `plan` has replaced the plan since. `restart` does what undoing every move would.
- Only `plan` with moves after it replaces the plan, even if they're the same moves. `then` and
  `erase` never do, even when they start a plan or empty it.
- `restart` and a new `plan` don't ask first.
- Neither a line nor a plan has a limit on its length.
- If its output can't be written, the game plays on, and reports the loss at the end.
- The program ends with 0 on a win, on `quit` or at the end of its input, with 1 if it can't read
  its input, with 2 for a wrong option, with 101 if its output was lost, and with 141 if the pipe
  that it prints to is closed. Nothing is saved.
