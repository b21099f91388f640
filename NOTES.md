# Notes

## Open questions about the spec
None.

## Rules that must always hold
1. A stamp replaces exactly the spaces it covers, and leaves the others as they were.
2. Clerks judge only what is still visible. If the wax shows all that they demand and nothing that
   they refuse, and can take their stamp, I'm never turned away. Otherwise I always am.
3. A refusal, from a clerk or in a row, names every unmet requirement and no other, and costs me
   nothing.
4. Every stamp wears the wax, worn-out wax takes no stamp, and I can remelt it only once. With
   `--stamps N`, fresh or remelted wax takes exactly N stamps.
5. Every petition that I'm dealt can be won.
6. A hint never misleads me. It works backward from the permit along a shortest route that wins from
   where I stand, each of its reasons is true, and it says that I'm stuck only if I am.
7. A hint that lists moves takes me further. Unless it gives the whole route, it tells me a new
   ending, with more moves than any told ending that finishes a shortest route from my wax.
8. I can plan from what's printed. The directory leaves out nothing that an office demands or
   refuses, the seal and each refusal describe the wax as it is now, and making the moves in the
   rows does exactly what they show.
9. Pencil costs nothing: of `survey`, `plan`, `then`, `erase`, `go` and `route`, only `go` changes
   my wax or my score. None counts as a hint, or says whether the permit is still within reach.
10. `go` leaves me exactly where typing its moves would, or exactly where I was.
11. The options on the last line bring back the very game that I played.

## Other rules
- A visit or a remelt is one move. Refusals, moves that were undone and presenting the petition
  don't count toward the score. Undo and restart don't reset the count of hints.
- Undoing the remelt brings back the worn wax and the remelt together.
- A ministry may be visited any number of times. A stamp wears the wax even if it changes no space.
- The thumbprint can't be pressed again once it's gone.
- The permit has to be asked for, and the Permit Office accepts wax that's too thin for a stamp.
- The Permit Office refuses one mark. Every ministry demands one or two marks, refuses one or two,
  covers two or three spaces, and can be reached by some order of visits on the level's own wax.
  Thinner wax may put one out of reach, without saying so.
- Wax on which the petition can't be won is a wrong option: nothing is printed but a message on
  standard error that names `--stamps`.
- The opening's second line and the last line give the stamps whenever `--stamps` is given, even if
  it's the level's own number.
- An ending has been told if any earlier hint ended with those moves, in that order.
- If routes tie, a hint follows the one whose ending was told most recently, even by a hint that
  only repeated it. If they still tie, or none has a told ending, it follows the first in
  alphabetical order, comparing from my next move, with the remelt after Ink.
- A hint's reason for a move is the first refusal that I'd meet if I left that move out.
- A hint says that a move will "blot out" a mark only if no space shows it afterward. Otherwise it
  says "blot out part of".
- A clerk who refuses a mark names every space that shows it.
- Commands ignore case. The start of a ministry's name will do, and `visit` may come before it.
  `p`, `r`, `u`, `l`, `q` and `?` stand for permit, remelt, undo, look, quit and help, and `melt`
  for remelt. `h` is Heraldry.
- Each word after `plan` or `then` is a one-word way to type a visit or the remelt. Any other, even
  `permit` or `visit`, leaves the plan unchanged, and the first such word is reported by its place.
- A row lists marks alphabetically, and a refusal's parts in the order `needs`, `has`, `too thin`.
- A plan keeps the moves after its first refusal. Their rows, and the permit's, say `not reached`.
- Only `plan` with moves after it replaces the plan, even if they're the same moves. `then` and
  `erase` never do, even when they start a plan or empty it.
- `restart` and a new `plan` don't ask first.
- Neither a line nor a plan has a limit on its length.
- The program ends with 0 on a win, on `quit` or at the end of its input, with 1 if it can't read
  its input, with 2 for a wrong option, and with 141 if the pipe that it prints to is closed. If its
  output can't be written, it plays on, reports the loss at the end, and ends with 101.
- Nothing is saved.
