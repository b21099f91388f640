# Notes

## Open questions about the spec
- **What does remelting do to the marks?** The spec doesn't say. If it wiped them all, it would be
  the same as starting again, and if it wiped none, its timing would hardly matter. So it wipes the
  four outer spaces, and spares the two in the middle, which lie on the petition's ribbon.
- **Who grants the permit?** Here it's a Permit Office, apart from the nine ministries. It demands
  and refuses marks as they do, but presses none. A route needn't call at all nine.
- **Does a mark have to be in a particular space?** Here it doesn't. A mark is visible as long as
  any one space shows it.
- **May a remelt be undone?** The spec says "only once", and has no undo. Here undoing it brings
  back the worn wax and the remelt together, so a player can try it at several points, but no route
  has two. The alternative is that only `restart` gives it back.
- **Should the game stop as soon as its output can't be written?** On a full disk it plays on until
  the game or the input ends, and reports the loss only then.
- **Is there a longest line?** Here there isn't. A line is held whole, so endless input with no line
  break uses up memory.

## Rules that must always hold
1. A stamp replaces exactly the spaces it covers, and leaves the others as they were.
2. Clerks judge only what is still visible. If the wax shows all that they demand and nothing that
   they refuse, and can take their stamp, I'm never turned away. Otherwise I always am.
3. Every refusal names a requirement that is actually unmet, and costs me nothing.
4. Every stamp wears the wax, worn-out wax takes no stamp, and I can remelt it only once.
5. Every petition that I'm dealt can be won.
6. A hint never misleads me. It works backward from the permit along a route that wins from where I
   stand, and says that I'm stuck only if I am.
7. I can plan from what's printed. The directory leaves out nothing that an office demands or
   refuses, and the seal and each refusal describe the wax as it is now.

## Other rules
- A visit or a remelt is one move. Refusals, moves that were undone and presenting the petition
  don't count toward the score.
- Undo and restart don't reset the count of hints, or how far back they've reached.
- A ministry may be visited any number of times. A stamp wears the wax even if it changes no space.
- The thumbprint can't be pressed again once it's gone.
- The permit has to be asked for, and the Permit Office accepts wax that's too thin for a stamp.
- Every ministry demands one or two marks, refuses one or two, covers two or three spaces, and can
  be reached by some order of visits.
- Hints follow a shortest route. If a move changes how that route ends, they resume from the part
  that's still the same.
- A hint says that a move will "blot out" a mark only if no space shows it afterward. Otherwise it
  says "blot out part of".
- Commands ignore case. The start of a ministry's name will do, and `visit` may come before it.
  `p`, `r`, `u`, `l`, `q` and `?` stand for permit, remelt, undo, look, quit and help, and `melt`
  for remelt. `h` is Heraldry.
- The program ends with 0 on a win, on `quit` or at the end of its input, with 1 if it can't read
  its input, with 2 for a wrong option, with 101 if its output was lost, and with 141 if the pipe
  that it prints to is closed. Nothing is saved.
