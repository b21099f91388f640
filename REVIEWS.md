# Reviews

## 2027-01-08, after `--stamps` (4f1f8eb)

**No bug found.**

What was tried, all on the built program:
- 2,000 petitions, over every level and wax, against a separate model that knew only the printed
  directory. It agreed on the 368 that were refused as too thin. The other 1,632 were played to a
  win, with random moves, pencil commands, undo, restart and hints. Every seal, refusal, row, hint
  and score agreed.
- 1,500 games without `--stamps` printed just what the build from before that option prints.
- 180 games with a picked seed, on the thinnest wax, came back exactly from their last line.
- Odd, missing and repeated option values, and the least and greatest seeds.
- CR LF, tabs, blank lines, bytes that aren't UTF-8, closed input, a full disk, a terminal with
  Ctrl-D and Ctrl-C, and the game piped into itself.
- A plan of two million moves, 200,000 undos, and hints on 12 stamps. None took two seconds.

For the owner to decide. NOTES.md gives each of these as a rule, so they aren't counted as bugs:
1. **Thinner wax is often refused**, though the ticket allows any N from 3 to 12. Of seeds 1 to 500,
   one stamp fewer than the level's own is refused for 137 normal petitions and 275 hard ones, as in
   `--seed 3 --stamps 5` and `--level hard --seed 1 --stamps 6`. So a player who has won a hard
   petition usually can't try it on thinner wax at all. This is the open question in NOTES.md.
2. **On thin wax, the directory may list a ministry that can never be reached**, and doesn't say so.
   Delays is one, with `--seed 7 --stamps 5`. On easy with 3 stamps, 62 of the 155 petitions that
   were dealt have one. They can all still be won.
3. **A detour can make the player pay for hints twice.** With `--seed 2`, type `hint` five times,
   then `e`, `hint`, `undo` and `hint`. The wax is as it was, but the last hint gives two moves
   where the fifth gave five, and each hint that wins them back counts in the score.

## 2027-01-08, a second look (87f774a)

**No bug found.**

What was tried, all on the built program, where the review above didn't look:
- Hints on 1,800 games: seeds 1 to 300 of each level, on its own wax and on 12 stamps. A separate
  model listed every shortest route, and 1,244 games had several. The hinted route was always one of
  them, and stayed the same as it was played, undone a move at a time, and restarted. No hint asked
  for a mark that's pressed again before it's needed, or blotted one that comes back too soon.
- 5,400 games played until no move was left. Each "Undo N moves" was the least that would do, and
  no line was wider than 80 columns.
- 6,648 deals, with negative seeds, seeds near a million and seeds at powers of two. No two were
  alike, and the slowest took 1.1 seconds on a busy machine. 60 games started at once got 60 seeds.
- A player idle for 11 minutes, at a terminal and on a pipe, and output held up as long by Ctrl-S
  and by a full pipe. Suspending and resuming, a resize signal, non-blocking pipes, a socket, input
  a byte at a time, no last newline, and an empty or Turkish environment. No output changed.
- 31 lines that nearly are commands, such as `plan go`, `undo 2`, `plan g, c` and an arrow key.
- A session of 140,000 commands, which used no more memory than one of 7,000, and a word of 200 MB.

For the owner to decide. NOTES.md or README.md allows each of these, so they aren't counted as bugs:
1. **A hint can drop a move that it gave, though the player has made no wrong move.** With
   `--seed 5`, type `hint` seven times. They give `b h i a r g f`, and leave two moves to find.
   `h d` fits, but after `h`, the next `hint` gives Delays in place of Bridges, doesn't say that the
   route has changed, and reaches no further back. Both routes win in the fewest moves. Unlike point
   3 above, this takes no detour. It can happen in 155 of the 1,800 games.
2. **`restart` and a new `plan` can't be taken back, and don't ask first.** With `--seed 1`, type
   `plan g c b`, `go`, `plan h`, `restart` and `undo`. There's "nothing to take back", and neither
   `plan` nor `route` has the three moves. Typing `plan h` for `then h` loses a plan in the same way.
