# Reviews

## 2027-01-08, after `--stamps` (4f1f8eb)

**No bug found.**

What was tried, all on the built program:
- 2,000 petitions, over every level and wax, against a separate model that knew only the printed
  directory. It agreed on the 368 that were refused as too thin. The other 1,632 were played to a
  win, with random moves, pencil commands, undo, restart and hints. Every seal, refusal, row, hint
  and score agreed.
- 1,500 games without `--stamps` printed just what the build from before that option prints.
- 180 games with a picked seed, on the thinnest wax, came back exactly from their last line.
- Odd, missing and repeated option values, and the least and greatest seeds.
- CR LF, tabs, blank lines, bytes that aren't UTF-8, closed input, a full disk, a terminal with
  Ctrl-D and Ctrl-C, and the game piped into itself.
- A plan of two million moves, 200,000 undos, and hints on 12 stamps. None took two seconds.

For the owner to decide. NOTES.md gives each of these as a rule, so they aren't counted as bugs:
1. **Thinner wax is often refused**, though the ticket allows any N from 3 to 12. Of seeds 1 to 500,
   one stamp fewer than the level's own is refused for 137 normal petitions and 275 hard ones, as in
   `--seed 3 --stamps 5` and `--level hard --seed 1 --stamps 6`. So a player who has won a hard
   petition usually can't try it on thinner wax at all. This is the open question in NOTES.md.
2. **On thin wax, the directory may list a ministry that can never be reached**, and doesn't say so.
   Delays is one, with `--seed 7 --stamps 5`. On easy with 3 stamps, 62 of the 155 petitions that
   were dealt have one. They can all still be won.
3. **A detour can make the player pay for hints twice.** With `--seed 2`, type `hint` five times,
   then `e`, `hint`, `undo` and `hint`. The wax is as it was, but the last hint gives two moves
   where the fifth gave five, and each hint that wins them back counts in the score.
