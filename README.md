# Nine Ministries, One Seal

A planning puzzle for the terminal. Your petition bears one blob of wax with six spaces. Each of
nine ministries demands to see some marks, refuses to see others, and presses its own over
particular spaces, so each approval may obliterate one that you still need. Find an order of visits
that leaves a seal which the Permit Office accepts.

    stet build
    tmp/main                          # a random petition
    tmp/main --level easy --seed 7    # the same petition every time

Part of the directory for `tmp/main --seed 1`, and what typing `g` does there:

      Ministry     Mark    1 2 3 4 5 6   Demands        Refuses
      Grievances   Goose   . . . G G .   Thumb          Ibis
      Heraldry     Hound   H H . . . .   Thumb          Acorn
      (your wax)           . . . T T .

    The clerk of Grievances sighs, having had a far worse day than you.
      Approved: the Goose comes down on spaces 4 and 5, obliterating the Thumb.

       .---1-------2-------3-------4-------5-------6---.
      (        |       |       | Goose | Goose |        )   5 of 6 stamps left
       '----------------=== ribbon ====----------------'    remelt unused

## Playing

The wax starts with your thumbprint. A mark counts as long as any space shows it. Every stamp wears
the wax, but a refusal costs nothing. Type one command on each line.

| Type | To |
|-|-|
| `a` to `i`, or a ministry's name or mark | visit that ministry |
| `permit` | present the petition at the Permit Office |
| `remelt` | once only, restore the wax. This wipes all spaces but 3 and 4, which lie on the ribbon |
| `hint` | learn the last move before the permit and why it's needed, then the one before that, and so on. If you're stuck, learn how many moves to undo |
| `undo`, `restart` | take back one move, or all of them |
| `look`, `help`, `quit` | see the directory, see the commands, or give up |

| `--level` | Stamps before the wax is too thin | Fewest moves that win |
|-|-|-|
| `easy` | 7 | 5 or 6 |
| `normal` (the default) | 6 | 8 to 10, with the remelt |
| `hard` | 7 | 12 to 15, with the remelt |

## What's proved

- A stamp replaces exactly the spaces it covers. A remelt wipes exactly the four outer spaces.
- A ministry admits you exactly when the wax shows all that it demands, shows nothing that it
  refuses, and can take a stamp. The permit is granted by the same test, without the stamp.
- A refused move changes nothing and has at least one reason. Each reason is a requirement that's
  really unmet, and a clerk's reasons include every mark that's missing or unwanted.
- Every stamp wears the wax, and no series of moves remelts it twice. Whatever you undo, your wax
  is what your remaining moves make of the fresh wax.
- Every petition that's dealt can be won, and not in fewer moves than its recorded best.
- The route behind a hint wins from where you stand. You're found to be stuck only if no route
  wins, and then there's a winning route from the point that you're sent back to.

## What's only tested

- Reading commands, drawing the wax, and putting refusals, hints and scores into words. The tests
  win games by following the printed hints.
- The reason that a hint gives for each move, and that a stuck player is sent back no further than
  is needed.
- That petitions have their level's length, and that the generator finds one at all. It draws until
  it does, which took under half a second for each of 1,500 hard seeds.
- That the game doesn't crash. Indexes and arithmetic that aren't proved safe are checked as it runs.

Random games are also compared, move by move, with a plain model of the rules in src/model.tests.
