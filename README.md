# Nine Ministries, One Seal

A planning puzzle for the terminal. Your petition bears one blob of wax with six spaces. Each of
nine ministries demands to see some marks, refuses to see others, and presses its own over
particular spaces, so each approval may obliterate one that you still need. Find an order of visits
that leaves a seal which the Permit Office accepts.

    stet build
    tmp/main                          # a random petition
    tmp/main --level easy --seed 7    # the same petition every time
    tmp/main --seed 1 --stamps 4      # petition 1, on thinner wax

Part of the directory for `tmp/main --seed 1`, and what typing `g` does there:

      Ministry     Mark    1 2 3 4 5 6   Demands        Refuses
      Grievances   Goose   . . . G G .   Thumb          Ibis
      Heraldry     Hound   H H . . . .   Thumb          Acorn
      (your wax)           . . . T T .

    The clerk of Grievances sighs, having had a far worse day than you.
      Approved: the Goose comes down on spaces 4 and 5, obliterating the Thumb.

       .---1-------2-------3-------4-------5-------6---.
      (        |       |       | Goose | Goose |        )   5 of 6 stamps left
       '----------------=== ribbon ====----------------'    remelt unused

## Playing

The wax starts with your thumbprint. A mark counts as long as any space shows it. Every stamp wears
the wax, but a refusal costs nothing. Type one command on each line.

| Type | To |
|-|-|
| `a` to `i`, or a ministry's name or mark | visit that ministry |
| `permit` | present the petition at the Permit Office |
| `remelt` | once only, restore the wax. This wipes all spaces but 3 and 4, which lie on the ribbon |
| `hint` | learn the last move before the permit and why it's needed, then the one before that, and so on. If you're stuck, learn how many moves to undo |
| `undo`, `restart` | take back one move, or all of them |
| `survey` | see what each ministry, the remelt and the permit would do to your wax |
| `plan g c remelt b` | pencil in a new plan, and see how it would go. `plan` alone shows it again |
| `then a e`, `erase` | add moves to the end of the plan, or rub out its last one |
| `survey plan` | survey the wax where the plan ends, or just before its first refusal |
| `go` | make all of the plan's moves, or none if any would be refused. Each counts separately |
| `route` | see the moves that you've made and not undone |
| `look`, `help`, `quit` | see the directory, see the commands, or give up |

The porter, who gives the hints, remembers every ending of a route that he has told you, even after
`restart`. Of the shortest routes from your wax, he follows the one with the longest ending that you
know, and adds the move before it.

Pencil costs nothing. This is `plan g c a e` on the same petition:

    Your plan, in pencil:
      (your wax)   . . . T T .   6 left
      Grievances   . . . G G .   5 left, obliterates Thumb
      Customs      . C C G G .   4 left
      Agriculture  refused: needs Bell; has Goose
      Etiquette    not reached
      permit       not reached

When you make the plan's first move, it's struck off. `undo` and `restart` put it back, unless
`plan` has replaced the plan since.

| `--level` | Stamps before the wax is too thin | Fewest moves that win | Marks that the permit demands |
|-|-|-|-|
| `easy` | 7 | 5 or 6 | 3 |
| `normal` (the default) | 6 | 8 to 10, with the remelt | 3 |
| `hard` | 7 | 12 to 15, with the remelt | 4 |

`--stamps N`, from 3 to 12, gives you the same ministries, Permit Office and thumbprint on wax that
takes N stamps. The hints and the fewest moves go by that wax, so thicker wax may open a shorter way
than the table gives, even one with no remelt. If the petition can't be won on wax that thin, the
game says so and doesn't deal it. Without `--seed`, it picks one that can be won. No normal petition
can be won on fewer than 4 stamps, and no hard one on fewer than 6.

## What's proved

**The rules**

- A stamp replaces exactly the spaces it covers. A remelt wipes exactly the four outer spaces.
- A ministry admits you exactly when the wax shows all that it demands, shows nothing that it
  refuses, and can take a stamp. The permit is granted by the same test, without the stamp.
- A refused move changes nothing and has at least one reason. Each reason is a requirement that's
  really unmet, and a clerk's reasons include every mark that's missing or unwanted, and wax that's
  too thin.
- Every stamp wears the wax, and no series of moves remelts it twice. A thumbprint that's gone is
  never pressed again.
- `undo` takes back just the last move, and `restart` all of them. Your wax is always what your
  remaining moves make of the fresh wax. `hint`, `look` and `help` leave the game as it is.

**The petitions**

- The petition that you play is the one that's dealt for your `--level`, `--seed` and `--stamps`.
- Every petition can be won on the wax that you're dealt, and the game knows the fewest moves that
  win it. That the score prints this number is only tested.
- Without `--stamps`, a petition has the stamps and the fewest moves that the table above gives for
  its level, and a normal or hard one can't be won without the remelt.
- `--stamps N` leaves the offices and the thumbprint as they are. The wax takes exactly N stamps
  when it's fresh or remelted.
- A `--stamps` from 3 to 12 is refused only if your petition can't be won on that wax. Without
  `--seed`, it's refused only if no petition of the level can. Wax that's at least as thick as the
  level's own is never refused.
- The Permit Office lists as many demands as the table gives, and one refusal.
- On the level's own wax, each ministry can be reached by some order of visits. It lists one or two
  demands, one or two refusals, and two or three spaces.

**The hints**

- The route behind a hint wins from where you stand, and no shorter one does.
- No command makes the porter forget an ending that he has told.
- The moves chosen for a hint are an ending that he hasn't told, and are more than any told ending
  that finishes a shortest route from your wax, unless they're the whole route.
- The reason found for each move is true. If you left that move out, you'd get as far as the office
  that it names, and be refused for that reason.
- The move does what its reason says. It presses the mark that's demanded, removes at least part of
  the mark that's refused, or remelts wax that would be too thin.
- You're found to be stuck only if no route wins. The point that you're sent back to is the latest
  one from which a route does.

The proof stops at the route, the moves chosen from it, the reasons and the number of moves to undo.
That `hint` prints them, and in what words, is only tested. So are which route he follows when
several tie, and that he counts nothing as told that he didn't tell.

**The pencil**

- `survey`, `plan`, `then`, `erase` and `route` leave your wax, your moves and your hints as they
  are.
- If every move of the plan would be accepted, `go` leaves the wax, the moves, the plan and the
  hints as typing them would. Otherwise it changes nothing. It never presents the petition.
- `plan` replaces the plan, `then` adds to its end, and `erase` removes its last move. An accepted
  move is struck off exactly when it's the plan's first. `undo` puts it back at the front unless the
  plan has been replaced, and `restart` puts all such moves back in order. Nothing else changes the
  plan.
- `survey` has a row for every ministry, the remelt and the permit, each tried on your wax.
  `survey plan` tries them on the wax where the plan ends or is first refused.
- `plan`, `go` and `route` show a row for each move, tried on the wax that the moves before it
  leave. A plan ends with the permit's row, and says `not reached` for all that follows a refusal.
- The row for an accepted move has the wax and the stamps that making it would leave, and just the
  marks that it would obliterate. The row for a refusal has every unmet requirement, and its reasons
  name no other mark.

The top row, which shows the wax that the others start from, is only tested. So are the order of the
rows and of a refusal's parts, the headings, the names and the padding, and that there's no extra
row, or extra part such as a stray `too thin`.

**The screen**

- Any reply that changes the wax ends with the seal, drawn from the wax as it now is. The opening,
  `look` and `restart` end with your petition's directory and the seal, both for the present wax.
- The seal has each space's mark in its place, the stamps that are left, and whether the remelt is
  used.
- The directory has a row for each ministry, made from its stamp and from every mark that it demands
  or refuses. It also has a row for your wax, and a sentence with each of the Permit Office's marks.
- A refusal has a sentence for each reason. It names the mark, and for an unwanted mark, every space
  of the present wax that shows it.

The proof stops before the directory's rows are laid out and sentences are wrapped into lines. So
it's only tested that each mark is really printed, under the right heading, and that nothing more is
listed than should be.

**Crashes**

- Dealing a petition, writing the opening and answering a line never crash, unless memory runs out
  or you ask for 2^63 hints. The proof leaves out reading the options and your input, picking a
  seed, and printing.

## What's only tested

- Reading the options, and which command a typed line stands for. The proofs start from the result.
- That each reply is printed, and the exit codes.
- The opening's second line, and that the options on the last line bring back the same game.
- The words and numbers in an approval, a remelt, a hint and the score. The tests win games by
  following the printed hints.
- That hints ignore the plan, and the replies to an empty plan and to a wrong word in one.
- That the help lists each command, and the spaces that a remelt spares. The rest of its words are
  only compared with a copy.
- That an office lists no mark or space twice.
- That the generator finds a petition at all. It draws until it does, which took under half a second
  for each of 10,000 hard seeds.
- That the game finds a seed that can be won on thin wax. It picks until it does. Of 500 seeds, at
  least three in ten could be won on the thinnest wax that each level allows.

Random games are also compared, move by move, with a plain model of the rules in src/model.tests. In
some of them, src/screen.tests reads the printed directory, seal, refusals and hints back as a
player would, and they have to agree with the model exactly. Others mix play with the pencil
commands, whose rows have to match those of src/pencil_model.tests letter for letter. Others mix
hints with detours, undos and restarts, and each hint has to list just the moves that a model picks
from all of the shortest routes.
