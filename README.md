# Nine Ministries, One Seal

This is a planning puzzle for the terminal. Your petition bears one blob of wax with six spaces.
Each of nine ministries demands to see some marks, refuses to see others, and presses its own over
particular spaces, so each approval may obliterate one that you still need. You win by finding an
order of visits that leaves a seal which the Permit Office accepts.

## A first game

Run `stet build` at the top of this project, which makes the program tmp/main. Here is a whole game
with it. Type what follows `$` in your shell, and what follows `>` in the game.

```text
$ tmp/main --seed 1
NINE MINISTRIES, ONE SEAL
Petition 1 (normal)

Your petition has one blob of wax, with six spaces. A clerk who sees every
mark that the ministry demands, and none that it refuses, presses its mark
over its own spaces, and whatever was there is gone. A mark counts as long as
any space shows it. Each stamp wears the wax, but a refusal costs nothing.

  a to i    visit the ministry with that initial (its name or mark works too)
  permit    present the petition at the Permit Office
  remelt    once only: restore the wax, and wipe all spaces but 3 and 4
  hint      ask the porter, who works backward from the permit a move at a time
  undo      take back your last move
  restart   take back all of them
  survey    see what each office would do now (or after the plan: survey plan)
  plan      show your plan, or pencil in a new one: plan g c remelt b
  then      add moves to the end of the plan: then a e
  erase     rub out the plan's last move
  go        make all of the plan's moves, if none would be refused
  route     show the moves that you've made
  look      show the ministries and the wax again
  help      show this list
  quit      give up

  Ministry     Mark    1 2 3 4 5 6   Demands        Refuses
  Agriculture  Acorn   . . . A . A   Bell           Fish, Goose
  Bridges      Bell    B . B . . .   Crown          Acorn
  Customs      Crown   . C C . . .   Goose          Dodo
  Delays       Dodo    . . . D . D   Ibis           Eel
  Etiquette    Eel     E . E . E .   Acorn, Bell    Thumb
  Ferries      Fish    F F . F . .   Eel            Thumb
  Grievances   Goose   . . . G G .   Thumb          Ibis
  Heraldry     Hound   H H . . . .   Thumb          Acorn
  Ink          Ibis    I I . . . .   Goose          Dodo, Hound
  (your wax)           . . . T T .

The Permit Office demands the Acorn, the Eel and the Ibis, and refuses the
Goose.

   .---1-------2-------3-------4-------5-------6---.
  (        |       |       | Thumb | Thumb |        )   6 of 6 stamps left
   '----------------=== ribbon ====----------------'    remelt unused

Where to?
> g

The clerk of Grievances sighs, having had a far worse day than you.
  Approved: the Goose comes down on spaces 4 and 5, obliterating the Thumb.

   .---1-------2-------3-------4-------5-------6---.
  (        |       |       | Goose | Goose |        )   5 of 6 stamps left
   '----------------=== ribbon ====----------------'    remelt unused

Where to?
> a

The clerk of Agriculture brushes the straw off the counter.
  Refused: "I must see the Bell, and no space shows it."
  Refused: "I will not have the Goose, and there it is in spaces 4 and 5."

Where to?
> hint

The porter counts backward from the permit on his fingers.
  Last of all: Etiquette, for the Eel that the Permit Office demands.
"That leaves 6 earlier moves for you to find."

Where to?
> plan c b remelt i d a e

Your plan, in pencil:
  (your wax)   . . . G G .   5 left
  Customs      . C C G G .   4 left
  Bridges      B C B G G .   3 left
  remelt       . . B G . .   6 left, obliterates Crown
  Ink          I I B G . .   5 left
  Delays       I I B D . D   4 left, obliterates Goose
  Agriculture  I I B A . A   3 left, obliterates Dodo
  Etiquette    E I E A E A   2 left, obliterates Bell
  permit       would be granted

Where to?
> go

You make the rounds:
  Customs      . C C G G .   4 left
  Bridges      B C B G G .   3 left
  remelt       . . B G . .   6 left, obliterates Crown
  Ink          I I B G . .   5 left
  Delays       I I B D . D   4 left, obliterates Goose
  Agriculture  I I B A . A   3 left, obliterates Dodo
  Etiquette    E I E A E A   2 left, obliterates Bell

   .---1-------2-------3-------4-------5-------6---.
  (  Eel   | Ibis  | Eel   | Acorn | Eel   | Acorn  )   2 of 6 stamps left
   '----------------=== ribbon ====----------------'    remelt used

Where to?
> permit

The Registrar of Permits holds your seal up to the window.
  "I can find nothing wrong with it. How irregular."

  +===============================================+
  |          P E R M I T   G R A N T E D          |
  |   The bearer may now apply for a petition.    |
  +===============================================+

You took 8 moves and 1 hint. It can't be done in fewer.

To play this petition again: --level normal --seed 1
```

## How to play

Type one command on each line. The game opens with the rules and the list of commands, as above. The
directory below them shows each ministry's stamp, lined up with your wax, which starts with only
your thumbprint. The picture of the seal says how many more stamps the wax can take. You can remelt
it once to restore them all, but only spaces 3 and 4, which lie on the ribbon, keep their marks.

**Planning in pencil costs nothing.** `survey` tries every office and the remelt on your wax, and
`plan` tries a series of moves. `survey plan` surveys the wax where the plan ends, or just before
its first refusal. `go` makes all of the plan's moves, or none if any would be refused, and each
counts separately. When you make the plan's first move, it's struck off. `undo` and `restart` put it
back at the front, unless `plan` has replaced the plan since.

**The porter gives the hints.** He tells you the last move before the permit and why it's needed,
then the one before that, and so on. He remembers every ending of a route that he has told you, even
after `restart`. Of the shortest routes from your wax, he follows the one with the longest ending
that you know, and adds the move before it, if there is one. He ignores your plan. If you're stuck,
he tells you how many moves to undo.

**The options choose the petition.** `tmp/main` alone deals a random one, and `--seed N` deals the
same one every time. `--level` sets how hard it is.

| `--level` | Stamps before the wax is too thin | Fewest moves that win | Marks that the permit demands |
|-|-|-|-|
| `easy` | 7 | 5 or 6 | 3 |
| `normal` (the default) | 6 | 8 to 10, with the remelt | 3 |
| `hard` | 7 | 12 to 15, with the remelt | 4 |

`--stamps N`, from 3 to 12, gives you the same ministries, Permit Office and thumbprint on wax that
takes N stamps. The hints and the fewest moves go by that wax, so thicker wax may open a shorter way
than the table gives, even one with no remelt. If the petition can't be won on wax that thin, the
game says so and doesn't deal it. Without `--seed`, it picks one that can be won. No normal petition
can be won on fewer than 4 stamps, and no hard one on fewer than 6, so those are always refused.

## What's proved

`stet prove` shows that these hold in every game.

- **The rules are kept.** A stamp replaces exactly its spaces and wears the wax. The remelt works
  once, and wipes exactly the four outer spaces. You're refused just when a requirement is unmet,
  and then nothing changes. `undo` takes back just the last move, and `restart` all of them.
- **Your petition can be won.** It's the one that your options ask for, and on the level's own wax
  it fits the table above. `--stamps` changes only how many stamps the wax takes. A number from 3 to
  12 is refused only if you couldn't win on it, and never if it's the level's own or more.
- **The hints are sound.** Each follows a shortest route from your wax, has a true reason for each
  move, and goes past every ending of such a route that you've been told, unless it's the whole
  route. You're called stuck only if you are, and sent back to the last point where you could win.
- **The pencil is free and exact.** Of its commands, only `go` changes the game, and it does what
  typing the moves would, or nothing. The plan changes only as described above. The row for each
  move that's reached has the wax that it would leave, or every requirement that's unmet.
- **The screen keeps up.** Any reply that changes the wax ends with the seal as it now is. The
  opening, `look` and `restart` show the directory too, which is made from all that each office
  demands and refuses. A refusal has a sentence for each unmet requirement.
- **Play doesn't crash.** Dealing a petition, writing the opening and answering a line never do,
  unless memory runs out or you ask for 2^63 hints.

## What's only tested

`stet test --scripts` checks the rest, with written-out games, and with random games that are
compared with plain models of the rules, the pencil and the hints.

- **Input and output aren't proved.** That covers reading the options, which command a line stands
  for, printing the replies, the exit codes, and that the last line brings back the same game.
- **Most of the wording and layout isn't proved.** The proofs stop before a hint, an approval, a
  remelt or the score is put into words and numbers, and before the directory is set in columns or
  a sentence is wrapped. They leave out the headings, names and order of the rows, the top row that
  shows the starting wax, the help, the one-line replies, and that nothing extra is printed.
- **The porter's finer points aren't proved.** Tests check which route he follows when several tie,
  that he ignores the plan, and that he counts nothing as told that he didn't tell.
- **Dealing isn't proved to finish.** The game draws petitions, and on thin wax picks seeds, until
  one will do. It's also only tested that an office lists no mark or space twice.

To work on the code, start with AGENTS.md. NOTES.md has the finer rules.
