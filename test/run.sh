#!/bin/sh
# Runs the built program, $PROGRAM, in an empty folder.
set -eu

# Asks for every hint, and then plays the moves that they name, from the last line to the first.
win_by_hints() {
  yes hint | head -n 15 | "$PROGRAM" "$@" > hints
  awk '/^  Last of all:/ { count = 0 }
       /^  (Last of all|Before that):/ { sub(/^[^:]*: /, ""); sub(/,.*/, ""); moves[++count] = $0 }
       END { while (count > 0) print moves[count--]; print "permit" }' hints > moves
  "$PROGRAM" "$@" < moves > out
  if grep -q Refused out || ! grep -q "It can't be done in fewer" out; then
    echo "$*: the hints didn't win:"
    cat out
    exit 1
  fi
}

for level in easy normal hard; do
  for seed in 0 1 2 3 4 5 6 7 8 9 -9223372036854775808 9223372036854775807; do
    win_by_hints --level $level --seed=$seed
  done
done

# The thickest wax has the most states to search.
for level in easy normal hard; do
  for seed in 0 1 -9223372036854775808 9223372036854775807; do
    win_by_hints --level $level --seed=$seed --stamps 12
  done
done

# The game picks a petition that can be won on the thinnest wax, and its last line names it.
for wax in 'easy --stamps 3' 'normal --stamps 4' 'hard --stamps 6'; do
  again=$("$PROGRAM" --level $wax < /dev/null | sed -n 's/^To play this petition again: //p')
  test -n "$again"
  win_by_hints $again
done

# A 20 MB line is only an unknown command, and the last line needs no newline.
{ head -c 20000000 /dev/zero | tr '\0' x; printf '\nquit'; } | "$PROGRAM" --seed 1 > out
grep -q 'No office answers to that' out
grep -q 'You go home without a permit' out

# A plan of a million moves is kept whole, and follows the play. Each time that it's shown, six
# stamps are accepted and one is refused, and the other moves and the permit aren't reached.
{ printf 'plan g'; yes ' c' | head -n 999999 | tr -d '\n'; printf '\ng\nc\nrestart\ngo\n'; } > moves
"$PROGRAM" --seed 1 < moves > out
grep -q 'You stay where you are' out
test "$(grep -c 'not reached' out)" -eq $((2 * (1000000 - 7 + 1)))

# The game ends with its input.
"$PROGRAM" < /dev/null > out
grep -q 'To play this petition again' out

# A folder can't be read as input.
code=0
"$PROGRAM" --seed 1 < . > out 2> errors || code=$?
test $code -eq 1
grep -q '^ministries: ' errors

# Output that's lost to a full disk is reported.
code=0
"$PROGRAM" --seed 1 < /dev/null > /dev/full 2> errors || code=$?
test $code -eq 101
grep -q "couldn't write" errors

# A closed pipe ends the game quietly.
yes look | head -n 10000 > moves
{ code=0; "$PROGRAM" --seed 1 < moves 2> errors || code=$?; echo $code > code; } | head -n 1 > out
test "$(cat code)" -eq 141
test ! -s errors

"$PROGRAM" --help > out
grep -q usage out
grep -q -e '--stamps N' out
