#!/bin/sh
# Plays the built game, $PROGRAM, in an empty folder.
set -e

"$PROGRAM" --help | grep -q usage

# Give up on a call to read its answer, and then ring again and win.
echo 'hang up' | "$PROGRAM" --call 7 > lost
sed -n '/^It can be done in/,/^$/p' lost | grep '^  ' > answer
sed -n 's/^At step \([0-9]*\),.*/\1/p' lost >> answer
"$PROGRAM" --call 7 < answer | grep -q '^3 stars from 1 call'

# Each reply has to arrive while the input is still open.
mkfifo typed
"$PROGRAM" --call 7 < typed > replies &
exec 3> typed
echo count >&3
tries=0
until grep -q 'Hang on' replies; do
  tries=$((tries + 1))
  [ "$tries" -le 300 ]
  sleep 0.1
done
exec 3>&-
wait $!

# A huge line, and bytes that aren't text, are only misunderstood.
{ printf 'push '; yes 'plank x' | head -n 500000 | tr '\n' ' '; printf '\n\377\376\nquit\n'; } > junk
"$PROGRAM" --call 7 < junk > out
grep -q '^His names are' out
grep -q "^That isn't a command" out
grep -q '^You take off the headset' out

# A shift exits by itself after its fifth call, though more input would never stop coming.
yes "$(printf 'hang up\nnext')" | "$PROGRAM" --shift 4294967295 > out
grep -q '^==== Call 35 (5 of 5) ====' out
grep -q '^0 stars out of 15. Moved to the warehouse.' out

# A long run of calls.
yes "$(printf 'hang up\nnext')" | head -n 2000 | "$PROGRAM" --call 0 > out
grep -q '^0 stars from 1,000 calls' out
