#!/bin/sh
# Plays the built program, $PROGRAM, from dusk to dawn. It runs in an empty folder.
set -eu

printf '%s\n' appeal spread color apologize 1 2 3 4 > answers
"$PROGRAM" --seed 14 < answers > first
"$PROGRAM" --seed 14 < answers > again
"$PROGRAM" --seed 15 < answers > other

cmp first again
if cmp -s first other; then echo "two seeds gave the same night"; exit 1; fi
test "$(grep -c '^=== Dawn' first)" = 2

# A huge line and bytes that aren't text are only answers that he doesn't understand.
{ head -c 20000000 /dev/zero | tr '\0' x; printf '\n\377\376\n'; cat answers; } |
  "$PROGRAM" --seed 14 | grep -v '^Type 1 to 4' > noisy
grep -v '^Type 1 to 4' first | cmp - noisy

# So is a huge excuse, which gets the list of words.
{ printf 'appeal '; head -c 20000000 /dev/zero | tr '\0' x; echo; cat answers; } |
  "$PROGRAM" --seed 14 > hinted
test "$(grep -c '^dropping wind' hinted)" = 1
grep -Ev '^(His form has room|dropping wind)' hinted | cmp - first

# The kept file is the printed case, and the figures in its account add up.
"$PROGRAM" --seed 14 --keep case.txt < answers > /dev/null
sed '1,/tear here/d' first | sed 1d | cmp - case.txt
sed '1,/^=== Account/d' case.txt | awk -F '£' '
  /^Total/ { total = $2; next }
  { sum += $2 }
  END { exit !(total > 0 && sum == total) }'
