#!/bin/sh
# Plays a hundred nights in one cabinet with the built program, $PROGRAM, in an empty folder.
set -eu

# Prints eight answers, which depend on the night's number.
answers() {
  for hour in 0 1 2 3 4 5 6 7; do echo $(( ($1 * 40503 >> (2 * hour)) % 4 + 1 )); done
}

for night in $(seq 1 99); do
  answers "$night" |
    "$PROGRAM" --cabinet nights --seed $((night % 7)) --keep "case-$night" > /dev/null
done

# Nothing that's there is touched by the last night, and a name that isn't text is passed over.
echo eggs > "nights/$(printf 'list\377')" || true
cksum nights/* > before
answers 100 | timeout 5 "$PROGRAM" --cabinet nights --keep case-100 > /dev/null
cksum nights/* | LC_ALL=C grep -av night-100- | cmp - before
cmp case-100 nights/night-100-sitting-1.txt

owed=$(cat case-* | awk -F '£' '/^Total/ { sum += $2 } END { print sum }')
grep -q "^Owing in all \.* £$owed\$" case-100
test "$(grep -c '^Night [0-9]* .*£' case-100)" = 99

# Counts the different lines that match a pattern in the first so many nights.
different() {
  for night in $(seq 1 "$1"); do grep -Eo "$2" "case-$night" | head -n 1; done | sort -u | wc -l
}

test "$(different 6 '^(MEMO FROM|REQUEST FOR|UNLAWFUL|FURTHER ARRIVALS|FAULT|DISPUTED)')" -eq 6
test "$(different 5 '^Cited: (being over|leaving all|entering|having neither|billowing)')" -eq 5
test "$(different 4 '^Cited: (being out|slipping|causing staff to clamp|making off)')" -eq 4

# No night repeats a line of verse.
for night in $(seq 1 100); do
  test -z "$(grep -E '^(  |     )[^ ]' "case-$night" | sort | uniq -d)"
done
