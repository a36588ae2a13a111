#!/bin/sh
# Runs the built program on a large election, and with an output that can't be written.
set -eu

# 100 candidates, 100 positions and 100,000 ballots, of which nearly all differ
awk 'BEGIN {
  srand(1894)
  for (n = 1; n <= 100; n++) everyone = everyone (n > 1 ? ", " : "") "C" n
  print "positions: 100\nvoters: 100000\ncandidates: " everyone "\ntiebreak: " everyone
  for (ballot = 0; ballot < 100000; ballot++) {
    line = ""
    for (n = 1 + int(rand() * 20); n <= 100; n += 1 + int(rand() * 20))
      line = line (line == "" ? "" : ", ") "C" n
    print "1: " line
  }
}' > large

"$PROGRAM" large > worksheet
"$PROGRAM" --list-only large > list
tail -n 100 worksheet | diff - list
[ "$(awk '{ print $2 }' list | sort -u | wc -l)" -eq 100 ]

# After round n, the loads of all 100,000 voters add up to n.
awk '$1 == "Total" && NF == 3 { print $2, $3 }' worksheet > totals
seq 100 | sed 's/^/100000 /' | diff - totals

if [ -c /dev/full ]; then
  code=0
  printf 'positions: 1\ncandidates: Ann\n1: Ann\n' | "$PROGRAM" - > /dev/full 2> complaint || code=$?
  [ "$code" -eq 4 ]
  grep -q 'the output is incomplete' complaint
fi
