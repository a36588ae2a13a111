#!/bin/sh
# Runs the built program on what's too large or too real for the simulated tests:
# - an election with 100,000 ballots, by itself, with quotas, and with fixed names too
# - 100,000 quotas and reservations, which are counted, and refused with one more line
# - 100,000 groups that each have both a quota and a reservation
# - an output that can't be written
set -eu

# expect_exit CODE ARGUMENT... runs the program, and keeps its standard error in `complaint`.
expect_exit() {
  expected=$1
  shift
  code=0
  "$PROGRAM" "$@" 2> complaint || code=$?
  if [ "$code" -ne "$expected" ]; then
    echo "phragmen $*: exited with $code, and not $expected" >&2
    return 1
  fi
}

# 100 candidates, 100 positions and 100,000 ballots, of which nearly all differ
awk 'BEGIN {
  srand(1894)
  for (n = 1; n <= 100; n++) everyone = everyone (n > 1 ? ", " : "") "C" n
  print "positions: 100\nvoters: 100000\ncandidates: " everyone "\ntiebreak: " everyone
  for (ballot = 0; ballot < 100000; ballot++) {
    line = ""
    for (n = 1 + int(rand() * 20); n <= 100; n += 1 + int(rand() * 20))
      line = line (line == "" ? "" : ", ") "C" n
    print "1: " line
  }
}' > large

"$PROGRAM" large > worksheet
"$PROGRAM" --list-only large > list
tail -n 100 worksheet | diff - list
[ "$(awk '{ print $2 }' list | sort -u | wc -l)" -eq 100 ]

# After round n, the loads of all 100,000 voters add up to n.
awk '$1 == "Total" && NF == 3 { print $2, $3 }' worksheet > totals
seq 100 | sed 's/^/100000 /' | diff - totals

# Quotas that make the odd and even candidates share each pair of positions
cp large paired
for first in 1 2; do
  members=$(seq "$first" 2 100 | sed 's/^/C/' | paste -s -d , -)
  for pairs in $(seq 50); do echo "quota $pairs in top $((2 * pairs)) for half $first: $members"; done
done >> paired
"$PROGRAM" --list-only paired > list
awk '{ odd += substr($2, 2) % 2 } NR % 2 == 0 && odd != NR / 2 { exit 1 } END { if (NR != 100) exit 1 }' list

# The same quotas, with each odd candidate fixed in the reverse order
seq 1 2 100 | awk '{ print "fixed " 101 - $1 ": C" $1 }' | cat paired - > settled
"$PROGRAM" settled > worksheet
tail -n 100 worksheet | awk 'NR % 2 == 0 && ($2 != "C" 101 - NR || $3 != "fixed") { exit 1 }'
awk '$1 == "Total" && NF == 3 { print $2, $3 }' worksheet | diff - totals

# 100,000 groups and as many reservations, with no room left for one more line
awk 'BEGIN {
  print "positions: 200000\ncandidates: Ann, Bo\n2: Ann\n1: Bo"
  for (n = 1; n <= 100000; n++) {
    print "quota 1 in top " (2 * n) " for group " n ": Bo"
    print "reserved " (2 * n) " for nobody:"
  }
}' > crowded
expect_exit 1 --list-only crowded > list
grep -q '^ *1  Bo  *held for group 1$' list
echo 'quota 1 in top 77777 for one more: Ann' | cat crowded - | expect_exit 2 -
grep -q 'line 200005: .* the top 77778, which has 38889 open positions' complaint
echo 'fixed 1: Ann' | cat crowded - | expect_exit 2 -
grep -q 'line 200005: .* up to line 5 .* the top 2, which has 0 open positions' complaint

# 100,000 groups, whose quotas only fit because each has a reserved position
awk 'BEGIN {
  print "positions: 200000\ncandidates: Ann, Bo\n2: Ann\n1: Bo"
  for (n = 1; n <= 100000; n++) {
    print "quota 2 in top " (2 * n) " for group " n ": Bo"
    print "reserved " (2 * n) " for GROUP " n ": Bo"
  }
}' > helped
expect_exit 1 helped > worksheet
[ "$(grep -c '^ *Reserved for group' worksheet)" -eq 100000 ]
grep -q '^ *2  Bo  *reserved for GROUP 1$' worksheet

if [ -c /dev/full ]; then
  printf 'positions: 1\ncandidates: Ann\n1: Ann\n' | expect_exit 4 - > /dev/full
  grep -q 'the output is incomplete' complaint
fi
