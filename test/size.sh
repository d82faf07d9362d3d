#!/bin/sh
# Runs the built program on six sensors with a shared fault for each of their 63 sets.
set -eu

awk 'BEGIN {
  print "limit 0.01"
  for (s = 0; s < 6; s++) printf "sensor s%d cost=%d stuck=0.01%d23456789 trip=0.00%d987654321\n", s, s, s, s
  for (set = 1; set < 64; set++) {
    members = ""
    for (s = 0; s < 6; s++) if (int(set / 2 ^ s) % 2) members = members ",s" s
    printf "shared f%d sensors=%s stuck=1.%d23456e-6 trip=%d.7654321e-7\n", set, substr(members, 2), set, set
  }
}' > room.txt

start=$(date +%s)
"$PROGRAM" room.txt --all --exact > report.txt
echo "every design, exactly, took $(( $(date +%s) - start )) s"
grep -q '^19,291 distinct designs from 6 sensors and 63 shared faults,' report.txt
[ "$(grep -c '^  0.*[^]]$' report.txt)" = 19291 ]

"$PROGRAM" room.txt --all --one-in > report.txt
[ "$(grep -c '^  1 in [0-9,.]*  *1 in .*[^]]$' report.txt)" = 19291 ]

# Wiring that needs every sensor to work is above the limit, and each of the 69 faults defeats it.
{ cat room.txt; echo 'installed all(s5, all(s4, majority(s3, s2)), s1, s0)'; } > wired.txt
code=0
"$PROGRAM" wired.txt --exact > report.txt || code=$?
[ "$code" = 4 ]
faults="s0, s1, s2, s3, s4, s5, $(seq -f 'f%g' -s ', ' 63)"
grep -qF "all(s0, s1, s2, s3, s4, s5)  [above the limit, not recommended; defeated by $faults]" report.txt
grep -q '\[rewire only; defeated by ' report.txt

# Output that can't be written isn't a success.
if [ -c /dev/full ]; then
  for argument in room.txt --help; do
    code=0
    "$PROGRAM" "$argument" > /dev/full 2> errors.txt || code=$?
    [ "$code" = 3 ]
  done
fi

# Nor is a report whose reader leaves partway through. This one is far more than a pipe holds.
{ "$PROGRAM" room.txt --all 2> errors.txt || echo $? > code.txt; } | head -n 1 > first.txt
[ "$(cat code.txt)" = 3 ]
