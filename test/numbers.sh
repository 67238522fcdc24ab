#!/bin/sh
# Sends a million numbered lines in a scrambled order, each with a gap after it, and then resends
# them among the million that fill those gaps.
set -eu

"$PROGRAM" init bus
"$PROGRAM" add bus city

# Prints a line for each of 1 to $1 times $2, with a large number that ends in that product.
scrambled() {
  awk -v count="$1" -v step="$2" 'BEGIN {
    for (i = 0; i < count; i++) {
      n = (i * 618031 % count + 1) * step
      printf "99999999%07d\tdoor=2 boarded=%d\n", n, n
    }
  }'
}

scrambled 1000000 2 | tee sent | "$PROGRAM" append bus --source door > answers
seq 1000000 | cmp - answers
"$PROGRAM" read bus city > waiting
cut -f2 sent | paste answers - | cmp - waiting
"$PROGRAM" stored bus door > runs
cut -f1 sent | sort | cmp - runs
"$PROGRAM" status bus > status
grep -q '^source door: 1000000 stored: 999999990000002 999999990000004 ' status
"$PROGRAM" ack bus city 1-1000000

scrambled 2000000 1 | tee sent | "$PROGRAM" append bus --source door > answers
awk '{ print ($1 ~ /[02468]$/ ? "repeat" : 1000000 + ++stored) }' sent | cmp - answers
test "$("$PROGRAM" stored bus door)" = 999999990000001-999999992000000

"$PROGRAM" forget bus door
test -z "$("$PROGRAM" stored bus door)"
