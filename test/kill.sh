#!/bin/sh
# Kills a real producer again and again while two uploaders work. Each of them has to get every
# confirmed record exactly once, under the id that it was confirmed with.
set -eu

"$PROGRAM" init bus --segment-bytes 2000
"$PROGRAM" add bus city
"$PROGRAM" add bus depot

# Delivers a batch, and acknowledges it backward.
upload() {
  "$PROGRAM" read bus "$1" --limit 500 > "$1.batch"
  cat "$1.batch" >> "$1.delivered"
  cut -f1 "$1.batch" | sort -rn | xargs -r "$PROGRAM" ack bus "$1"
}

upload_until_done() {
  while [ ! -e done ]; do upload "$1"; done
  upload "$1"
  while [ -s "$1.batch" ]; do upload "$1"; done
}

trap 'touch done' EXIT
upload_until_done city &
city=$!
upload_until_done depot &
depot=$!

produce() {
  for burst in $(seq 200); do
    seq -f "round $1 burst $burst record %g end" 40 || return 0
    sleep 0.002
  done
}

for round in $(seq 30); do
  produce "$round" | "$PROGRAM" append bus > ids &
  producer=$!
  sleep "0.0$((round % 8 + 2))"
  kill -9 "$producer" 2> /dev/null || true  # It may have finished.
  wait "$producer" 2> /dev/null || true

  # The kill may have cut the last id short, so take only whole lines.
  head -n "$(wc -l < ids)" ids | awk -v round="$round" '{
    printf "%s\tround %d burst %d record %d end\n", $0, round, (NR - 1) / 40 + 1, (NR - 1) % 40 + 1
  }' >> confirmed
done

# A last change deletes whatever the last kill left.
echo 'round 0 burst 0 record 0 end' | "$PROGRAM" append bus > last
touch done
wait "$city"
wait "$depot"

cmp city.delivered depot.delivered
seq "$(cat last)" > all
cut -f1 city.delivered | cmp - all
test "$(grep -cv ' end$' city.delivered)" = 0

sort confirmed > expected
test -s expected
test -z "$(sort city.delivered | comm -13 - expected)"
test "$(ls bus | grep -c 'seg$')" = 0
