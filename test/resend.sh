#!/bin/sh
# Kills two real appends for one source again and again. Each round resends everything from the
# start, and every number has to end up stored exactly once.
set -eu

"$PROGRAM" init bus --segment-bytes 2000
"$PROGRAM" add bus city

# Sends bursts of 50, in which each record is its own number.
produce() {
  for burst in $(seq 0 199); do
    seq $((burst * 50 + 1)) $((burst * 50 + 50)) | awk '{ print $0 "\t" $0 }' || return 0
    sleep 0.002
  done
}

touch first second  # A kill may come before either has been opened.
for round in $(seq 30); do
  produce 2> /dev/null | "$PROGRAM" append bus --source door > first &
  first=$!
  produce 2> /dev/null | "$PROGRAM" append bus --source door > second &
  second=$!
  sleep "$(printf '0.%02d' "$round")"
  kill -9 "$first" "$second" 2> /dev/null || true  # They may have finished.
  wait 2> /dev/null

  # The records and the numbers agree, and take in all that was answered.
  "$PROGRAM" read bus city > waiting
  count=$(wc -l < waiting)
  seq "$count" > numbers
  paste numbers numbers | cmp - waiting
  test "$count" -ge "$(wc -l < first)"
  test "$count" -ge "$(wc -l < second)"
  if [ "$count" -gt 1 ]; then test "$("$PROGRAM" stored bus door)" = "1-$count"; fi
done

produce | "$PROGRAM" append bus --source door > answers
{ sed 's/.*/repeat/' numbers; seq $((count + 1)) 10000; } | cmp - answers
seq 10000 > numbers
"$PROGRAM" read bus city > waiting
paste numbers numbers | cmp - waiting
