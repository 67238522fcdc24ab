#!/bin/sh
# Runs about twelve days of records, at one a second, through each command of the built program.
set -eu

seq 1000000 | sed 's/.*/bus=4711 lat=52.& lon=13.404954 speed=31/' > records
"$PROGRAM" init bus
"$PROGRAM" add bus city

# A fast pipe ends batches at any byte, and their time runs out between reads as well as in them.
cat records | "$PROGRAM" append bus > confirmed
seq 1000000 | cmp - confirmed
"$PROGRAM" read bus city > waiting
paste confirmed records | cmp - waiting

# The most gaps that there can be, acknowledged from the far end.
seq 1000000 -2 2 | xargs "$PROGRAM" ack bus city
"$PROGRAM" status bus > status
grep -qx '1000000 records appended' status
grep -q '^uploader city: cursor 0, 500000 waiting: 1 3 5 ' status
"$PROGRAM" read bus city > odd
awk 'NR % 2' waiting | cmp - odd

# A rename keeps every one of those gaps.
"$PROGRAM" rename bus city council
"$PROGRAM" read bus council > renamed
cmp odd renamed
"$PROGRAM" rename bus council city
"$PROGRAM" status bus | cmp - status

# Every waiting id of an unreadable segment is named, however long that line gets.
first=bus/00000000000000001.seg
mv "$first" aside
mkdir "$first"
code=0
"$PROGRAM" read bus city > rest 2> named || code=$?
test "$code" = 4
{ sed -n 's/^spool: unreadable records: //p' named | tr ' ' '\n'; cut -f1 rest; } > accounted
seq 1 2 1000000 | cmp - accounted

# Output that can't be written stops the read, and isn't taken for another bad segment.
code=0
"$PROGRAM" read bus city > /dev/full 2> stopped || code=$?
test "$code" = 4
test "$(cat stopped)" = 'spool: "standard output": the disk is full'
rmdir "$first"
mv aside "$first"

seq 3 2 1000000 | xargs "$PROGRAM" ack bus city
test "$(echo bus/*.seg)" = bus/00000000000000001.seg
"$PROGRAM" ack bus city 1
test ! -e bus/00000000000000001.seg

# One record that's larger than a batch, and than the largest segment.
{ head -c 70000000 /dev/zero; echo; } > huge
cat huge | "$PROGRAM" append bus > confirmed
"$PROGRAM" read bus city > waiting
paste confirmed huge | cmp - waiting
