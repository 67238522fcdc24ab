# Reviews

## 2027-01-06, of f5c01ec
Two bugs, both about a full disk. Neither loses a confirmed record or acknowledgment.

### Bug 1: an `ack` that adds no gap can stop a full disk from draining

    spool init bus; spool add bus city; spool add bus depot
    seq 54000 | spool append bus
    spool ack bus city $(seq 1 3 54000)
    # The disk now fills, once. Nothing crashes, and no other program takes room afterwards.
    spool ack bus city $(seq 2 3 54000)    # exits with 0
    spool ack bus city 3
    spool ack bus depot 1

**Right answer:** the last two exit with 0, even if the one before has to fail for that. Each
acknowledges its uploader's oldest record. NOTES.md says that an `ack` that adds no gap isn't held
back, and README.md that the reserve lets acknowledgments be saved on a full disk. None of the
accepted ways to lose the reserve applies.

**What it did:** both exit with 4, and `"bus/spool.manifest": the disk is full`. So do
`ack bus depot 1-54000`, `ack bus city 1-10000`, `forget` and a `rename` to a shorter name. `append`
fails too, so recording stays stopped. The manifest had gone from 104 KB to 209 KB, and the reserve
from 262 KB to 160 KB. Of the commands tried, only `ack bus city 1-20000` got through. Sending the
second list 1,000 ids at a time gets stuck too, but 100 or 500 at a time didn't.

Seen in the built program, with its writes held to a quota, and in a scenario test with one
`set_free_bytes(0)`.

### Bug 2: a source's gaps take twice the room that README.md allows
Send `append bus --source door` the numbers 900000000000000 + 3i and 900000000000001 + 3i, for each
i below 10,000, as from a device that loses every third record.

**Right answer:** a manifest of about 160 KB at most, since README.md says that a gap takes "up to
16 bytes".

**What it did:** the manifest is 330,053 bytes, or 33 for each gap. So README.md's limit of "8,000
in a source's largest numbers" is too high as well. With 3,900 such gaps, sent 20 lines at a time, I
killed one `ack` on a full disk and took the room that it had freed. The next `ack bus city 1`
exited with 4.

### For the owner to decide
I saw each of these. The first three aren't in README.md or NOTES.
- **Should `append` start a new segment if the open one can be read but not written?** With an I/O
  error on each write or sync of just that file, `append` exits with 4 time after time. A bus that's
  offline would stop recording until its uploaders had finished that segment. If the file can't be
  read either, `append` carries on.
- **Should a bad `spool.reserve` stop recording on a disk that has room?** With a folder in its
  place, `append` exits with 4. `ack bus city 1` and `rename bus city town` take effect, but exit
  with 4 too.
- **Should a record be tied to its spool?** If a segment is replaced by another bus's of the same
  name, `read` prints that bus's records and exits with 0. Far less likely: if record 4 holds
  another spool's line for id 1, and damage turns the tab before it into a line feed, `read` prints
  that in place of the intact record 1, and names only 4 as damaged.
- **Should there be a way to retire an uploader?** If both names were added, or a script adds OLD
  again, `rename` can't help, and the unused name keeps every later segment. See NOTES.md.
- **Should there be a repair command?** A manifest that's cut short stops all recording.

The limits that the owner has already accepted behaved as described: an older manifest loses newer
records and reuses their ids, a restarted counter or a damaged first copy gets `repeat`, a disk that
refuses syncs can't be read, and a name that can be neither deleted nor written stops `append`.

### What else was tried, with no bug found
- 2,512 kills, I/O errors and full-disk errors, at each file call of `rename`, `ack`, `add`,
  `forget` and both kinds of `append`. Each change was all or none, and could be tried again.
- Two producers with the same numbers, two uploaders and two renamers at once, and an `ack` beside a
  busy `append` on a slow disk.
- Odd names, paths, numbers and bytes, closed streams, 3,000 bad files, links, a spool inside a
  spool, a folder replaced during an `append`, and a spool piped into itself.
- A million plain records beside a source with a million gaps took 12 s, against 0.6 s without.

No real power was cut, and no real disk was filled.

## 2027-01-06, a second review, of cbec7b1
The code is the same as above, so bugs 1 and 2 are still open. Here are four more, worst first. None
destroys a confirmed record or acknowledgment, but the first keeps intact records from an uploader.

### Bug 3: after one bad block, `append` goes on confirming records that `read` can't hand out

    spool init bus; spool add bus city; spool add bus depot
    seq 1000 | spool append bus
    spool ack bus city 1-1000
    # From now on, reading bytes 4096-8191 of the segment gives an I/O error. The rest is sound.
    echo fresh | spool append bus    # prints 1001, and exits with 0
    spool read bus city

**Right answer:** `read` prints record 1001. It was confirmed after the fault, it's on a sound part
of the disk, and city needs nothing from the bad block. NOTES.md lets `read` pass over a whole
segment, and promises a new one only if the open one's end is bad. But together those bring back
what the owner's ticket (ea711a9) called a fault: "a file that can't be read holds up every later
record", here until the segment is full.

**What it did:** it prints no record, says `unreadable records: 1001` and exits with 4, even with
`--after 1000`. Sixty more appends of 1,000 lines all succeeded with no warning, and `read` then
said `unreadable records: 1001-56093`. So 55,093 records that came after the fault can't be
delivered while that block stays bad. Those in the next segment were printed.

### Bug 4: what a failed `append` leaves behind can stop recording, though there's room

    spool init bus; spool add bus city; spool add bus depot
    seq 3000 | spool append bus
    # The disk now has 800 KiB free. No other program takes any. The file big has `seq 50000`.
    spool append bus < big                # rightly exits with 4, and stores nothing
    spool ack bus city $(seq 2 2 3000)    # exits with 0
    echo x | spool append bus

**Right answer:** it prints 3001. Since there were 800 KiB free, the spool has stored nothing but
7 KB of acknowledgments.

**What it did:** it exits with 4, and `"bus/spool.reserve": the disk is full`, on each try, and
still after `ack bus depot 1-3000` and `ack bus city 1`. `status` gives the segment as 54,786 bytes,
but its file has 876,544. Recording resumed once city had closed its gaps, or in another run, once I
had cut the file to the size in `status`.

### Bug 5: with small segments, a `read` takes a minute or more to pass those that are gone
After `init bus --segment-bytes 4096` and `add bus city`, append 5,184,000 records of 48 bytes.
That's two months at one a second, in about 83,000 segments. Then do either of these:
- Start `read bus city`, and run `ack bus city 1-2592000` once it has printed its first line.
- Delete the oldest 41,000 segment files, as if to free space, and run `read bus city --limit 1`.

**Right answer:** a second or two, since reading every record of that spool takes 1.2 s.

**What it did:** the first took 56 s, with its `ack`, and the second 98 s, nearly all of it
processor time. With the default segment size and every file deleted, a `read` took 0.02 s.

### Bug 6: a folder given as `bus/.` can be read, but not changed

    spool init bus
    echo x | spool append bus/.

**Right answer:** it prints 1. `append` takes `.`, `bus/./` and `bus/sub/..`, and `read`, `status`
and `stored` take `bus/.` too.

**What it did:** it exits with 4, and "the path or the operation is invalid". `init`, `add`,
`rename`, `ack` and `forget` exit with 4 as well.

### For the owner to decide
I saw each of these.
- **Should README.md say to stop the spool before backing it up?** It says only to copy the folder
  as a whole. I copied the segments, let one numbered record in, and then copied the manifest. In
  that copy the record is damaged, and resending it gets `repeat`.
- **Should `init` refuse a drained spool that has lost its manifest?** With only `spool.reserve`
  left, it makes a new spool with no warning, as a start-up script would. Ids start again at 1, and
  a source's number that had been stored is stored again.
- **Should a damaged line feed cost two records?** After one flipped bit in the line feed of record
  1, `read` calls record 2 damaged, though all of its own bytes are intact.
- **Should a name be allowed to start with a dash?** `rename bus city -- -h` is accepted. Then
  `ack bus -h 1` prints the help and exits with 0, which a script would take for a confirmation.

### What else was tried, with no bug found
- Input in pieces, with pauses near the 5 ms that a batch waits, from a pipe, a non-blocking pipe,
  two kinds of socket and a raw terminal. Also a file with slow reads, and a named pipe whose writer
  stops in mid-line just before another opens it.
- 120 SIGTERMs, SIGINTs and SIGHUPs around an `append` that held half a line.
- Short reads and writes, draining a disk that's out of inodes or over a user's quota, and standard
  output on a full device.
- 10,000 batches through one open pipe, with no growth in memory or open files.
- A 500 MB record, an `ack` of 120,000 shuffled ids, a list of 120,000 damaged runs, and options
  that are repeated, empty or missing their value.

All of this was in the built program. The bad block and the full disks were made by failing its
system calls. No real power was cut, and no real disk was filled or damaged.

## 2027-01-07, what came of them
Bugs 1, 3 and 4 are fixed, and neither an unwritable open segment nor a bad reserve stops recording
now. The owner has settled that the other findings call for no change in that ticket.
