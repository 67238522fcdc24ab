# Reviews

## 2027-01-06, of f5c01ec
Two bugs, both about a full disk. Neither loses a confirmed record or acknowledgment.

### Bug 1: an `ack` that adds no gap can stop a full disk from draining

    spool init bus; spool add bus city; spool add bus depot
    seq 54000 | spool append bus
    spool ack bus city $(seq 1 3 54000)
    # The disk now fills, once. Nothing crashes, and no other program takes room afterwards.
    spool ack bus city $(seq 2 3 54000)    # exits with 0
    spool ack bus city 3
    spool ack bus depot 1

**Right answer:** the last two exit with 0, even if the one before has to fail for that. Each
acknowledges its uploader's oldest record. NOTES.md says that an `ack` that adds no gap isn't held
back, and README.md that the reserve lets acknowledgments be saved on a full disk. None of the
accepted ways to lose the reserve applies.

**What it did:** both exit with 4, and `"bus/spool.manifest": the disk is full`. So do
`ack bus depot 1-54000`, `ack bus city 1-10000`, `forget` and a `rename` to a shorter name. `append`
fails too, so recording stays stopped. The manifest had gone from 104 KB to 209 KB, and the reserve
from 262 KB to 160 KB. Of the commands tried, only `ack bus city 1-20000` got through. Sending the
second list 1,000 ids at a time gets stuck too, but 100 or 500 at a time didn't.

Seen in the built program, with its writes held to a quota, and in a scenario test with one
`set_free_bytes(0)`.

### Bug 2: a source's gaps take twice the room that README.md allows
Send `append bus --source door` the numbers 900000000000000 + 3i and 900000000000001 + 3i, for each
i below 10,000, as from a device that loses every third record.

**Right answer:** a manifest of about 160 KB at most, since README.md says that a gap takes "up to
16 bytes".

**What it did:** the manifest is 330,053 bytes, or 33 for each gap. So README.md's limit of "8,000
in a source's largest numbers" is too high as well. With 3,900 such gaps, sent 20 lines at a time, I
killed one `ack` on a full disk and took the room that it had freed. The next `ack bus city 1`
exited with 4.

### For the owner to decide
I saw each of these. The first three aren't in README.md or NOTES.
- **Should `append` start a new segment if the open one can be read but not written?** With an I/O
  error on each write or sync of just that file, `append` exits with 4 time after time. A bus that's
  offline would stop recording until its uploaders had finished that segment. If the file can't be
  read either, `append` carries on.
- **Should a bad `spool.reserve` stop recording on a disk that has room?** With a folder in its
  place, `append` exits with 4. `ack bus city 1` and `rename bus city town` take effect, but exit
  with 4 too.
- **Should a record be tied to its spool?** If a segment is replaced by another bus's of the same
  name, `read` prints that bus's records and exits with 0. Far less likely: if record 4 holds
  another spool's line for id 1, and damage turns the tab before it into a line feed, `read` prints
  that in place of the intact record 1, and names only 4 as damaged.
- **Should there be a way to retire an uploader?** If both names were added, or a script adds OLD
  again, `rename` can't help, and the unused name keeps every later segment. See NOTES.md.
- **Should there be a repair command?** A manifest that's cut short stops all recording.

The limits that the owner has already accepted behaved as described: an older manifest loses newer
records and reuses their ids, a restarted counter or a damaged first copy gets `repeat`, a disk that
refuses syncs can't be read, and a name that can be neither deleted nor written stops `append`.

### What else was tried, with no bug found
- 2,512 kills, I/O errors and full-disk errors, at each file call of `rename`, `ack`, `add`,
  `forget` and both kinds of `append`. Each change was all or none, and could be tried again.
- Two producers with the same numbers, two uploaders and two renamers at once, and an `ack` beside a
  busy `append` on a slow disk.
- Odd names, paths, numbers and bytes, closed streams, 3,000 bad files, links, a spool inside a
  spool, a folder replaced during an `append`, and a spool piped into itself.
- A million plain records beside a source with a million gaps took 12 s, against 0.6 s without.

No real power was cut, and no real disk was filled.
