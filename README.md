# spool

`spool` keeps a bus's telemetry on disk until it has been delivered, even if the power fails. You
append records to it, and it stores them in a series of files called segments. Several named
uploaders read those records at their own pace, and acknowledge them in any order. A segment is
deleted only once every uploader has acknowledged every record in it.

## Running it

In this folder, build the program and put it on your PATH. Then go to an empty folder to try it.

    stet build -o tmp/spool
    export PATH="$PWD/tmp:$PATH"
    cd "$(mktemp -d)"

This makes a spool with two uploaders, and stores three records. The city has delivered all of them,
but the depot has skipped the second, so the segment is kept.

    $ spool init bus
    $ spool add bus city
    $ spool add bus depot
    $ printf '52.520,13.405 31\n52.521,13.407 28\n52.523,13.409 0\n' | spool append bus
    1
    2
    3
    $ spool ack bus city 1-3
    $ spool ack bus depot 3 1
    $ spool read bus depot
    2	52.521,13.407 28
    $ spool status bus
    3 records appended
    uploader city: cursor 3, 0 waiting
    uploader depot: cursor 1, 1 waiting: 2
    segment 1-3: 83 bytes, kept for depot

An uploader's cursor is how far it has gotten without a gap. An uploader should read, deliver and
then acknowledge. If it crashes in between, it gets those records again, with the same ids.

| Command | What it does |
|-|-|
| `init DIR [--segment-bytes N]` | Makes a spool. Segments hold 1 MiB unless you choose another size, up to 64 MiB. |
| `add DIR UPLOADER` | Adds an uploader, which waits for every record that the spool still holds. |
| `rename DIR OLD NEW` | Renames an uploader, which keeps its cursor, its acknowledgments and its place in `status`. Exiting with 0 confirms it. |
| `append DIR` | Stores each line of standard input as a record. Printing its id confirms it. The pipe may stay open all day. |
| `append DIR --source NAME` | Does the same for a device that numbers its records, but stores each number only once. |
| `read DIR UPLOADER [--limit N] [--after ID]` | Prints the records that it hasn't acknowledged, oldest first, each as its id, a tab and the record. |
| `ack DIR UPLOADER IDS...` | Acknowledges ids or ranges, all or none. Exiting with 0 confirms them. |
| `status DIR` | Shows each uploader's cursor and what it's waiting for, each source's numbers, and who is keeping each segment. |
| `stored DIR SOURCE` | Prints the runs of numbers that the source has stored, lowest first, so that it can resend only the rest. |
| `forget DIR SOURCE` | Removes the source and frees its numbers, but leaves its records. Exiting with 0 confirms it. |

Commands may run at the same time. The exit code is 1 for a refusal, 2 for a wrong command line, 3
for damaged data, and 4 if a file or a stream failed, as on a full disk. NOTES.md has the finer
rules.

### Devices that resend

With `--source`, each line is the device's own number, from 1 to 999999999999999, a tab and the
record. Numbers may come in any order, and only the record is stored.

    $ printf '1\tin 3\n5\tout 2\n1\tin 3\n' | spool append bus --source door
    4
    5
    repeat
    $ spool stored bus door
    1
    5

Each line is answered with its new id, with `repeat` if the source has stored that number before, or
with `refused` if it has no tab or a bad number. `repeat` confirms the first copy as firmly as an id
does, even if that has since been deleted or damaged. After a refused line the rest are still
handled, and at the end `append` names the first one and exits with 1.

**A device whose counter starts over needs `forget` or a new name.** Contents aren't compared, so
otherwise its new records are taken for repeats, and aren't stored.

### Renaming an uploader

    $ spool rename bus depot garage
    $ spool read bus garage --limit 1
    2	52.521,13.407 28

OLD is then unknown to every command, though a `read` that had begun carries on to its end.
Acknowledge its records under NEW. Records, segments and sources stay as they are. After a crash,
`status` shows which of the two names the uploader has.

A rename exits with 1 and changes nothing if there's no uploader named OLD, or if NEW is already
another uploader. So rename first, and don't `add` the new name. **Take OLD out of any start-up
script that adds it,** since that would make a new uploader, which keeps every segment until it's
acknowledged in that name.

### A worn or full disk

The spool carries on past a bad segment file. If one can't be deleted, each change names it on
standard error and still does its job. If the open one can't be written, `append` starts a new one.
If one can't be read, `read` prints the other records, names the rest as `unreadable records: 3-4`,
and exits with 4. Those may be readable later, so an uploader should acknowledge just the ids that
it got.

On a full disk `append` fails, but a reserve of room lets acknowledgments be saved, so the spool can
still drain. An `ack` that's out of order may then exit with 4 and change nothing. One that names
just its uploader's oldest waiting records is never held back, so go back to those.

The spool carries on past a bad reserve too, and says `couldn't use "bus/spool.reserve"`. **A disk
that fills may then not drain,** so delete whatever has that name, and the next change makes a new
reserve.

## Limits

- The spool needs a file system whose syncs and renames survive a power cut, such as ext4. FAT won't
  do, and the reserve holds no room on one that compresses.
- **Stop changes to the spool while you back it up,** and back up and restore the folder as a whole.
  Restoring an older manifest alone loses the newer records and reuses their ids.
- If a drained spool has lost its manifest, `init` starts its ids again at 1.
- Each gap in a source's numbers takes up to 33 bytes in the manifest, and as much in the reserve,
  until it's filled or the source is forgotten. Very many gaps slow every command, so timestamps
  make poor numbers.
- The reserve can be lost. On a full disk, another program may take the part that an `ack` is using,
  during the `ack` or after a crash in it. The spool can lose about 15 such parts before someone has
  to free room by hand. Losing one may be too many if acknowledgments have more than about 20,000
  gaps, or a source with large numbers has a few thousand. In one trial, 3,900 were too many. A
  partition of the spool's own avoids this.
- A full disk that an older version left unable to drain needs room freed by hand.
- A damaged line feed costs two records: its own and the next.
- A correct checksum makes damage very unlikely, but not impossible. Nor does it show that a record
  came from this spool, so another spool's segment of the same name can pass.
- A `read` past tens of thousands of missing segments can take minutes.
- `read` and `status` exit with 4 on a disk that refuses syncs, as when ext4 turns read-only after
  an error. Copy the whole folder to a sound disk and read it there.
- If the next segment needs the name of a file that can be neither deleted nor written, each
  `append` that needs it exits with 4, until the file is mended or moved away.
- A folder given as `bus/.` can be read, but not changed.
- With an uploader named `-h`, `ack` prints the help and exits with 0, though it has saved nothing.
- A spool from before sources opens as it is. But once this program has changed it, the older
  program calls its manifest damaged, even if it has no sources.

## What's proved, and what's only tested

The proofs are about what one command asks the disk to do, and in what order. These are the main
things that are **proved**, and `stet prove --list-claims` prints them all.

- **No segment is deleted early.** No command drops a segment from the manifest until every uploader
  has acknowledged every record in it, or deletes one that the saved manifest lists.
- **A cursor never passes a gap.** Every id up to it is acknowledged, and the next one isn't.
  Records that were deleted before an uploader was added count as acknowledged for it.
- **A record is saved before it's confirmed.** `append` gives its id only after writing and syncing
  it, and then durably saving a manifest that lists it. No change frees an id for reuse, or writes
  or cuts inside a segment's confirmed bytes.
- **An acknowledgment is saved before it's confirmed.** It adds just the ids that it names, for just
  that uploader. No command takes one back, and a renamed uploader keeps them all.
- **A half-written record is never handed out.** `read` hands out only waiting records that are
  whole lines with a correct checksum, each once and in order. If it runs to its end, every other
  waiting record is outside `--after` or `--limit`, is in a segment that was finished meanwhile, or
  is reported as damaged or unreadable.
- **A source's number is saved together with its record.** A line is a `repeat` exactly if the
  manifest has its number for that source, or an earlier line of its batch does.

The manifest's checksum and consistency are checked each time that it's loaded.

These things are **only tested:**

- Those steps add up to surviving a crash. A simulated machine tries kills, power cuts, torn writes
  and disk errors in each kind of change, mostly one at a time, and scripts kill the real program.
  No real power was cut.
- Commands that run at once act as if they took turns, and a number is stored just once across
  crashes, resends and races.
- A full disk still drains, and what a failed `append` left is freed. The full disks are simulated.
- Commands do their jobs beside bad files and a bad reserve, and `read` prints every intact record
  that's clear of the bad blocks.
- Valid commands succeed, finished segments do leave the disk, and an older spool opens.
- The command line, the splitting of input into records, the files' names, the exit codes and all
  output but a plain `append`'s ids are right. They're compared with a simple model, and run on a
  million records.

## Working on it

A spool's folder has three kinds of file:

- `00000000000000001.seg` is a segment, named for its first record. Each record is a line with a
  checksum and its id.
- `spool.manifest` lists the segments, how much of each is confirmed, each uploader's
  acknowledgments and each source's numbers. Every change takes effect by replacing it atomically.
- `spool.reserve` is a file of zeros that holds the room to drain, usually 256 KiB.

src/main.stet is the command, and has the claims about the whole program. src/spool.stet is the
engine, with its parts in src/spool/. What goes in the manifest is decided without any files, in
src/manifest.stet, src/batch.stet and src/numbered.stet.

The command's tests are in src/main.tests and a .tests file for each larger subject, and they share
src/helpers.tests. The scripts in test/ run the built program. To check a change, run
`stet prove --thorough` and then `stet test --thorough --scripts`.
