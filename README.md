# spool

A crash-safe queue on disk for a bus's telemetry. Records are appended to a series of segment
files. Several named uploaders read them at their own pace and acknowledge them in any order, and a
segment is deleted only once every uploader has acknowledged every record in it.

## Running it

Build it with `stet build`, and copy tmp/main to somewhere on your PATH as `spool`.

    $ spool init bus
    $ spool add bus city
    $ spool add bus depot
    $ printf '52.520,13.405 31\n52.521,13.407 28\n52.523,13.409 0\n' | spool append bus
    1
    2
    3
    $ spool ack bus city 1-3
    $ spool ack bus depot 3 1
    $ spool read bus depot
    2	52.521,13.407 28
    $ spool status bus
    3 records appended
    uploader city: cursor 3, 0 waiting
    uploader depot: cursor 1, 1 waiting: 2
    segment 1-3: 83 bytes, kept for depot

| Command | What it does |
|-|-|
| `init DIR [--segment-bytes N]` | Makes a spool. Segments hold 1 MiB unless you choose another size, up to 64 MiB. |
| `add DIR UPLOADER` | Adds an uploader, which waits for every record that the spool still holds. |
| `rename DIR OLD NEW` | Renames an uploader, which keeps its cursor, its acknowledgments and its place in `status`. Exiting with 0 confirms it. See below. |
| `append DIR` | Stores each line of standard input as a record. Printing its id confirms it. The pipe may stay open all day. |
| `append DIR --source NAME` | The same for a device that numbers its records, but stores each number only once. See below. |
| `read DIR UPLOADER [--limit N] [--after ID]` | Prints the records that it hasn't acknowledged, oldest first, each as its id, a tab and the record. |
| `ack DIR UPLOADER IDS...` | Acknowledges ids or ranges, all or none. Exiting with 0 confirms them. |
| `status DIR` | Shows each uploader's cursor and what it's waiting for, each source's numbers, and who is keeping each segment. |
| `stored DIR SOURCE` | Prints the runs of numbers that the source has stored, lowest first, so that it can resend only the rest. |
| `forget DIR SOURCE` | Removes the source and frees its numbers, but leaves its records. Exiting with 0 confirms it. |

Commands may run at the same time. An uploader should read, deliver and then acknowledge. If it
crashes in between, it gets those records again, with the same ids.

The exit code is 1 for a refusal, 2 for a wrong command line, 3 for damaged data, and 4 if a file or
a stream failed, as on a full disk. NOTES.md has the finer rules.

The spool carries on past a bad segment file. If a finished one can't be deleted, `add`, `rename`,
`append`, `ack` and `forget` name it on standard error and still do their job. If the open one can't
be written, `append` starts a new one. If one can't be read, `read` prints the other records, names
the rest as `unreadable records: 3-4`, and exits with 4. A bad block costs only the records that
touch it, and at most the next one. They stay waiting and may be readable later, so an uploader
should acknowledge just the ids that it got.

It carries on past a bad `spool.reserve` too, and says `couldn't use "bus/spool.reserve"` on
standard error. **A disk that fills may then not drain,** so delete whatever has that name, and the
next change makes a new reserve.

## Renaming an uploader

    $ spool rename bus depot garage
    $ spool read bus garage
    2	52.521,13.407 28

OLD is then unknown to `read` and `ack`, though a `read` that had begun carries on to its end.
Acknowledge its records under NEW. Records, segments and sources stay as they are. Renaming an
uploader to its own name changes nothing.

- It exits with 1 and changes nothing if there's no uploader named OLD, or if **NEW is already
  another uploader.** So rename first, and don't `add` the new name.
- **Take OLD out of any start-up script that adds it.** Adding it again makes a new uploader, which
  keeps every segment until it's acknowledged in that name.
- After a crash, `status` shows which of the two names the uploader has.
- On a full disk, it exits with 4 if a longer name would take the room that's kept for an `ack`.

## Devices that resend

With `--source`, each line is the device's own number, from 1 to 999999999999999, a tab and the
record. Numbers may come in any order, and only the record is stored.

    $ printf '1\tin 3\n5\tout 2\n1\tin 3\n' | spool append bus --source door
    4
    5
    repeat
    $ spool stored bus door
    1
    5

Each line is answered with its new id, with `repeat` if the source has stored that number before, or
with `refused` if it has no tab or a bad number. `repeat` confirms the first copy as firmly as an id
does, even if that has since been deleted or damaged. After a refused line the rest are still
handled, and at the end `append` names the first one and exits with 1.

- **A device whose counter starts over needs `forget` or a new name.** Contents aren't compared, so
  otherwise its new records are taken for repeats, and aren't stored.
- **Each gap takes room, so timestamps make poor numbers.** It's up to 16 bytes in the manifest, and
  as much in the reserve, until the gap is filled or the source is forgotten. Every command loads
  the manifest, so very many gaps slow them all.

## The files

- `00000000000000001.seg` is a segment, named for its first record. Each record is a line with a
  checksum and its id.
- `spool.manifest` lists the segments, how much of each is confirmed, and each uploader's
  acknowledgments as runs of ids. The run that starts at 1 is its cursor. It has each source's
  numbers as runs too. Every change takes effect by replacing this file atomically, after the
  records have been synced.
- `spool.reserve` holds some room, usually 256 KiB, so that acknowledgments can still be saved, and
  free space, when the disk is full. An `ack` that's out of order may then exit with 4 and change
  nothing, but one that names just its uploader's oldest waiting records is never held back.

It needs a file system whose syncs and renames survive a power cut, such as ext4. FAT won't do. The
reserve is a file of zeros, so it holds no room on one that compresses.

The engine is src/spool.stet, with its parts in src/spool/. Its decisions are made in
src/manifest.stet, src/batch.stet and src/numbered.stet.

## Limits

- A segment that the manifest doesn't list is deleted, since it can't be told from a crash's
  leftover. **Restoring an older manifest alone loses the newer records and reuses their ids,** so
  back up and restore the folder as a whole.
- `read` and `status` exit with 4 on a disk that refuses syncs, as when ext4 turns read-only after
  an error. Copy the whole folder to a sound disk and read it there.
- The reserve can be lost. On a full disk, another program may take the part that an `ack` is using,
  during the `ack` or after a crash in it. The spool can lose about 15 such parts before someone has
  to free space by hand. With more than about 20,000 gaps, or 8,000 in a source's largest numbers,
  one may be too many. A partition of the spool's own avoids this.
- If the next segment needs the name of a file that can be neither deleted nor written, each
  `append` that needs it exits with 4, until the file is mended or moved away.
- A spool from before sources opens as it is. But once this program has changed it, the older
  program calls its manifest damaged, even if it has no sources.

## What's proved, and what isn't

Each proof is about the engine's part in one command, up to its calls to the disk. None says what
the disk holds after a crash, that the lock keeps other programs out, that a full disk has room for
an `ack`, or which code the command exits with.

**Proved,** of the manifest:
- A segment counts as finished exactly when there's at least one uploader, and each has acknowledged
  every record in it. No operation leaves an uploader waiting for a record that's no longer listed.
- Every id up to a cursor is acknowledged, and the next one isn't. Records that were deleted before
  an uploader was added count as acknowledged for it.
- An acknowledgment adds just the ids that it names, for just that uploader, and a refused one adds
  none. No operation takes one back. A new record gets the next id, which nobody has acknowledged.
- A rename is refused exactly when OLD is unknown or NEW is another uploader, and then changes
  nothing. Otherwise it changes just that name.

**Proved,** of what's saved:
- A change loads the manifest after taking the lock. What it then saves never takes back an
  acknowledgment, frees an id for reuse, or drops or shortens a segment that someone is waiting for.
  `init` saves a manifest only if it found none, and no segments.
- Only `ack` acknowledges a record that the spool holds, and only `append` lists a new one.
- An `ack` succeeds only after a durable save of a manifest with just its ids added, and an `add`
  only after one that has the uploader.
- An `ack` that names only its uploader's oldest waiting records tries its save without first
  asking for room in the reserve.
- A `rename` to another name succeeds only after a durable save. What it saves has NEW in OLD's
  place and no OLD, with the same other uploaders, acknowledgments, sources and last id. A `rename`
  to the same name saves no manifest, and no other command changes a name.
- An `append` prints ids only after a durable save of a manifest that lists those records under
  them. Before that save, each record has been written and synced, as a line that reads back, in the
  segment that lists it. No write or cut starts inside a segment's confirmed bytes, whichever
  command makes it.
- The step that writes a batch fails only if the disk is full or a new segment can't be written.
- The steps that grow, cut or give up the reserve fail only if the disk is full.
- The bytes that a save wrote load as the same manifest. That its uploaders and sources come back in
  the same order is only tested.
- A segment is deleted only if the manifest that was just loaded or saved doesn't list it.
- The step that deletes segments tries each unlisted one that it finds, and fails only if it can't
  list the folder.

**Proved,** of each batch of numbered lines, and of what's saved for sources:
- A line's answer is `refused` exactly if it has no tab or a bad number, and `repeat` exactly if the
  manifest lists its number for that source, or an earlier line has it. The others get the next ids,
  in order, and no two of them have the same number.
- The manifest that lists those records is the one that adds their numbers. It adds no other number,
  and changes no other source.
- Once a batch is found to have nothing new, the engine can't fail to answer it.
- A `forget` succeeds only after a durable save of a manifest without that source, and with the same
  other sources, acknowledgments and last id. `add`, `ack` and a plain `append` change no source.

**Proved,** of the records that a `read` hands out to be printed:
- It hands out only records that the uploader is waiting for, each once and in order, within
  `--after` and `--limit`. Each is a whole line in its own segment's confirmed bytes, with that id
  and a correct checksum.
- If it runs to its end, each of the other waiting records is past the limit, is in a segment that
  was finished during the read, or is reported as either damaged or unreadable. It's called damaged
  only if its file is missing, or was read with no failure and has no intact line for it. It's
  called unreadable only if opening or reading that file failed.
- Once it has begun on the segments, it stops with an error exactly when it can't hand out a record
  or load the manifest again. It changes no file.

A correct checksum makes damage very unlikely, but not impossible. It doesn't show that the record
came from this spool, so another spool's segment of the same name can pass.

**Checked at run time:** the checksum of each record that's read, and the manifest's checksum and
consistency each time that it's loaded.

**Only tested:**
- That those steps add up to surviving a crash, and that what one command wrote is what a later one
  reads. A simulated machine tries kills, power cuts, torn writes and disk errors during each kind
  of change, mostly one at a time, and scripts kill the real program. No real power was cut.
- That a number is still stored just once across crashes, resends and appends that run at once.
- That a spool from before sources opens.
- That a `read` carries on through a `rename`, and that a `rename` leaves the segments as they are.
- Passing the command line to the engine, splitting the input into records, naming the files,
  choosing the exit code, and printing a source's answers and what `read`, `status` and `stored`
  found. They're compared with a simple model, and run on a million records.
- That valid commands succeed, and that a finished segment does leave the manifest and the disk.
- Commands that run at once, including `init`, and what happens around damaged files.
- That a `read` prints every intact record that's clear of the bad blocks, which are drawn.
- That a change still does its job beside a file that can't be deleted, and names it once. Drawn
  sets of bad files are compared with the model, for changes and for reads. So are segments that
  can't be written, and bad reserves.
- That what a failed or killed `append` left is freed for the next change, and that freeing it
  spares the records which that change has just written.
- Draining a full disk, which is simulated: with many gaps or uploaders, after drawn orders of acks,
  after a crash or a disk error, and while something keeps filling it. So is the room that sources
  leave for the next `ack` or `forget`, and that a longer name leaves for the next `ack`.
