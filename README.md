# spool

A crash-safe queue on disk for a bus's telemetry. Records are appended to a series of segment
files. Several named uploaders read them at their own pace and acknowledge them in any order, and a
segment is deleted only once every uploader has acknowledged every record in it.

## Running it

Build it with `stet build`, and copy tmp/main to somewhere on your PATH as `spool`.

    $ spool init bus
    $ spool add bus city
    $ spool add bus depot
    $ printf '52.520,13.405 31\n52.521,13.407 28\n52.523,13.409 0\n' | spool append bus
    1
    2
    3
    $ spool ack bus city 1-3
    $ spool ack bus depot 3 1
    $ spool read bus depot
    2	52.521,13.407 28
    $ spool status bus
    3 records appended
    uploader city: cursor 3, 0 waiting
    uploader depot: cursor 1, 1 waiting: 2
    segment 1-3: 83 bytes, kept for depot

| Command | What it does |
|-|-|
| `init DIR [--segment-bytes N]` | Makes a spool. Segments hold 1 MiB unless you choose another size, up to 64 MiB. |
| `add DIR UPLOADER` | Adds an uploader, which waits for every record that the spool still holds. |
| `append DIR` | Stores each line of standard input as a record. Printing its id confirms it. The pipe may stay open all day. |
| `read DIR UPLOADER [--limit N] [--after ID]` | Prints the records that it hasn't acknowledged, oldest first, each as its id, a tab and the record. |
| `ack DIR UPLOADER IDS...` | Acknowledges ids or ranges, all or none. Exiting with 0 confirms them. |
| `status DIR` | Shows each uploader's cursor and what it's waiting for, and who is keeping each segment. |

Commands may run at the same time. An uploader should read, deliver and then acknowledge. If it
crashes in between, it gets those records again, with the same ids.

The exit code is 1 for a refusal, 2 for a wrong command line, 3 for damaged data, and 4 if a file or
a stream failed, as on a full disk. NOTES.md has the finer rules.

## The files

- `00000000000000001.seg` is a segment, named for its first record. Each record is a line with a
  checksum and its id.
- `spool.manifest` lists the segments, how much of each is confirmed, and each uploader's
  acknowledgments as runs of ids. The run that starts at 1 is its cursor. Every change takes effect
  by replacing this file atomically, after the records have been synced.
- `spool.reserve` holds some room, usually 256 KiB, so that acknowledgments can still be saved, and
  free space, when the disk is full.

It needs a file system whose syncs and renames survive a power cut, such as ext4. FAT won't do.

The engine is src/spool.stet, and its decisions are made in src/manifest.stet.

## What's proved, and what isn't

**Proved,** of the manifest:
- A segment is released exactly when there's at least one uploader, and each has acknowledged every
  record in it. None of the manifest's operations leaves an uploader waiting for a record that it no
  longer lists.
- Every id up to a cursor is acknowledged, and the next one isn't. Records that were deleted before
  an uploader was added count as acknowledged for it.
- An acknowledgment adds just the ids that it names, for just that uploader, and a refused one adds
  none. No operation takes one back. A new record gets the next id, which nobody has acknowledged.

**Proved,** of the order of the engine's steps:
- A segment is deleted only if the manifest that was just loaded or saved doesn't list it.
- An append saves the manifest only after its writes have been synced. Neither it nor an
  acknowledgment succeeds without a durable save, and ids are printed only after that.

**Checked at run time:** the checksum of each record that's read, and the manifest's checksum and
consistency each time that it's loaded.

**Only tested:**
- That those steps add up to surviving a crash, and that a half-written record is never handed out.
  A simulated machine tries kills, power cuts, torn writes and disk errors during each kind of
  change, and a script kills the real program. No real power was cut.
- That the right bytes are written and read back, and what `read` and `status` print. They're
  compared with a simple model, and run on a million records.
- Commands that run at once, damaged files, and draining a full disk, which is simulated.
