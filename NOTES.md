# Notes

## Open questions
None.

## Rules that must always hold
1. A segment is deleted only when every uploader has acknowledged every record in it.
2. An uploader's cursor never moves past a record that it's still waiting for.
3. After a crash, a confirmed record is still there, under the same id, for each uploader that's
   waiting for it. So is a confirmed acknowledgment, even if it's ahead of the cursor.
4. A half-written or damaged record is never handed out.
5. An acknowledgment counts only for the uploader that made it, and for the records that it names.
6. A `read` that reaches its end has printed or named every waiting record within its `--after` and
   `--limit`. A bad block withholds only the records that touch it, and at most the next one.
7. Until it's forgotten, each of a source's numbers is stored at most once, whatever is resent,
   crashes or runs at the same time.
8. A number is never answered with `repeat`, or listed as stored, unless its record was stored and
   would have survived a power cut.
9. A renamed uploader is still the same uploader, and waits for just the records that it did before.
   After a crash it has exactly one of its two names, and the new one if the rename was confirmed.
10. While the disk has room, no change is stopped by a segment file that can't be deleted, an open
    segment that can't be written or a bad reserve. The exception is that a batch is all or none: if
    one of its records needs a name that can be neither deleted nor written, it's refused whole.
11. None of those faults, and no failure to read a file, ever acknowledges a record, loses a
    confirmed one, brings one back or stores one twice.
12. What a failed or killed `append` didn't store never costs a later change its room, unless the
    disk refuses to free it.
13. With a sound reserve and nothing else taking room, no commands leave a full disk unable to drain
    in order.

## Other rules

### Appending
- A record is any bytes but a line feed, and may be empty. A carriage return is part of the record.
- Ids count from 1, and a stored record's id is never used again.
- A record that's larger than the segment size gets a segment of its own.
- A last line with no line feed may be half of a record, so `append` refuses it and exits with 1.
  The lines before it are stored.
- A record whose id wasn't printed before a crash or a failure may or may not have been stored, so
  sending it again without `--source` may repeat it under a new id. Lines that were piped in
  together may be stored in separate batches, but none is stored without those before it.
- With `--source`, a batch that fails gets no answers, even for its repeats and refused lines. The
  `append` stops there, with that failure's message and exit code alone.
- With `--source`, lines count from 1 over the whole input, and an empty one is refused. If one was
  refused and the last has no line feed, standard error says both.
- After a numbered batch of 4 KiB or more, the next may wait up to 250 ms for more lines to join it.

### Uploaders
- An uploader's or a source's name is one word, and capitals matter.
- With no uploaders, everything is kept for the first one that's added.
- An uploader can't be retired. One that has stopped for good keeps its segments alive until someone
  acknowledges them in its name.
- An `ack` that names a record which doesn't exist yet is refused whole. It doesn't have to follow a
  `read`.
- `init`, `add` and `ack` are safe to repeat. `init` refuses to change a spool's segment size.

### Deleting files
- A finished segment is deleted at once, even if it isn't full or an older one is still kept.
- What a crash or a failed `append` left stays until the next change, which is an `add`, a `rename`,
  an `ack`, a `forget` or a batch of an `append`, even one that stores nothing. That deletes the
  unlisted segments and cuts the last one back to its confirmed bytes. It cuts the older ones only
  if it finds the disk full. A cut that fails isn't reported.
- Each change tries again to delete a file that couldn't be deleted, and deletes the others. The
  command names each such file once, with the disk's reason, even if it's then refused or its next
  try works. If the file is an `append`'s leftover it's emptied, and a new segment that needs its
  name writes over it.

### Damage
- `read` passes over damaged, missing and unreadable records. They don't count toward `--limit`, and
  stay waiting until they're acknowledged. At its end it names the damaged and missing ones on one
  line, and exits with 3. If any are unreadable, it first gives the disk's reason for each of their
  segments and names them on a line of their own, and it exits with 4. A `read` that needs none of
  them exits with 0.
- If a segment is there but can't be read whole, `read` prints each intact waiting record whose
  line, with the line feed just before it, lies in readable 4096-byte blocks. That segment's other
  waiting records are unreadable, and never damaged. So are all those of one that can't be opened.
- A failure to read the manifest or to write the output stops a `read` at once, and it then doesn't
  name what it had passed over.
- If the open segment's end is damaged or can't be read, or if its file can't be written or synced,
  `append` starts a new segment and says nothing. It exits with 4 if the disk is full, or if the new
  segment fails too.
- A damaged manifest stops every command, and a missing one makes `init` refuse a folder that has
  segments. Nothing is deleted, and there's no repair command, but the segments can be read as text.

### A full disk and the reserve
- Old records are never dropped to make room for new ones.
- On a full disk, a change such as an `ack` uses a part of the reserve and then takes back as much
  as fits, even if it has failed. `append` stores nothing until all of it fits again.
- A change that makes the manifest larger fails as on a full disk if it would leave too little room
  to drain in order, even if it's an `ack` that adds no gap. A batch with a new number, or a
  `rename` to a name of more bytes, has to leave the reserve with room for the new manifest and
  128 KiB more, so the next `ack` can even add gaps.
- `init` doesn't use the reserve, and nor does a change that has nothing to save: a batch with no
  new number, or a `rename` to the same name. So those work on a full disk with no reserve.
- If the reserve fails for any reason but a full disk, the change is not held back to keep room for
  an `ack`. The command names the reserve once, with the disk's reason, but may name it twice if
  it's a link out of the folder.
