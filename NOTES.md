# Notes

## Open questions
None.

## Rules that must always hold
1. A segment is deleted only when every uploader has acknowledged every record in it.
2. An uploader's cursor never moves past a record that it's still waiting for.
3. A confirmed record is still there after a crash, under the same id, for each uploader that's
   waiting for it.
4. A confirmed acknowledgment is still there after a crash, even if it's ahead of the cursor.
5. A half-written or damaged record is never handed out.
6. An acknowledgment counts only for the uploader that made it, and for the records that it names.
7. A segment file that can't be deleted never stops an acknowledgment, or a record that goes in
   another file, while the disk has room. The exception is that a batch is all or none: if one of
   its records needs a name that can be neither deleted nor written, the whole batch is refused.
8. A failure to read or delete a file never acknowledges, loses or brings back a record.
9. A `read` that reaches its end has printed or named every waiting record within its `--after` and
   `--limit`.
10. Until it's forgotten, each of a source's numbers is stored at most once, whatever is resent,
    crashes or runs at the same time.
11. A number is never answered with `repeat`, or listed as stored, unless its record was stored and
    would have survived a power cut.
12. A renamed uploader waits for just the records that it was waiting for before. In the rules
    above, it's still the same uploader.
13. After a crash in a rename, the uploader is there under exactly one of its two names, and under
    the new one if the rename was confirmed.
14. A bad block withholds only the records that touch it, and at most the next one.
15. While the disk has room, neither an open segment that can't be written nor a bad reserve stops
    recording, loses a confirmed record or stores one twice.
16. What a failed or killed `append` didn't store never costs a later change its room, unless the
    disk refuses to free it.
17. With a sound reserve and nothing else taking room, no commands leave a full disk unable to drain
    in order.

## Other rules
- A record is any bytes but a line feed, and may be empty. A carriage return is part of the record.
- A last line with no line feed may be half of a record, so `append` refuses it and exits with 1.
  The lines before it are stored.
- A record whose id wasn't printed before a crash or a failure may or may not have been stored, so
  sending it again without `--source` may repeat it under a new id. Lines that were piped in
  together may be stored in separate batches, but none is stored without those before it.
- With `--source`, a batch that fails gets no answers, even for its repeats and refused lines. The
  `append` stops there, with that failure's message and exit code alone.
- After a numbered batch of 4 KiB or more, the next may wait up to 250 ms for more lines to join it.
- Lines count from 1 over the whole input, and an empty one is refused. If one was refused and the
  last has no line feed, standard error says both.
- Ids count from 1, and a stored record's id is never used again.
- A record that's larger than the segment size gets a segment of its own.
- A finished segment is deleted at once, even if it isn't full or an older one is still kept. If a
  crash leaves its file behind, the next `add`, `rename`, `append`, `ack` or `forget` deletes it.
- If a finished or leftover segment's file can't be deleted, `add`, `rename`, `append`, `ack` and
  `forget` still do their job, delete the others, and exit as they otherwise would. Each later
  change tries it again, as does each batch of an `append`, even one that stores nothing.
- A command names each file that it failed to delete once, on standard error, with the disk's
  reason. It does so even if it's then refused, or its next try works.
- A leftover that can't be deleted is emptied. A new segment that needs its name writes over it. If
  it can't, that `append` exits with 4 and stores none of that batch, as after any failed write.
- With no uploaders, everything is kept for the first one that's added.
- An uploader can't be retired. One that has stopped for good keeps its segments alive until someone
  acknowledges them in its name.
- An uploader's or a source's name is one word, and capitals matter.
- `init`, `add` and `ack` are safe to repeat. `init` refuses to change a spool's segment size.
- Repeating a `rename` that has taken effect exits with 1, since OLD is then unknown.
- Renaming an uploader to its own name saves nothing, so it works on a full disk with no reserve.
- An `ack` that names a record which doesn't exist yet is refused whole. It doesn't have to follow a
  `read`.
- `read` passes over damaged or missing records, prints the rest, names the damaged ones and exits
  with 3. They don't count toward `--limit`, and they stay waiting until they're acknowledged.
- If a segment is there but can't be read whole, `read` prints each intact waiting record whose
  line, with the line feed just before it, lies in readable 4096-byte blocks. That segment's other
  waiting records are unreadable, and never damaged. So are all those of one that can't be opened.
- `read` passes over unreadable records too. At its end it gives the disk's reason for each of their
  segments, names them on one line, as `unreadable records: 3-4`, and exits with 4, even if it names
  damaged ones on another. They don't count toward `--limit`, and stay waiting. A `read` that needs
  none of them, within its `--after` and `--limit`, exits with 0.
- A failure to read the manifest or to write the output stops a `read` at once, and it then doesn't
  name what it had passed over.
- If the open segment's end is damaged or can't be read, or if its file can't be written or synced,
  `append` starts a new segment and says nothing. It exits with 4 if the disk is full, or if the new
  segment fails too.
- A damaged manifest stops every command, and a missing one makes `init` refuse a folder that has
  segments. Nothing is deleted, and there's no repair command, but the segments can be read as text.
- If the reserve fails for any reason but a full disk, a change goes on without it, and is then not
  held back to keep room for an `ack`. The command names it once on standard error, with the disk's
  reason. One that saves nothing doesn't use the reserve, and nor does `init`.
- What a failed or killed `append` left stays on the disk until the next change. That cuts it off
  the last segment, and off older ones if it finds the disk full. A cut that fails isn't reported.
- When the disk is full, `append` fails. Old records are never dropped to make room for new ones.
- On a full disk, an `ack` uses a part of the reserve and then takes back as much as fits, even if
  it has failed. `append` fails until all of it fits again.
- A change that makes the manifest larger fails as on a full disk if it would leave too little room
  to drain in order, even if it's an `ack` that adds no gap. One that names only its uploader's
  oldest waiting records is never held back, so an uploader that gets this failure should go back to
  those.
- A batch with a new number, or a `rename` to a name of more bytes, fails as on a full disk unless
  it would leave the reserve with room for the new manifest and 128 KiB more, so the next `ack` can
  even add gaps. A `rename` to a name that's no longer uses the reserve as an `ack` does.
