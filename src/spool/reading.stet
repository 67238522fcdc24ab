// Hands out an uploader's waiting records.
part of spool

// The waiting records that a read couldn't hand out.
pub data PassedOver {
  damaged: IdSet = IdSet.new(),
  unreadable: IdSet = IdSet.new(),  // These may be intact, since a disk's failure may pass.
  reasons: List<io.Error> = [],     // There's one for each segment with an unreadable record.
}

pub fn PassedOver.is_empty(self) -> Bool {
  @damaged.runs.is_empty() and @unreadable.runs.is_empty()
}

// Calls `hand_out` with each record that the uploader is waiting for, in order, starting past the
// id `after` and stopping at `limit` records. It takes no lock, so a slow uploader holds nobody up.
pub fn Spool.read_waiting<E>(
  self,
  name: Name,
  after: Size,
  limit: Size?,
  hand_out: fn(Id, [u8]) fails E,
) -> PassedOver {
  // It's one call of read_segments, on the saved manifest and this uploader's acknowledgments.
  claim Spool.read_segments.calls.size <= 1
  claim if succeeds {
    last Spool.read_segments returned passed_over and passed_over == result
  }

  claim before Spool.read_segments(_, manifest, acknowledged, start, most, _) {
    last Spool.load returned loaded
      and identical(loaded, manifest)
      and loaded.uploaders.get(name) == acknowledged
      and start == after
      and most == limit
  }

  // Whatever it meets, it changes no file.
  claim never uses files except [files.read, io.sync]

  manifest = @load()
  acknowledged = manifest.uploaders.get(name) else fail Refusal.unknown_uploader(name)
  @read_segments(manifest, acknowledged, after, limit, hand_out)
}

fn Spool.read_segments<E>(
  self,
  manifest: Manifest,
  acknowledged: IdSet,
  after: Size,
  limit: Size?,
  hand_out: fn(Id, [u8]) fails E,
) -> PassedOver {
  // It hands out only waiting records, each once and in order, and no more than the limit.
  claim before deliver(id, _, _) {
    id > after and manifest.holds(id) and not acknowledged.has(id)
  }

  claim before deliver(id, _, _) { all_delivered_before(id) }
  claim before deliver(_, _, _) { limit is not some(most) or deliver.calls.size < most }

  // Each is a whole line of its own segment, with that id and a correct checksum.
  claim before deliver(id, payload, _) {
    last Spool.contents(_, segment) returned some(contents)
      and manifest.segments.has(segment)
      and segment.ids.has(id)
      and records.has_record(contents.lines, id, payload)
  }

  // It passes over no waiting record in silence, and calls none damaged or unreadable that isn't.
  claim if succeeds {
    is_read_before(
      manifest.last_id + 1,
      manifest,
      acknowledged,
      after,
      limit,
      result.damaged.runs,
      result.unreadable.runs,
    )
  }

  // No segment's file can stop it. A failure of the output or the manifest always does.
  claim fails == (deliver failed or Spool.still_lists failed)

  var count = 0, damaged = List<Span>(), unreadable = List<Span>(), reasons = List<io.Error>()
  for at, segment in manifest.segments {
    spec next = manifest.segments.get(at)?.ids.first else manifest.last_id + 1

    invariant count == deliver.calls.size and (limit is not some(most) or count <= most)
    invariant is_read_before(next, manifest, acknowledged, after, limit, damaged, unreadable)

    if count == limit { break }
    if segment.ids.last <= after { continue }
    waiting = acknowledged.gaps_in(Span {
      first: max(segment.ids.first, after + 1),
      last: segment.ids.last,
    })

    if waiting.is_empty() { continue }

    contents = @contents(segment) else {
      // Unless it was acknowledged and deleted while we were reading, it has been lost.
      if @still_lists(segment) { damaged.extend(waiting) }
      continue
    }

    remaining = limit.map(most => most - count)
    delivery = deliver_intact(contents.lines, segment.ids, waiting, remaining, hand_out)
    count += delivery.count
    if contents.failure is some(reason) {
      unreadable.extend(delivery.missed)
      if not delivery.missed.is_empty() { reasons.push(reason) }
    } else {
      damaged.extend(delivery.missed)
    }
  }

  PassedOver { damaged: IdSet.of(damaged), unreadable: IdSet.of(unreadable), reasons }
}

// How many of a segment's waiting records were handed out, and which had no intact line.
data Delivery { count: Size, missed: List<Span> }

// Hands out the waiting records that these lines have intact, and stops after `limit` of them.
fn deliver_intact<E>(
  lines: [u8],
  ids: Span,
  waiting: [Span],
  limit: Int?,
  hand_out: fn(Id, [u8]) fails E,
) -> Delivery {
  proved require limit is not some(most) or most > 0
  proved require every span in waiting { ids.has(span.first) and ids.has(span.last) }
  proved require every j in 0..waiting.size {
    every i in 0..j { waiting[i].last < waiting[j].first }
  }

  claim fails == deliver failed
  claim if succeeds {
    is_delivered_before(ids.last + 1, lines, waiting, limit, result.count, result.missed)
  }

  // A file that gave nothing is passed over without a step for each of its records.
  if lines.is_empty() { return Delivery { count: 0, missed: waiting } }

  payloads = records.payloads(lines, ids)
  var count = 0, missed = List<Span>()
  for index, span in waiting {
    spec first = waiting.get(index)?.first else ids.last + 1

    invariant is_delivered_before(first, lines, waiting, limit, count, missed)

    for id in span.first..span.last + 1 {
      invariant is_delivered_before(id, lines, waiting, limit, count, missed)

      prove is_among(waiting, id)
      if count == limit { return Delivery { count, missed } }
      if payloads[id - ids.first] is some(payload) {
        deliver(id, payload, hand_out)
        count += 1
      } else {
        missed.push(Span { first: id, last: id })
      }
    }
  }

  Delivery { count, missed }
}

// Whether each waiting record before `next` was handed out, is past the limit or has been missed
// for want of an intact line.
spec fn is_delivered_before(
  next: Int,
  lines: [u8],
  waiting: [Span],
  limit: Int?,
  count: Int,
  missed: [Span],
) -> Bool {
  count == deliver.calls.size
    and (limit is not some(most) or count <= most)
    and all_delivered_before(next)
    and every id: Int {
      if is_among(missed, id) {
        is_among(waiting, id) and id < next and records.lacks_record(lines, id)
      } else {
        not is_among(waiting, id)
          or id >= next
          or (any deliver(delivered, _, _) returned _ { delivered == id })
          or (count == limit and all_delivered_before(id))
      }
    }
}

// A claim can't name the calls of a parameter, so every record goes out through here.
fn deliver<E>(id: Id, payload: [u8], hand_out: fn(Id, [u8]) fails E) { hand_out(id, payload) }

spec fn all_delivered_before(id: Int) -> Bool {
  every deliver(earlier, _, _) returned _ { earlier < id }
}

// Whether a read has accounted for each waiting record before `next`, and has named only waiting
// ones, each as the one kind that it is.
spec fn is_read_before(
  next: Int,
  manifest: Manifest,
  acknowledged: IdSet,
  after: Int,
  limit: Size?,
  damaged: [Span],
  unreadable: [Span],
) -> Bool {
  all_delivered_before(next) and every id: Int {
    is_waiting = id > after and manifest.holds(id) and not acknowledged.has(id)
    if is_among(damaged, id) {
      is_waiting and id < next and was_damaged(id) and not is_among(unreadable, id)
    } else if is_among(unreadable, id) {
      is_waiting and id < next and was_unreadable(id)
    } else {
      not is_waiting or id >= next or is_dealt_with(id, limit)
    }
  }
}

// It was handed out, it's past the limit, or its segment was released during the read.
spec fn is_dealt_with(id: Int, limit: Size?) -> Bool {
  (any deliver(delivered, _, _) returned _ { delivered == id })
    or (limit is some(most) and deliver.calls.size == most and all_delivered_before(id))
    or any Spool.still_lists(_, segment) returned false { segment.ids.has(id) }
}

// Its segment's file is missing, or was read whole and has no intact line for it.
spec fn was_damaged(id: Int) -> Bool {
  any Spool.contents(_, segment) returned found {
    segment.ids.has(id)
      and (found is not some(contents)
        or (contents.failure is none and records.lacks_record(contents.lines, id)))
  }
}

// The disk failed to open or read its segment's file, and no line that it did give is the record.
spec fn was_unreadable(id: Int) -> Bool {
  any Spool.contents(_, segment) returned some(contents) {
    segment.ids.has(id)
      and contents.failure is not none
      and records.lacks_record(contents.lines, id)
  }
}

fn Spool.still_lists(self, segment: Segment) -> Bool {
  claim if fails { Spool.load failed }
  claim if succeeds {
    last Spool.load returned now
      and result == any kept in now.segments { kept.ids.first == segment.ids.first }
  }

  @load().segments.any(kept => kept.ids.first == segment.ids.first)
}

// As many of a segment's confirmed bytes as its file has. If opening or reading it failed, it's
// just the lines that could be read, which may be none.
data Contents { lines: List<u8>, failure: io.Error? = none }

// Returns none if the segment's file is missing. Any other failure is a part of the contents.
fn Spool.contents(self, segment: Segment) -> Contents? {
  claim never uses files except [files.read]
  claim before io.open(path) { path == @segment_path(segment.ids.first) }
  claim if result is none { io.open failed io.Error { reason: :missing, .. } }
  claim if result is some(found) {
    (found.failure is none) == (io.open never failed and io.File.read_at never failed)
  }

  claim every stored: List<u8> {
    if result is some(found) and io.holds(@segment_path(segment.ids.first).display(), stored) {
      confirmed = stored[..min(stored.size, segment.size)]
      if found.failure is none {
        found.lines == confirmed
      } else {
        records.are_all_in(found.lines, confirmed)
      }
    }
  }

  file = try (@open(segment) catch failure { return Contents { lines: [], failure } })
  lines = read_part(file, 0, segment.size) catch failure {
    // If it has just one block, that one is bad, and there are no others to read around it.
    if segment.size <= block_bytes { return Contents { lines: [], failure } }
    return Contents { lines: readable_lines(file, segment.size), failure }
  }

  Contents { lines }
}

// A disk fails to read whole blocks of this size.
const block_bytes = 4096

// Reads the file's first `size` bytes a block at a time, and leaves out the lines that a bad block
// cuts.
fn readable_lines(file: io.File, size: Size) -> List<u8> {
  claim every stored: List<u8> {
    if io.holds(file.name, stored) { records.are_all_in(result, stored[..min(stored.size, size)]) }
  }

  // The stretch is what has been read since the last bad block.
  var lines = List<u8>(), stretch = List<u8>(), start: Size = 0, at: Size = 0
  while at < size {
    invariant records.is_whole(lines) and start + stretch.size == at <= size
    invariant every stored: List<u8> {
      confirmed = stored[..min(stored.size, size)]
      if io.holds(file.name, stored) {
        records.are_all_in(lines, confirmed) and records.has_stretch(confirmed, start, stretch)
      }
    }

    end = min(at + block_bytes, size)
    block = read_part(file, at, end - at) catch _ {
      records.add_whole_lines(edit lines, stretch, start)
      stretch.clear()
      (start, at) = (end, end)
      continue
    }

    stretch.extend(block)
    if at + block.size < end { break }
    at = end
  }

  records.add_whole_lines(edit lines, stretch, start)
  lines
}

// Returns fewer bytes only if the file ends first.
fn read_part(file: io.File, at: Size, size: Size) -> List<u8> {
  var part = List.filled(size, u8(0))
  part.truncate(file.read_at(at, edit part))
  part
}
