// Writes a batch's records to their segments' files.
part of spool

fn Spool.write_records(self, edit manifest: Manifest, payloads: [[u8]]) {
  require not payloads.is_empty()
  claim if succeeds {
    every index, payload in payloads {
      is_written(manifest, old manifest.last_id + 1 + index, payload)
    }
  }

  claim if succeeds {
    manifest.last_id == old manifest.last_id + payloads.size
      and every id in old manifest.last_id + 1..=manifest.last_id {
        manifest.holds(id) and manifest.is_new_to_all(id)
      }
  }

  claim if succeeds {
    identical(manifest.uploaders, old manifest.uploaders)
      and identical(manifest.sources, old manifest.sources)
      and manifest.preserves_records(old manifest)
  }

  // It lists nothing that a failed write may have left.
  claim if succeeds {
    every Spool.write(_, piece) failed { manifest.is_unused(piece.place) }
  }

  // Only a full disk or a new segment can stop it, and never a segment that's already there.
  claim if fails {
    any Spool.write(_, piece) failed failure { failure.reason is :full or piece.place.at == 0 }
  }

  is_open = manifest.open_segment() is some(segment) and @ends_cleanly(segment)
  earlier = copy manifest
  var pieces = lay_out(edit manifest, payloads, is_open)
  if pieces[0].place.at > 0 and not @try_to_extend(pieces[0]) {
    manifest = earlier
    pieces = lay_out(edit manifest, payloads, is_open: false)
  }

  // That leaves the pieces that start a segment.
  for at, piece in pieces {
    invariant every done, written in pieces {
      if done < at or written.place.at > 0 { has_written(written) }
    }

    if piece.place.at == 0 { @write(piece) }
  }
}

// Adds to the open segment. Returns false if its file can't be written, though the disk isn't full.
fn Spool.try_to_extend(self, piece: Piece) -> Bool {
  @write(piece) catch failure {
    if failure.reason is :full { fail failure }
    _ = @cut(piece.place)  // The new segment may need that room.
    return false
  }

  true
}

spec fn has_written(piece: Piece) -> Bool {
  any Spool.write(_, written) returned _ { identical(written, piece) }
}

spec fn is_written(manifest: Manifest, id: Int, payload: [u8]) -> Bool {
  any segment in manifest.segments {
    any Spool.write(_, piece) returned _ { piece.stores(segment, id, payload) }
  }
}

fn Spool.write(self, piece: Piece) {
  claim if succeeds { io.File.write_at returned _ and io.File.sync returned _ }
  claim before io.File.write_at(_, _, _) { not io.File.sync called }

  // It changes only that segment's file, and nothing before the place.
  claim never uses files except [
    io.open_to_write,
    io.File.resize,
    io.File.write_at,
    io.File.sync,
    io.File.close,
  ]
  claim before io.open_to_write(path, _, durable) {
    path == @segment_path(piece.place.segment) and durable
  }

  claim before io.File.resize(_, size) { size == piece.place.at and not io.File.write_at called }
  claim before io.File.write_at(_, at, written) { at == piece.place.at and written == piece.lines }

  file = io.open_to_write(@segment_path(piece.place.segment), create: piece.place.at == 0)

  // Writing over what an interrupted append left isn't enough. If its sync failed, those blocks may
  // never reach the disk until they've been cut off.
  file.resize(piece.place.at)
  file.write_at(piece.place.at, piece.lines)
  sync_last(file)
}

// Syncs a file's last changes. If that fails it closes the file, since dropping it would then warn
// of lost writes, though the caller may carry on without them.
fn sync_last(take file: io.File) {
  file.sync() catch failure {
    file.close() catch _ {}
    fail failure
  }
}

// Returns false if the file has lost its last line feed, which would spoil the next record too, or
// if it can't be read. Starting a new segment is always safe.
fn Spool.ends_cleanly(self, segment: Segment) -> Bool {
  {
    file = @open(segment) else return false
    file.read_exact(segment.size - 1, 1) is some(['\n'])
  } catch io.Error(_) {
    false
  }
}
