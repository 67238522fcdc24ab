// Frees the room of what the manifest doesn't list. None of that is ever read, so freeing it can
// wait for a later change, and a crash needs no repair. It's done at three points:
// - As a turn begins, `free_usual_leftovers` frees what a failed or killed append usually leaves.
// - If the change then lacks room, `free_rare_leftovers` looks for the rest. That's when the disk
//   is full before the save, or the save needs more than the reserve has.
// - After the save, `sweep` deletes the segments that the change has released.
part of spool

// Deletes the segments that aren't listed, and cuts the last one back to its confirmed bytes.
fn Spool.free_usual_leftovers(self, turn: Turn, edit bad_files: BadFiles) {
  @sweep(turn.lock, turn.loaded, edit bad_files)
  proof turn.loaded.ends_are_unused()
  if turn.loaded.segments.last() is some(segment) { _ = @cut(segment.end()) }
}

// Frees any draft of the manifest, and the bytes left in segments that have since been closed. That
// takes a look at every file, so it waits for a full disk. Returns whether it freed any.
fn Spool.free_rare_leftovers(self, turn: Turn) -> Bool {
  var is_freed = (file_changes.remove_temps(@folder) catch _ { 0 }) > 0

  // The last segment was cut as the turn began, and may now end in this change's own records.
  for at in 0..turn.loaded.segments.size - 1 {
    proof turn.loaded.ends_are_unused()
    if @cut(turn.loaded.segments[at].end()) { is_freed = true }
  }

  is_freed
}

// Deletes the segments that a saved manifest doesn't list. Each was either released, or begun by an
// append that never finished. Only the lock tells that from one that's still going on.
fn Spool.sweep(self, _lock: io.Lock, manifest: Manifest, edit bad_files: BadFiles) {
  claim before Spool.delete_segment(_, first) {
    every segment in manifest.segments { segment.ids.first != first }
  }

  // No segment's file can stop it, or keep it from trying to delete the others.
  claim if fails { Spool.segments_on_disk failed }
  claim if succeeds {
    last Spool.segments_on_disk returned found and every first in found {
      Spool.delete_segment(first: first) called
        or any segment in manifest.segments { segment.ids.first == first }
    }
  }

  listed = Set.of(manifest.segments.map(segment => segment.ids.first))
  for first in @segments_on_disk() {
    if listed.has(first) { continue }

    // A file that stays is never read, and is written over if a new segment needs its name.
    @delete_segment(first) catch failure {
      bad_files[:undeleted(first)] = failure

      // Only an append's leftover is emptied, since a slow read may yet come to a finished one.
      if first > manifest.last_id { _ = @cut(Place { segment: first, at: 0 }) }
    }
  }
}

// Cuts off what a segment's file has from this place on, and returns whether that freed anything.
// Those bytes are never read, so if they can't be cut they can wait for a later change.
fn Spool.cut(self, place: Place) -> Bool {
  claim never uses files except [files.read, io.open_to_write, io.File.resize]
  claim before io.open_to_write(path, _, _) { path == @segment_path(place.segment) }
  claim before io.File.resize(_, size) { size == place.at }

  path = @segment_path(place.segment)
  {
    if (io.stat(path)?.size else 0) <= place.at { return false }
    io.open_to_write(path, create: false).resize(place.at)
    true
  } catch _ {
    false
  }
}

// If a power cut brings the file back, the next sweep deletes it again.
fn Spool.delete_segment(self, first: Id) {
  claim before io.remove(path, _) { path == @segment_path(first) }

  io.remove(@segment_path(first), durable: false)
}

fn Spool.segments_on_disk(self) -> List<Id> {
  io.list_names(@folder)
    .filter_map(name => Id.of(try (try name.strip_suffix(".seg")).parse_digits(10)))
}
