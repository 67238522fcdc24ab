// Frees what the manifest doesn't list.
part of spool

// Deletes the segments that a saved manifest doesn't list. Each was either released, or begun by an
// append that never finished. Only the lock tells that from one that's still going on.
fn Spool.sweep(self, _lock: io.Lock, manifest: Manifest, edit bad_files: BadFiles) {
  claim before Spool.delete_segment(_, first) {
    every segment in manifest.segments { segment.ids.first != first }
  }

  // No segment's file can stop it, or keep it from trying to delete the others.
  claim if fails { Spool.segments_on_disk failed }
  claim if succeeds {
    last Spool.segments_on_disk returned found and every first in found {
      Spool.delete_segment(first: first) called
        or any segment in manifest.segments { segment.ids.first == first }
    }
  }

  listed = Set.of(manifest.segments.map(segment => segment.ids.first))
  for first in @segments_on_disk() {
    if listed.has(first) { continue }

    // A file that stays is never read, and is written over if a new segment needs its name.
    @delete_segment(first) catch failure {
      bad_files[:undeleted(first)] = failure

      // Only an append's leftover is emptied, since a slow read may yet come to a finished one.
      if first > manifest.last_id { _ = @cut(Place { segment: first, at: 0 }) }
    }
  }
}

// Frees the rarer things that an unfinished change leaves: a draft of the manifest, and bytes in a
// segment that has since been closed. That takes a look at every file, so it waits for a full disk.
// Returns whether it freed any.
fn Spool.free_leftovers(self, _lock: io.Lock, loaded: Manifest) -> Bool {
  var is_freed = (file_changes.remove_temps(@folder) catch _ { 0 }) > 0
  for at in 0..loaded.segments.size - 1 {
    proof loaded.ends_are_unused()
    if @cut(loaded.segments[at].end()) { is_freed = true }
  }

  is_freed
}

// Cuts off what a segment's file has from this place on, and returns whether that freed anything.
// Those bytes are never read, so if they can't be cut they can wait for a later change.
fn Spool.cut(self, place: Place) -> Bool {
  claim never uses files except [files.read, io.open_to_write, io.File.resize]
  claim before io.open_to_write(path, _, _) { path == @segment_path(place.segment) }
  claim before io.File.resize(_, size) { size == place.at }

  path = @segment_path(place.segment)
  {
    if (io.stat(path)?.size else 0) <= place.at { return false }
    io.open_to_write(path, create: false).resize(place.at)
    true
  } catch _ {
    false
  }
}

// If a power cut brings the file back, the next sweep deletes it again.
fn Spool.delete_segment(self, first: Id) {
  claim before io.remove(path, _) { path == @segment_path(first) }

  io.remove(@segment_path(first), durable: false)
}

fn Spool.segments_on_disk(self) -> List<Id> {
  io.list_names(@folder)
    .filter_map(name => Id.of(try (try name.strip_suffix(".seg")).parse_digits(10)))
}
