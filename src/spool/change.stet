// The steps that every change to a spool takes.
part of spool

// Every change to an existing spool goes through here.
fn Spool.change<T: Owned, E>(
  self,
  edit bad_files: BadFiles,
  apply: fn(edit Manifest, edit BadFiles) -> T fails E | io.Error,
) -> T {
  // A sweep goes by the manifest that's on the disk, and never by one that's yet to be saved.
  claim before Spool.sweep(manifest: swept) {
    if Spool.save called {
      last Spool.save(manifest: saved) returned _ and identical(saved, swept)
    } else {
      last Spool.load returned loaded and identical(loaded, swept)
    }
  }

  // However it ends, it tries to take back any room that it gave up.
  claim after Spool.give_up_reserve returned _ { has_tried_to_restore_reserve() }
  claim after Spool.give_up_reserve failed { has_tried_to_restore_reserve() }

  lock = @lock()
  loaded = @load()

  // After a crash or a failed append, this may free the space that the change needs.
  @sweep(lock, loaded, edit bad_files)
  proof loaded.ends_are_unused()
  if loaded.segments.last() is some(segment) { _ = @cut(segment.end()) }

  var manifest = copy loaded
  outcome = @prepare(loaded, edit manifest, edit bad_files, apply) catch io.Error(failure) {
    if failure.reason is not :full or not @free_leftovers(lock, loaded) { fail failure }
    manifest = copy loaded
    @prepare(loaded, edit manifest, edit bad_files, apply)
  }

  held = @reserve_size() catch _ { 0 }  // Each use of the reserve looks again, and names a failure.
  {
    @save(lock, manifest) catch io.Error { reason: :full, .. } {
      @save_with_reserve(lock, loaded, manifest, held, edit bad_files)
    }

    @sweep(lock, manifest, edit bad_files)
  } catch failure {
    @grow_reserve(held, edit bad_files) catch _ {}  // The first failure is the one to report.
    fail failure
  }

  // The change is saved either way. Without a whole reserve, it's the next append that's refused.
  @make_reserve_whole(
    manifest,
    size_of(manifest),
    edit bad_files,
  ) catch io.Error { reason: :full, .. } {}
  outcome
}

spec fn has_tried_to_restore_reserve() -> Bool {
  Spool.grow_reserve called or Spool.make_reserve_whole called
}

// Does all of a change but its save, so none of it has taken effect, and it can be done again.
inline fn Spool.prepare<T, E>(
  self,
  loaded: Manifest,
  edit manifest: Manifest,
  edit bad_files: BadFiles,
  apply: fn(edit Manifest, edit BadFiles) -> T fails E | io.Error,
) -> T {
  outcome = apply(edit manifest, edit bad_files)
  manifest.release_delivered()

  // The room for cursors to move has been set aside already.
  if not manifest.has_only_drained(loaded) {
    @leave_room_to_drain(manifest, spare_bytes, edit bad_files)
  }

  outcome
}

// Saves on a full disk, given the reserve's size. It gives up only what the manifest takes, so if
// it crashes, or another program takes that room, the rest is still there for the next try.
inline fn Spool.save_with_reserve(
  self,
  lock: io.Lock,
  loaded: Manifest,
  manifest: Manifest,
  held: Int,
  edit bad_files: BadFiles,
) {
  var part = size_of(manifest) + spare_bytes
  if held < part { _ = @free_leftovers(lock, loaded) }
  loop {
    is_freed = @give_up_reserve(part, edit bad_files)
    @save(lock, manifest) catch failure {
      if failure.reason is not :full or not is_freed or part >= held { fail failure }
      @grow_reserve(held, edit bad_files)  // This fails if the room has been taken.

      // The room was there, but wasn't enough. A disk that's out of inodes needs the whole file.
      part *= 2
      continue
    }

    return
  }
}
