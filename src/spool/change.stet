// The steps that every change to a spool takes. A command takes a turn, and then calls `change` if
// it has anything to save. One that hasn't needs no room, so a full disk can't fail it.
part of spool

// The spool's lock, and the manifest that was loaded under it.
type Turn { lock: io.Lock, loaded: Manifest }

fn Spool.take_turn(self, edit bad_files: BadFiles) -> Turn {
  claim if succeeds {
    last Spool.load returned loaded and identical(result.loaded, loaded)
  }

  // A sweep goes by the manifest that's on the disk.
  claim before Spool.sweep(manifest: swept) {
    last Spool.load returned loaded and identical(loaded, swept)
  }

  lock = @lock()
  turn = Turn { lock, loaded: @load() }
  @free_usual_leftovers(turn, edit bad_files)
  turn
}

// How much room each kind of change has to leave. Records are written only beside a whole reserve.
// A larger manifest has to leave the room to drain, and `spare` bytes over. No ack frees the room
// that numbers or a name take, so those get none of the reserve's spare step.
table ChangeKind   | needs_whole_reserve: Bool | spare: Int {
  records          | true                      | spare_bytes
  numbered_records | true                      | reserve_step
  longer_name      | false                     | reserve_step
  other            | false                     | spare_bytes
}

// Saves what `apply` makes of the turn's manifest, and ends the turn, since that manifest is then
// out of date. On a full disk, it may call `apply` twice.
fn Spool.change<E>(
  self,
  take turn: Turn,
  kind: ChangeKind,
  edit bad_files: BadFiles,
  apply: fn(edit Manifest) fails E | io.Error,
) {
  // A sweep goes by the manifest that's on the disk, and never by one that's yet to be saved.
  claim before Spool.sweep(manifest: swept) {
    last Spool.save(manifest: saved) returned _ and identical(saved, swept)
  }

  // However it ends, it tries to take back any room that it gave up.
  claim after Spool.give_up_reserve returned _ { has_tried_to_restore_reserve() }
  claim after Spool.give_up_reserve failed { has_tried_to_restore_reserve() }

  manifest = @prepare(turn.loaded, kind, edit bad_files, apply) catch io.Error(failure) {
    if failure.reason is not :full or not @free_rare_leftovers(turn) { fail failure }
    @prepare(turn.loaded, kind, edit bad_files, apply)
  }

  // A failed change puts the reserve back to this size. If it's bad, the next use of it says so.
  held = @reserve_size() catch _ { 0 }
  {
    @save(turn.lock, manifest) catch io.Error { reason: :full, .. } {
      @save_with_reserve(turn, manifest, held, edit bad_files)
    }

    @sweep(turn.lock, manifest, edit bad_files)
  } catch failure {
    @grow_reserve(held, edit bad_files) catch _ {}  // The first failure is the one to report.
    fail failure
  }

  // The change is saved either way. Without a whole reserve, it's the next append that's refused.
  size = size_of(manifest)
  @make_reserve_whole(manifest, size, edit bad_files) catch io.Error { reason: :full, .. } {}
}

spec fn has_tried_to_restore_reserve() -> Bool {
  Spool.grow_reserve called or Spool.make_reserve_whole called
}

// Does all of a change but its save, and returns the manifest to save. None of it has taken effect,
// so it can be done again.
fn Spool.prepare<E>(
  self,
  loaded: Manifest,
  kind: ChangeKind,
  edit bad_files: BadFiles,
  apply: fn(edit Manifest) fails E | io.Error,
) -> Manifest {
  claim if succeeds { result.preserves_records(loaded) }

  if kind.needs_whole_reserve {
    @make_reserve_whole(loaded, @manifest_size(), edit bad_files)
  }

  var manifest = copy loaded
  apply(edit manifest)
  manifest.release_delivered()

  // The room for cursors to move has been set aside already.
  if not manifest.has_only_drained(loaded) {
    @leave_room_to_drain(manifest, kind.spare, edit bad_files)
  }

  manifest
}

// Saves on a full disk, given the reserve's size. It gives up only what the manifest takes, so if
// it crashes, or another program takes that room, the rest is still there for the next try.
fn Spool.save_with_reserve(
  self,
  turn: Turn,
  manifest: Manifest,
  held: Int,
  edit bad_files: BadFiles,
) {
  var part = size_of(manifest) + spare_bytes
  if held < part { _ = @free_rare_leftovers(turn) }
  loop {
    is_freed = @give_up_reserve(part, edit bad_files)
    @save(turn.lock, manifest) catch failure {
      if failure.reason is not :full or not is_freed or part >= held { fail failure }
      @grow_reserve(held, edit bad_files)  // This fails if the room has been taken.

      // The room was there, but wasn't enough. A disk that's out of inodes needs the whole file.
      part *= 2
      continue
    }

    return
  }
}
