// The reserve, which is a file of zeros that holds room so that a full disk can still drain. Only
// an acknowledgment frees space, and it needs room for a new manifest first.
part of spool

const reserve_step = 131_072

// A file takes more room than its size, since a disk hands out whole blocks.
const spare_bytes = 16_384

// A cursor is saved as a run such as 1-72057594037927936, with a few bytes around it.
const cursor_bytes = 24

// The most room that acknowledgments in order can need, after a manifest of this size. Each cursor
// counts twice, since it grows in both the saved manifest and the next.
fn room_to_drain(manifest: Manifest, size: Int) -> Int {
  size + 2 * cursor_bytes * manifest.uploaders.size
}

// On a full disk, a larger manifest takes its extra room from the reserve. This fails unless what's
// left would still let the spool drain in order, with `spare` bytes over.
fn Spool.leave_room_to_drain(self, manifest: Manifest, spare: Int, edit bad_files: BadFiles) {
  size = size_of(manifest)
  growth = size - @manifest_size()
  if growth > 0 {
    @grow_reserve(growth + room_to_drain(manifest, size) + spare, edit bad_files)
  }
}

// Grows or trims the reserve to its whole size, which is the room to drain after a manifest of this
// size, with at least one step to spare.
fn Spool.make_reserve_whole(self, manifest: Manifest, size: Int, edit bad_files: BadFiles) {
  claim if fails { fails io.Error { reason: :full, .. } }

  whole = (room_to_drain(manifest, size) + reserve_step).round_up(reserve_step)
  held = @reserve_size() catch failure { return pass_over_reserve(failure, edit bad_files) }
  if held < whole { @grow_reserve(whole, edit bad_files) }
  if held > whole { @trim_reserve(whole, edit bad_files) }
}

// Grows the reserve to `size`, unless it's that large already.
fn Spool.grow_reserve(self, size: Int, edit bad_files: BadFiles) {
  claim if fails { fails io.Error { reason: :full, .. } }
  claim never uses files except [
    files.read,
    io.open_to_write,
    io.File.write_at,
    io.File.sync,
    io.File.close,
  ]
  claim before io.open_to_write(path, _, _) { path == @reserve_path() }

  // Whatever it wrote is synced, even if that's only a part.
  claim after io.File.write_at returned _ { io.File.sync called }
  claim after io.File.write_at failed { io.File.sync called }

  {
    held = @reserve_size()
    if held < size {
      // It grows in place, so that it keeps as much as fits. A save would lose all of that room on
      // a full disk, and after a crash would leave it in a hidden file that nothing gives up.
      file = io.open_to_write(@reserve_path())
      file.write_at(held, List.filled(size - held, u8(0))) catch failure {
        sync_last(file)
        fail failure
      }

      sync_last(file)
    }
  } catch failure {
    pass_over_reserve(failure, edit bad_files)
  }
}

// Cuts off the room that only a larger manifest needed.
fn Spool.trim_reserve(self, size: Int, edit bad_files: BadFiles) {
  claim if fails { fails io.Error { reason: :full, .. } }
  claim never uses files except [io.open_to_write, io.File.resize]
  claim before io.open_to_write(path, _, _) { path == @reserve_path() }

  {
    io.open_to_write(@reserve_path(), create: false).resize(size)
  } catch failure {
    pass_over_reserve(failure, edit bad_files)
  }
}

// Frees that many bytes of the reserve, and removes the file if that's all of it. Returns false if
// the reserve is bad.
fn Spool.give_up_reserve(self, size: Int, edit bad_files: BadFiles) -> Bool {
  claim if fails { fails io.Error { reason: :full, .. } }
  claim never uses files except [
    files.read,
    io.open_to_write,
    io.File.resize,
    io.File.sync,
    io.File.close,
    io.remove,
  ]
  claim before io.open_to_write(path, _, _) { path == @reserve_path() }
  claim before io.remove(path, _) { path == @reserve_path() }

  {
    rest = @reserve_size() - size
    if rest > 0 {
      file = io.open_to_write(@reserve_path(), create: false)
      file.resize(rest)
      sync_last(file)
    } else {
      io.remove(@reserve_path())
    }
  } catch failure {
    pass_over_reserve(failure, edit bad_files)
    return false
  }

  true
}

// The reserve matters only on a full disk, so no other failure in it stops a change.
fn pass_over_reserve(failure: io.Error, edit bad_files: BadFiles) {
  if failure.reason is :full { fail failure }
  _ = bad_files.get_or_insert(:reserve, failure)
}

fn Spool.reserve_size(self) -> Int { io.stat(@reserve_path())?.size else 0 }

fn Spool.reserve_path(self) -> Path { "{@folder}/spool.reserve" }
