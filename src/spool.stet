// The storage engine. A spool is a folder that has a manifest and a series of segment files.
//
// Replacing the manifest is the only way that anything takes effect, and it's atomic. So each
// change happens completely or not at all, and a crash leaves nothing that needs repair.
import bytes
import crc
import io
import ./manifest { Manifest, Name, SegmentLimit }

pub type Problem = no_spool | damaged_manifest | lost_manifest | other_limit(SegmentLimit)

pub type Spool { folder: Path }

// This touches no files. A Spool keeps nothing in memory, so several programs may share a folder.
pub fn Spool.new(folder: Path) -> Spool { Spool { folder } }

// Makes an empty spool. It's safe to repeat, since one that's already there keeps its contents.
pub fn Spool.create(self, segment_limit: SegmentLimit) {
  io.make_folders(@folder)
  _lock = @lock()
  manifest = @load() catch Problem.no_spool {
    // A new manifest would disown these segments.
    if io.list_names(@folder).any(name => name.ends_with(".seg")) { fail Problem.lost_manifest }
    Manifest.new(segment_limit)
  }

  if manifest.segment_limit != segment_limit { fail Problem.other_limit(manifest.segment_limit) }
  @save(manifest)
}

pub fn Spool.add_uploader(self, name: Name) {
  _lock = @lock()
  var manifest = @load()
  manifest.add_uploader(name)
  @save(manifest)
}

// Changes take turns. Readers don't need the lock.
fn Spool.lock(self) -> io.Lock {
  io.lock("{@folder}/") catch io.Error { reason: :missing, .. } { fail Problem.no_spool }
}

fn Spool.manifest_path(self) -> Path { "{@folder}/spool.manifest" }

// Returns the spool's state, which is on the disk by the time that this returns.
pub fn Spool.load(self) -> Manifest {
  saved = io.read(@manifest_path()) catch io.Error { reason: :missing, .. } {
    fail Problem.no_spool
  }

  // Its writer may have been killed before syncing the name. A power cut would then bring the older
  // manifest back, after we had acted on this one.
  io.sync(@folder)

  checksum = saved.le32(0) else fail Problem.damaged_manifest
  if checksum != crc.crc32c(0, saved[4..]) { fail Problem.damaged_manifest }
  bytes.try_decode<Manifest>(saved[4..]) else fail Problem.damaged_manifest
}

fn Spool.save(self, manifest: Manifest) {
  body = bytes.encode(manifest)
  io.save(@manifest_path(), concat([crc.crc32c(0, body).le_bytes(), body]))
}
