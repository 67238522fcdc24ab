// The manifest's file, which is a checksum and then the manifest's bytes.
part of spool

fn Spool.manifest_path(self) -> Path { "{@folder}/spool.manifest" }

fn Spool.manifest_size(self) -> Int { io.stat(@manifest_path())?.size else 0 }

// Returns the size that its file would have, with the checksum.
fn size_of(manifest: Manifest) -> Int { 4 + bytes.encode(manifest).size }

// Returns the spool's state, which is on the disk by the time that this returns.
pub fn Spool.load(self) -> Manifest {
  claim if succeeds {
    last io.read(path, _) returned contents
      and path == @manifest_path()
      and has_checksum(contents)
      and every manifest: Manifest {
        if is_file_for(contents, manifest) { result == manifest }
      }
  }

  claim if succeeds { io.sync(@folder) returned _ }
  claim before io.sync(_) { io.read returned _ }

  // A manifest that's damaged or can't be read is never taken for a missing one.
  claim if fails Problem.no_spool { io.read failed io.Error { reason: :missing, .. } }

  // Whatever a save wrote is accepted.
  claim if fails Problem.damaged_manifest {
    last io.read returned contents
      and every manifest: Manifest { not is_file_for(contents, manifest) }
  }

  saved = io.read(@manifest_path()) catch io.Error { reason: :missing, .. } {
    fail Problem.no_spool
  }

  // Its writer may have been killed before syncing the name. A power cut would then bring the older
  // manifest back, after we had acted on this one.
  io.sync(@folder)

  checksum = saved.le32(0) else fail Problem.damaged_manifest
  if checksum != crc.crc32c(0, saved[4..]) { fail Problem.damaged_manifest }
  bytes.try_decode<Manifest>(saved[4..]) else fail Problem.damaged_manifest
}

// It borrows the lock, so no caller can save without it or after letting it go.
fn Spool.save(self, _lock: io.Lock, manifest: Manifest) {
  claim if succeeds { io.save(durable: true) returned _ }
  claim never uses files except [io.save]
  claim before io.save(path, contents, _) {
    path == @manifest_path() and is_file_for(contents, manifest)
  }

  body = bytes.encode(manifest)
  io.save(@manifest_path(), concat([crc.crc32c(0, body).le_bytes(), body]))
}

spec fn is_file_for(contents: [u8], manifest: Manifest) -> Bool {
  has_checksum(contents) and bytes.spells(contents[4..], manifest)
}

spec fn has_checksum(contents: [u8]) -> Bool {
  contents.size >= 4 and little_endian(contents[..4]) == crc.crc32c_of(0, contents[4..])
}
