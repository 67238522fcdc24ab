// The storage engine. A spool is a folder that has a manifest and a series of segment files.
//
// Replacing the manifest is the only way that anything takes effect, and it's atomic. So each
// change happens completely or not at all, and a crash leaves nothing that needs repair. Records
// are synced before the manifest lists them, and bytes that it doesn't list are never read.
part spool/change, spool/leftovers, spool/manifest_file, spool/reading, spool/reserve, spool/writing

import bytes
import crc
import file_changes
import io
import ./batch { Piece, lay_out }
import ./ids { Id, IdSet, Span, is_among }
import ./manifest { Manifest, Name, Place, Refusal, Segment, SegmentLimit }
import ./numbered { Answer, Numbered, gives_ids, is_sent, sift }
import ./records

pub type Problem = no_spool | damaged_manifest | lost_manifest | other_limit(SegmentLimit)

// The files that a change carried on without, each with the disk's reason. A change only adds to
// the end of it, even if the change then fails.
pub type BadFiles = Map<BadFile, io.Error>
pub type BadFile = undeleted(Id) | reserve

pub type Spool { folder: Path }

// This touches no files. A Spool keeps nothing in memory, so several programs may share a folder.
pub fn Spool.new(folder: Path) -> Spool { Spool { folder } }

// Makes an empty spool. It's safe to repeat, since one that's already there keeps its contents.
pub fn Spool.create(self, segment_limit: SegmentLimit) {
  // It writes nothing to a spool that's already there, so repeating it needs no room.
  claim never uses files except [files.read, io.make_folders, io.sync, io.lock, Spool.save]
  claim before Spool.save(_, _, _) { Spool.load failed Problem.no_spool }

  io.make_folders(@folder)
  lock = @lock()
  manifest = @load() catch Problem.no_spool {
    // A new manifest would disown these segments.
    if not @segments_on_disk().is_empty() { fail Problem.lost_manifest }
    @save(lock, Manifest.new(segment_limit))
    return
  }

  if manifest.segment_limit != segment_limit { fail Problem.other_limit(manifest.segment_limit) }
}

pub fn Spool.add_uploader(self, name: Name, edit bad_files: BadFiles) {
  claim if succeeds {
    last Spool.load returned loaded
      and last Spool.save(manifest: saved) returned _
      and saved.uploaders.has(name)
      and (loaded.uploaders.has(name)
        or every id in 1..=loaded.last_id { saved.uploaders[name].has(id) == not loaded.holds(id) })
  }

  claim before Spool.save(manifest: saved) {
    last Spool.load returned loaded and identical(saved.sources, loaded.sources)
  }

  turn = @take_turn(edit bad_files)
  @change(turn, :other, edit bad_files, (edit manifest) => manifest.add_uploader(name))
}

// Returns once the new name would survive a power cut.
pub fn Spool.rename_uploader(self, old_name: Name, new_name: Name, edit bad_files: BadFiles) {
  claim if succeeds { new_name == old_name or Spool.save returned _ }
  claim if new_name == old_name { Spool.save never called }

  // What it saves is what it loaded, with just this name changed.
  claim before Spool.save(manifest: saved) {
    last Spool.load returned loaded
      and saved.renames(loaded, old_name, new_name)
      and saved.last_id == loaded.last_id
      and identical(saved.sources, loaded.sources)
  }

  // It never saves both names, or neither, and nobody gains or loses an acknowledgment.
  claim before Spool.save(manifest: saved) {
    last Spool.load returned loaded
      and saved.uploaders.has(new_name)
      and not saved.uploaders.has(old_name)
      and every name, acknowledged in loaded.uploaders {
        saved.uploaders.get(if name == old_name { new_name } else { name }) == acknowledged
      }
  }

  turn = @take_turn(edit bad_files)
  if new_name == old_name and turn.loaded.uploaders.has(old_name) { return }

  kind: ChangeKind = if new_name.size > old_name.size { :longer_name } else { :other }
  @change(turn, kind, edit bad_files, (edit manifest) => {
    manifest.rename_uploader(old_name, new_name)
  })
}

// Returns once the acknowledgments would survive a power cut.
pub fn Spool.acknowledge(self, name: Name, spans: [Span], edit bad_files: BadFiles) {
  claim if succeeds { Spool.save returned _ }

  // What it saves is what it loaded, with just these ids added, for just this uploader.
  claim before Spool.save(manifest: saved) {
    last Spool.load returned loaded
      and loaded.uploaders.has(name)
      and saved.uploaders.has(name)
      and (every id: Int {
        saved.uploaders[name].has(id) == (loaded.uploaders[name].has(id) or is_among(spans, id))
      })
      and (every other: Name {
        other == name or saved.uploaders.get(other) == loaded.uploaders.get(other)
      })
      and saved.last_id == loaded.last_id
      and identical(saved.sources, loaded.sources)
  }

  // One that names only the oldest waiting records is never held back to keep room for others.
  claim before Spool.grow_reserve(_) { Spool.save called or is_out_of_order(name, spans) }
  claim before Spool.make_reserve_whole(_) { Spool.save called }

  turn = @take_turn(edit bad_files)
  @change(turn, :other, edit bad_files, (edit manifest) => manifest.acknowledge(name, spans))
}

// Whether the spans name a record, but not an older one that the uploader is still waiting for.
spec fn is_out_of_order(name: Name, spans: [Span]) -> Bool {
  last Spool.load returned loaded
    and loaded.uploaders.get(name) is some(acknowledged)
    and any span in spans {
      any id in 1..span.last { not acknowledged.has(id) and not is_among(spans, id) }
    }
}

// Returns once the source would stay forgotten after a power cut.
pub fn Spool.forget(self, source: Name, edit bad_files: BadFiles) {
  claim if succeeds { Spool.save returned _ }

  // What it saves is what it loaded, without just this source.
  claim before Spool.save(manifest: saved) {
    last Spool.load returned loaded
      and not saved.sources.has(source)
      and saved.has_other_sources_of(loaded, source)
      and identical(saved.uploaders, loaded.uploaders)
      and saved.last_id == loaded.last_id
  }

  turn = @take_turn(edit bad_files)
  @change(turn, :other, edit bad_files, (edit manifest) => manifest.forget(source))
}

// Stores all of the payloads or none, and returns their ids once they would survive a power cut.
// If it fails while saving the manifest, they may have been stored.
pub fn Spool.append(self, payloads: [[u8]], edit bad_files: BadFiles) -> Span {
  require not payloads.is_empty()
  proved require every payload in payloads { not payload.has('\n') }
  claim if succeeds { Spool.save returned _ }

  // It saves only after a try at writing the whole batch has succeeded.
  claim before Spool.save(_, _, _) { last Spool.write_records returned _ }

  // What it saves lists each payload under a new id, which every uploader is waiting for.
  claim before Spool.save(manifest: saved) {
    last Spool.load returned loaded
      and saved.last_id == loaded.last_id + payloads.size
      and identical(saved.uploaders, loaded.uploaders)
      and identical(saved.sources, loaded.sources)
      and every id in loaded.last_id + 1..=saved.last_id {
        saved.holds(id) and saved.is_new_to_all(id)
      }
  }

  claim if succeeds {
    last Spool.load returned loaded
      and result.first == loaded.last_id + 1
      and result.last == loaded.last_id + payloads.size
  }

  // By then, each payload has been written under its id, in the segment that lists it.
  claim before Spool.save(manifest: saved) {
    every index, payload in payloads {
      is_written(saved, saved.last_id - payloads.size + 1 + index, payload)
    }
  }

  // It never writes over a confirmed record, or cuts one off.
  claim before Spool.write(_, piece) {
    last Spool.load returned loaded and loaded.is_unused(piece.place)
  }

  turn = @take_turn(edit bad_files)
  stored = Span { first: turn.loaded.last_id + 1, last: turn.loaded.last_id + payloads.size }
  @change(turn, :records, edit bad_files, (edit manifest) => {
    @write_records(edit manifest, payloads)
  })

  stored
}

// Stores the lines whose numbers are new to the source, all or none, and answers each line once
// that answer would survive a power cut. A line that's none is refused.
pub fn Spool.append_numbered(
  self,
  source: Name,
  lines: [Numbered?],
  edit bad_files: BadFiles,
) -> List<Answer> {
  // Each line is answered by what the source had stored, and by the lines before it.
  claim if succeeds {
    last Spool.load returned loaded
      and result.size == lines.size
      and every at, answer in result { answer.suits(lines, at, loaded.numbers_of(source)) }
  }

  // The ids are those of the fresh records, and are given only after a save.
  claim if succeeds {
    last Spool.load returned loaded
      and last sift returned sifted
      and gives_ids(result, lines, sifted.fresh, loaded.last_id)
      and (sifted.fresh.is_empty() or Spool.save returned _)
  }

  // What it saves adds just these lines' numbers, for just this source.
  claim before Spool.save(manifest: saved) {
    last Spool.load returned loaded
      and saved.has_other_sources_of(loaded, source)
      and every number: Int {
        saved.has_number(source, number)
          == (loaded.has_number(source, number) or is_sent(lines, lines.size, number))
      }
  }

  // That same manifest lists just the fresh records under new ids, which every uploader waits for.
  claim before Spool.save(manifest: saved) {
    last Spool.load returned loaded
      and last sift returned sifted
      and saved.last_id == loaded.last_id + sifted.fresh.size
      and identical(saved.uploaders, loaded.uploaders)
      and every id in loaded.last_id + 1..=saved.last_id {
        saved.holds(id) and saved.is_new_to_all(id)
      }
  }

  // By then, each has been written under its id, in the segment that lists it.
  claim before Spool.save(manifest: saved) {
    last sift returned sifted and every index, record in sifted.fresh {
      is_written(saved, saved.last_id - sifted.fresh.size + 1 + index, record.payload)
    }
  }

  // It never writes over a confirmed record, or cuts one off.
  claim before Spool.write(_, piece) {
    last Spool.load returned loaded and loaded.is_unused(piece.place)
  }

  // Once it has found that nothing is new, it can't fail, as it would if it needed room.
  claim if last sift returned sifted and sifted.fresh.is_empty() { succeeds }

  turn = @take_turn(edit bad_files)
  sifted = sift(lines, turn.loaded.numbers_of(source), turn.loaded.last_id)

  // Repeats need no save, since loading the manifest has made it durable.
  if sifted.fresh.is_empty() { return sifted.answers }

  // The records and their numbers are saved in one manifest, so no crash can part them.
  @change(turn, :numbered_records, edit bad_files, (edit manifest) => {
    @write_records(edit manifest, sifted.fresh.map(record => record.payload))
    manifest.add_numbers(source, sifted.fresh.map(record => record.span()))
  })

  sifted.answers
}

// Returns none if the file is missing.
fn Spool.open(self, segment: Segment) -> io.File? {
  io.open(@segment_path(segment.ids.first)) catch io.Error { reason: :missing, .. } { return none }
}

// A segment is named for its first record, with enough digits that the names sort in order.
fn Spool.segment_path(self, first: Id) -> Path { "{@folder}/{first.zero_pad(17)}.seg" }

// Changes take turns. Readers don't need the lock.
fn Spool.lock(self) -> io.Lock {
  io.lock("{@folder}/") catch io.Error { reason: :missing, .. } { fail Problem.no_spool }
}
