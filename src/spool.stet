// The storage engine. A spool is a folder that has a manifest and a series of segment files.
//
// Replacing the manifest is the only way that anything takes effect, and it's atomic. So each
// change happens completely or not at all, and a crash leaves nothing that needs repair. Records
// are synced before the manifest lists them, and bytes that it doesn't list are never read.
part spool/manifest_file, spool/reading, spool/writing

import bytes
import crc
import file_changes
import io
import ./batch { Piece, lay_out }
import ./ids { Id, IdSet, Span, is_among }
import ./manifest { Manifest, Name, Place, Refusal, Segment, SegmentLimit }
import ./numbered { Answer, Numbered, gives_ids, is_sent, sift }
import ./records

pub type Problem = no_spool | damaged_manifest | lost_manifest | other_limit(SegmentLimit)

// The files that a change carried on without, each with the disk's reason. A change only adds to
// the end of it, even if the change then fails.
pub type BadFiles = Map<BadFile, io.Error>
pub type BadFile = undeleted(Id) | reserve

pub type Spool { folder: Path }

// This touches no files. A Spool keeps nothing in memory, so several programs may share a folder.
pub fn Spool.new(folder: Path) -> Spool { Spool { folder } }

// Makes an empty spool. It's safe to repeat, since one that's already there keeps its contents.
pub fn Spool.create(self, segment_limit: SegmentLimit) {
  // It writes nothing to a spool that's already there, so repeating it needs no room.
  claim never uses files except [files.read, io.make_folders, io.sync, io.lock, Spool.save]
  claim before Spool.save(_, _, _) { Spool.load failed Problem.no_spool }

  io.make_folders(@folder)
  lock = @lock()
  manifest = @load() catch Problem.no_spool {
    // A new manifest would disown these segments.
    if not @segments_on_disk().is_empty() { fail Problem.lost_manifest }
    @save(lock, Manifest.new(segment_limit))
    return
  }

  if manifest.segment_limit != segment_limit { fail Problem.other_limit(manifest.segment_limit) }
}

pub fn Spool.add_uploader(self, name: Name, edit bad_files: BadFiles) {
  claim if succeeds {
    last Spool.load returned loaded
      and last Spool.save(manifest: saved) returned _
      and saved.uploaders.has(name)
      and (loaded.uploaders.has(name)
        or every id in 1..=loaded.last_id { saved.uploaders[name].has(id) == not loaded.holds(id) })
  }

  claim before Spool.save(manifest: saved) {
    last Spool.load returned loaded and identical(saved.sources, loaded.sources)
  }

  @change(edit bad_files, (edit manifest, edit _) => manifest.add_uploader(name))
}

// Returns once the new name would survive a power cut.
pub fn Spool.rename_uploader(self, old_name: Name, new_name: Name, edit bad_files: BadFiles) {
  claim if succeeds { new_name == old_name or Spool.save returned _ }
  claim if new_name == old_name { Spool.save never called }

  // What it saves is what it loaded, with just this name changed.
  claim before Spool.save(manifest: saved) {
    last Spool.load returned loaded
      and saved.renames(loaded, old_name, new_name)
      and saved.last_id == loaded.last_id
      and identical(saved.sources, loaded.sources)
  }

  // It never saves both names, or neither, and nobody gains or loses an acknowledgment.
  claim before Spool.save(manifest: saved) {
    last Spool.load returned loaded
      and saved.uploaders.has(new_name)
      and not saved.uploaders.has(old_name)
      and every name, acknowledged in loaded.uploaders {
        saved.uploaders.get(if name == old_name { new_name } else { name }) == acknowledged
      }
  }

  @change(edit bad_files, (edit manifest, edit met) => {
    manifest.rename_uploader(old_name, new_name)
    if new_name == old_name { fail SameName {} }

    // No ack frees the room that a name takes, so it gets none of the reserve's spare step.
    if new_name.size > old_name.size { @reserve_for_growth(manifest, reserve_step, edit met) }
  }) catch SameName(_) {}
}

// This ends a rename that has nothing to save, so that a full disk can't fail it.
type SameName {}

// Returns once the acknowledgments would survive a power cut.
pub fn Spool.acknowledge(self, name: Name, spans: [Span], edit bad_files: BadFiles) {
  claim if succeeds { Spool.save returned _ }

  // What it saves is what it loaded, with just these ids added, for just this uploader.
  claim before Spool.save(manifest: saved) {
    last Spool.load returned loaded
      and loaded.uploaders.has(name)
      and saved.uploaders.has(name)
      and (every id: Int {
        saved.uploaders[name].has(id) == (loaded.uploaders[name].has(id) or is_among(spans, id))
      })
      and (every other: Name {
        other == name or saved.uploaders.get(other) == loaded.uploaders.get(other)
      })
      and saved.last_id == loaded.last_id
      and identical(saved.sources, loaded.sources)
  }

  // One that names only the oldest waiting records is never held back to keep room for others.
  claim before Spool.keep_reserve(_) {
    Spool.save called
      or (last Spool.load returned loaded
        and loaded.uploaders.get(name) is some(acknowledged)
        and skips_a_record(spans, acknowledged))
  }

  @change(edit bad_files, (edit manifest, edit _) => manifest.acknowledge(name, spans))
}

// Whether the spans name a record, but not an older one that's still waiting.
spec fn skips_a_record(spans: [Span], acknowledged: IdSet) -> Bool {
  any span in spans {
    any id in 1..span.last { not acknowledged.has(id) and not is_among(spans, id) }
  }
}

// Returns once the source would stay forgotten after a power cut.
pub fn Spool.forget(self, source: Name, edit bad_files: BadFiles) {
  claim if succeeds { Spool.save returned _ }

  // What it saves is what it loaded, without just this source.
  claim before Spool.save(manifest: saved) {
    last Spool.load returned loaded
      and not saved.sources.has(source)
      and saved.has_other_sources_of(loaded, source)
      and identical(saved.uploaders, loaded.uploaders)
      and saved.last_id == loaded.last_id
  }

  @change(edit bad_files, (edit manifest, edit _) => manifest.forget(source))
}

// Every change to an existing spool goes through here.
fn Spool.change<T: Owned, E>(
  self,
  edit bad_files: BadFiles,
  apply: fn(edit Manifest, edit BadFiles) -> T fails E | io.Error,
) -> T {
  // A sweep goes by the manifest that's on the disk, and never by one that's yet to be saved.
  claim before Spool.sweep(manifest: swept) {
    if Spool.save called {
      last Spool.save(manifest: saved) returned _ and identical(saved, swept)
    } else {
      last Spool.load returned loaded and identical(loaded, swept)
    }
  }

  // However it ends, it tries to take back any room that it gave up.
  claim after Spool.give_up_reserve returned _ { Spool.keep_reserve called }
  claim after Spool.give_up_reserve failed { Spool.keep_reserve called }

  lock = @lock()
  loaded = @load()

  // After a crash or a failed append, this may free the space that the change needs.
  @sweep(lock, loaded, edit bad_files)
  proof loaded.ends_are_unused()
  if loaded.segments.last() is some(segment) { _ = @cut(segment.end()) }

  var manifest = copy loaded
  outcome = @prepare(loaded, edit manifest, edit bad_files, apply) catch io.Error(failure) {
    if failure.reason is not :full or not @free_leftovers(lock, loaded) { fail failure }
    manifest = copy loaded
    @prepare(loaded, edit manifest, edit bad_files, apply)
  }

  held = @reserve_size() catch _ { 0 }  // Each use of the reserve looks again, and names a failure.
  {
    @save(lock, manifest) catch io.Error { reason: :full, .. } {
      @save_with_reserve(lock, loaded, manifest, held, edit bad_files)
    }

    @sweep(lock, manifest, edit bad_files)
  } catch failure {
    @keep_reserve(held, edit bad_files) catch _ {}  // The first failure is the one to report.
    fail failure
  }

  // The change is saved either way. Without a whole reserve, it's the next append that's refused.
  @fit_reserve(manifest, size_of(manifest), edit bad_files) catch io.Error { reason: :full, .. } {}
  outcome
}

// Does all of a change but its save, so none of it has taken effect, and it can be done again.
inline fn Spool.prepare<T, E>(
  self,
  loaded: Manifest,
  edit manifest: Manifest,
  edit bad_files: BadFiles,
  apply: fn(edit Manifest, edit BadFiles) -> T fails E | io.Error,
) -> T {
  outcome = apply(edit manifest, edit bad_files)
  manifest.release_delivered()

  // The room for cursors to move has been set aside already.
  if not manifest.has_only_drained(loaded) {
    @reserve_for_growth(manifest, spare_bytes, edit bad_files)
  }

  outcome
}

// Saves on a full disk, given the reserve's size. It gives up only what the manifest takes, so if
// it crashes, or another program takes that room, the rest is still there for the next try.
inline fn Spool.save_with_reserve(
  self,
  lock: io.Lock,
  loaded: Manifest,
  manifest: Manifest,
  held: Int,
  edit bad_files: BadFiles,
) {
  var part = size_of(manifest) + spare_bytes
  if held < part { _ = @free_leftovers(lock, loaded) }
  loop {
    is_freed = @give_up_reserve(part, edit bad_files)
    @save(lock, manifest) catch failure {
      if failure.reason is not :full or not is_freed or part >= held { fail failure }
      @keep_reserve(held, edit bad_files)  // This fails if the room has been taken.

      // The room was there, but wasn't enough. A disk that's out of inodes needs the whole file.
      part *= 2
      continue
    }

    return
  }
}

const reserve_step = 131_072

// A file takes more room than its size, since a disk hands out whole blocks.
const spare_bytes = 16_384

// A cursor is saved as a run such as 1-72057594037927936, with a few bytes around it.
const cursor_bytes = 24

// Only an acknowledgment frees space, and it needs room for a new manifest first. This is the most
// that acknowledgments in order can need, after a manifest of this size. Each cursor counts twice,
// since it grows in both the saved manifest and the next.
fn room_to_drain(manifest: Manifest, size: Int) -> Int {
  size + 2 * cursor_bytes * manifest.uploaders.size
}

// On a full disk, a larger manifest takes its extra room from the reserve. This fails unless what's
// left would still let the spool drain in order, with `spare` bytes over.
fn Spool.reserve_for_growth(self, manifest: Manifest, spare: Int, edit bad_files: BadFiles) {
  size = size_of(manifest)
  growth = size - @manifest_size()
  if growth > 0 {
    @keep_reserve(growth + room_to_drain(manifest, size) + spare, edit bad_files)
  }
}

// So that a full disk can still drain, a file of zeros holds the room for that, with at least one
// step to spare. This makes it whole for a manifest of this size, and cuts off any more.
fn Spool.fit_reserve(self, manifest: Manifest, size: Int, edit bad_files: BadFiles) {
  whole = (room_to_drain(manifest, size) + reserve_step).round_up(reserve_step)
  @keep_reserve(whole, edit bad_files, may_cut: true)
}

// Grows the reserve to `size`.
fn Spool.keep_reserve(self, size: Int, edit bad_files: BadFiles, may_cut: Bool = false) {
  claim if fails { fails io.Error { reason: :full, .. } }
  claim never uses files except [
    files.read,
    io.open_to_write,
    io.File.write_at,
    io.File.sync,
    io.File.close,
    io.File.resize,
  ]
  claim before io.open_to_write(path, _, _) { path == @reserve_path() }

  // Whatever it wrote is synced, even if that's only a part.
  claim after io.File.write_at returned _ { io.File.sync called }
  claim after io.File.write_at failed { io.File.sync called }

  {
    held = @reserve_size()
    if held < size {
      // It grows in place, so that it keeps as much as fits. A save would lose all of that room on
      // a full disk, and after a crash would leave it in a hidden file that nothing gives up.
      file = io.open_to_write(@reserve_path())
      file.write_at(held, List.filled(size - held, u8(0))) catch failure {
        sync_last(file)
        fail failure
      }

      sync_last(file)
    } else if may_cut and held > size {
      io.open_to_write(@reserve_path(), create: false).resize(size)
    }
  } catch failure {
    pass_over_reserve(failure, edit bad_files)
  }
}

// Frees that many bytes of the reserve, and removes the file if that's all of it. Returns false if
// the reserve is bad.
fn Spool.give_up_reserve(self, size: Int, edit bad_files: BadFiles) -> Bool {
  claim if fails { fails io.Error { reason: :full, .. } }
  claim never uses files except [
    files.read,
    io.open_to_write,
    io.File.resize,
    io.File.sync,
    io.File.close,
    io.remove,
  ]
  claim before io.open_to_write(path, _, _) { path == @reserve_path() }
  claim before io.remove(path, _) { path == @reserve_path() }

  {
    rest = @reserve_size() - size
    if rest > 0 {
      file = io.open_to_write(@reserve_path(), create: false)
      file.resize(rest)
      sync_last(file)
    } else {
      io.remove(@reserve_path())
    }
  } catch failure {
    pass_over_reserve(failure, edit bad_files)
    return false
  }

  true
}

// The reserve matters only on a full disk, so no other failure in it stops a change.
fn pass_over_reserve(failure: io.Error, edit bad_files: BadFiles) {
  if failure.reason is :full { fail failure }
  _ = bad_files.get_or_insert(:reserve, failure)
}

fn Spool.reserve_size(self) -> Int { io.stat(@reserve_path())?.size else 0 }

fn Spool.reserve_path(self) -> Path { "{@folder}/spool.reserve" }

// Deletes the segments that a saved manifest doesn't list. Each was either released, or begun by an
// append that never finished. Only the lock tells that from one that's still going on.
fn Spool.sweep(self, _lock: io.Lock, manifest: Manifest, edit bad_files: BadFiles) {
  claim before Spool.delete_segment(_, first) {
    every segment in manifest.segments { segment.ids.first != first }
  }

  // No segment's file can stop it, or keep it from trying to delete the others.
  claim if fails { Spool.segments_on_disk failed }
  claim if succeeds {
    last Spool.segments_on_disk returned found and every first in found {
      Spool.delete_segment(first: first) called
        or any segment in manifest.segments { segment.ids.first == first }
    }
  }

  listed = Set.of(manifest.segments.map(segment => segment.ids.first))
  for first in @segments_on_disk() {
    if listed.has(first) { continue }

    // A file that stays is never read, and is written over if a new segment needs its name.
    @delete_segment(first) catch failure {
      bad_files[:undeleted(first)] = failure

      // Only an append's leftover is emptied, since a slow read may yet come to a finished one.
      if first > manifest.last_id { _ = @cut(Place { segment: first, at: 0 }) }
    }
  }
}

// Frees the rarer things that an unfinished change leaves: a draft of the manifest, and bytes in a
// segment that has since been closed. That takes a look at every file, so it waits for a full disk.
// Returns whether it freed any.
fn Spool.free_leftovers(self, _lock: io.Lock, loaded: Manifest) -> Bool {
  var is_freed = (file_changes.remove_temps(@folder) catch _ { 0 }) > 0
  for at in 0..loaded.segments.size - 1 {
    proof loaded.ends_are_unused()
    if @cut(loaded.segments[at].end()) { is_freed = true }
  }

  is_freed
}

// Cuts off what a segment's file has from this place on, and returns whether that freed anything.
// Those bytes are never read, so if they can't be cut they can wait for a later change.
fn Spool.cut(self, place: Place) -> Bool {
  claim never uses files except [files.read, io.open_to_write, io.File.resize]
  claim before io.open_to_write(path, _, _) { path == @segment_path(place.segment) }
  claim before io.File.resize(_, size) { size == place.at }

  path = @segment_path(place.segment)
  {
    if (io.stat(path)?.size else 0) <= place.at { return false }
    io.open_to_write(path, create: false).resize(place.at)
    true
  } catch _ {
    false
  }
}

// If a power cut brings the file back, the next sweep deletes it again.
fn Spool.delete_segment(self, first: Id) {
  claim before io.remove(path, _) { path == @segment_path(first) }

  io.remove(@segment_path(first), durable: false)
}

fn Spool.segments_on_disk(self) -> List<Id> {
  io.list_names(@folder)
    .filter_map(name => Id.of(try (try name.strip_suffix(".seg")).parse_digits(10)))
}

// Stores all of the payloads or none, and returns their ids once they would survive a power cut.
// If it fails while saving the manifest, they may have been stored.
pub fn Spool.append(self, payloads: [[u8]], edit bad_files: BadFiles) -> Span {
  require not payloads.is_empty(), payloads.all(payload => not payload.has('\n'))
  claim if succeeds { Spool.save returned _ }

  // It saves only after a try at writing the whole batch has succeeded.
  claim before Spool.save(_, _, _) { last Spool.write_records returned _ }

  // What it saves lists each payload under a new id, which every uploader is waiting for.
  claim before Spool.save(manifest: saved) {
    last Spool.load returned loaded
      and saved.last_id == loaded.last_id + payloads.size
      and identical(saved.uploaders, loaded.uploaders)
      and identical(saved.sources, loaded.sources)
      and every id in loaded.last_id + 1..=saved.last_id {
        saved.holds(id) and saved.is_new_to_all(id)
      }
  }

  claim if succeeds {
    last Spool.load returned loaded
      and result.first == loaded.last_id + 1
      and result.last == loaded.last_id + payloads.size
  }

  // By then, each payload has been written under its id, in the segment that lists it.
  claim before Spool.save(manifest: saved) {
    every index, payload in payloads {
      is_written(saved, saved.last_id - payloads.size + 1 + index, payload)
    }
  }

  // It never writes over a confirmed record, or cuts one off.
  claim before Spool.write(_, piece) {
    last Spool.load returned loaded and loaded.is_unused(piece.place)
  }

  @change(edit bad_files, (edit manifest, edit met) => {
    @fit_reserve(manifest, @manifest_size(), edit met)
    @write_records(edit manifest, payloads)
  })
}

// Stores the lines whose numbers are new to the source, all or none, and answers each line once
// that answer would survive a power cut. A line that's none is refused.
pub fn Spool.append_numbered(
  self,
  source: Name,
  lines: [Numbered?],
  edit bad_files: BadFiles,
) -> List<Answer> {
  // Each line is answered by what the source had stored, and by the lines before it.
  claim if succeeds {
    last Spool.load returned loaded
      and result.size == lines.size
      and every at, answer in result { answer.suits(lines, at, loaded.numbers_of(source)) }
  }

  // The ids are those of the fresh records, and are given only after a save.
  claim if succeeds {
    last Spool.load returned loaded
      and last sift returned sifted
      and gives_ids(result, lines, sifted.fresh, loaded.last_id)
      and (sifted.fresh.is_empty() or Spool.save returned _)
  }

  // What it saves adds just these lines' numbers, for just this source.
  claim before Spool.save(manifest: saved) {
    last Spool.load returned loaded
      and saved.has_other_sources_of(loaded, source)
      and every number: Int {
        saved.has_number(source, number)
          == (loaded.has_number(source, number) or is_sent(lines, lines.size, number))
      }
  }

  // That same manifest lists just the fresh records under new ids, which every uploader waits for.
  claim before Spool.save(manifest: saved) {
    last Spool.load returned loaded
      and last sift returned sifted
      and saved.last_id == loaded.last_id + sifted.fresh.size
      and identical(saved.uploaders, loaded.uploaders)
      and every id in loaded.last_id + 1..=saved.last_id {
        saved.holds(id) and saved.is_new_to_all(id)
      }
  }

  // By then, each has been written under its id, in the segment that lists it.
  claim before Spool.save(manifest: saved) {
    last sift returned sifted and every index, record in sifted.fresh {
      is_written(saved, saved.last_id - sifted.fresh.size + 1 + index, record.payload)
    }
  }

  // It never writes over a confirmed record, or cuts one off.
  claim before Spool.write(_, piece) {
    last Spool.load returned loaded and loaded.is_unused(piece.place)
  }

  // Once it has found that nothing is new, it can't fail, as it would if it needed room.
  claim if last sift returned sifted and sifted.fresh.is_empty() { succeeds }

  // The records and their numbers are saved in one manifest, so no crash can part them.
  @change(edit bad_files, (edit manifest, edit met) => {
    sifted = sift(lines, manifest.numbers_of(source), manifest.last_id)
    if sifted.fresh.is_empty() { fail NothingNew { answers: sifted.answers } }

    @fit_reserve(manifest, @manifest_size(), edit met)
    _ = @write_records(edit manifest, sifted.fresh.map(record => record.payload))
    manifest.add_numbers(source, sifted.fresh.map(record => record.span()))

    // No ack frees the room that numbers take, so they get none of the reserve's spare step.
    @reserve_for_growth(manifest, reserve_step, edit met)
    sifted.answers
  }) catch NothingNew(unchanged) {
    unchanged.answers
  }
}

// This ends a change before it writes anything, so that repeats are answered even on a full disk.
// They need no save, since loading the manifest has made it durable.
type NothingNew { answers: List<Answer> }

// Returns none if the file is missing.
fn Spool.open(self, segment: Segment) -> io.File? {
  io.open(@segment_path(segment.ids.first)) catch io.Error { reason: :missing, .. } { return none }
}

// A segment is named for its first record, with enough digits that the names sort in order.
fn Spool.segment_path(self, first: Id) -> Path { "{@folder}/{first.zero_pad(17)}.seg" }

// Changes take turns. Readers don't need the lock.
fn Spool.lock(self) -> io.Lock {
  io.lock("{@folder}/") catch io.Error { reason: :missing, .. } { fail Problem.no_spool }
}
