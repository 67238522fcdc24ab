// What a spool knows, apart from the records' bytes: which segments hold which records, what each
// uploader has acknowledged, and which numbers each source has stored. All of the spool's decisions
// are made here, without any files.
import bytes { Bytes }
import ./ids { Id, IdSet, Span, is_among }

// A read holds one whole segment in memory, so they're kept to 64 MiB.
pub type SegmentLimit = Int where 1 <= it <= 67_108_864

pub type Name = Text where is_one_word(it), "must be one word"

fn is_one_word(text: Str) -> Bool {
  not text.is_empty() and text.chars.all(c => not c.is_space() and not c.is_unsafe_to_print())
}

// The segment's records take up the first `size` bytes of its file.
pub data Segment { ids: Span, size: Size }

pub type Manifest {
  pub readonly segment_limit: SegmentLimit,
  pub readonly last_id: Size = 0,
  pub readonly segments: List<Segment> = [],
  pub readonly uploaders: Map<Name, IdSet> = Map(),
  // Each source's own numbers, which aren't record ids. The oldest source is first.
  pub readonly sources: Map<Name, IdSet> = Map(),
}
  claim every i in 1..@segments.size { @segments[i - 1].ids.last < @segments[i].ids.first }
  claim every segment in @segments { segment.ids.last <= @last_id }
  // Nobody has acknowledged a record that doesn't exist yet.
  claim every _, acknowledged in @uploaders { acknowledged.highest() <= @last_id }
  // No change drops an uploader or takes back an acknowledgment. A rename claims that for itself.
  claim every method except [rename_uploader] {
    every name, acknowledged in (old self).uploaders {
      @uploaders.has(name) and every id: Int {
        if acknowledged.has(id) { @uploaders[name].has(id) }
      }
    }
  }
  // No change leaves an uploader waiting for a record that's gone.
  claim every method {
    if (old self).holds_all_that_waits() { @holds_all_that_waits() }
  }

pub Manifest is Bytes { is_saved = true }

pub spec fn Manifest.holds(self, id: Int) -> Bool {
  any segment in @segments { segment.ids.has(id) }
}

pub spec fn Manifest.is_new_to_all(self, id: Int) -> Bool {
  every _, acknowledged in @uploaders { not acknowledged.has(id) }
}

spec fn Manifest.holds_all_that_waits(self) -> Bool {
  every _, acknowledged in @uploaders {
    every id in 1..=@last_id { acknowledged.has(id) or @holds(id) }
  }
}

// Whether replacing `earlier` with this manifest loses no record: no id is free to be used again,
// and each record is still listed unless everyone has finished with its whole segment.
pub spec fn Manifest.preserves_records(self, earlier: Manifest) -> Bool {
  @last_id >= earlier.last_id and every segment in earlier.segments {
    is_delivered(@uploaders, segment.ids) or any kept in @segments { kept.contains(segment) }
  }
}

// Whether each of `earlier`'s uploaders still has its name and all of its acknowledgments.
pub spec fn Manifest.preserves_uploaders(self, earlier: Manifest) -> Bool {
  every name, acknowledged in earlier.uploaders {
    @uploaders.has(name) and every id: Int {
      if acknowledged.has(id) { @uploaders[name].has(id) }
    }
  }
}

// Whether the uploaders are just `earlier`'s, in the same order and with the same acknowledgments,
// but for this one change of name.
pub spec fn Manifest.renames(self, earlier: Manifest, old_name: Name, new_name: Name) -> Bool {
  names = earlier.uploaders.keys().map(name => if name == old_name { new_name } else { name })
  @uploaders.keys() == names and @uploaders.values() == earlier.uploaders.values()
}

pub spec fn Segment.contains(self, earlier: Segment) -> Bool {
  @ids.first == earlier.ids.first and @ids.last >= earlier.ids.last and @size >= earlier.size
}

pub fn Manifest.new(segment_limit: SegmentLimit) -> Manifest {
  claim result.holds_all_that_waits()

  Manifest { segment_limit }
}

pub type Refusal = unknown_uploader(Text) | name_taken(Text) | unknown_record(Id)

// Returns the segment that ends with the latest record, unless that has been deleted.
pub fn Manifest.open_segment(self) -> Segment? {
  segment = try @segments.last()
  if segment.ids.last == @last_id { segment } else { none }
}

// Whether it has no record or uploader that `earlier` lacks, and no new acknowledgment that's ahead
// of a cursor.
pub fn Manifest.has_only_drained(self, earlier: Manifest) -> Bool {
  @last_id == earlier.last_id and @uploaders.all((name, acknowledged) => {
    earlier.uploaders.get(name) is some(before) and acknowledged.adds_none_ahead_to(before)
  })
}

// Where a record goes: in the segment that begins with the id `segment`, at the offset `at`.
pub data Place { segment: Id, at: Size }

pub fn Segment.end(self) -> Place { Place { segment: @ids.first, at: @size } }

// Whether nothing is listed at this place, or after it in the same file.
pub spec fn Manifest.is_unused(self, place: Place) -> Bool {
  every segment in @segments {
    segment.ids.first != place.segment or segment.size <= place.at
  }
}

pub proof fn Manifest.ends_are_unused(self) {
  claim every segment in @segments { @is_unused(segment.end()) }

  segments_are_apart(@segments)
}

// The type's claim compares only neighbors, so that it's quick to test when a manifest is loaded.
proof fn segments_are_apart(segments: [Segment]) {
  require every i in 1..segments.size { segments[i - 1].ids.last < segments[i].ids.first }
  claim every j in 0..segments.size {
    every i in 0..j { segments[i].ids.last < segments[j].ids.first }
  }

  if segments.size > 1 { segments_are_apart(segments[..segments.size - 1]) }
}

// Gives the next id to a record of `size` bytes. It goes in the open segment if that has room and
// `may_extend` is true. Otherwise it starts a new one, even if it's larger than the limit.
pub fn Manifest.append(edit self, size: Size, may_extend: Bool) -> Place {
  claim @last_id == old @last_id + 1
  claim every id: Int { @holds(id) == ((old self).holds(id) or id == @last_id) }
  claim @is_new_to_all(@last_id)
  claim identical(@uploaders, old @uploaders)
  claim result.at == 0 or result.at + size <= @segment_limit

  // The place is the end of the last segment, which lists the record. No other segment changes.
  claim @segments.last() is some(last)
    and last.ids == Span { first: result.segment, last: @last_id }
    and last.size == result.at + size
  claim if result.segment == @last_id {
    result.at == 0 and @segments[..@segments.size - 1] == old @segments
  } else {
    may_extend
      and (old @segments).last() is some(open)
      and open.ids == Span { first: result.segment, last: old @last_id }
      and open.size == result.at
      and @segments[..@segments.size - 1] == (old @segments)[..old @segments.size - 1]
  }

  // Writing there can't touch a record that was already listed.
  claim (old self).is_unused(result)

  id = Id(@last_id + 1)
  if may_extend and @open_segment() is some(open) and size <= @segment_limit - open.size {
    @segments[@segments.size - 1] = Segment {
      ids: Span { first: open.ids.first, last: id },
      size: open.size + size,
    }

    @last_id = id
    return Place { segment: open.ids.first, at: open.size }
  }

  @segments.push(Segment { ids: Span { first: id, last: id }, size })
  @last_id = id
  Place { segment: id, at: 0 }
}

// Adds an uploader, which waits for every record that the spool still holds. The ones that were
// deleted before it came count as acknowledged. An uploader that's already there is left alone.
pub fn Manifest.add_uploader(edit self, name: Name) {
  claim @uploaders.has(name)
  claim if (old @uploaders).has(name) {
    identical(self, old self)
  } else {
    every id in 1..=@last_id { @uploaders[name].has(id) == not @holds(id) }
  }

  claim every other: Name {
    other == name or @uploaders.get(other) == (old @uploaders).get(other)
  }

  claim @segments == old @segments and @last_id == old @last_id

  if @uploaders.has(name) { return }
  held = IdSet.of(@segments.map(segment => segment.ids))
  var deleted = IdSet.new()
  if @last_id > 0 {
    deleted.add_all(held.gaps_in(Span { first: 1, last: @last_id }))
  }

  @uploaders[name] = deleted
}

// Gives an uploader a name that no other has. It keeps its acknowledgments and its place.
pub fn Manifest.rename_uploader(edit self, old_name: Name, new_name: Name) {
  claim succeeds
    == ((old @uploaders).has(old_name)
      and (new_name == old_name or not (old @uploaders).has(new_name)))
  claim if fails { identical(self, old self) }
  claim if succeeds { @renames(old self, old_name, new_name) }
  claim identical(self, Manifest { ..old self, uploaders: @uploaders })

  if not @uploaders.has(old_name) { fail Refusal.unknown_uploader(old_name) }
  if new_name != old_name and @uploaders.has(new_name) { fail Refusal.name_taken(new_name) }

  var renamed = Map<Name, IdSet>()
  for name, acknowledged in @uploaders {
    renamed[if name == old_name { new_name } else { name }] = acknowledged
  }

  @uploaders = renamed
}

// Records that the uploader has delivered these records. If any doesn't exist yet, none counts.
pub fn Manifest.acknowledge(edit self, name: Name, spans: [Span]) {
  claim succeeds == ((old @uploaders).has(name) and spans.all(span => span.last <= old @last_id))
  claim if fails { identical(self, old self) }
  claim if succeeds {
    every id: Int {
      @uploaders[name].has(id) == ((old @uploaders)[name].has(id) or is_among(spans, id))
    }
  }

  claim every other: Name {
    other == name or @uploaders.get(other) == (old @uploaders).get(other)
  }

  claim @segments == old @segments and @last_id == old @last_id

  edit acknowledged = @uploaders.get(name) else fail Refusal.unknown_uploader(name)
  if spans.first_where(span => span.last > @last_id) is some(early) {
    fail Refusal.unknown_record(early.last)
  }

  acknowledged.add_all(spans)
}

pub spec fn Manifest.has_number(self, source: Name, number: Int) -> Bool {
  @sources.get(source) is some(numbers) and numbers.has(number)
}

// Returns the numbers that the source has stored, which are none if it's unknown.
pub fn Manifest.numbers_of(self, source: Name) -> IdSet {
  claim every number: Int { result.has(number) == @has_number(source, number) }

  @sources.get(source) else IdSet.new()
}

// Records that the source has stored these numbers.
pub fn Manifest.add_numbers(edit self, source: Name, numbers: [Span]) {
  proved require not numbers.is_empty()  // A source exists only once it has stored a record.
  claim every number: Int {
    @has_number(source, number)
      == ((old self).has_number(source, number) or is_among(numbers, number))
  }

  claim @has_other_sources_of(old self, source)
  claim identical(self, Manifest { ..old self, sources: @sources })

  @sources.get_or_insert(source, IdSet.new()).add_all(numbers)
}

// Removes the source, if it's there, and so frees its numbers.
pub fn Manifest.forget(edit self, source: Name) {
  claim not @sources.has(source)
  claim @has_other_sources_of(old self, source)
  claim identical(self, Manifest { ..old self, sources: @sources })

  @sources.retain((name, _) => name != source)  // The others stay in order.
}

// Whether every source but this one is just as it was in `earlier`.
pub spec fn Manifest.has_other_sources_of(self, earlier: Manifest, source: Name) -> Bool {
  every other: Name {
    other == source or @sources.get(other) == earlier.sources.get(other)
  }
}

// Drops the segments that every uploader is finished with, wherever they are in the series. With no
// uploaders, nothing has been delivered, so it drops none.
pub fn Manifest.release_delivered(edit self) {
  claim every segment in old @segments {
    @segments.has(segment) == not is_delivered(@uploaders, segment.ids)
  }

  claim every segment in @segments { (old @segments).has(segment) }
  claim identical(@uploaders, old @uploaders) and @last_id == old @last_id

  @segments = @segments.filter(segment => not can_release(@uploaders, segment.ids))
}

spec fn is_delivered(uploaders: Map<Name, IdSet>, records: Span) -> Bool {
  uploaders.size > 0 and every _, acknowledged in uploaders {
    every id in records.first..=records.last { acknowledged.has(id) }
  }
}

fn can_release(uploaders: Map<Name, IdSet>, records: Span) -> Bool {
  claim result == is_delivered(uploaders, records)

  not uploaders.is_empty() and uploaders.all((_, acknowledged) => acknowledged.has_all(records))
}
