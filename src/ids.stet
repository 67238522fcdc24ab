// Record ids, and sets of them. An uploader's progress is the set of ids that it has acknowledged.
import bytes { Bytes }

// Records are numbered from 1, in the order that they were appended.
pub type Id = Size where it >= 1

// The ids from first to last, including both.
pub data Span { first: Id, last: Id } where first <= last

pub fn Span.count(self) -> Size { @last - @first + 1 }

pub spec fn Span.has(self, id: Int) -> Bool { @first <= id <= @last }

pub Span is Bytes

pub Span is Shown {
  fn text(self) -> Text {
    if @first == @last { "{@first}" } else { "{@first}-{@last}" }
  }
}

// Reads "7" or "7-12".
pub Span is FromText {
  misfit = "must be a record's id, or a range such as 7-12"

  fn read(text: Str) -> Span? {
    (from, to) = text.cut('-')
    first = try Id.of(try from.parse_digits(10))
    last = try Id.of(try (to else from).parse_digits(10))
    if first <= last { Span { first, last } } else { none }
  }
}

pub fn list_text(spans: [Span]) -> Text { spans.map(span => span.text()).join(" ") }

pub spec fn is_among(spans: [Span], id: Int) -> Bool {
  any span in spans { span.has(id) }
}

// A set is kept as runs of consecutive ids, so its size depends only on how many gaps it has.
pub type IdSet { pub readonly runs: List<Span> = [] }
  // The runs are in order, with a gap between each and the next.
  claim every i in 1..@runs.size { @runs[i - 1].last + 1 < @runs[i].first }

pub IdSet is Bytes

pub fn IdSet.new() -> IdSet { IdSet {} }

pub fn IdSet.of(spans: [Span]) -> IdSet {
  claim every id: Int { result.has(id) == is_among(spans, id) }

  var set = IdSet.new()
  set.add_all(spans)
  set
}

pub spec fn IdSet.has(self, id: Int) -> Bool { is_among(@runs, id) }

// Adds the spans' ids. They may be in any order, and may overlap each other or the set.
pub fn IdSet.add_all(edit self, spans: [Span]) {
  claim every id: Int { @has(id) == ((old self).has(id) or is_among(spans, id)) }

  @runs = join_touching((@runs + spans).sorted_by(span => span.first))
}

fn join_touching(spans: [Span]) -> List<Span> {
  proved require every i in 0..spans.size {
    every j in i..spans.size { spans[i].first <= spans[j].first }
  }

  claim every id: Int { is_among(result, id) == is_among(spans, id) }
  claim every i in 1..result.size { result[i - 1].last + 1 < result[i].first }

  var runs = List<Span>()
  for at, span in spans {
    // The runs have just the ids of the spans so far, and only the last run can touch the next.
    invariant every id: Int { is_among(runs, id) == is_among(spans[..at], id) }
    invariant if runs.size > 0 { at > 0 and runs[runs.size - 1].first <= spans[at - 1].first }

    if runs.last() is some(run) and span.first <= run.last + 1 {
      runs[runs.size - 1] = Span { first: run.first, last: max(run.last, span.last) }
    } else {
      runs.push(span)
    }
  }

  runs
}

// Returns how far the set reaches from 1 without a gap, which is 0 if it doesn't have 1.
pub fn IdSet.cursor(self) -> Size {
  claim every id in 1..=result { @has(id) }
  claim not @has(result + 1)

  if @runs.first() is some(run) and run.first == 1 { run.last } else { 0 }
}

// Whether `earlier` has every id that's ahead of this set's cursor.
pub fn IdSet.adds_none_ahead_to(self, earlier: IdSet) -> Bool {
  claim result == every id: Int { not @has(id) or id <= @cursor() or earlier.has(id) }

  proof runs_are_apart(@runs)
  @runs.all(run => run.first == 1 or earlier.has_all(run))
}

// Returns the largest id in the set, or 0 if it's empty.
pub fn IdSet.highest(self) -> Size {
  claim every id: Int {
    if @has(id) { id <= result }
  }

  claim result == 0 or @has(result)

  @runs.last()?.last else 0
}

// Returns the ids of `range` that the set doesn't have, in order.
pub fn IdSet.gaps_in(self, range: Span) -> List<Span> {
  claim every id: Int { is_among(result, id) == (range.has(id) and not @has(id)) }

  claim every j in 0..result.size {
    every i in 0..j { result[i].last < result[j].first }
  }

  proof runs_are_apart(@runs)
  var gaps = List<Span>(), next = range.first
  start = @runs.partition_point(run => run.last < range.first)
  for at in start..@runs.size {
    invariant range.first <= next <= range.last
    invariant every i in 0..at { @runs[i].last < next }
    invariant every i in at..@runs.size { next <= @runs[i].last }
    invariant every id: Int {
      is_among(gaps, id) == (range.first <= id < next and not @has(id))
    }

    run = @runs[at]
    if run.first > range.last { break }
    if run.first > next { gaps.push(Span { first: next, last: run.first - 1 }) }
    if run.last >= range.last { return gaps }
    next = run.last + 1
  }

  gaps.push(Span { first: next, last: range.last })
  gaps
}

pub fn IdSet.has_all(self, range: Span) -> Bool {
  claim result == every id in range.first..=range.last { @has(id) }

  gaps = @gaps_in(range)
  prove if gaps.size > 0 { is_among(gaps, gaps[0].first) }
  gaps.is_empty()
}

// The type's claim compares only neighbors, so that it's quick to test when a set is loaded.
proof fn runs_are_apart(runs: [Span]) {
  require every i in 1..runs.size { runs[i - 1].last + 1 < runs[i].first }
  claim every j in 0..runs.size {
    every i in 0..j { runs[i].last + 1 < runs[j].first }
  }

  if runs.size > 1 { runs_are_apart(runs[..runs.size - 1]) }
}
