fn span(first: Id, last: Id) -> Span { Span { first, last } }

test "the cursor waits at a gap, and jumps when it's filled" {
  var set = IdSet.new()
  set.add_all([span(5, 6), span(2, 3)])
  expect set.cursor() == 0

  set.add_all([span(1, 1)])
  expect set.cursor() == 3
  expect set.gaps_in(span(1, 8)) == [span(4, 4), span(7, 8)]

  set.add_all([span(4, 4)])
  expect set.cursor() == 6
  expect set.runs == [span(1, 6)]
}

test "the largest id is like any other" {
  top = Size.largest()
  var set = IdSet.new()
  set.add_all([span(top, top), span(2, top)])
  expect set.gaps_in(span(1, top)) == [span(1, 1)]
}

// With so few ids, spans often touch and overlap.
type SmallId = Int where 1 <= it <= 12

fn between(ends: (SmallId, SmallId)) -> Span { span(min(ends.0, ends.1), max(ends.0, ends.1)) }

test "an IdSet agrees with a plain Set" (
  batches: List<List<(SmallId, SmallId)>>,
  ends: (SmallId, SmallId),
) {
  var set = IdSet.new(), model = Set<Int>()
  range = between(ends)
  for batch in batches {
    spans = batch.map(pair => between(pair))
    set.add_all(spans)
    for added in spans {
      for id in added.first..=added.last { _ = model.add(id) }
    }

    var cursor = 0, missing = List<Int>(), in_gaps = List<Int>()
    while model.has(cursor + 1) { cursor += 1 }
    for id in range.first..=range.last {
      if not model.has(id) { missing.push(id) }
    }

    for gap in set.gaps_in(range) {
      for id in gap.first..=gap.last { in_gaps.push(id) }
    }

    expect set.cursor() == cursor
    expect in_gaps == missing
  }
}

test "a span reads back from its text" (written: Span) {
  expect Span.read(written.text()) == written
}

expect Span.read(each("", "0", "0-3", "3-2", "3-", "-3", "1-2-3", "+1", "99999999999999999999"))
  is none
