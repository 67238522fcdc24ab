fn span(first: Id, last: Id) -> Span { Span { first, last } }

// Returns a manifest whose segments hold two records each.
fn with_records(count: Int, uploaders: [Name]) -> Manifest {
  var manifest = Manifest.new(20)
  for name in uploaders { manifest.add_uploader(name) }
  for _ in 0..count { _ = manifest.append(10, true) }
  manifest
}

fn kept(manifest: Manifest) -> List<Span> { manifest.segments.map(segment => segment.ids) }

test "a segment fills up to its limit, and a larger record gets one of its own" {
  var manifest = Manifest.new(20)
  expect manifest.append(12, true) == Place { segment: 1, at: 0 }
  expect manifest.append(8, true) == Place { segment: 1, at: 12 }
  expect manifest.append(1, true) == Place { segment: 3, at: 0 }
  expect manifest.append(50, true) == Place { segment: 4, at: 0 }
  expect manifest.append(1, true) == Place { segment: 5, at: 0 }
  expect manifest.append(1, false) == Place { segment: 6, at: 0 }
}

test "one skipped record keeps its own segment, and no other" {
  var manifest = with_records(6, ["city", "depot"])
  manifest.acknowledge("city", [span(1, 6)])
  manifest.acknowledge("depot", [span(4, 6), span(1, 2)])
  manifest.release_delivered()
  expect kept(manifest) == [span(3, 4)]
}

test "nothing is released while there are no uploaders" {
  var manifest = with_records(3, [])
  manifest.release_delivered()
  expect kept(manifest) == [span(1, 2), span(3, 3)]
}

test "an older segment with room isn't extended across deleted records" {
  var manifest = with_records(1, ["city"])
  _ = manifest.append(15, true)
  manifest.acknowledge("city", [span(2, 2)])
  manifest.release_delivered()
  expect manifest.append(5, true) == Place { segment: 3, at: 0 }
}

test "a new uploader waits for just the records that are still held" {
  var manifest = with_records(8, ["city"])
  manifest.acknowledge("city", [span(1, 3), span(5, 6)])
  manifest.release_delivered()
  manifest.add_uploader("depot")
  expect manifest.uploaders["depot"].gaps_in(span(1, 8)) == [span(3, 4), span(7, 8)]
}

test "a refused acknowledgment changes nothing" {
  var manifest = with_records(2, ["city"])
  expect manifest.acknowledge("city", [span(1, 1), span(2, 3)]) fails :unknown_record(3)
  expect manifest.acknowledge("depot", [span(1, 1)]) fails :unknown_uploader("depot")
  expect manifest.uploaders["city"].cursor() == 0
}

test "each source has its own numbers, and forgetting one keeps the others in order" {
  var manifest = with_records(0, ["door"])
  manifest.add_numbers("door", [span(5, 5), span(1, 1)])
  manifest.add_numbers("fare", [span(2, 2)])
  manifest.add_numbers("axle", [span(1, 1)])
  manifest.add_numbers("door", [span(4, 4)])
  expect manifest.numbers_of("door").runs == [span(1, 1), span(4, 5)]

  manifest.forget("door")
  expect manifest.numbers_of("door").runs.is_empty() and manifest.uploaders.has("door")
  manifest.add_numbers("door", [span(9, 9)])
  expect manifest.sources.keys() == ["fare", "axle", "door"]
}
