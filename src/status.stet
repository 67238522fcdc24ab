// The report of what's still waiting.
import ./ids { Span, list_text }
import ./manifest { Manifest }

pub fn report(manifest: Manifest) -> Text {
  noun = if manifest.last_id == 1 { "record" } else { "records" }
  var text = "{manifest.last_id} {noun} appended\n"
  for name, acknowledged in manifest.uploaders {
    var waiting = List<Span>()
    if manifest.last_id > 0 {
      waiting = acknowledged.gaps_in(Span { first: 1, last: manifest.last_id })
    }

    count = waiting.sum(span => span.count())
    text.add("uploader {name}: cursor {acknowledged.cursor()}, {count} waiting")
    if count > 0 { text.add(": {list_text(waiting)}") }
    text.add("\n")
  }

  for name, numbers in manifest.sources {
    count = numbers.runs.sum(span => span.count())
    text.add("source {name}: {count} stored: {list_text(numbers.runs)}\n")
  }

  for segment in manifest.segments {
    holders = manifest.uploaders.filter_map((name, acknowledged) => {
      if acknowledged.has_all(segment.ids) { none } else { copy name }
    })

    kept_for = if holders.is_empty() { "the first uploader" } else { holders.join(" ") }
    text.add("segment {segment.ids}: {segment.size} bytes, kept for {kept_for}\n")
  }

  text
}
