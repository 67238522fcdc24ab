// Works out where a batch of records goes, without any files.
import ./manifest { Manifest, Place, Segment }
import ./records

// The part of a batch that goes in one segment.
pub data Piece { place: Place, lines: List<u8> }

// Whether the piece has this record, and ends just where the segment that lists it does.
pub spec fn Piece.stores(self, segment: Segment, id: Int, payload: [u8]) -> Bool {
  @ends(segment) and segment.ids.has(id) and records.has_record(@lines, id, payload)
}

spec fn Piece.ends(self, segment: Segment) -> Bool {
  segment.ids.first == @place.segment and segment.size == @place.at + @lines.size
}

// Lists the payloads in the manifest, and returns what has to be written for that to be true.
pub fn lay_out(edit manifest: Manifest, payloads: [[u8]], is_open: Bool) -> List<Piece> {
  claim every piece in result { (old manifest).is_unused(piece.place) }
  claim end_last_segments(result, manifest.segments)

  // Only the first piece can go in a segment that's already there, and only if that's open.
  claim every at, piece in result {
    piece.place.at == 0 or (at == 0 and is_open and piece.place.segment <= old manifest.last_id)
  }

  claim is_open or only_adds_segments(manifest, old manifest)

  claim every index, payload in payloads {
    any at, piece in result {
      piece.stores(
        manifest.segments[manifest.segments.size - result.size + at],
        old manifest.last_id + 1 + index,
        payload,
      )
    }
  }

  claim manifest.last_id == old manifest.last_id + payloads.size
  claim identical(manifest.uploaders, old manifest.uploaders)
  claim identical(manifest.sources, old manifest.sources)
  claim every id in old manifest.last_id + 1..=manifest.last_id {
    manifest.holds(id) and manifest.is_new_to_all(id)
  }

  claim every segment in old manifest.segments {
    any kept in manifest.segments { kept.contains(segment) }
  }

  var pieces = List<Piece>()
  first = manifest.last_id + 1
  for index, payload in payloads {
    invariant manifest.last_id == old manifest.last_id + index
    invariant end_last_segments(pieces, manifest.segments)
    invariant every done in 0..index {
      any at, piece in pieces {
        piece.stores(
          manifest.segments[manifest.segments.size - pieces.size + at],
          first + done,
          payloads[done],
        )
      }
    }

    invariant if index == 0 {
      identical(manifest, old manifest) and pieces.is_empty()
    } else {
      pieces.size > 0
    }

    line = records.encode(first + index, payload)
    place = manifest.append(line.size, may_extend: is_open or index > 0)
    if index == 0 or place.segment == manifest.last_id { pieces.push(Piece { place, lines: [] }) }
    proof records.joining(pieces[pieces.size - 1].lines, line)
    pieces[pieces.size - 1].lines.extend(line)
    prove pieces[pieces.size - 1].stores(
      manifest.segments[manifest.segments.size - 1],
      first + index,
      payload,
    )
  }

  pieces
}

// Whether the last few segments have a piece each, which ends just where that segment does.
spec fn end_last_segments(pieces: [Piece], segments: [Segment]) -> Bool {
  pieces.size <= segments.size
    and every index, piece in pieces { piece.ends(segments[segments.size - pieces.size + index]) }
}

spec fn only_adds_segments(manifest: Manifest, earlier: Manifest) -> Bool {
  every at, segment in manifest.segments {
    if at < earlier.segments.size {
      segment == earlier.segments[at]
    } else {
      segment.ids.first > earlier.last_id
    }
  }
}
