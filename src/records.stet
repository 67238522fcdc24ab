// The format of a segment's file. Each record is one line:
//
//     CHECKSUM<space>ID<tab>PAYLOAD<line feed>
//
// The checksum is the CRC-32C of what's between the space and the line feed, as 8 hex digits. Since
// each line has its own id, damage to one doesn't hide those that come after it.
must only panic explicitly

import crc
import ./ids { Id, Span }

// A payload may hold any byte but a line feed.
pub fn encode(id: Id, payload: [u8]) -> List<u8> {
  require not payload.has('\n')

  body = concat(["{id}\t", payload])
  concat([crc.crc32c(0, body).hex(8), " ", body, "\n"])
}

data Record { id: Int, payload: [u8] }

// Takes a line without its line feed, and returns none if it's damaged.
fn decode(line: [u8]) -> Record? {
  claim if result is not none {
    line.cut(' ') is (checksum, some(body)) and checksum.parse_digits(16) == crc.crc32c(0, body)
  }

  (checksum, some(body)) = line.cut(' ') else return none
  if try checksum.parse_digits(16) != crc.crc32c(0, body) { return none }
  (digits, some(payload)) = body.cut('\t') else return none
  Record { id: try digits.parse_digits(10), payload }
}

// Returns the payload for each of a segment's ids in turn, or none if it's damaged or missing.
pub fn payloads(contents: [u8], ids: Span) -> List<[u8]?> {
  claim result.size == ids.count()

  var found = List<[u8]?>.filled(ids.count(), none)
  (lines, some(_)) = contents.cut_last('\n') else return found
  for line in lines.split('\n') {
    if decode(line) is some(record) and ids.first <= record.id <= ids.last {
      found[record.id - ids.first] = record.payload
    }
  }

  found
}
