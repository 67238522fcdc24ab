// The format of a segment's file. Each record is one line:
//
//     CHECKSUM<space>ID<tab>PAYLOAD<line feed>
//
// The checksum is the CRC-32C of what's between the space and the line feed, as 8 hex digits. Since
// each line has its own id, damage to one doesn't hide those that come after it.
must only panic explicitly

import codec
import crc
import ./ids { Id, Span }

// A payload may hold any byte but a line feed.
pub fn encode(id: Id, payload: [u8]) -> List<u8> {
  require not payload.has('\n')

  // It's one whole line, which reads back as this record.
  claim result.last() == '\n' and not result[..result.size - 1].has('\n')
  claim is_line_for(result[..result.size - 1], id, payload)
  claim has_record(result, id, payload)

  body = concat(["{id}\t", payload])
  checksum = crc.crc32c(0, body)
  digits = codec.hex(checksum.be_bytes())
  proof codec.hex_digits_match_bytes(checksum.be_bytes())
  prove value_of_digits(digits, 16) == checksum by { unfold value_of_digits(digits, 16) 9 }
  prove every c in digits.bytes { digit_of(c) < 16 }
  proof decimal_back(id)
  prove body == decimal(id) + ['\t'] + payload
  line = concat([digits, " ", body, "\n"])
  prove line[..line.size - 1] == digits.bytes + [' '] + body
  line
}

// Whether this line, without its line feed, has the id and the payload under a correct checksum.
pub spec fn is_line_for(line: [u8], id: Int, payload: [u8]) -> Bool {
  line.cut(' ') is (checksum, some(body))
    and checksum.parse_digits(16) == crc.crc32c_of(0, body)
    and body.cut('\t') is (digits, some(rest))
    and digits.parse_digits(10) == id
    and rest == payload
}

// Whether one of the lines is that record. What follows the last line feed isn't a line.
pub spec fn has_record(contents: [u8], id: Int, payload: [u8]) -> Bool {
  lines = contents.parts('\n')
  any at in 0..lines.size - 1 { is_line_for(lines[at], id, payload) }
}

pub spec fn lacks_record(contents: [u8], id: Int) -> Bool {
  every payload: List<u8> { not has_record(contents, id, payload) }
}

// Whether each record of `lines` is in `contents` too.
pub spec fn are_all_in(lines: [u8], contents: [u8]) -> Bool {
  every id: Int {
    every payload: List<u8> {
      if has_record(lines, id, payload) { has_record(contents, id, payload) }
    }
  }
}

// Adds the whole lines of a stretch that begins at this offset in its file. Unless that's 0, what
// comes before its first line feed may be the end of a payload, however much it looks like a line.
pub fn add_whole_lines(edit lines: List<u8>, stretch: [u8], at: Size) {
  proved require is_whole(lines)
  claim is_whole(lines)
  claim every contents: List<u8> {
    if are_all_in(old lines, contents) and has_stretch(contents, at, stretch) {
      are_all_in(lines, contents)
    }
  }

  last = stretch.find_last('\n') else return
  first = if at == 0 { 0 } else { stretch[..last].find_or_end('\n') + 1 }
  whole = stretch[first..last + 1]
  proof joining(lines, whole)
  prove every contents: List<u8> {
    if has_stretch(contents, at, stretch) { are_all_in(whole, contents) }
  } by {
    if has_stretch(contents, at, stretch) { slicing(contents, at + first, at + last + 1) }
  }

  lines.extend(whole)
}

pub spec fn is_whole(lines: [u8]) -> Bool { lines.is_empty() or lines.last() == '\n' }

pub spec fn has_stretch(contents: [u8], at: Int, stretch: [u8]) -> Bool {
  stretch.is_empty()
    or (0 <= at <= contents.size - stretch.size and contents[at..at + stretch.size] == stretch)
}

// What follows whole lines neither spoils their records nor makes up any.
pub proof fn joining(lines: [u8], rest: [u8]) {
  require is_whole(lines)
  claim every id: Int {
    every payload: List<u8> {
      has_record(lines + rest, id, payload)
        == (has_record(lines, id, payload) or has_record(rest, id, payload))
    }
  }
}

proof fn slicing(contents: [u8], start: Int, end: Int) {
  require 0 <= start <= end <= contents.size
  require is_whole(contents[..start]), is_whole(contents[start..end])
  claim are_all_in(contents[start..end], contents)

  joining(contents[start..end], contents[end..])
  joining(contents[..start], contents[start..])
}

data Record { id: Int, payload: [u8] }

// Takes a line without its line feed, and returns none if it's damaged.
fn decode(line: [u8]) -> Record? {
  claim if result is some(record) { is_line_for(line, record.id, record.payload) }
  claim every id: Int {
    every payload: List<u8> {
      if is_line_for(line, id, payload) { result is some(record) and record.id == id }
    }
  }

  (checksum, some(body)) = line.cut(' ') else return none
  if try checksum.parse_digits(16) != crc.crc32c(0, body) { return none }
  (digits, some(payload)) = body.cut('\t') else return none
  Record { id: try digits.parse_digits(10), payload }
}

// Returns the payload for each of a segment's ids in turn, or none if it's damaged or missing.
pub fn payloads(contents: [u8], ids: Span) -> List<[u8]?> {
  claim result.size == ids.count()
  claim every index, found in result {
    match found {
      some(payload) => has_record(contents, ids.first + index, payload)
      none => lacks_record(contents, ids.first + index)
    }
  }

  var found = List<[u8]?>.filled(ids.count(), none)
  (lines, some(torn)) = contents.cut_last('\n') else return found

  prove contents == lines + ['\n'] + torn
  spec all = lines.parts('\n')
  spec var done = 0
  for line in lines.split('\n') {
    invariant 0 <= done <= all.size and _rest.remaining() == all[done..]
    invariant every index, entry in found {
      if entry is none {
        every at in 0..done {
          every payload: List<u8> { not is_line_for(all[at], ids.first + index, payload) }
        }
      }
    }

    spec done += 1
    if decode(line) is some(record) and ids.first <= record.id <= ids.last {
      found[record.id - ids.first] = record.payload
    }
  }

  found
}
