// Saved segments depend on this. The checksum was worked out by another program.
expect encode(7, "52.52,13.40 31") == "93054c38 7\t52.52,13.40 31\n".bytes

fn segment_of(lines: [List<u8>]) -> List<u8> {
  var contents = List<u8>()
  for index, line in lines { contents.extend(encode(index + 1, line)) }
  contents
}

test "any payload reads back" (raw: List<List<u8>>) {
  lines = raw.map(line => line.filter(byte => byte != '\n'))
  contents = segment_of(lines)

  // The last id is one that was never written.
  found = payloads(contents, Span { first: 1, last: lines.size + 1 })
  for index, line in lines { expect found[index] is some(payload) and payload == line }
  expect found[lines.size] is none
}

fn sample() -> List<List<u8>> {
  ["a b\tc", "", "speed 31\r", "z"].map(text => copy text.bytes)
}

test "a file that's cut anywhere gives just its whole records" {
  lines = sample()
  contents = segment_of(lines)
  for size in 0..=contents.size {
    whole = contents[..size].count(byte => byte == '\n')
    for index, found in payloads(contents[..size], Span { first: 1, last: 4 }) {
      expect if index < whole {
        found is some(payload) and payload == lines[index]
      } else {
        found is none
      }
    }
  }
}

test "a changed byte never changes a payload, and costs only the lines that it touches" {
  lines = sample()
  contents = segment_of(lines)
  for at in 0..contents.size {
    line_index = contents[..at].count(byte => byte == '\n')
    for byte in 0..256 {
      var damaged = copy contents
      damaged[at] = u8(byte)
      for index, found in payloads(damaged, Span { first: 1, last: 4 }) {
        is_touched = index == line_index or (contents[at] == '\n' and index == line_index + 1)
        expect if found is some(payload) { payload == lines[index] } else { is_touched }
      }
    }
  }
}

test "another segment's records aren't taken for this one's" {
  contents = segment_of(sample())
  expect payloads(contents, Span { first: 5, last: 8 }).all(found => found is none)
}
