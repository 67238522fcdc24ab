// A worn card, with bad blocks and files that can't be written. Its faults last, while those of
// `simulate` pass after one call, and can't be aimed at a file.
import bytes { Bytes }
import io
import system { Disk, OpenFile }
import server/scenarios {
  CommandResult, becomes_true, power_loss, read_file_bytes, run_command, start_command, write_file,
}
import ./helpers {
  FewIds, SmallId, append_door, city_and_depot, disk_full, file_failure, io_error, letter,
  make_spool, mebibyte, named_ids, numbers_to, output_of, perform, reason_line, reserve_file,
  reserve_line, segment_file, segment_files, with_spool,
}
import ./main
import ./records

// The calls on a file that give an I/O error.
pub type Fault =
  | block(Int)  // a read of any byte in this 4096-byte block
  | writes
  | syncs
  | resizes

data Card { faults: List<(Text, Fault)> }

Card is Bytes

const card_file = "bus/faults"

// From now on, just these kinds of call on these files give an I/O error, and the others work.
pub fn set_card_faults(faults: [(Text, Fault)]) {
  write_file(card_file, bytes.encode(Card { faults }))
}

fn load_card() -> Card {
  saved = io.read(card_file) catch failure {
    if failure.reason is :missing { panic("the scene begins with set_card_faults") }
    return load_card()  // That was one of `simulate`'s faults, which are meant for the program.
  }

  bytes.try_decode<Card>(saved) else panic("set_card_faults wrote this")
}

fn Card.has(self, file: OpenFile, is_met: fn(Fault) -> Bool) -> Bool {
  :ok(opened) = Disk.stat_file(file) else return false
  @faults.any(((path, fault)) => {
    is_met(fault)
      and Fs.stat_path(:path(system.any_path(path))) is :ok(named)
      and named.is_same_file(opened)
  })
}

fn Card.has_bad_block(self, file: OpenFile, at: Int, size: Int) -> Bool {
  @has(file, fault => fault is :block(index) and at / 4096 <= index <= (at + size - 1) / 4096)
}

Card is Disk {
  fn read_at(self, file: OpenFile, at: Int, edit into: [u8]) -> Disk.read_at {
    if @has_bad_block(file, at, into.size) { return :failed(:other) }
    Disk.read_at(file, at, edit into)
  }

  fn read_at_yielding(self, file: OpenFile, at: Int, edit into: [u8]) -> Disk.read_at_yielding {
    if @has_bad_block(file, at, into.size) { return :failed(:other) }
    Disk.read_at_yielding(file, at, edit into)
  }

  fn write_at(self, file: OpenFile, at: Int, data: [u8]) -> Disk.write_at {
    if @has(file, fault => fault is :writes) { return :failed(:other) }
    Disk.write_at(file, at, data)
  }

  fn sync_yielding(self, file: OpenFile, whole: Bool) -> Disk.sync_yielding {
    if @has(file, fault => fault is :syncs) { return :failed(:other) }
    Disk.sync_yielding(file, whole)
  }

  fn resize(self, file: OpenFile, size: Int) -> Disk.resize {
    if @has(file, fault => fault is :resizes) { return :failed(:other) }
    Disk.resize(file, size)
  }

  forward open, open_like, open_to_change, open_above, save_target, draft, draft_in_turn
  forward draft_like, create_to_replace, publish, copy_range, sync, reserve, truncate_and_reopen
  forward size, stat_file, lock, is_locked, sync_parent, unlink, keep_open, free_space, close
  forward real_path
}

fn main_on_worn_card() -> u8 {
  with Disk = load_card() { main.main() }
}

// This is `with_spool`, on a card that `set_card_faults` can wear.
pub fn with_worn_card(segment_bytes: Int = 30, uploaders: [Text] = city_and_depot, scene: fn()) {
  scenarios.run(main_on_worn_card, autostart: false, () => {
    set_card_faults([])
    make_spool(segment_bytes, uploaders)
    scene()
  })
}

// How a read prints these records, if each holds its own id.
fn printed_numbers(first: Int, last: Int) -> Text {
  List.filled_by(last - first + 1, i => "{first + i}\t{first + i}\n").join("")
}

test "a bad block withholds just the records that touch it" with scenarios {
  with_worn_card(segment_bytes: mebibyte, () => {
    perform("append bus", numbers_to(1000))
    perform("ack bus city 1-1000")
    set_card_faults([(segment_file(1), :block(1))])
    expect output_of("append bus", "fresh\n") == "1001\n"
    expect output_of("read bus city") == "1001\tfresh\n"
    expect run_command("read bus depot") == CommandResult {
      exit_code: 4,
      stdout: "{printed_numbers(1, 253)}{printed_numbers(496, 1000)}1001\tfresh\n",
      stderr: "{reason_line(1, io_error)}spool: unreadable records: 254-495\n",
    }
  })
}

type Shape =
  | short
  | zeros          // It's longer than a block.
  | ending(Shift)  // Its line ends this far from the end of a block.
  | forged         // The part of it that's in the next block looks like a whole line.

type Shift = Int where -1 <= it <= 1
type Block = Int where 0 <= it <= 4
type Blocks = List<Block> where 1 <= it.size <= 3

// Returns the payload for a record whose line starts at this offset.
fn Shape.payload(self, id: Int, at: Int) -> Text {
  start = at + records.encode(id, "").size - 1
  rest_of_block = (start + 2).round_up(4096) - start
  match self {
    :short => letter(id)
    :zeros => "\u{0}".repeat(8200)
    :ending(shift) => "x".repeat(rest_of_block + shift - 1)
    :forged => "x".repeat(rest_of_block) + records.encode(id, "fake").utf8_lossy().trim()
  }
}

test "whichever blocks are bad, a read prints each intact record that's clear of them" (
  shapes: [Shape; 9],
  blocks: Blocks,
  spoiled: SmallId?,
  acknowledged: FewIds,
  after: SmallId?,
  limit: SmallId?,
) with scenarios {
  with_worn_card(segment_bytes: mebibyte, () => {
    var payloads = List<Text>(), ends: List<Int> = [0]
    for index, shape in shapes {
      payloads.push(shape.payload(index + 1, ends[index]))
      ends.push(ends[index] + records.encode(index + 1, payloads[index]).size)
    }

    perform("append bus", "{payloads.join("\n")}\n")
    for id in acknowledged { perform("ack bus city {id}") }
    if spoiled is some(id) {
      var contents = read_file_bytes(segment_file(1)) else panic("the append made this segment")
      contents[ends[id - 1]] = '?'
      write_file(segment_file(1), contents)
    }

    var printed = "", withheld = List<Int>()
    for id in (after else 0) + 1..=9 {
      if printed.count("\n") == limit { break }
      if acknowledged.any(done => done == id) { continue }
      first_block = max(ends[id - 1] - 1, 0) / 4096
      if spoiled == id or blocks.any(bad => first_block <= bad <= (ends[id] - 1) / 4096) {
        withheld.push(id)
      } else {
        printed.add("{id}\t{payloads[id - 1]}\n")
      }
    }

    set_card_faults(blocks.map(index => (segment_file(1), Fault.block(index))))
    ended = run_command("read bus city --after {after else 0} --limit {limit else 9}")
    expect ended.stdout == printed
    if withheld.is_empty() {
      expect ended.exit_code == 0 and ended.stderr == ""
    } else if blocks.any(bad => bad * 4096 < ends[9]) {
      expect ended.exit_code == 4 and named_ids(ended.stderr, "unreadable") == withheld
      expect ended.stderr.starts_with(reason_line(1, io_error)) and ended.stderr.count("\n") == 2
    } else {
      expect ended.exit_code == 3 and named_ids(ended.stderr, "damaged") == withheld
    }
  })
}

test "an open segment that can't be written is followed by a new one" with scenarios {
  fault = each(Fault.writes, Fault.syncs)
  (arguments, input) = each(("append bus", "cc\n"), (append_door, "1\tcc\n"))
  with_worn_card(segment_bytes: mebibyte, () => {
    perform("append bus", "aa\nbb\n")
    set_card_faults([(segment_file(1), fault), (segment_file(3), fault)])
    expect run_command(arguments, input) == file_failure(segment_file(3), io_error)

    set_card_faults([(segment_file(1), fault)])
    expect output_of(arguments, input) == "3\n"
    power_loss()
    expect output_of("read bus city") == "1\taa\n2\tbb\n3\tcc\n"
    expect output_of("status bus").ends_with("""
      segment 1-2: 28 bytes, kept for city depot
      segment 3: 14 bytes, kept for city depot

      """)
  })
}

test "a full disk isn't taken for a segment that can't be written" with scenarios {
  with_spool(() => {
    perform("append bus", "a\n")
    faults = "error(Disk.write_at, 1, failed(full))"
    expect simulate(replay: faults, () => run_command("append bus", "b\n"))
      == file_failure(segment_file(1), disk_full)
    expect segment_files() == [1]
  })
}

test "an open pipe names a short reserve that can't be written just once" with scenarios {
  with_worn_card(segment_bytes: mebibyte, () => {
    write_file(reserve_file, List.filled(1000, u8(0)))
    set_card_faults([(reserve_file, :writes)])
    producer = start_command("append bus")
    producer.type_text("aa\n")
    expect becomes_true(1s, () => producer.stderr() == reserve_line(io_error))

    producer.type_text("bb\n")
    producer.close_input()
    expect producer.wait_for_exit(1s) == 0
    expect producer.stdout() == "1\n2\n" and producer.stderr() == reserve_line(io_error)
    expect run_command("ack bus city 1") == CommandResult { stderr: reserve_line(io_error) }
  })
}
