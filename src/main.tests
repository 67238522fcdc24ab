// These tests run the real main on a simulated machine.
import bytes
import crc
import sim
import server/scenarios {
  CommandResult, becomes_true, main_host, power_loss, read_file, read_file_bytes, remove_file,
  run_command, start_command, wait, write_file,
}
import ./helpers {
  Change, FewIds, SmallId, access_denied, append_door, disk_full, file_failure, io_error, letter,
  manifest_file, mebibyte, numbers_to, output_of, perform, put_folder_at, refusal, refused_line,
  reserve_file, reserve_line, segment_file, segment_files, set_denied_files, set_free_bytes,
  stepped_ids, undeleted_line, unfinished_line, with_backlog, with_no_spool, with_older_spool,
  with_spool,
}
import ./worn_card { Fault, set_card_faults, with_worn_card }

test "init and add are safe to repeat" with scenarios {
  with_spool(() => {
    perform("init bus --segment-bytes 30")
    perform("add bus city")
    expect run_command("init bus") == refusal(1, "that spool already has 30-byte segments")
    expect output_of("status bus") == """
      0 records appended
      uploader city: cursor 0, 0 waiting
      uploader depot: cursor 0, 0 waiting

      """
  })
}

test "a new spool has 1 MiB segments, and keeps its records for the first uploader" with scenarios {
  with_no_spool(() => {
    perform("init bus")
    perform("init bus --segment-bytes 1048576")
    perform("append bus", "a\n")
    expect output_of("status bus")
      == "1 record appended\nsegment 1: 13 bytes, kept for the first uploader\n"

    perform("add bus city")
    expect output_of("read bus city") == "1\ta\n"
  })
}

test "a wrong folder, name or size is refused" with scenarios {
  with_spool(() => {
    expect run_command("status tram") == refusal(1, "there's no spool in that folder")
    expect run_command("add tram city") == refusal(1, "there's no spool in that folder")
    expect run_command("append tram") == refusal(1, "there's no spool in that folder")
    expect run_command("read bus City") == refusal(1, "there's no uploader named City")
    expect run_command("add bus 'two words'").exit_code == 2
    expect run_command("add bus 'bell\u{7}'").exit_code == 2
    expect run_command("add bus ''").exit_code == 2
    expect run_command("init tram --segment-bytes 0").exit_code == 2
  })
}

test "a spool from before sources opens intact, and has none" with scenarios {
  with_older_spool(() => {
    expect output_of("read bus city") == "3\tcc\n"
    expect output_of("status bus") == """
      4 records appended
      uploader city: cursor 2, 1 waiting: 3
      segment 3-4: 28 bytes, kept for city

      """
  })
}

test "records are numbered in order, and a full segment is followed by a new one" with scenarios {
  with_spool(() => {
    expect output_of("append bus", "a\n") == "1\n"
    expect output_of("append bus", "") == ""
    expect output_of("append bus", "b\nc\n") == "2\n3\n"
    expect read_file(segment_file(1))?.lines().size == 2
    expect output_of("status bus") == """
      3 records appended
      uploader city: cursor 0, 3 waiting: 1-3
      uploader depot: cursor 0, 3 waiting: 1-3
      segment 1-2: 26 bytes, kept for city depot
      segment 3: 13 bytes, kept for city depot

      """
  })
}

test "a refused append, init or ack leaves what was stored, and damage is named" with scenarios {
  with_spool(segment_bytes: 28, uploaders: [], () => {
    expect run_command("append bus", "a\n\nlonger than one whole segment\nb\tc\nd\nhalf")
      == CommandResult { exit_code: 1, stdout: "1\n2\n3\n4\n5\n", stderr: unfinished_line }
    expect run_command("init bus") == refusal(1, "that spool already has 28-byte segments")
    expect output_of("status bus") == """
      5 records appended
      segment 1-2: 25 bytes, kept for the first uploader
      segment 3: 41 bytes, kept for the first uploader
      segment 4-5: 28 bytes, kept for the first uploader

      """

    perform("add bus city")
    expect run_command("ack bus city 2 5-6") == refusal(1, "there's no record 6 yet")
    write_file(segment_file(3), "torn")
    expect run_command("read bus city --after 1 --limit 2")
      == CommandResult { ..refusal(3, "damaged records: 3"), stdout: "2\t\n4\tb\tc\n" }

    write_file(manifest_file, "not a manifest\n")
    expect run_command("init bus --segment-bytes 28") == refusal(3, "the manifest is damaged")
  })
}

test "a line is confirmed as soon as it's whole, and half of one never is" with scenarios {
  with_spool(() => {
    producer = start_command("append bus")
    producer.type_text("a\nb")
    expect becomes_true(1s, () => producer.stdout() == "1\n")

    // A waiting producer doesn't hold the lock.
    expect output_of("append bus", "other\n") == "2\n"
    producer.type_text("b\nhal")
    producer.close_input()
    expect producer.wait_for_exit(1s) == 1
    expect producer.stdout() == "1\n3\n"
    expect producer.stderr() == unfinished_line
    expect output_of("status bus").starts_with("3 records")
  })
}

test "lines that arrive in pieces, with pauses of any length, are stored whole" with scenarios {
  with_spool(() => {
    producer = start_command("append bus")
    pause = each(1ms, 4ms, 5ms, 6ms, 1s)
    for piece in ["a", "b\n", "\nc", "d", "e\nf\ng", "\n"] {
      producer.type_text(piece)
      wait(pause)
    }

    producer.close_input()
    expect producer.wait_for_exit(1s) == 0
    expect output_of("read bus city") == "1\tab\n2\t\n3\tcde\n4\tf\n5\tg\n"
  })
}

test "a read gives the records as they came, and uses none up" with scenarios {
  with_spool(() => {
    perform("append bus", "a\n\n  b\tc\r\nmuch longer than one whole segment\né\n")
    for _ in 0..2 {
      expect output_of("read bus city")
        == "1\ta\n2\t\n3\t  b\tc\r\n4\tmuch longer than one whole segment\n5\té\n"
    }

    expect output_of("read bus city --limit 1") == "1\ta\n"
    expect output_of("read bus city --limit 0") == ""
    expect output_of("read bus city --after 1 --limit 2") == "2\t\n3\t  b\tc\r\n"
    expect output_of("read bus city --after 5") == ""
    expect run_command("read bus tram") == refusal(1, "there's no uploader named tram")
  })
}

test "one skipped record holds back the cursor and keeps its segment" with scenarios {
  with_spool(() => {
    perform("append bus", "a\nb\nc\nd\ne\nf\n")
    perform("ack bus city 1-6")
    expect segment_files() == [1, 3, 5]

    perform("ack bus depot 6 4-5 2 1 2")
    expect segment_files() == [3]
    expect output_of("read bus depot") == "3\tc\n"
    expect output_of("status bus") == """
      6 records appended
      uploader city: cursor 6, 0 waiting
      uploader depot: cursor 2, 1 waiting: 3
      segment 3-4: 26 bytes, kept for depot

      """

    perform("ack bus depot 3")
    perform("ack bus depot 3")
    expect segment_files().is_empty()
    expect output_of("status bus").contains("depot: cursor 6, 0 waiting")

    // Ids aren't used again, so a late acknowledgment can't hit a new record.
    expect output_of("append bus", "g\n") == "7\n"
  })
}

test "a wrong acknowledgment is refused whole" with scenarios {
  with_spool(() => {
    perform("append bus", "a\n")
    expect run_command("ack bus city 1 2") == refusal(1, "there's no record 2 yet")
    expect run_command("ack bus tram 1") == refusal(1, "there's no uploader named tram")
    for ids in ["", "1 0", "1 x", "2-1"] { expect run_command("ack bus city {ids}").exit_code == 2 }
    expect output_of("read bus city") == "1\ta\n"
  })
}

// A full disk

fn reserve_size() -> Int { read_file_bytes(reserve_file)?.size else 0 }

test "a disk that something else has filled refuses records, but still drains" with scenarios {
  with_backlog(() => {
    if each(false, true) { power_loss() }  // The reserve has to outlast one.
    set_free_bytes(0)
    refused = run_command("append bus", input: "f\n")
    expect refused.exit_code == 4 and refused.stdout == ""
    expect output_of("read bus depot") == "1\ta\n4\td\n5\te\n"

    perform("ack bus depot 1 4-5")
    perform("ack bus city 5")
    expect segment_files().is_empty()
    expect output_of("append bus", "f\n") == "6\n"
  })
}

test "appends can't take the room that acknowledgments need" with scenarios {
  with_spool(() => {
    record = "{"x".repeat(each(1, 700, 5000))}\n"
    set_free_bytes(record.size * 5 + 100)
    var count = 0
    while run_command("append bus", input: record).exit_code == 0 { count += 1 }
    expect 2 <= count < 20
    expect output_of("read bus city").lines().size == count

    for id in reverse 1..=count {
      perform("ack bus city {id}")
      _ = run_command("append bus", input: "y".repeat(300_000) + "\n")
      perform("ack bus depot {id}")
    }

    expect segment_files().is_empty()
    expect output_of("append bus", record) == "{count + 1}\n"
  })
}

test "an append waits for the whole reserve, even if its record would fit" with scenarios {
  with_backlog(() => {
    remove_file(reserve_file)
    set_free_bytes(100_000)
    refused = run_command("append bus", input: "f\n")
    expect refused.exit_code == 4 and refused.stdout == ""

    set_free_bytes(200_000)
    expect output_of("append bus", "f\n") == "6\n"
  })
}

test "a full disk drains even when gaps have made the manifest large" with scenarios {
  set_time_limit(120s)
  with_spool(segment_bytes: mebibyte, uploaders: ["city"], () => {
    count = 100_000
    perform("append bus", "\n".repeat(count))
    perform("ack bus city {stepped_ids(2, 2, count)}")
    expect (read_file_bytes(manifest_file)?.size else 0) > 262_144  // The usual reserve.

    set_free_bytes(0)
    perform("ack bus city 3")
    perform("ack bus city 1-{count}")
    expect segment_files().is_empty()
  })
}

test "a reserve that a larger manifest needed is given back" with scenarios {
  with_backlog(() => {
    write_file(reserve_file, List.filled(1_000_000, u8(0)))
    perform("ack bus depot 1")
    expect reserve_size() == 262_144
  })
}

test "a crash on a full disk doesn't stop it from draining" with scenarios {
  set_time_limit(120s)
  change = each(Change.all)
  with_backlog(() => {
    set_free_bytes(0)
    _ = simulate(only: [:crash, :power_loss], () => run_command(change.arguments, change.input))
    perform("ack bus depot 1 4")
    expect segment_files() == if output_of("status bus").contains("tram") { [1, 3, 5] } else { [5] }
  })
}

test "a disk that something keeps filling still drains, one acknowledgment at a time"
    with scenarios {
  with_backlog(() => {
    // The first makes the manifest larger and frees nothing, so the whole reserve no longer fits.
    for acknowledgment in ["depot 5", "city 5", "depot 1", "depot 4"] {
      set_free_bytes(0)
      perform("ack bus {acknowledgment}")
    }

    expect segment_files().is_empty()
  })
}

test "an acknowledgment that fails on a full disk doesn't give the reserve away" with scenarios {
  with_backlog(() => {
    set_free_bytes(0)
    faults = "error(Disk.write_at, 2, failed(other))"  // The first write finds the disk full.
    failed = simulate(replay: faults, () => run_command("ack bus depot 1"))
    expect failed == file_failure(manifest_file, io_error)
    expect reserve_size() == 262_144

    set_free_bytes(0)
    perform("ack bus depot 1")
  })
}

test "the part of the reserve that fitted outlasts a power cut" with scenarios {
  with_backlog(() => {
    set_free_bytes(0)
    perform("ack bus depot 5")
    kept = reserve_size()
    expect 262_000 < kept < 262_144

    power_loss()
    expect reserve_size() == kept
    set_free_bytes(0)
    perform("ack bus depot 1")
  })
}

test "a power cut in an acknowledgment leaves room for the next one" with scenarios {
  with_backlog(() => {
    set_free_bytes(0)
    faults = "crash(Disk.draft, 2), power_loss(crash, 1)"  // The first draft finds the disk full.
    _ = simulate(replay: faults, () => run_command("ack bus depot 1"))
    expect output_of("read bus depot") == "1\ta\n4\td\n5\te\n"

    set_free_bytes(0)  // Another program starts first.
    perform("ack bus depot 1")
  })
}

test "whatever fails on a disk that something keeps filling, it still drains" with scenarios {
  set_time_limit(120s)
  change = each(Change.all)
  with_backlog(() => {
    set_free_bytes(0)
    _ = simulate(() => run_command(change.arguments, change.input))
    if each(false, true) { power_loss() }
    set_free_bytes(0)
    perform("ack bus depot 1 4-5")
    expect output_of("read bus depot") == ""
  })
}

test "a program that takes all the room during one acknowledgment doesn't stop the next"
    with scenarios {
  with_backlog(() => {
    set_free_bytes(0)
    operation = each(1..=100)
    (first, filled) = sim.pause_at_file_operation(
      operation,
      1m,
      () => run_command("ack bus depot 5"),
      _ => set_free_bytes(0),
    )

    if operation == 100 { expect filled is none }  // So no operation was left out.
    expect reserve_size() > 240_000
    set_free_bytes(0)
    perform("ack bus depot 1 4")
    expect output_of("read bus depot") == if first.exit_code == 0 { "" } else { "5\te\n" }
  })
}

test "a second try that crashes doesn't lose the whole reserve" with scenarios {
  with_backlog(() => {
    set_free_bytes(0)
    faults = "cut_short(file_write, 2), crash(Disk.sync_yielding, 5)"
    _ = simulate(replay: faults, () => run_command("add bus tram"))
    expect 200_000 < reserve_size() < 240_000  // It crashed with two parts given up.

    set_free_bytes(0)
    perform("ack bus depot 1")
  })
}

test "if a part of the reserve isn't enough, an acknowledgment uses more" with scenarios {
  with_backlog(() => {
    // The sixth try is the one that has the whole reserve, and is the last.
    failures = each(1..=6)
    faults = List.filled_by(failures, i => "error(Disk.draft, {i + 1}, failed(full))").join(", ")
    ended = simulate(replay: faults, () => run_command("ack bus depot 1"))
    expect ended.exit_code == if failures < 6 { 0 } else { 4 }
    expect reserve_size() == 262_144
  })
}

test "one uploader's gaps don't stop another from draining a full disk" with scenarios {
  set_time_limit(120s)
  with_spool(segment_bytes: 60_000, () => {
    perform("append bus", "\n".repeat(100_000))
    perform("ack bus city 1-10000")
    set_free_bytes(0)

    var last = 10_000
    while run_command("ack bus city {stepped_ids(last + 2, 2, last + 2000)}").exit_code == 0 {
      last += 2000
    }

    expect 40_000 <= last <= 78_000  // It was the disk that stopped it, and not too soon.

    perform("ack bus depot 1-100000")
    expect not segment_files().has(1)
    perform("ack bus city 10001")
  })
}

test "an ack that adds no gap doesn't stop a full disk from draining" with scenarios {
  with_spool(segment_bytes: mebibyte, () => {
    perform("append bus", numbers_to(54_000))
    perform("ack bus city {stepped_ids(1, 3, 54_000)}")
    set_free_bytes(0)

    // It would double the manifest, so it has to be refused for the others to fit.
    before = output_of("status bus")
    ended = run_command("ack bus city {stepped_ids(2, 3, 54_000)}")
    after = output_of("status bus")
    for acknowledgment in ["city 3", "depot 1", "depot 1-54000"] {
      perform("ack bus {acknowledgment}")
    }

    expect ended == file_failure(reserve_file, disk_full) and after == before
  })
}

test "a full disk still answers repeats and refused lines, and forgets a source" with scenarios {
  with_backlog(() => {
    perform(append_door, "1\tf\n")
    reserve = each(262_144, 20_000, 0)
    write_file(reserve_file, List.filled(reserve, u8(0)))
    set_free_bytes(0)
    expect output_of(append_door, "1\tf\n") == "repeat\n"
    expect run_command(append_door, "1\tf\nx\n")
      == CommandResult { exit_code: 1, stdout: "repeat\nrefused\n", stderr: refused_line(2) }

    failed = run_command(append_door, "2\tg\n2\tg\n")
    expect failed.exit_code == 4 and failed.stdout == ""
    expect output_of("stored bus door") == "1\n"

    for command in ["ack bus depot 2", "forget bus door", "forget bus door"] {
      set_free_bytes(0)
      expect run_command(command).exit_code == if reserve > 0 { 0 } else { 4 }
    }

    expect output_of("stored bus door") == if reserve > 0 { "" } else { "1\n" }
  })
}

// Empty records whose numbers are large and each leave a gap, so they take the most room.
fn gapped_lines(first: Int, count: Int) -> Text {
  List.filled_by(count, i => "{900_000_000_000_000 + 2 * (first + i)}\t\n").join("")
}

test "a new source or its gaps leave room for the next ack, even one that adds gaps"
    with scenarios {
  set_time_limit(120s)
  (name, lines) = each(("d".repeat(150_000), Text("1\t\n")), (Text("door"), gapped_lines(0, 9000)))
  free = each(0..=20) * 20_000
  with_spool(segment_bytes: mebibyte, uploaders: ["city"], () => {
    perform("append bus", "\n".repeat(2000))
    set_free_bytes(free)
    appended = run_command("append bus --source {name}", lines)
    if free == 400_000 { expect appended.exit_code == 0 }

    set_free_bytes(0)
    perform("ack bus city {stepped_ids(2, 2, 2000)}")
    set_free_bytes(0)
    perform("forget bus {name}")
  })
}

test "a longer name leaves room for the next ack, even one that adds gaps" with scenarios {
  set_time_limit(120s)
  size = each(5, 60_000, 122_000, 150_000, 300_000)
  free = each(0, 100_000, 200_000, 1_000_000)
  with_spool(segment_bytes: mebibyte, uploaders: ["city"], () => {
    perform("append bus", "\n".repeat(2000))
    set_free_bytes(free)
    longer = "c".repeat(size)
    exit_code = run_command("rename bus city {longer}").exit_code
    expect exit_code is 0 | 4
    if size <= 60_000 or free == 1_000_000 { expect exit_code == 0 }

    set_free_bytes(0)
    perform("ack bus {if exit_code == 0 { longer } else { "city" }} {stepped_ids(2, 2, 2000)}")
  })
}

test "a full disk with little reserve refuses just a name of more bytes" with scenarios {
  with_backlog(() => {
    (name, exit_code) = each(("c", 0), ("town", 0), ("towns", 4), ("cité", 4))
    before = output_of("status bus")
    write_file(reserve_file, List.filled(2000, u8(0)))
    set_free_bytes(0)
    expect run_command("rename bus city {name}").exit_code == exit_code
    expect output_of("status bus")
      == if exit_code == 0 { before.replace("city", name) } else { before }

    set_free_bytes(0)
    perform("ack bus depot 1")
  })
}

// The ways to make the manifest larger, and by how much.
type Growth =
  | gaps(Amount)
  | uploader(Amount)
  | name(Amount)
  | records(Amount)
  | source(Amount)
  | numbers(Amount)

type Amount = Int where 1 <= it <= 12
type Growths = List<Growth> where it.size <= 6
type Room = Int where 1 <= it <= 30

// The reserve starts out short, as after earlier failures, so that small changes reach its end.
test "whatever a nearly full disk has accepted, it drains in order" (
  growths: Growths,
  reserve: Room,
  free: Room?,
) with scenarios {
  set_time_limit(120s)
  with_spool(segment_bytes: 20_000, uploaders: ["city"], () => {
    perform("append bus", "\n".repeat(15_000))
    write_file(reserve_file, List.filled(reserve * 2000, u8(0)))
    set_free_bytes((free else 0) * 10_000)

    var last_acked = 0, last_id = 15_000, names: List<Text> = ["city"]
    for index, growth in growths {
      match growth {
        :gaps(amount) => {
          ids = stepped_ids(last_acked + 2, 2, last_acked + amount * 200)
          if run_command("ack bus {names[0]} {ids}").exit_code == 0 { last_acked += amount * 200 }
        }
        :uploader(amount) => {
          name = "{index}".repeat(amount * amount * 1000)
          if run_command("add bus {name}").exit_code == 0 { names.push(name) }
        }
        :name(amount) => {
          name = "{index}".repeat(amount * amount * 1000)
          if run_command("rename bus {names[0]} {name}").exit_code == 0 { names[0] = name }
        }
        :records(amount) => {
          last_id += run_command("append bus", "\n".repeat(amount * 500)).stdout.count("\n")
        }
        :source(amount) => {
          name = "{index}".repeat(amount * amount * 1000)
          last_id += run_command("append bus --source {name}", "1\t\n").stdout.count("\n")
        }
        :numbers(amount) => {
          last_id += run_command(append_door, gapped_lines(last_id, amount * 700)).stdout
            .count("\n")
        }
      }
    }

    for name in names {
      for last in [1, 200, last_id] {
        set_free_bytes(0)
        perform("ack bus {name} 1-{last}")
      }
    }

    expect segment_files().is_empty()
  })
}

type Spacing = Int where 3 <= it <= 5
type Offsets = List<Offset> where it.size <= 3
type Offset = Int where 0 <= it <= 4
type Parts = Int where 1 <= it <= 4

// Each pass acknowledges one more id in every few, which may add runs, lengthen them or join them.
test "in whatever order a full disk has accepted acks, it drains in order" (
  spacing: Spacing,
  offsets: Offsets,
  parts: Parts,
  slack: Room,
) with scenarios {
  set_time_limit(120s)
  first_offset = Offset(each(0..=4))
  with_spool(segment_bytes: 20_000, () => {
    perform("append bus", "\n".repeat(24_000))
    perform("ack bus city {stepped_ids(5, spacing, 24_000)}")

    // The reserve is short, as after earlier failures, so that small changes reach its end.
    saved = read_file_bytes(manifest_file) else panic("init saves a manifest")
    write_file(reserve_file, List.filled(saved.size + slack * 2000, u8(0)))
    set_free_bytes(0)

    part = 24_000 / parts
    for offset in [first_offset] + offsets {
      for at in 0..24_000 by part {
        before = read_file_bytes(manifest_file)
        ended = run_command("ack bus city {stepped_ids(at + offset + 1, spacing, at + part)}")
        expect ended.exit_code == 0
          or (ended.exit_code == 4 and read_file_bytes(manifest_file) == before)
      }
    }

    for last in [1, 200, 24_000] {
      for name in ["depot", "city"] { perform("ack bus {name} 1-{last}") }
    }

    expect segment_files().is_empty()
  })
}

test "however many uploaders a full disk has accepted, each can move its cursor" with scenarios {
  set_time_limit(120s)
  with_spool(segment_bytes: mebibyte, () => {
    perform("append bus", "\n".repeat(10_001))

    // This is quicker than a command for each.
    var manifest = main_host().run_function(() => Spool("bus").load())
    for index in 0..1200 { manifest.add_uploader("{index}") }
    body = bytes.encode(manifest)
    write_file(manifest_file, concat([crc.crc32c(0, body).le_bytes(), body]))

    // Long names now take all the room that they're allowed.
    set_free_bytes(0)
    for bits in reverse 0..17 { _ = run_command("add bus {"x".repeat(1 << bits)}") }
    for index in 0..1200 { perform("ack bus {index} 1-10000") }
  })
}

test "a start-up script can repeat init and add on a full disk" with scenarios {
  with_backlog(() => {
    before = output_of("status bus")
    for command in ["init bus --segment-bytes 30", "add bus city", "add bus depot"] {
      set_free_bytes(0)
      perform(command)
    }

    expect output_of("status bus") == before
  })
}

// A model, written from the spec and README.md

type Uploader = city | depot | tram
type BatchSize = Int where 1 <= it <= 3
type Source = door | fare | city
type SentNumber = Int where 0 <= it <= 5  // 0 is refused.
type SentNumbers = List<SentNumber> where 1 <= it.size <= 4

type Step =
  | append(BatchSize)
  | add(Uploader)
  | rename(Uploader, Uploader)
  | ack(Uploader, SmallId, SmallId)
  | send(Source, SentNumbers)
  | forget(Source)
  | power_cut

type Steps = List<Step> where it.size <= 25

// Each segment is a list of its ids, and each uploader has a list of the ids that it's waiting for.
type Model {
  last_id: Int = 0,
  segments: List<List<Int>> = [],
  waiting: Map<Text, List<Int>> = Map(),
  numbers: List<(Source, Int)> = [],  // These are in the order that they were stored.
}

fn Model.append(edit self, bad: [Int]) {
  @last_id += 1
  is_sound = not bad.has(@last_id - 1)
  if is_sound and edit @segments.last() is some(segment) and segment == [@last_id - 1] {
    segment.push(@last_id)
  } else {
    @segments.push([@last_id])
  }

  for _, edit ids in @waiting { ids.push(@last_id) }
}

fn Model.answers(self, source: Source, sent: SentNumbers) -> List<Text> {
  var answers = List<Text>(), id = @last_id
  for index, number in sent {
    if number == 0 {
      answers.push("refused")
    } else if @numbers.has((source, number)) or sent[..index].has(number) {
      answers.push("repeat")
    } else {
      id += 1
      answers.push("{id}")
    }
  }

  answers
}

fn Model.runs(self, source: Source) -> List<Text> {
  var runs = List<Text>()
  for first in 1..=5 {
    if not @numbers.has((source, first)) or @numbers.has((source, first - 1)) { continue }
    var last = first
    while @numbers.has((source, last + 1)) { last += 1 }
    runs.push(if last == first { "{first}" } else { "{first}-{last}" })
  }

  runs
}

fn Model.source_lines(self) -> List<Text> {
  var lines = List<Text>()
  for (source, _) in @numbers {
    count = @numbers.count(pair => pair.0 == source)
    lines.push_unique("source {source.name}: {count} stored: {@runs(source).join(" ")}")
  }

  lines
}

// Returns the exit code. The segment files that are named for an id in `bad` can't be written.
fn Model.take_step(edit self, step: Step, bad: [Int]) -> Int {
  match step {
    :append(count) => {
      var next = copy self
      for _ in 0..count { next.append(bad) }
      if next.files().any(first => first > @last_id and bad.has(first)) { return 4 }
      self = next
    }
    :add(uploader) => _ = @waiting.get_or_insert(uploader.name, @segments.flat_map(ids => copy ids))
    :rename(from, to) => {
      place = @waiting.position(from.name) else return 1
      if from == to { return 0 }
      if @waiting.has(to.name) { return 1 }
      var rows = (copy @waiting).into_list()
      rows[place].0 = to.name
      @waiting = Map.of_pairs(rows)
    }
    :ack(uploader, a, b) => {
      edit ids = @waiting.get(uploader.name) else return 1
      if max(a, b) > @last_id { return 1 }
      ids.retain(id => id < min(a, b) or id > max(a, b))
      @segments.retain(segment => segment.any(id => @waiting.any((_, wanted) => wanted.has(id))))
    }
    :send(source, sent) => {
      var fresh = List<(Source, Int)>()
      for index, answer in @answers(source, sent) {
        if answer.to_int() is not none { fresh.push((source, sent[index])) }
      }

      var next = copy self
      for _ in fresh {
        if next.take_step(:append(1), bad) == 4 { return 4 }
      }

      next.numbers.append(fresh)
      self = next
      if sent.has(0) { return 1 }
    }
    :forget(source) => @numbers.retain(pair => pair.0 != source)
    :power_cut => {}
  }

  0
}

fn Model.files(self) -> List<Int> { @segments.map(ids => ids[0]) }

fn take_real_step(step: Step, model: Model) -> CommandResult {
  last_id = model.last_id
  match step {
    :append(count) => {
      run_command("append bus", List.filled_by(count, i => "{letter(last_id + 1 + i)}\n").join(""))
    }
    :add(uploader) => run_command("add bus {uploader.name}")
    :rename(from, to) => run_command("rename bus {from.name} {to.name}")
    :ack(uploader, a, b) => run_command("ack bus {uploader.name} {min(a, b)}-{max(a, b)}")
    :send(source, sent) => {
      answers = model.answers(source, sent)
      var input = ""
      for index, number in sent {
        input.add("{number}\t{answers[index].to_int().map(letter) else "X"}\n")
      }

      ended = run_command("append bus --source {source.name}", input)
      expect ended.stdout == if ended.exit_code == 4 { "" } else { "{answers.join("\n")}\n" }
      ended
    }
    :forget(source) => run_command("forget bus {source.name}")
    :power_cut => {
      power_loss()
      CommandResult {}
    }
  }
}

fn expect_state_of(model: Model) {
  report = output_of("status bus")
  listed = report.lines().filter_map(line => Text((try line.strip_prefix("uploader ")).cut(':').0))
  expect listed == model.waiting.keys()
  for name, ids in model.waiting {
    cursor = (ids.first() else model.last_id + 1) - 1
    expect report.contains("uploader {name}: cursor {cursor}, {ids.size} waiting")
    expect output_of("read bus {name}") == ids.map(id => "{id}\t{letter(id)}\n").join("")
  }

  source_lines = report.lines().filter(line => line.starts_with("source ")).map(line => Text(line))
  expect source_lines == model.source_lines()
}

// What's wrong with the segment files that are named for these ids.
type Trouble =
  | nothing
  | denied(List<Int>)                  // They can't be deleted, read or written.
  | unwritable(List<Int>, WriteFault)  // They're on a worn card, and can still be read and deleted.

type WriteFault = Fault where it is not :block(_)

fn Trouble.bad_files(self) -> List<Int> {
  match self {
    :nothing => []
    :denied(bad) | :unwritable(bad, _) => bad
  }
}

fn Trouble.begin(self) {
  match self {
    :nothing => {}
    :denied(bad) => set_denied_files(bad.map(segment_file))
    :unwritable(bad, fault) => set_card_faults(bad.map(first => (segment_file(first), fault)))
  }
}

fn Trouble.end(self) {
  match self {
    :nothing => {}
    :denied(_) => set_denied_files([])
    :unwritable(_, _) => set_card_faults([])
  }
}

// Takes a step in the spool and in the model, with this trouble just meanwhile, and compares them.
fn check_step(edit model: Model, step: Step, trouble: Trouble) {
  files_before = segment_files()
  trouble.begin()
  ended = take_real_step(step, model)
  trouble.end()
  expect ended.exit_code == model.take_step(step, trouble.bad_files())
  expect_state_of(model)
  if step is :send(source, _) | :forget(source) {
    expect output_of("stored bus {source.name}")
      == model.runs(source).map(span => "{span}\n").join("")
  }

  // A power cut may bring back a finished segment's file until the next change.
  kept = model.files()
  expect kept.all(first => segment_files().has(first))
  if step is :power_cut { return }

  // Each finished file is deleted or named, though a failed append may leave new ones behind.
  finished = files_before.filter(first => not kept.has(first))
  stuck = finished.filter(first => trouble is :denied(bad) and bad.has(first))
  if ended.exit_code != 4 { expect segment_files() == (kept + stuck).sorted() }
  var warnings = ended.stderr.lines().map(line => "{line}\n")
  if ended.exit_code != 0 { _ = warnings.pop() }  // The last line says why it failed.
  expect warnings.sorted() == stuck.map(first => undeleted_line(first, access_denied))
}

// Checks these steps on an empty spool, with no trouble, and returns the model that they lead to.
fn check_first_steps(steps: [Step]) -> Model {
  var model = Model {}
  for step in steps { check_step(edit model, step, :nothing) }
  model
}

test "the command agrees with a simple model" (steps: Steps) with scenarios {
  set_time_limit(120s)
  with_spool(uploaders: [], () => { _ = check_first_steps(steps) })
}

type WornSteps = List<(Step, FewIds)> where it.size <= 10

test "whichever files go bad, the command agrees with the model" (steps: WornSteps) with scenarios {
  set_time_limit(120s)
  with_spool(uploaders: [], () => {
    var model = check_first_steps([:add(:city), :append(3), :append(3), :append(1)])
    for (step, bad) in steps {
      check_step(edit model, step, :denied(bad.map(first => Int(first))))
    }
  })
}

// Each step has a fault, and says which of the files from the last record's on have it.
type FaultySteps = List<(Step, WriteFault, [Bool; 3])> where 3 <= it.size <= 10

test "whichever files can't be written, the command agrees with the model" (steps: FaultySteps)
    with scenarios {
  set_time_limit(120s)
  with_worn_card(uploaders: [], () => {
    var model = check_first_steps([:add(:city), :append(1)])
    for (step, fault, is_bad) in steps {
      bad = [0, 1, 2].filter(i => is_bad[i]).map(i => model.last_id + i)
      check_step(edit model, step, :unwritable(bad, fault))
    }
  })
}

type BadReserve = folder | unopenable | unwritable | unsyncable | too_large_to_keep

// Replaces the reserve with this one, and returns the reason that the disk will give.
fn BadReserve.put_in_place(self) -> Text {
  set_denied_files([])
  main_host().run_function(() => io.remove_tree(reserve_file))
  match self {
    :folder => {
      put_folder_at(reserve_file)
      return "it's a folder"
    }
    :unopenable => {
      set_denied_files([reserve_file])
      return access_denied
    }
    :unwritable => set_card_faults([(reserve_file, :writes)])
    :unsyncable => set_card_faults([(reserve_file, :syncs)])
    :too_large_to_keep => {
      write_file(reserve_file, List.filled(600_000, u8(0)))
      set_card_faults([(reserve_file, :resizes)])
    }
  }

  io_error
}

type StepsWithReserves = List<(Step, BadReserve)> where 3 <= it.size <= 10

test "whatever is wrong with the reserve, the command agrees with the model" (
  steps: StepsWithReserves,
) with scenarios {
  set_time_limit(120s)
  with_worn_card(uploaders: [], () => {
    var model = check_first_steps([:add(:city), :append(3)])
    for (step, reserve) in steps {
      warning = reserve_line(reserve.put_in_place())
      last_id = model.last_id
      ended = take_real_step(step, model)
      expect ended.exit_code == model.take_step(step, [])
      expect_state_of(model)

      // Only a change that has something to save uses the reserve.
      is_saved = match step {
        :append(_) | :send(_, _) => model.last_id > last_id
        :rename(from, to) => ended.exit_code == 0 and from != to
        :add(_) | :ack(_, _, _) | :forget(_) => ended.exit_code == 0
        :power_cut => false
      }

      expect ended.stderr.count(reserve_file) == if is_saved { 1 } else { 0 }
      if is_saved { expect ended.stderr.starts_with(warning) }
    }
  })
}
