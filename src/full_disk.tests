// A full disk, and the reserve that lets it drain.
import bytes
import crc
import sim
import server/scenarios {
  CommandResult, main_host, power_loss, read_file_bytes, remove_file, run_command, write_file,
}
import ./helpers {
  Change, append_door, disk_full, file_failure, io_error, manifest_file, mebibyte, numbers_to,
  output_of, perform, refused_line, reserve_file, segment_files, set_free_bytes, stepped_ids,
  with_backlog, with_spool,
}
import ./spool { Spool }

fn reserve_size() -> Int { read_file_bytes(reserve_file)?.size else 0 }

test "a disk that something else has filled refuses records, but still drains" with scenarios {
  with_backlog(() => {
    if each(false, true) { power_loss() }  // The reserve has to outlast one.
    set_free_bytes(0)
    refused = run_command("append bus", input: "f\n")
    expect refused.exit_code == 4 and refused.stdout == ""
    expect output_of("read bus depot") == "1\ta\n4\td\n5\te\n"

    perform("ack bus depot 1 4-5")
    perform("ack bus city 5")
    expect segment_files().is_empty()
    expect output_of("append bus", "f\n") == "6\n"
  })
}

test "appends can't take the room that acknowledgments need" with scenarios {
  with_spool(() => {
    record = "{"x".repeat(each(1, 700, 5000))}\n"
    set_free_bytes(record.size * 5 + 100)
    var count = 0
    while run_command("append bus", input: record).exit_code == 0 { count += 1 }
    expect 2 <= count < 20
    expect output_of("read bus city").lines().size == count

    for id in reverse 1..=count {
      perform("ack bus city {id}")
      _ = run_command("append bus", input: "y".repeat(300_000) + "\n")
      perform("ack bus depot {id}")
    }

    expect segment_files().is_empty()
    expect output_of("append bus", record) == "{count + 1}\n"
  })
}

test "an append waits for the whole reserve, even if its record would fit" with scenarios {
  with_backlog(() => {
    remove_file(reserve_file)
    set_free_bytes(100_000)
    refused = run_command("append bus", input: "f\n")
    expect refused.exit_code == 4 and refused.stdout == ""

    set_free_bytes(200_000)
    expect output_of("append bus", "f\n") == "6\n"
  })
}

test "a full disk drains even when gaps have made the manifest large" with scenarios {
  set_time_limit(120s)
  with_spool(segment_bytes: mebibyte, uploaders: ["city"], () => {
    count = 100_000
    perform("append bus", "\n".repeat(count))
    perform("ack bus city {stepped_ids(2, 2, count)}")
    expect (read_file_bytes(manifest_file)?.size else 0) > 262_144  // The usual reserve.

    set_free_bytes(0)
    perform("ack bus city 3")
    perform("ack bus city 1-{count}")
    expect segment_files().is_empty()
  })
}

test "a reserve that a larger manifest needed is given back" with scenarios {
  with_backlog(() => {
    write_file(reserve_file, List.filled(1_000_000, u8(0)))
    perform("ack bus depot 1")
    expect reserve_size() == 262_144
  })
}

test "a crash on a full disk doesn't stop it from draining" with scenarios {
  set_time_limit(120s)
  change = each(Change.all)
  with_backlog(() => {
    set_free_bytes(0)
    _ = simulate(only: [:crash, :power_loss], () => run_command(change.arguments, change.input))
    perform("ack bus depot 1 4")
    expect segment_files() == if output_of("status bus").contains("tram") { [1, 3, 5] } else { [5] }
  })
}

test "a disk that something keeps filling still drains, one acknowledgment at a time"
    with scenarios {
  with_backlog(() => {
    // The first makes the manifest larger and frees nothing, so the whole reserve no longer fits.
    for acknowledgment in ["depot 5", "city 5", "depot 1", "depot 4"] {
      set_free_bytes(0)
      perform("ack bus {acknowledgment}")
    }

    expect segment_files().is_empty()
  })
}

test "an acknowledgment that fails on a full disk doesn't give the reserve away" with scenarios {
  with_backlog(() => {
    set_free_bytes(0)
    faults = "error(Disk.write_at, 2, failed(other))"  // The first write finds the disk full.
    failed = simulate(replay: faults, () => run_command("ack bus depot 1"))
    expect failed == file_failure(manifest_file, io_error)
    expect reserve_size() == 262_144

    set_free_bytes(0)
    perform("ack bus depot 1")
  })
}

test "the part of the reserve that fitted outlasts a power cut" with scenarios {
  with_backlog(() => {
    set_free_bytes(0)
    perform("ack bus depot 5")
    kept = reserve_size()
    expect 262_000 < kept < 262_144

    power_loss()
    expect reserve_size() == kept
    set_free_bytes(0)
    perform("ack bus depot 1")
  })
}

test "a power cut in an acknowledgment leaves room for the next one" with scenarios {
  with_backlog(() => {
    set_free_bytes(0)
    faults = "crash(Disk.draft, 2), power_loss(crash, 1)"  // The first draft finds the disk full.
    _ = simulate(replay: faults, () => run_command("ack bus depot 1"))
    expect output_of("read bus depot") == "1\ta\n4\td\n5\te\n"

    set_free_bytes(0)  // Another program starts first.
    perform("ack bus depot 1")
  })
}

test "whatever fails on a disk that something keeps filling, it still drains" with scenarios {
  set_time_limit(120s)
  change = each(Change.all)
  with_backlog(() => {
    set_free_bytes(0)
    _ = simulate(() => run_command(change.arguments, change.input))
    if each(false, true) { power_loss() }
    set_free_bytes(0)
    perform("ack bus depot 1 4-5")
    expect output_of("read bus depot") == ""
  })
}

test "a program that takes all the room during one acknowledgment doesn't stop the next"
    with scenarios {
  with_backlog(() => {
    set_free_bytes(0)
    operation = each(1..=100)
    (first, filled) = sim.pause_at_file_operation(
      operation,
      1m,
      () => run_command("ack bus depot 5"),
      _ => set_free_bytes(0),
    )

    if operation == 100 { expect filled is none }  // So no operation was left out.
    expect reserve_size() > 240_000
    set_free_bytes(0)
    perform("ack bus depot 1 4")
    expect output_of("read bus depot") == if first.exit_code == 0 { "" } else { "5\te\n" }
  })
}

test "a second try that crashes doesn't lose the whole reserve" with scenarios {
  with_backlog(() => {
    set_free_bytes(0)
    faults = "cut_short(file_write, 2), crash(Disk.sync_yielding, 5)"
    _ = simulate(replay: faults, () => run_command("add bus tram"))
    expect 200_000 < reserve_size() < 240_000  // It crashed with two parts given up.

    set_free_bytes(0)
    perform("ack bus depot 1")
  })
}

test "if a part of the reserve isn't enough, an acknowledgment uses more" with scenarios {
  with_backlog(() => {
    // The sixth try is the one that has the whole reserve, and is the last.
    failures = each(1..=6)
    faults = List.filled_by(failures, i => "error(Disk.draft, {i + 1}, failed(full))").join(", ")
    ended = simulate(replay: faults, () => run_command("ack bus depot 1"))
    expect ended.exit_code == if failures < 6 { 0 } else { 4 }
    expect reserve_size() == 262_144
  })
}

test "one uploader's gaps don't stop another from draining a full disk" with scenarios {
  set_time_limit(120s)
  with_spool(segment_bytes: 60_000, () => {
    perform("append bus", "\n".repeat(100_000))
    perform("ack bus city 1-10000")
    set_free_bytes(0)

    var last = 10_000
    while run_command("ack bus city {stepped_ids(last + 2, 2, last + 2000)}").exit_code == 0 {
      last += 2000
    }

    expect 40_000 <= last <= 78_000  // It was the disk that stopped it, and not too soon.

    perform("ack bus depot 1-100000")
    expect not segment_files().has(1)
    perform("ack bus city 10001")
  })
}

test "an ack that adds no gap doesn't stop a full disk from draining" with scenarios {
  with_spool(segment_bytes: mebibyte, () => {
    perform("append bus", numbers_to(54_000))
    perform("ack bus city {stepped_ids(1, 3, 54_000)}")
    set_free_bytes(0)

    // It would double the manifest, so it has to be refused for the others to fit.
    before = output_of("status bus")
    ended = run_command("ack bus city {stepped_ids(2, 3, 54_000)}")
    after = output_of("status bus")
    for acknowledgment in ["city 3", "depot 1", "depot 1-54000"] {
      perform("ack bus {acknowledgment}")
    }

    expect ended == file_failure(reserve_file, disk_full) and after == before
  })
}

test "a full disk still answers repeats and refused lines, and forgets a source" with scenarios {
  with_backlog(() => {
    perform(append_door, "1\tf\n")
    reserve = each(262_144, 20_000, 0)
    write_file(reserve_file, List.filled(reserve, u8(0)))
    set_free_bytes(0)
    expect output_of(append_door, "1\tf\n") == "repeat\n"
    expect run_command(append_door, "1\tf\nx\n")
      == CommandResult { exit_code: 1, stdout: "repeat\nrefused\n", stderr: refused_line(2) }

    failed = run_command(append_door, "2\tg\n2\tg\n")
    expect failed.exit_code == 4 and failed.stdout == ""
    expect output_of("stored bus door") == "1\n"

    for command in ["ack bus depot 2", "forget bus door", "forget bus door"] {
      set_free_bytes(0)
      expect run_command(command).exit_code == if reserve > 0 { 0 } else { 4 }
    }

    expect output_of("stored bus door") == if reserve > 0 { "" } else { "1\n" }
  })
}

// Empty records whose numbers are large and each leave a gap, so they take the most room.
fn gapped_lines(first: Int, count: Int) -> Text {
  List.filled_by(count, i => "{900_000_000_000_000 + 2 * (first + i)}\t\n").join("")
}

test "a new source or its gaps leave room for the next ack, even one that adds gaps"
    with scenarios {
  set_time_limit(120s)
  (name, lines) = each(("d".repeat(150_000), Text("1\t\n")), (Text("door"), gapped_lines(0, 9000)))
  free = each(0..=20) * 20_000
  with_spool(segment_bytes: mebibyte, uploaders: ["city"], () => {
    perform("append bus", "\n".repeat(2000))
    set_free_bytes(free)
    appended = run_command("append bus --source {name}", lines)
    if free == 400_000 { expect appended.exit_code == 0 }

    set_free_bytes(0)
    perform("ack bus city {stepped_ids(2, 2, 2000)}")
    set_free_bytes(0)
    perform("forget bus {name}")
  })
}

test "a longer name leaves room for the next ack, even one that adds gaps" with scenarios {
  set_time_limit(120s)
  size = each(5, 60_000, 122_000, 150_000, 300_000)
  free = each(0, 100_000, 200_000, 1_000_000)
  with_spool(segment_bytes: mebibyte, uploaders: ["city"], () => {
    perform("append bus", "\n".repeat(2000))
    set_free_bytes(free)
    longer = "c".repeat(size)
    exit_code = run_command("rename bus city {longer}").exit_code
    expect exit_code is 0 | 4
    if size <= 60_000 or free == 1_000_000 { expect exit_code == 0 }

    set_free_bytes(0)
    perform("ack bus {if exit_code == 0 { longer } else { "city" }} {stepped_ids(2, 2, 2000)}")
  })
}

test "a full disk with little reserve refuses just a name of more bytes" with scenarios {
  with_backlog(() => {
    (name, exit_code) = each(("c", 0), ("town", 0), ("towns", 4), ("cité", 4))
    before = output_of("status bus")
    write_file(reserve_file, List.filled(2000, u8(0)))
    set_free_bytes(0)
    expect run_command("rename bus city {name}").exit_code == exit_code
    expect output_of("status bus")
      == if exit_code == 0 { before.replace("city", name) } else { before }

    set_free_bytes(0)
    perform("ack bus depot 1")
  })
}

// The ways to make the manifest larger, and by how much.
type Growth =
  | gaps(Amount)
  | uploader(Amount)
  | name(Amount)
  | records(Amount)
  | source(Amount)
  | numbers(Amount)

type Amount = Int where 1 <= it <= 12
type Growths = List<Growth> where it.size <= 6
type Room = Int where 1 <= it <= 30

// The reserve starts out short, as after earlier failures, so that small changes reach its end.
test "whatever a nearly full disk has accepted, it drains in order" (
  growths: Growths,
  reserve: Room,
  free: Room?,
) with scenarios {
  set_time_limit(120s)
  with_spool(segment_bytes: 20_000, uploaders: ["city"], () => {
    perform("append bus", "\n".repeat(15_000))
    write_file(reserve_file, List.filled(reserve * 2000, u8(0)))
    set_free_bytes((free else 0) * 10_000)

    var last_acked = 0, last_id = 15_000, names: List<Text> = ["city"]
    for index, growth in growths {
      match growth {
        :gaps(amount) => {
          ids = stepped_ids(last_acked + 2, 2, last_acked + amount * 200)
          if run_command("ack bus {names[0]} {ids}").exit_code == 0 { last_acked += amount * 200 }
        }
        :uploader(amount) => {
          name = "{index}".repeat(amount * amount * 1000)
          if run_command("add bus {name}").exit_code == 0 { names.push(name) }
        }
        :name(amount) => {
          name = "{index}".repeat(amount * amount * 1000)
          if run_command("rename bus {names[0]} {name}").exit_code == 0 { names[0] = name }
        }
        :records(amount) => {
          last_id += run_command("append bus", "\n".repeat(amount * 500)).stdout.count("\n")
        }
        :source(amount) => {
          name = "{index}".repeat(amount * amount * 1000)
          last_id += run_command("append bus --source {name}", "1\t\n").stdout.count("\n")
        }
        :numbers(amount) => {
          last_id += run_command(append_door, gapped_lines(last_id, amount * 700)).stdout
            .count("\n")
        }
      }
    }

    for name in names {
      for last in [1, 200, last_id] {
        set_free_bytes(0)
        perform("ack bus {name} 1-{last}")
      }
    }

    expect segment_files().is_empty()
  })
}

type Spacing = Int where 3 <= it <= 5
type Offsets = List<Offset> where it.size <= 3
type Offset = Int where 0 <= it <= 4
type Parts = Int where 1 <= it <= 4

// Each pass acknowledges one more id in every few, which may add runs, lengthen them or join them.
test "in whatever order a full disk has accepted acks, it drains in order" (
  spacing: Spacing,
  offsets: Offsets,
  parts: Parts,
  slack: Room,
) with scenarios {
  set_time_limit(120s)
  first_offset = Offset(each(0..=4))
  with_spool(segment_bytes: 20_000, () => {
    perform("append bus", "\n".repeat(24_000))
    perform("ack bus city {stepped_ids(5, spacing, 24_000)}")

    // The reserve is short, as after earlier failures, so that small changes reach its end.
    saved = read_file_bytes(manifest_file) else panic("init saves a manifest")
    write_file(reserve_file, List.filled(saved.size + slack * 2000, u8(0)))
    set_free_bytes(0)

    part = 24_000 / parts
    for offset in [first_offset] + offsets {
      for at in 0..24_000 by part {
        before = read_file_bytes(manifest_file)
        ended = run_command("ack bus city {stepped_ids(at + offset + 1, spacing, at + part)}")
        expect ended.exit_code == 0
          or (ended.exit_code == 4 and read_file_bytes(manifest_file) == before)
      }
    }

    for last in [1, 200, 24_000] {
      for name in ["depot", "city"] { perform("ack bus {name} 1-{last}") }
    }

    expect segment_files().is_empty()
  })
}

test "however many uploaders a full disk has accepted, each can move its cursor" with scenarios {
  set_time_limit(120s)
  with_spool(segment_bytes: mebibyte, () => {
    perform("append bus", "\n".repeat(10_001))

    // This is quicker than a command for each.
    var manifest = main_host().run_function(() => Spool("bus").load())
    for index in 0..1200 { manifest.add_uploader("{index}") }
    body = bytes.encode(manifest)
    write_file(manifest_file, concat([crc.crc32c(0, body).le_bytes(), body]))

    // Long names now take all the room that they're allowed.
    set_free_bytes(0)
    for bits in reverse 0..17 { _ = run_command("add bus {"x".repeat(1 << bits)}") }
    for index in 0..1200 { perform("ack bus {index} 1-10000") }
  })
}

test "a start-up script can repeat init and add on a full disk" with scenarios {
  with_backlog(() => {
    before = output_of("status bus")
    for command in ["init bus --segment-bytes 30", "add bus city", "add bus depot"] {
      set_free_bytes(0)
      perform(command)
    }

    expect output_of("status bus") == before
  })
}
