// What a failed or killed change leaves behind, and the room that it takes.
import server/scenarios {
  CommandResult, power_loss, read_file, read_file_bytes, remove_file, run_command, write_file,
}
import ./helpers {
  Change, append_door, disk_full, file_failure, io_error, mebibyte, numbers_to, output_of, perform,
  reserve_file, segment_file, segment_files, set_free_bytes, stepped_ids, undeleted_line,
  with_backlog, with_spool,
}
import ./records
import ./worn_card { set_card_faults, with_worn_card }

test "what an interrupted append left is never handed out, even if it's whole" with scenarios {
  with_spool(() => {
    perform("append bus", "a\n")
    write_file(segment_file(1), records.encode(1, "a") + records.encode(2, "x"))
    write_file(segment_file(3), records.encode(3, "y") + records.encode(4, "z")[..5])
    expect output_of("read bus city") == "1\ta\n"

    expect output_of("append bus", "b\nc\n") == "2\n3\n"
    expect output_of("read bus city") == "1\ta\n2\tb\n3\tc\n"
  })
}

test "a change clears away a crash's segments, and leaves other files alone" with scenarios {
  with_spool(() => {
    write_file(segment_file(9), "half a rec")
    write_file("bus/notes.seg", "mine")
    perform("append bus", "a\n")
    expect segment_files() == [1]
    expect read_file("bus/notes.seg") == "mine"
  })
}

test "a crash's leftovers are freed before the change that needs their room" with scenarios {
  change = each(Change.all)
  with_backlog(() => {
    remove_file(reserve_file)
    write_file(segment_file(99), List.filled(300_000, u8('x')))
    set_free_bytes(0)
    perform(change.arguments, change.input)
    expect not segment_files().has(99)
  })
}

test "a failed append doesn't keep the room that the next one needs" with scenarios {
  with_spool(segment_bytes: mebibyte, () => {
    perform("append bus", numbers_to(3000))
    set_free_bytes(800 * 1024)

    // It's one record, since a pipe would split as many bytes of short ones into batches.
    expect run_command("append bus", "{"x".repeat(900_000)}\n")
      == file_failure(segment_file(1), disk_full)
    perform("ack bus city {stepped_ids(2, 2, 3000)}")
    expect output_of("append bus", "x\n") == "3001\n"
  })
}

// The disk has 40,000 bytes free, and the open segment has room for most of that. A source's long
// name makes the manifest large, and so any copy of it that's left behind.
fn with_little_room(scene: fn()) {
  with_worn_card(segment_bytes: 30_000, () => {
    perform("append bus --source {"d".repeat(2000)}", "1\ta\n")
    set_free_bytes(40_000)
    scene()
  })
}

fn large_lines(count: Int) -> Text {
  List.filled_by(count, i => "{i + 1}\t{"x".repeat(12_000)}\n").join("")
}

// What may happen between an attempt that stored nothing and the change that needs its room.
type Interlude = nothing | ack | segment_closed

fn expect_all_the_room(interlude: Interlude) {
  match interlude {
    :nothing => {}
    :ack => perform("ack bus city 1")
    :segment_closed => {
      // It's closed while nothing can be cut off it.
      set_card_faults([(segment_file(1), :resizes)])
      perform("append bus", "b\n")
      set_card_faults([])
    }
  }

  id = if interlude is :segment_closed { 3 } else { 2 }
  record = "y".repeat(39_500)
  expect output_of("append bus", "{record}\n") == "{id}\n"
  power_loss()
  expect output_of("read bus depot")
    == "1\ta\n{if id == 3 { "2\tb\n" } else { "" }}{id}\t{record}\n"
}

test "whatever didn't fit, the room that it took is there for the next change" with scenarios {
  (arguments, input) = each(
    (Text("append bus"), large_lines(4)),
    (Text(append_door), large_lines(4)),
    ("append bus --source {"e".repeat(160_000)}", large_lines(1)),
    ("add bus {"e".repeat(220_000)}", Text("")),
  )

  interlude = each(Interlude.all)
  with_little_room(() => {
    expect run_command(arguments, input).exit_code == 4
    expect_all_the_room(interlude)
  })
}

test "wherever an append is stopped, what it didn't store takes no room from the next"
    with scenarios {
  set_time_limit(120s)
  interlude = each(Interlude.all)
  with_little_room(() => {
    _ = simulate(() => run_command(append_door, large_lines(3)))
    if output_of("stored bus door") == "" { expect_all_the_room(interlude) }
  })
}

test "a leftover that can't be deleted gives up its room" with scenarios {
  with_little_room(() => {
    write_file(segment_file(9), List.filled(200_000, u8('x')))
    set_free_bytes(0)
    faults = "error(Fs.remove, 1, failed(other))"
    expect simulate(replay: faults, () => run_command("append bus", "b\n"))
      == CommandResult { stdout: "2\n", stderr: undeleted_line(9, io_error) }
  })
}

test "a batch that the open segment can't sync needs room for only one copy" with scenarios {
  with_little_room(() => {
    set_card_faults([(segment_file(1), :syncs)])
    expect output_of("append bus", large_lines(3)) == "2\n3\n4\n"
  })
}

test "with no reserve, what's left in any segment is freed for the change that needs it"
    with scenarios {
  change = each(Change.all)
  first = each(1, 5)
  with_backlog(() => {
    remove_file(reserve_file)
    confirmed = read_file_bytes(segment_file(first)) else panic("the backlog has this segment")
    write_file(segment_file(first), confirmed + List.filled(300_000, u8('x')))
    set_free_bytes(0)
    perform(change.arguments, change.input)
    perform("read bus depot")
  })
}
