// Renaming an uploader.
import sim
import server/scenarios { CommandResult, read_file_bytes, remove_file, run_command }
import ./helpers {
  manifest_file, output_of, perform, refusal, reserve_file, segment_file, segment_files,
  set_free_bytes, with_backlog, with_spool,
}

test "a renamed uploader keeps its progress and its place, and a source keeps its name"
    with scenarios {
  with_spool(uploaders: ["fares", "city"], () => {
    expect output_of("append bus --source fares", "1\taa\n2\tbb\n3\tcc\n") == "1\n2\n3\n"
    perform("ack bus fares 1 3")
    expect output_of("rename bus fares revenue") == ""
    expect run_command("rename bus fares audit") == refusal(1, "there's no uploader named fares")
    expect output_of("read bus revenue") == "2\tbb\n"
    expect output_of("status bus") == """
      3 records appended
      uploader revenue: cursor 1, 1 waiting: 2
      uploader city: cursor 0, 3 waiting: 1-3
      source fares: 3 stored: 1-3
      segment 1-2: 28 bytes, kept for revenue city
      segment 3: 14 bytes, kept for city

      """
  })
}

test "a new name may be a source's, or differ from an uploader's only in capitals" with scenarios {
  with_backlog(() => {
    name = each("door", "Depot", "City", "dépôt")
    before = output_of("status bus")
    perform("rename bus depot {name}")
    expect output_of("status bus") == before.replace("depot", name)
  })
}

test "the old name is unknown until it's added, and is then a new uploader" with scenarios {
  with_backlog(() => {
    perform("rename bus depot yard")
    for command in ["read bus depot", "ack bus depot 1"] {
      expect run_command(command) == refusal(1, "there's no uploader named depot")
    }

    perform("ack bus yard 1")
    expect segment_files() == [3, 5]
    perform("add bus depot")
    expect output_of("read bus depot") == "3\tc\n4\td\n5\te\n"
    expect output_of("read bus yard") == "4\td\n5\te\n"
  })
}

test "a rename from an unknown name, to a taken one or to the same one changes nothing"
    with scenarios {
  with_backlog(() => {
    if each(false, true) {
      remove_file(reserve_file)
      set_free_bytes(0)
    }

    before = read_file_bytes(manifest_file)
    for name in ["yard", "city", "door"] {
      expect run_command("rename bus door {name}") == refusal(1, "there's no uploader named door")
    }

    expect run_command("rename bus city depot")
      == refusal(1, "there's already an uploader named depot")
    expect output_of("rename bus city city") == ""
    expect read_file_bytes(manifest_file) == before and segment_files() == [1, 3, 5]
  })
}

test "a rename needs a spool, and two names of one word" with scenarios {
  with_spool(() => {
    expect run_command("rename tram city town") == refusal(1, "there's no spool in that folder")
    for name in ["", "''", "'two words'", "two words", "'bell\u{7}'"] {
      for names in ["city {name}", "{name} town", "{name} {name}"] {
        expect run_command("rename bus {names}").exit_code == 2
      }
    }
  })
}

test "a read that has begun carries on through a rename" with scenarios {
  with_backlog(() => {
    remove_file(segment_file(3))  // This makes it load the manifest a second time.
    whole = CommandResult { ..refusal(3, "damaged records: 4"), stdout: "1\ta\n5\te\n" }
    operation = each(1..=30)
    (reading, renamed) = sim.pause_at_file_operation(
      operation,
      1m,
      () => run_command("read bus depot"),
      _ => perform("rename bus depot yard"),
    )

    if operation == 30 { expect renamed is none }  // So no operation was left out.

    // Its first operation loads the manifest.
    expect reading
      == if operation == 1 { refusal(1, "there's no uploader named depot") } else { whole }
  })
}
