// Devices that number their records, and may send them again.
import io
import server/scenarios {
  CommandResult, becomes_true, main_host, remove_file, run_command, start_command, wait,
}
import ./helpers {
  append_door, output_of, perform, refusal, refused_line, segment_file, unfinished_line, views,
  with_backlog, with_older_spool, with_spool,
}

test "each numbered line gets an id, or is a repeat, or is refused" with scenarios {
  with_spool(uploaders: ["city"], () => {
    expect output_of(append_door, "1\taa\n2\tbb\n2\tXX\n5\tee\n") == "1\n2\nrepeat\n3\n"
    perform("ack bus city 1-2")
    expect run_command(append_door, "001\taa\n3\tc\tc\n0\tzz\n4\n6\t\n7\thalf") == CommandResult {
      exit_code: 1,
      stdout: "repeat\n4\nrefused\nrefused\n5\n",
      stderr: refused_line(3) + unfinished_line,
    }

    expect output_of("read bus city") == "3\tee\n4\tc\tc\n5\t\n"
    expect output_of("stored bus door") == "1-3\n5-6\n"
    expect output_of("status bus") == """
      5 records appended
      uploader city: cursor 2, 3 waiting: 3-5
      source door: 5 stored: 1-3 5-6
      segment 3-4: 29 bytes, kept for city
      segment 5: 12 bytes, kept for city

      """

    expect output_of("forget bus door") == ""
    expect output_of(append_door, "5\tnew\n1\tnew\n5\tnew\n") == "6\n7\nrepeat\n"
  })
}

test "sources share a spool with each other and with plain appends" with scenarios {
  with_older_spool(() => {
    expect output_of(append_door, "9\ta\n") == "5\n"
    expect output_of("append bus", "9\tb\n") == "6\n"
    expect output_of("append bus --source city", "9\tc\n") == "7\n"
    expect output_of(append_door, "999999999999999\td\n9\te\n") == "8\nrepeat\n"
    expect output_of("read bus city") == "3\tcc\n5\ta\n6\t9\tb\n7\tc\n8\td\n"
    expect output_of("stored bus door") == "9\n999999999999999\n"
    expect output_of("status bus")
      .contains("\nsource door: 2 stored: 9 999999999999999\nsource city: 1 stored: 9\nsegment")
  })
}

test "a source exists only once it has stored a record" with scenarios {
  with_spool(() => {
    before = output_of("status bus")
    expect output_of(append_door, "") == ""
    expect run_command(append_door, "\n")
      == CommandResult { exit_code: 1, stdout: "refused\n", stderr: refused_line(1) }
    expect run_command(append_door, "1\ta")
      == CommandResult { exit_code: 1, stderr: unfinished_line }
    expect output_of("stored bus door") == ""
    expect output_of("status bus") == before
  })
}

test "a source needs a spool, and a name of one word" with scenarios {
  with_spool(() => {
    (command, option) = each(("append", "--source"), ("stored", ""), ("forget", ""))
    expect run_command("{command} tram {option} door")
      == refusal(1, "there's no spool in that folder")
    for name in ["", "''", "'two words'", "'bell\u{7}'"] {
      expect run_command("{command} bus {option} {name}").exit_code == 2
    }
  })
}

test "a number is a repeat even if its record is damaged" with scenarios {
  with_spool(() => {
    perform(append_door, "1\ta\n")
    remove_file(segment_file(1))
    expect output_of(append_door, "1\ta\n") == "repeat\n"
  })
}

test "an open pipe gets each answer as its line ends, and counts lines throughout" with scenarios {
  with_spool(() => {
    producer = start_command(append_door)
    var printed = ""
    for (piece, answers) in [
      ("1\ta\n1", "1\n"),
      ("0\tb\n", "2\n"),
      ("1\tc\n", "repeat\n"),
      ("10\td\nx\n", "repeat\nrefused\n"),
      ("y\n", "refused\n"),
      ("2\te\n", "3\n"),
    ] {
      producer.type_text(piece)
      printed.add(answers)
      expect becomes_true(1s, () => producer.stdout() == printed)
    }

    producer.close_input()
    expect producer.wait_for_exit(1s) == 1 and producer.stderr() == refused_line(5)
  })
}

test "a large batch that was held up for long doesn't hold up the next answer" with scenarios {
  with_spool(() => {
    producer = start_command(append_door)
    main_host().run_function(() => {
      _lock = io.lock("bus/")
      producer.type_text("1\t{"x".repeat(5000)}\n")
      wait(1m)
      expect producer.stdout() == ""
    })

    expect becomes_true(1s, () => producer.stdout() == "1\n")
    producer.type_text("2\ta\n")
    expect becomes_true(1s, () => producer.stdout() == "1\n2\n")
    producer.close_input()
    expect producer.wait_for_exit(1s) == 0
  })
}

test "forgetting a source changes nothing else, and is safe to repeat" with scenarios {
  with_backlog(() => {
    for name in ["city", "fare", "axle"] { perform("append bus --source {name}", "1\tx\n") }
    before = views.map(view => output_of(view)).join("")
    for name in ["city", "city", "depot"] {
      expect output_of("forget bus {name}") == ""
      expect views.map(view => output_of(view)).join("")
        == before.replace("source city: 1 stored: 1\n", "")
    }
  })
}

test "forgetting frees the numbers of an append that's already running" with scenarios {
  with_spool(() => {
    producer = start_command(append_door)
    producer.type_text("1\ta\n2\tb\n")
    expect becomes_true(1s, () => producer.stdout() == "1\n2\n")

    perform("forget bus door")
    producer.type_text("2\tc\n")
    producer.close_input()
    expect producer.wait_for_exit(1s) == 0 and producer.stdout() == "1\n2\n3\n"
    expect output_of("stored bus door") == "2\n"
  })
}
