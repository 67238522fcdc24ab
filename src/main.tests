// The everyday use of each command. The other tests of the command are in a file for each subject.
import server/scenarios {
  CommandResult, becomes_true, read_file, run_command, start_command, wait, write_file,
}
import ./helpers {
  manifest_file, output_of, perform, refusal, segment_file, segment_files, unfinished_line,
  with_no_spool, with_older_spool, with_spool,
}

test "init and add are safe to repeat" with scenarios {
  with_spool(() => {
    perform("init bus --segment-bytes 30")
    perform("add bus city")
    expect run_command("init bus") == refusal(1, "that spool already has 30-byte segments")
    expect output_of("status bus") == """
      0 records appended
      uploader city: cursor 0, 0 waiting
      uploader depot: cursor 0, 0 waiting

      """
  })
}

test "a new spool has 1 MiB segments, and keeps its records for the first uploader" with scenarios {
  with_no_spool(() => {
    perform("init bus")
    perform("init bus --segment-bytes 1048576")
    perform("append bus", "a\n")
    expect output_of("status bus")
      == "1 record appended\nsegment 1: 13 bytes, kept for the first uploader\n"

    perform("add bus city")
    expect output_of("read bus city") == "1\ta\n"
  })
}

test "a wrong folder, name or size is refused" with scenarios {
  with_spool(() => {
    expect run_command("status tram") == refusal(1, "there's no spool in that folder")
    expect run_command("add tram city") == refusal(1, "there's no spool in that folder")
    expect run_command("append tram") == refusal(1, "there's no spool in that folder")
    expect run_command("read bus City") == refusal(1, "there's no uploader named City")
    expect run_command("add bus 'two words'").exit_code == 2
    expect run_command("add bus 'bell\u{7}'").exit_code == 2
    expect run_command("add bus ''").exit_code == 2
    expect run_command("init tram --segment-bytes 0").exit_code == 2
  })
}

test "a spool from before sources opens intact, and has none" with scenarios {
  with_older_spool(() => {
    expect output_of("read bus city") == "3\tcc\n"
    expect output_of("status bus") == """
      4 records appended
      uploader city: cursor 2, 1 waiting: 3
      segment 3-4: 28 bytes, kept for city

      """
  })
}

test "records are numbered in order, and a full segment is followed by a new one" with scenarios {
  with_spool(() => {
    expect output_of("append bus", "a\n") == "1\n"
    expect output_of("append bus", "") == ""
    expect output_of("append bus", "b\nc\n") == "2\n3\n"
    expect read_file(segment_file(1))?.lines().size == 2
    expect output_of("status bus") == """
      3 records appended
      uploader city: cursor 0, 3 waiting: 1-3
      uploader depot: cursor 0, 3 waiting: 1-3
      segment 1-2: 26 bytes, kept for city depot
      segment 3: 13 bytes, kept for city depot

      """
  })
}

test "a refused append, init or ack leaves what was stored, and damage is named" with scenarios {
  with_spool(segment_bytes: 28, uploaders: [], () => {
    expect run_command("append bus", "a\n\nlonger than one whole segment\nb\tc\nd\nhalf")
      == CommandResult { exit_code: 1, stdout: "1\n2\n3\n4\n5\n", stderr: unfinished_line }
    expect run_command("init bus") == refusal(1, "that spool already has 28-byte segments")
    expect output_of("status bus") == """
      5 records appended
      segment 1-2: 25 bytes, kept for the first uploader
      segment 3: 41 bytes, kept for the first uploader
      segment 4-5: 28 bytes, kept for the first uploader

      """

    perform("add bus city")
    expect run_command("ack bus city 2 5-6") == refusal(1, "there's no record 6 yet")
    write_file(segment_file(3), "torn")
    expect run_command("read bus city --after 1 --limit 2")
      == CommandResult { ..refusal(3, "damaged records: 3"), stdout: "2\t\n4\tb\tc\n" }

    write_file(manifest_file, "not a manifest\n")
    expect run_command("init bus --segment-bytes 28") == refusal(3, "the manifest is damaged")
  })
}

test "a line is confirmed as soon as it's whole, and half of one never is" with scenarios {
  with_spool(() => {
    producer = start_command("append bus")
    producer.type_text("a\nb")
    expect becomes_true(1s, () => producer.stdout() == "1\n")

    // A waiting producer doesn't hold the lock.
    expect output_of("append bus", "other\n") == "2\n"
    producer.type_text("b\nhal")
    producer.close_input()
    expect producer.wait_for_exit(1s) == 1
    expect producer.stdout() == "1\n3\n"
    expect producer.stderr() == unfinished_line
    expect output_of("status bus").starts_with("3 records")
  })
}

test "lines that arrive in pieces, with pauses of any length, are stored whole" with scenarios {
  with_spool(() => {
    producer = start_command("append bus")
    pause = each(1ms, 4ms, 5ms, 6ms, 1s)
    for piece in ["a", "b\n", "\nc", "d", "e\nf\ng", "\n"] {
      producer.type_text(piece)
      wait(pause)
    }

    producer.close_input()
    expect producer.wait_for_exit(1s) == 0
    expect output_of("read bus city") == "1\tab\n2\t\n3\tcde\n4\tf\n5\tg\n"
  })
}

test "a read gives the records as they came, and uses none up" with scenarios {
  with_spool(() => {
    perform("append bus", "a\n\n  b\tc\r\nmuch longer than one whole segment\né\n")
    for _ in 0..2 {
      expect output_of("read bus city")
        == "1\ta\n2\t\n3\t  b\tc\r\n4\tmuch longer than one whole segment\n5\té\n"
    }

    expect output_of("read bus city --limit 1") == "1\ta\n"
    expect output_of("read bus city --limit 0") == ""
    expect output_of("read bus city --after 1 --limit 2") == "2\t\n3\t  b\tc\r\n"
    expect output_of("read bus city --after 5") == ""
    expect run_command("read bus tram") == refusal(1, "there's no uploader named tram")
  })
}

test "one skipped record holds back the cursor and keeps its segment" with scenarios {
  with_spool(() => {
    perform("append bus", "a\nb\nc\nd\ne\nf\n")
    perform("ack bus city 1-6")
    expect segment_files() == [1, 3, 5]

    perform("ack bus depot 6 4-5 2 1 2")
    expect segment_files() == [3]
    expect output_of("read bus depot") == "3\tc\n"
    expect output_of("status bus") == """
      6 records appended
      uploader city: cursor 6, 0 waiting
      uploader depot: cursor 2, 1 waiting: 3
      segment 3-4: 26 bytes, kept for depot

      """

    perform("ack bus depot 3")
    perform("ack bus depot 3")
    expect segment_files().is_empty()
    expect output_of("status bus").contains("depot: cursor 6, 0 waiting")

    // Ids aren't used again, so a late acknowledgment can't hit a new record.
    expect output_of("append bus", "g\n") == "7\n"
  })
}

test "a wrong acknowledgment is refused whole" with scenarios {
  with_spool(() => {
    perform("append bus", "a\n")
    expect run_command("ack bus city 1 2") == refusal(1, "there's no record 2 yet")
    expect run_command("ack bus tram 1") == refusal(1, "there's no uploader named tram")
    for ids in ["", "1 0", "1 x", "2-1"] { expect run_command("ack bus city {ids}").exit_code == 2 }
    expect output_of("read bus city") == "1\ta\n"
  })
}
