// Files that are damaged or missing, or that can't be deleted or read.
import server/scenarios {
  CommandResult, becomes_true, power_loss, read_file, read_file_bytes, remove_file, run_command,
  start_command, write_file,
}
import ./helpers {
  FewIds, SmallId, append_door, disk_full, empty_folder_at, file_failure, io_error, letter,
  manifest_file, named_ids, output_of, perform, put_folder_at, reason_line, refusal, reserve_file,
  reserve_line, segment_file, segment_files, set_denied_files, set_free_bytes, undeleted_line,
  with_backlog, with_no_spool, with_spool,
}
import ./records

// The one uploader is waiting for segments 1-2, 3-4 and 5-6.
fn with_three_segments(scene: fn()) {
  with_spool(uploaders: ["city"], () => {
    perform("append bus", "aa\nbb\ncc\ndd\nee\nff\n")
    scene()
  })
}

// Damage

test "a damaged manifest is neither believed nor replaced" with scenarios {
  with_spool(() => {
    saved = read_file_bytes(manifest_file) else panic("init saves a manifest")
    for at in 0..saved.size {
      var changed = copy saved
      changed[at] ^= 1
      for damaged in [changed, copy saved[..at]] {
        write_file(manifest_file, damaged)
        expect run_command("status bus") == refusal(3, "the manifest is damaged")
        expect run_command("init bus") == refusal(3, "the manifest is damaged")
      }
    }
  })
}

test "init doesn't disown the segments of a lost manifest" with scenarios {
  with_spool(() => {
    perform("append bus", "a\n")
    remove_file(manifest_file)
    expect run_command("init bus") == refusal(3, "that folder has segments but no manifest")
  })
}

test "damaged records are named, and the others are still handed out" with scenarios {
  with_spool(() => {
    perform("append bus", "a\nb\nc\nd\ne\nf\n")
    saved = read_file(segment_file(1)) else panic("the append made this segment")
    write_file(segment_file(1), saved.replace("\ta", "\tA"))
    remove_file(segment_file(3))
    expect run_command("read bus city")
      == CommandResult { ..refusal(3, "damaged records: 1 3-4"), stdout: "2\tb\n5\te\n6\tf\n" }

    // They don't count toward the limit, and they stay waiting until they're acknowledged.
    expect run_command("read bus city --limit 2")
      == CommandResult { ..refusal(3, "damaged records: 1 3-4"), stdout: "2\tb\n5\te\n" }
    perform("ack bus city 1 3-4")
    expect output_of("read bus city") == "2\tb\n5\te\n6\tf\n"
  })
}

test "damage to the open segment doesn't stop or spoil the next record" with scenarios {
  with_spool(() => {
    perform("append bus", "a\n")
    line = records.encode(1, "a")
    match each(0..3) {
      0 => remove_file(segment_file(1))
      1 => write_file(segment_file(1), line[..4])
      else => write_file(segment_file(1), concat([line[..line.size - 1], "?"]))
    }

    expect output_of("append bus", "b\n") == "2\n"
    expect run_command("read bus city")
      == CommandResult { ..refusal(3, "damaged records: 1"), stdout: "2\tb\n" }
  })
}

// Files that can't be deleted

test "an I/O error in deleting a segment doesn't fail the ack that released it" with scenarios {
  with_three_segments(() => {
    faults = "error(Fs.remove, 1, failed(other))"
    expect simulate(replay: faults, () => run_command("ack bus city 3-6"))
      == CommandResult { stderr: undeleted_line(3, io_error) }
    expect segment_files() == [1, 3]
    expect output_of("read bus city") == "1\taa\n2\tbb\n"

    perform("ack bus city 1")
    expect segment_files() == [1]
  })
}

test "each change names a file that it can't delete, and still does its job" with scenarios {
  with_three_segments(() => {
    perform("ack bus city 1-2")
    put_folder_at(segment_file(1))
    warned = CommandResult { stderr: undeleted_line(1) }
    expect run_command("append bus", "gg\n") == CommandResult { ..warned, stdout: "7\n" }
    expect run_command("ack bus city 3-4 7") == warned
    expect segment_files() == [1, 5]
    expect output_of("status bus") == """
      7 records appended
      uploader city: cursor 4, 2 waiting: 5-6
      segment 5-6: 28 bytes, kept for city

      """

    expect run_command("add bus depot") == warned
    expect output_of("read bus depot") == "5\tee\n6\tff\n"
    expect run_command("ack bus city 8")
      == CommandResult { exit_code: 1, stderr: "{warned.stderr}spool: there's no record 8 yet\n" }

    write_file(segment_file(5), "c4d28252 5\tXX\n81475006 6\tff\n")
    expect run_command("read bus city")
      == CommandResult { ..refusal(3, "damaged records: 5"), stdout: "6\tff\n" }
  })
}

test "so do a numbered append, even of repeats alone, a forget and a rename" with scenarios {
  with_three_segments(() => {
    put_folder_at(segment_file(98))
    for (arguments, input, stdout) in [
      (append_door, "1\tgg\n", "7\n"),
      (append_door, "1\tgg\n", "repeat\n"),
      ("forget bus door", "", ""),
      ("rename bus city town", "", ""),
      ("rename bus town town", "", ""),
    ] {
      write_file(segment_file(99), "half a rec")
      expect run_command(arguments, input) == CommandResult { stdout, stderr: undeleted_line(98) }
      expect segment_files() == [1, 3, 5, 7, 98]
    }

    expect output_of("stored bus door") == ""
  })
}

test "an open pipe names each such file once, and keeps trying to delete it" with scenarios {
  with_three_segments(() => {
    put_folder_at(segment_file(98))
    producer = start_command("append bus")
    producer.type_text("gg\n")
    expect becomes_true(1s, () => producer.stderr() == undeleted_line(98))

    put_folder_at(segment_file(99))
    producer.type_text("hh\n")
    expect becomes_true(1s, () => producer.stdout() == "7\n8\n")

    empty_folder_at(segment_file(98))
    producer.type_text("ii\n")
    producer.close_input()
    expect producer.wait_for_exit(1s) == 0
    expect producer.stdout() == "7\n8\n9\n"
    expect producer.stderr() == undeleted_line(98) + undeleted_line(99)
    expect segment_files() == [1, 3, 5, 7, 9, 99]
  })
}

test "a leftover that can't be deleted is written over, and its records stay out" with scenarios {
  with_three_segments(() => {
    write_file(segment_file(7), records.encode(7, "xx") + records.encode(8, "yy"))
    faults = "error(Fs.remove, 1, failed(other))"
    expect simulate(replay: faults, () => run_command("append bus", "gg\n"))
      == CommandResult { stdout: "7\n", stderr: undeleted_line(7, io_error) }

    power_loss()
    expect output_of("read bus city --after 6") == "7\tgg\n"
    expect read_file_bytes(segment_file(7)) == records.encode(7, "gg")
  })
}

test "a leftover that can't be written either stops only an append that needs it" with scenarios {
  with_three_segments(() => {
    put_folder_at(segment_file(9))
    warned = CommandResult { stderr: undeleted_line(9) }
    expect run_command("append bus", "gg\nhh\n") == CommandResult { ..warned, stdout: "7\n8\n" }
    expect run_command("append bus", "ii\n")
      == CommandResult { exit_code: 4, stderr: warned.stderr + reason_line(9, "it's a folder") }

    expect run_command("ack bus city 1-6") == warned
    expect output_of("read bus city") == "7\tgg\n8\thh\n"

    empty_folder_at(segment_file(9))
    expect output_of("append bus", "ii\n") == "9\n"
  })
}

test "a batch that needs such a name stores none of its numbers" with scenarios {
  with_three_segments(() => {
    put_folder_at(segment_file(9))
    lines = "1\tgg\n2\thh\n3\tii\n"
    expect run_command(append_door, lines)
      == CommandResult { exit_code: 4, stderr: undeleted_line(9) + reason_line(9, "it's a folder") }
    expect output_of("stored bus door") == ""

    empty_folder_at(segment_file(9))
    expect output_of(append_door, lines) == "7\n8\n9\n"
  })
}

// Files that can't be read

test "an open segment that can't be read doesn't stop the next record" with scenarios {
  with_spool(() => {
    perform("append bus", "a\n")
    set_denied_files([segment_file(1)])
    expect output_of("append bus", "b\n") == "2\n"

    // A failure may pass, so a read doesn't call the record damaged.
    expect run_command("read bus city") == CommandResult {
      exit_code: 4,
      stdout: "2\tb\n",
      stderr: "{reason_line(1)}spool: unreadable records: 1\n",
    }

    expect output_of("read bus city --after 1") == "2\tb\n"
    set_denied_files([])
    expect output_of("read bus city") == "1\ta\n2\tb\n"
  })
}

test "a read passes over a segment that gives an I/O error, until it can be read" with scenarios {
  with_three_segments(() => {
    faults = "error(Disk.read_at_yielding, 2, failed(other))"
    expect simulate(replay: faults, () => run_command("read bus city")) == CommandResult {
      exit_code: 4,
      stdout: "1\taa\n2\tbb\n5\tee\n6\tff\n",
      stderr: reason_line(3, io_error) + "spool: unreadable records: 3-4\n",
    }

    expect output_of("read bus city") == "1\taa\n2\tbb\n3\tcc\n4\tdd\n5\tee\n6\tff\n"
  })
}

test "a read names just the unreadable records that it needed" with scenarios {
  with_three_segments(() => {
    set_denied_files([segment_file(3)])
    expect run_command("read bus city --limit 3") == CommandResult {
      exit_code: 4,
      stdout: "1\taa\n2\tbb\n5\tee\n",
      stderr: "{reason_line(3)}spool: unreadable records: 3-4\n",
    }

    expect output_of("read bus city --limit 2") == "1\taa\n2\tbb\n"
    expect output_of("read bus city --after 4") == "5\tee\n6\tff\n"
    expect run_command("read bus city --after 3").stderr.ends_with("unreadable records: 4\n")
    perform("ack bus city 4")
    expect run_command("read bus city").stderr.ends_with("unreadable records: 3\n")
    expect output_of("read bus city --after 3") == "5\tee\n6\tff\n"
  })
}

test "unreadable and damaged records are named apart" with scenarios {
  with_three_segments(() => {
    write_file(segment_file(5), "c4d28252 5\tXX\n81475006 6\tff\n")
    remove_file(segment_file(3))
    put_folder_at(segment_file(3))
    set_denied_files([segment_file(1)])
    reasons = reason_line(1) + reason_line(3, "it's a folder")
    expect run_command("read bus city") == CommandResult {
      exit_code: 4,
      stdout: "6\tff\n",
      stderr: "{reasons}spool: unreadable records: 1-4\nspool: damaged records: 5\n",
    }
  })
}

test "an unreadable manifest stops a read at once" with scenarios {
  with_three_segments(() => {
    remove_file(segment_file(3))  // This makes it load the manifest a second time.
    (load, stdout) = each((1, ""), (2, "1\taa\n2\tbb\n"))
    faults = "error(Fs.read, {load}, failed(other))"
    stopped = file_failure(manifest_file, io_error)
    expect simulate(replay: faults, () => run_command("read bus city"))
      == CommandResult { ..stopped, stdout }
  })
}

// A torn segment has lost its second record.
type Condition = sound | torn | missing | unopenable | unreadable

test "whichever files are bad, a read prints or names just the waiting records" (
  conditions: [Condition; 5],
  acknowledged: FewIds,
  after: SmallId?,
  limit: SmallId,
) with scenarios {
  with_spool(() => {
    perform("append bus", List.filled_by(10, i => "{letter(i + 1)}\n").join(""))
    for id in acknowledged { perform("ack bus city {id}") }

    var unopenable = List<Text>()
    for index, condition in conditions {
      first = 2 * index + 1
      match condition {
        :sound => {}
        :torn => write_file(segment_file(first), records.encode(first, letter(first)))
        :missing => remove_file(segment_file(first))
        :unopenable => unopenable.push(segment_file(first))
        :unreadable => {
          remove_file(segment_file(first))
          put_folder_at(segment_file(first))
        }
      }
    }

    var printed = List<Int>(), damaged = List<Int>(), unreadable = List<Int>()
    for id in (after else 0) + 1..=10 {
      if printed.size == limit { break }
      if acknowledged.any(done => done == id) { continue }
      match conditions[(id - 1) / 2] {
        :sound => printed.push(id)
        :torn if id % 2 == 1 => printed.push(id)
        :torn | :missing => damaged.push(id)
        :unopenable | :unreadable => unreadable.push(id)
      }
    }

    report = output_of("status bus")
    set_denied_files(unopenable)
    ended = run_command("read bus city --after {after else 0} --limit {limit}")
    expect ended.stdout == printed.map(id => "{id}\t{letter(id)}\n").join("")
    expect named_ids(ended.stderr, "damaged") == damaged
    expect named_ids(ended.stderr, "unreadable") == unreadable
    expect unreadable.all(id => ended.stderr.contains(segment_file(id - (id - 1) % 2)))
    expect ended.exit_code == if unreadable.size > 0 { 4 } else if damaged.size > 0 { 3 } else { 0 }
    expect output_of("status bus") == report
  })
}

// A bad reserve

test "each change names a folder in place of the reserve, and still does its job" with scenarios {
  with_no_spool(() => {
    put_folder_at(reserve_file)
    perform("init bus --segment-bytes 30")
    for (arguments, input, stdout) in [
      ("add bus city", "", ""),
      ("append bus", "aa\nbb\ncc\n", "1\n2\n3\n"),
      (append_door, "1\tdd\n1\tdd\n", "4\nrepeat\n"),
      ("ack bus city 1-2 4", "", ""),
      ("rename bus city township", "", ""),
    ] {
      expect run_command(arguments, input)
        == CommandResult { stdout, stderr: reserve_line("it's a folder") }
    }

    expect output_of("read bus township") == "3\tcc\n"
    expect output_of("status bus") == """
      4 records appended
      uploader township: cursor 2, 1 waiting: 3
      source door: 1 stored: 1
      segment 3-4: 28 bytes, kept for township

      """
  })
}

test "a full disk with a bad reserve names both, and changes nothing" with scenarios {
  with_backlog(() => {
    before = output_of("status bus")
    remove_file(reserve_file)
    put_folder_at(reserve_file)
    set_free_bytes(0)
    ended = run_command("ack bus depot 1")
    expect ended.exit_code == 4 and ended.stderr.count(reserve_file) == 1
    expect ended.stderr.ends_with(file_failure(manifest_file, disk_full).stderr)
    expect output_of("status bus") == before
  })
}
