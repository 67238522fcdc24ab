// These tests run the real main on a simulated machine.
import server/scenarios { CommandResult, read_file_bytes, remove_file, run_command, write_file }

// Runs a command that has to succeed, and returns its output.
fn output_of(arguments: Str, input: [u8] = []) -> Text {
  ended = run_command(arguments, input: input)
  expect ended.stderr == "" and ended.exit_code == 0
  ended.stdout
}

fn perform(arguments: Str, input: [u8] = []) { _ = output_of(arguments, input) }

fn refusal(exit_code: Int, message: Str) -> CommandResult {
  CommandResult { exit_code, stderr: "spool: {message}\n" }
}

// Runs a scene on a spool in bus/ that has two uploaders. A segment holds two one-letter records.
fn with_spool(scene: fn()) {
  scenarios.run(main, autostart: false, () => {
    perform("init bus --segment-bytes 30")
    perform("add bus city")
    perform("add bus depot")
    scene()
  })
}

test "init and add are safe to repeat" with scenarios {
  with_spool(() => {
    perform("init bus --segment-bytes 30")
    perform("add bus city")
    expect run_command("init bus") == refusal(1, "that spool already has 30-byte segments")
    expect output_of("status bus") == """
      0 records appended
      uploader city: cursor 0, 0 waiting
      uploader depot: cursor 0, 0 waiting

      """
  })
}

test "a wrong folder, name or size is refused" with scenarios {
  with_spool(() => {
    expect run_command("status tram") == refusal(1, "there's no spool in that folder")
    expect run_command("add tram city") == refusal(1, "there's no spool in that folder")
    expect run_command("add bus 'two words'").exit_code == 2
    expect run_command("add bus ''").exit_code == 2
    expect run_command("init tram --segment-bytes 0").exit_code == 2
  })
}

test "a damaged manifest is neither believed nor replaced" with scenarios {
  with_spool(() => {
    saved = read_file_bytes("bus/spool.manifest") else panic("init saves a manifest")
    for at in 0..saved.size {
      var changed = copy saved
      changed[at] ^= 1
      for damaged in [changed, copy saved[..at]] {
        write_file("bus/spool.manifest", damaged)
        expect run_command("status bus") == refusal(3, "the manifest is damaged")
        expect run_command("init bus") == refusal(3, "the manifest is damaged")
      }
    }
  })
}

test "init doesn't disown the segments of a lost manifest" with scenarios {
  with_spool(() => {
    write_file("bus/00000000000000001.seg", "records")
    remove_file("bus/spool.manifest")
    expect run_command("init bus") == refusal(3, "that folder has segments but no manifest")
  })
}
