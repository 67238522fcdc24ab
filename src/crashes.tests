// Kills, power cuts and disk errors in the middle of a change.
import sim
import server/scenarios {
  CommandResult, check_all_or_nothing, power_loss, run_command, start_command, wait,
}
import ./helpers {
  Change, append_door, output_of, set_free_bytes, views, with_backlog, with_no_spool,
}

test "whatever fails, a change is made completely or not at all" with scenarios {
  set_time_limit(120s)
  change = each(Change.all)
  except: List<sim.FaultKind> = if change.input.is_empty() { [] } else { [:error] }
  with_backlog(() => {
    check_all_or_nothing(change.arguments, input: change.input, reads: views, except: except)
  })
}

// A failed read makes an append start a new segment, so this leaves out the layout in `status`.
test "on a failing disk too, an append's records are stored all or none" with scenarios {
  set_time_limit(120s)
  change = each(Change.extend, Change.roll_over, Change.resend)
  reads = views[1..] + ["stored bus door"]
  with_backlog(() => check_all_or_nothing(change.arguments, input: change.input, reads: reads))
}

test "whatever fails, init can be run again" with scenarios {
  with_no_spool(() => check_all_or_nothing("init bus", reads: ["status bus"]))
}

// Checks what an append of f and g left in the backlog, given what it printed and how it ended. An
// unconfirmed record may be there or not, but only whole, and only after the one before it.
fn expect_records_last(appended: CommandResult, is_read_first: Bool) {
  // A read syncs the folder, which would hide an append that hadn't.
  if not is_read_first { power_loss() }
  seen = output_of("read bus city")
  stored = ["5\te\n", "5\te\n6\tf\n", "5\te\n6\tf\n7\tg\n"].find(seen)
  confirmed = ["", "6\n", "6\n7\n"].find(appended.stdout)
  expect stored is some(kept) and confirmed is some(printed) and printed <= kept
  if appended.exit_code == 0 { expect confirmed == 2 }
  power_loss()
  expect output_of("read bus city") == seen

  // A different record takes the place of whatever was left, and lasts too.
  id = 5 + seen.lines().size
  expect output_of("append bus", "x\n") == "{id}\n"
  power_loss()
  expect output_of("read bus city") == "{seen}{id}\tx\n"
  expect output_of("read bus depot") == "1\ta\n4\td\n{seen}{id}\tx\n"
}

test "a record that was confirmed or handed out survives a power cut" with scenarios {
  set_time_limit(120s)
  is_read_first = each(true, false)
  with_backlog(() => {
    expect_records_last(simulate(() => run_command("append bus", input: "f\ng\n")), is_read_first)
  })
}

// A search mostly tries one fault at a time, so it seldom both splits the input and crashes.
test "whatever fails in a later batch, the earlier one is kept" with scenarios {
  set_time_limit(120s)
  is_read_first = each(true, false)
  with_backlog(() => {
    appended = simulate(() => {
      producer = start_command("append bus")
      producer.type_text("f\n")
      wait(1s)
      producer.type_text("g\n")
      producer.close_input()
      exit_code = producer.wait_for_exit(1h) else panic("its input has ended")
      CommandResult { exit_code, stdout: producer.stdout() }
    })

    expect_records_last(appended, is_read_first)
  })
}

test "a crash between the batches of one input keeps just the first" with scenarios {
  with_backlog(() => {
    faults = "short_reads(stdin, 1), crash(Disk.draft, 2)"
    appended = simulate(replay: faults, () => run_command("append bus", input: "f\ng\n"))
    expect appended.stdout == "6\n" and output_of("read bus city") == "5\te\n6\tf\n"
    expect_records_last(appended, true)
  })
}

// Where the first attempt left bytes behind, the second writes over them.
test "a retry that fails too loses nothing that was confirmed" with scenarios {
  set_time_limit(120s)
  with_backlog(() => {
    first = simulate(() => run_command("append bus", input: "f\ng\n"))
    second = simulate(() => run_command("append bus", input: "x\ny\n"))
    power_loss()
    lines = output_of("read bus city").lines()
    for index, line in lines { expect line.cut('\t').0 == "{5 + index}" }
    stored = lines.map(line => Text(line.cut('\t').1 else "")).join("")
    expect stored is "e" | "ex" | "exy" | "ef" | "efx" | "efxy" | "efg" | "efgx" | "efgxy"
    for index, id in first.stdout.lines() { expect lines.has("{id}\t{["f", "g"][index]}") }
    for index, id in second.stdout.lines() { expect lines.has("{id}\t{["x", "y"][index]}") }
  })
}

test "whatever fails in a send and in its resend, each number is stored once" with scenarios {
  set_time_limit(120s)
  with_backlog(() => {
    lines = "3\tf\n2\tg\n"
    first = simulate(() => run_command(append_door, lines))
    second = simulate(() => run_command(append_door, lines))

    // An id or a repeat confirms the record, with no read to sync it afterward.
    power_loss()
    kept = ["5\te\n", "5\te\n6\tf\n", "5\te\n6\tf\n7\tg\n"].find(output_of("read bus city"))
    expect kept is some(count)
      and count >= max(first.stdout.count("\n"), second.stdout.count("\n"))
      and output_of("stored bus door") == ["1\n", "1\n3\n", "1-3\n"][count]
      and output_of(append_door, lines) == ["6\n7\n", "repeat\n7\n", "repeat\nrepeat\n"][count]
    expect output_of("read bus city") == "5\te\n6\tf\n7\tg\n"
  })
}

test "a number that's listed or called a repeat after a crash survives a power cut" with scenarios {
  set_time_limit(120s)
  (arguments, input, sign) = each(
    ("stored bus door", "", "1-2"),
    ("status bus", "", "2 stored"),
    (append_door, "2\tf\n", "repeat"),
  )

  with_backlog(() => {
    _ = simulate(() => run_command(append_door, "2\tf\n"))
    is_confirmed = output_of(arguments, input).contains(sign)
    power_loss()
    if is_confirmed { expect output_of("read bus city") == "5\te\n6\tf\n" }
  })
}

test "a crash in an acknowledgment loses no record, and no earlier acknowledgment" with scenarios {
  set_time_limit(120s)
  with_backlog(() => {
    acknowledged = simulate(() => run_command("ack bus depot 4"))
    power_loss()
    waiting = output_of("read bus depot")
    expect waiting == "1\ta\n5\te\n"
      or (waiting == "1\ta\n4\td\n5\te\n" and acknowledged.exit_code != 0)
  })
}

test "after a crash in a rename, the uploader has one name, and the new one if it was confirmed"
    with scenarios {
  set_time_limit(120s)
  with_backlog(() => {
    before = output_of("status bus")
    if each(false, true) { set_free_bytes(0) }
    renamed = simulate(() => run_command("rename bus depot garage"))
    power_loss()
    name = if renamed.exit_code != 0 and output_of("status bus") == before {
      "depot"
    } else {
      "garage"
    }

    expect output_of("status bus") == before.replace("depot", name)
    expect output_of("read bus {name}") == "1\ta\n4\td\n5\te\n"
  })
}
