// Commands that run at the same time.
import sim
import tasks
import server/scenarios { check_concurrent }
import ./helpers {
  Change, append_door, output_of, perform, segment_files, views, with_backlog, with_no_spool,
  with_spool,
}

test "a repeated init doesn't undo a change that's made meanwhile" with scenarios {
  set_time_limit(120s)
  change = each(Change.all)
  with_backlog(() => {
    check_concurrent(
      "init bus --segment-bytes 30",
      change.arguments,
      reads: views,
      second_input: change.input,
    )
  })
}

test "of two inits at once with different sizes, only one succeeds" with scenarios {
  with_no_spool(() => {
    check_concurrent("init bus --segment-bytes 30", "init bus --segment-bytes 40")
  })
}

test "two changes at once act as if one ran after the other" with scenarios {
  set_time_limit(120s)
  first = each(Change.all)
  second = each(Change.all)
  with_backlog(() => {
    check_concurrent(
      first.arguments,
      second.arguments,
      reads: views,
      first_input: first.input,
      second_input: second.input,
    )
  })
}

test "of appends that send the same numbers at once, just one gets each id" with scenarios {
  set_time_limit(120s)
  with_spool(() => {
    outputs =
      simulate(only: [], () => tasks.map_index(3, _ => output_of(append_door, "7\ta\n4\tb\n")))
    for index in 0..2 {
      answers = outputs.map(output => Text(output.lines()[index]))
      expect answers.sorted() == ["{index + 1}", "repeat", "repeat"]
    }

    expect output_of("read bus city") == "1\ta\n2\tb\n"
  })
}

test "a rename takes turns with another change that uses either name" with scenarios {
  set_time_limit(120s)
  other = each(
    "ack bus depot 1",
    "ack bus yard 1",
    "add bus depot",
    "add bus yard",
    "rename bus depot garage",
    "rename bus city yard",
  )

  (first, second) = each(("rename bus depot yard", other), (other, "rename bus depot yard"))
  with_backlog(() => check_concurrent(first, second, reads: ["status bus"]))
}

test "a segment that's deleted during a read isn't reported as damaged" with scenarios {
  with_backlog(() => {
    operation = each(1..=30)
    (reading, acknowledged) = sim.pause_at_file_operation(
      operation,
      1m,
      () => output_of("read bus depot"),
      _ => perform("ack bus depot 4"),
    )

    if operation == 30 { expect acknowledged is none }  // So no operation was left out.
    expect reading is "1\ta\n4\td\n5\te\n" | "1\ta\n5\te\n"
  })
}

// Appends two records, and returns them as a read would print them.
fn produce(worker: Int) -> List<Text> {
  List
    .filled_by(2, index => "{worker}{index}")
    .map(record => { "{output_of("append bus", "{record}\n").trim()}\t{record}" })
}

// Reads and acknowledges all that's waiting, and returns it.
fn upload(name: Str) -> List<Text> {
  lines = output_of("read bus {name}").lines().map(line => Text(line))
  for line in lines { perform("ack bus {name} {line.cut('\t').0}") }
  lines
}

test "producers and uploaders that work at once deliver everything" with scenarios {
  set_time_limit(120s)
  with_spool(() => {
    delivered = simulate(only: [], () => tasks.map_index(4, worker => {
      if worker < 2 {
        produce(worker)
      } else {
        upload(if worker == 2 { "city" } else { "depot" })
      }
    }))

    confirmed = (delivered[0] + delivered[1]).sorted()
    expect confirmed.size == 4
    expect delivered[2] + upload("city") == confirmed
    expect delivered[3] + upload("depot") == confirmed
    expect segment_files().is_empty()
  })
}
