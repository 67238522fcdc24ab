// The command that drives a spool. README.md describes it.
import cli
import file_changes
import io
import system
import ./ids { IdSet, Span, list_text }
import ./input { Input, usual_wait }
import ./manifest { Manifest, Name, Refusal, SegmentLimit }
import ./numbered { Answer }
import ./spool { BadFiles, PassedOver, Problem, Spool }
import ./status

// These are the only ways that the folder is changed.
claim never uses files except [
  files.read,
  io.make_folders,
  io.sync,
  io.lock,
  Spool.save,
  Spool.write,
  Spool.delete_segment,
  Spool.cut,
  file_changes.remove_temps,
  Spool.grow_reserve,
  Spool.trim_reserve,
  Spool.give_up_reserve,
]

// Only a sweep deletes segments, and only a change sweeps.
claim never uses io.remove except [Spool.delete_segment, Spool.give_up_reserve]
claim never uses Spool.delete_segment except [Spool.sweep]
claim never uses Spool.sweep except [Spool.take_turn, Spool.change]

// No command saves a manifest or cuts a segment, except by the steps that every change takes.
claim never uses Spool.save except [Spool.create, Spool.change]
claim before Spool.cut(_, _) inside Spool.take_turn, Spool.change { true }

// Freeing what an append left never cuts off a confirmed record. This rule, and those below that
// list the commands, start again with each of them. A new command has to be added to the lists.
claim before Spool.cut(_, place) inside Spool.add_uploader,
  Spool.rename_uploader,
  Spool.acknowledge,
  Spool.forget,
  Spool.append,
  Spool.append_numbered { last Spool.load returned loaded and loaded.is_unused(place) }

// Only an append writes to segments or lists new records, and only an ack acknowledges any.
claim never uses Spool.write except [Spool.append, Spool.append_numbered]
claim never uses Manifest.append except [Spool.append, Spool.append_numbered]
claim never uses Manifest.acknowledge except [Spool.acknowledge]

// Only a numbered append uses a number up, and only a forget frees one.
claim never uses Manifest.add_numbers except [Spool.append_numbered]
claim never uses Manifest.forget except [Spool.forget]

// Only a rename changes an uploader's name.
claim never uses Manifest.rename_uploader except [Spool.rename_uploader]

// What's saved was worked out under one hold of the lock, so it can't undo another command's work.
claim before Spool.lock(_) inside Spool.create, Spool.take_turn { not Spool.load called }

claim before Spool.save(_, _, _) inside Spool.create,
  Spool.add_uploader,
  Spool.rename_uploader,
  Spool.acknowledge,
  Spool.forget,
  Spool.append,
  Spool.append_numbered { Spool.lock.calls.size == 1 and Spool.load called }

// No command saves a manifest that loses anything. An empty one is saved only in a folder that has
// neither a manifest nor segments.
claim before Spool.save(manifest: saved) inside Spool.create,
  Spool.add_uploader,
  Spool.rename_uploader,
  Spool.acknowledge,
  Spool.forget,
  Spool.append,
  Spool.append_numbered {
    (last Spool.load returned loaded
        and saved.preserves_records(loaded)
        and (saved.preserves_uploaders(loaded)
          or (last Manifest.rename_uploader(_, old_name, new_name) returned _
            and saved.renames(loaded, old_name, new_name))))
      or (Spool.load failed Problem.no_spool and last Spool.segments_on_disk returned [])
  }

// Queues records on disk until every uploader has acknowledged them.
type Command =
  | init(dir: cli.File, InitOptions)  // make a spool
  | add(dir: cli.File, uploader: Name)  // add an uploader, which starts at the oldest record held
  | rename(dir: cli.File, old: Name, new: Name)  // rename an uploader, which keeps its progress
  | append(dir: cli.File, AppendOptions)  // store each line of standard input, and print its id
  | read(dir: cli.File, uploader: Name, ReadOptions)  // print what it hasn't acknowledged
  | ack(dir: cli.File, uploader: Name, ids: Spans)  // acknowledge records, as in 3 7-12
  | status(dir: cli.File)  // show what is still waiting
  | stored(dir: cli.File, source: Name)  // print the numbers that a source has stored
  | forget(dir: cli.File, source: Name)  // remove a source, so that its numbers can be used again

type Spans = List<Span> where it.size > 0

data InitOptions {
  segment_bytes: SegmentLimit = 1_048_576,  // start a new segment at this size
}

data AppendOptions {
  // each line is this source's number, a tab and a record, which is stored only once
  source: Name?,
}

AppendOptions is cli.Cli { source as "--source NAME" }

data ReadOptions {
  limit: Size?,     // print at most this many records
  after: Size = 0,  // leave out the records up to this id
}

Command is cli.Cli

table Exit  | code: u8 {
  refused   | 1
  damaged   | 3
  io_failed | 4
}

// The bad files that this command has met, and how many of them it has named so far.
type Warnings { bad_files: BadFiles = Map(), printed: Size = 0 }

// This is called between changes, so a blocked standard error never holds the spool's lock.
fn Warnings.print_new(edit self) {
  for entry in @bad_files.entry_list()[@printed..] {
    match entry.key {
      :undeleted(_) => Log.line("spool: couldn't delete {entry.value}")
      :reserve => Log.line("spool: couldn't use {entry.value}")
    }
  }

  @printed = @bad_files.size
}

fn run(command: Command, edit warnings: Warnings) {
  match command {
    :init(dir, options) => Spool(dir.path()).create(options.segment_bytes)
    :add(dir, uploader) => Spool(dir.path()).add_uploader(uploader, edit warnings.bad_files)
    :rename(dir, old_name, new_name) =>
      Spool(dir.path()).rename_uploader(old_name, new_name, edit warnings.bad_files)
    :append(dir, options) => append_input(Spool(dir.path()), options.source, edit warnings)
    :read(dir, uploader, options) => print_waiting(Spool(dir.path()), uploader, options)
    :ack(dir, uploader, ids) =>
      Spool(dir.path()).acknowledge(uploader, ids, edit warnings.bad_files)
    :status(dir) => io.write_stdout(status.report(Spool(dir.path()).load()))
    :stored(dir, source) => print_lines(Spool(dir.path()).load().numbers_of(source).runs)
    :forget(dir, source) => Spool(dir.path()).forget(source, edit warnings.bad_files)
  }
}

fn print_lines<T: Shown>(items: [T]) {
  var text = ""
  for item in items { text.add("{item}\n") }
  io.write_stdout(text)
}

// What was wrong with an input whose other lines have all been handled.
type BadInput { first_refused_line: Int?, is_unfinished: Bool }

// Stores lines as they arrive, so that a producer can keep its pipe open all day.
fn append_input(spool: Spool, source: Name?, edit warnings: Warnings) {
  claim before confirm(stored) { last Spool.append returned stored }

  _ = spool.load()  // A wrong folder is reported before the first line comes.

  var input = Input(), first_refused_line: Int? = none
  match source {
    none => append_plain_lines(spool, edit input, edit warnings)
    some(name) => first_refused_line = append_numbered_lines(spool, name, edit input, edit warnings)
  }

  // The producer may have died in the middle of a record.
  is_unfinished = input.is_unfinished()
  if is_unfinished or first_refused_line is not none {
    fail BadInput { first_refused_line, is_unfinished }
  }
}

fn append_plain_lines(spool: Spool, edit input: Input, edit warnings: Warnings) {
  while input.advance(usual_wait) {
    confirm(spool.append(input.lines(), edit warnings.bad_files))
    warnings.print_new()
  }
}

// Returns the number of the first line that was refused, counting from 1.
fn append_numbered_lines(
  spool: Spool,
  source: Name,
  edit input: Input,
  edit warnings: Warnings,
) -> Int? {
  var wait = usual_wait, line_count = 0, first_refused_line: Int? = none
  while input.advance(wait) {
    lines = input.lines()
    started = Clock.monotonic()
    refused = answer_batch(spool, source, lines, edit warnings.bad_files)
    wait = input.wait_after(Clock.monotonic() - started)
    warnings.print_new()

    first_refused_line = first_refused_line else refused.map(index => line_count + index + 1)
    line_count += lines.size
  }

  first_refused_line
}

// This doesn't use `print_lines`, which would need a list of the ids and make a text for each. That
// slows an append of short records by a tenth.
fn confirm(stored: Span) {
  claim if succeeds {
    io.printed()
      == range_list(stored.first, stored.last + 1).flat_map(id => signed_decimal(id) + "\n")
  }

  var text = ""
  for id in stored.first..=stored.last { text.add("{id}\n") }
  io.write_stdout(text)
}

// Stores and answers a source's lines, and returns the position of the first that was refused.
fn answer_batch(spool: Spool, source: Name, lines: [[u8]], edit bad_files: BadFiles) -> Int? {
  claim before print_lines<Answer>(answers) { last Spool.append_numbered returned answers }
  claim before Spool.append_numbered(_, name, parsed, _) {
    name == source
      and parsed.size == lines.size
      and every at, line in lines { parsed[at] == numbered.parse(line) }
  }

  answers = spool.append_numbered(source, lines.map(line => numbered.parse(line)), edit bad_files)
  print_lines(answers)
  answers.find(:refused)
}

fn report_bad_input(bad: BadInput) -> u8 {
  if bad.first_refused_line is some(line) {
    Log.line("spool: line {line} has no tab or a bad number, so it was refused")
  }

  if bad.is_unfinished {
    Log.line("spool: the last line has no line feed, so it wasn't stored")
  }

  Exit.refused.code
}

fn print_waiting(spool: Spool, uploader: Name, options: ReadOptions) {
  var passed_over = PassedOver {}
  io.with_stdout(add => {
    passed_over = spool.read_waiting(uploader, options.after, options.limit, (id, payload) => {
      add(concat(["{id}\t", payload, "\n"]))
    })
  })

  if not passed_over.is_empty() { fail passed_over }
}

fn report_passed_over(passed_over: PassedOver) -> u8 {
  for reason in passed_over.reasons { Log.line("spool: {reason}") }
  name_records("unreadable", passed_over.unreadable)
  name_records("damaged", passed_over.damaged)
  if passed_over.unreadable.runs.is_empty() { Exit.damaged.code } else { Exit.io_failed.code }
}

fn name_records(kind: Str, ids: IdSet) {
  if ids.runs.is_empty() { return }
  Log.line("spool: {kind} records: {system.unquoted_line(list_text(ids.runs))}")
}

fn stop(exit: Exit, message: LogLine) -> u8 { io.report(exit.code, "spool: {message}") }

fn main() -> u8 {
  command = cli.read<Command>("spool") catch e { return cli.report(e) }
  var warnings = Warnings {}
  run(command, edit warnings) catch failure {
    warnings.print_new()
    return match failure {
      Problem(:no_spool) => stop(:refused, "there's no spool in that folder")
      Problem(:other_limit(size)) => stop(:refused, "that spool already has {size}-byte segments")
      Problem(:lost_manifest) => stop(:damaged, "that folder has segments but no manifest")
      Problem(:damaged_manifest) => stop(:damaged, "the manifest is damaged")
      Refusal(:unknown_uploader(name)) => stop(:refused, "there's no uploader named {name}")
      Refusal(:name_taken(name)) => stop(:refused, "there's already an uploader named {name}")
      Refusal(:unknown_record(id)) => stop(:refused, "there's no record {id} yet")
      PassedOver(passed_over) => report_passed_over(passed_over)
      BadInput(bad) => report_bad_input(bad)
      io.Error(reason) => stop(:io_failed, "{reason}")
    }
  }

  warnings.print_new()
  0
}
