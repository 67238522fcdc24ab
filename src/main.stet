// The command that drives a spool. README.md describes it.
import cli
import io
import ./ids { Span }
import ./manifest { Name, SegmentLimit }
import ./spool { Problem, Spool }
import ./status

// Queues records on disk until every uploader has acknowledged them.
type Command =
  | init(dir: cli.File, InitOptions)    // make a spool
  | add(dir: cli.File, uploader: Name)  // add an uploader, which starts at the oldest record held
  | append(dir: cli.File)               // store each line of standard input, and print its id
  | status(dir: cli.File)               // show what is still waiting

data InitOptions {
  segment_bytes: SegmentLimit = 1_048_576,  // start a new segment at this size
}

Command is cli.Cli

table Exit  | code: u8 {
  refused   | 1
  damaged   | 3
  io_failed | 4
}

fn run(command: Command) {
  match command {
    :init(dir, options) => Spool(dir.path()).create(options.segment_bytes)
    :add(dir, uploader) => Spool(dir.path()).add_uploader(uploader)
    :append(dir) => append_input(Spool(dir.path()))
    :status(dir) => io.write_stdout(status.report(Spool(dir.path()).load()))
  }
}

type UnfinishedLine {}

// Stores lines as they arrive, so that a producer can keep its pipe open all day.
fn append_input(spool: Spool) {
  _ = spool.load()  // A wrong folder is reported before the first line comes.

  var pending = List<u8>()
  while io.read_stdin_chunk() is some(chunk) {
    (finished, some(rest)) = chunk.cut_last('\n') else {
      pending.extend(chunk)
      continue
    }

    pending.extend(finished)
    confirm(spool.append(pending.split('\n').list()))
    pending = copy rest
  }

  // The producer may have died in the middle of a record.
  if not pending.is_empty() { fail UnfinishedLine {} }
}

fn confirm(stored: Span) {
  var text = ""
  for id in stored.first..=stored.last { text.add("{id}\n") }
  io.write_stdout(text)
}

fn stop(exit: Exit, message: LogLine) -> u8 { io.report(exit.code, "spool: {message}") }

fn main() -> u8 {
  command = cli.read<Command>("spool") catch e { return cli.report(e) }
  run(command) catch failure {
    return match failure {
      Problem(:no_spool) => stop(:refused, "there's no spool in that folder")
      Problem(:other_limit(size)) => stop(:refused, "that spool already has {size}-byte segments")
      Problem(:lost_manifest) => stop(:damaged, "that folder has segments but no manifest")
      Problem(:damaged_manifest) => stop(:damaged, "the manifest is damaged")
      UnfinishedLine(_) => stop(:refused, "the last line has no line feed, so it wasn't stored")
      io.Error(reason) => stop(:io_failed, "{reason}")
    }
  }

  0
}
