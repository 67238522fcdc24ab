// What the tests of the command share. They run the real main on a simulated machine.
import codec
import io
import server/scenarios { CommandResult, main_host, remove_file, run_command, write_file }
import ./ids { Span }
import ./main

// Commands

pub const append_door = "append bus --source door"

// Runs a command that has to succeed, and returns its output.
pub fn output_of(arguments: Str, input: [u8] = []) -> Text {
  ended = run_command(arguments, input: input)
  expect ended.stderr == "" and ended.exit_code == 0
  ended.stdout
}

pub fn perform(arguments: Str, input: [u8] = []) { _ = output_of(arguments, input) }

// Files

pub const manifest_file = "bus/spool.manifest"
pub const reserve_file = "bus/spool.reserve"

pub fn segment_file(first: Int) -> Text { "bus/{first.zero_pad(17)}.seg" }

// Returns the first id of each segment file that exists.
pub fn segment_files() -> List<Int> {
  names = main_host().run_function(() => io.list_names("bus"))
  names.filter_map(name => (try name.strip_suffix(".seg")).to_int())
}

// Puts a folder with a file inside under this name, which then can't be deleted, read or written.
pub fn put_folder_at(path: Str) { write_file("{path}/stuck", "x\n") }

// The folder stays, but can now be deleted.
pub fn empty_folder_at(path: Str) { remove_file("{path}/stuck") }

// From now on, access is denied to just these files. They stay as they are, but can't be deleted,
// read or written.
pub fn set_denied_files(paths: [Text]) {
  main_host().edit_disk(disk => { disk.denied = copy paths })
}

pub fn set_free_bytes(size: Int) {
  main_host().edit_disk(disk => { disk.free_bytes = size })
}

// Messages

pub fn refusal(exit_code: Int, message: Str) -> CommandResult {
  CommandResult { exit_code, stderr: "spool: {message}\n" }
}

// How a command ends if this file stops it.
pub fn file_failure(file: Str, reason: Str) -> CommandResult { refusal(4, "\"{file}\": {reason}") }

pub const io_error = "the system reported an error"
pub const disk_full = "the disk is full"
pub const access_denied = "access is denied"

pub fn refused_line(line: Int) -> Text {
  "spool: line {line} has no tab or a bad number, so it was refused\n"
}

pub const unfinished_line = "spool: the last line has no line feed, so it wasn't stored\n"

pub fn reason_line(first: Int, reason: Str = access_denied) -> Text {
  file_failure(segment_file(first), reason).stderr
}

pub fn undeleted_line(first: Int, reason: Str = "the folder isn't empty") -> Text {
  "spool: couldn't delete \"{segment_file(first)}\": {reason}\n"
}

pub fn reserve_line(reason: Str) -> Text { "spool: couldn't use \"{reserve_file}\": {reason}\n" }

// Returns the ids that a read named on its line for this kind of record.
pub fn named_ids(stderr: Str, kind: Str) -> List<Int> {
  lists = stderr.lines().filter_map(line => line.strip_prefix("spool: {kind} records: "))
  expect lists.size <= 1
  lists.flat_map(list => list.words().list()).flat_map(word => {
    span = Span.read(word) else panic("it names only ids and ranges")
    List.filled_by(span.count(), i => span.first + i)
  })
}

// Records

// What `seq count` prints.
pub fn numbers_to(count: Int) -> Text { List.filled_by(count, i => "{i + 1}\n").join("") }

// What `seq first step last` prints, as the arguments of an ack.
pub fn stepped_ids(first: Int, step: Int, last: Int) -> Text {
  List.filled_by((last - first) / step + 1, i => "{first + step * i}").join(" ")
}

pub fn letter(id: Int) -> Text { "{Char(u8('a' + id % 26))}" }

pub type SmallId = Int where 1 <= it <= 9
pub type FewIds = List<SmallId> where it.size <= 5

// Spools to start from

// Runs a scene on a machine that has the program, but no spool yet.
pub fn with_no_spool(scene: fn()) { scenarios.run(main.main, autostart: false, scene) }

// Runs a scene on an empty spool in bus/. By default, a segment holds two one-letter records.
pub fn with_spool(segment_bytes: Int = 30, uploaders: [Text] = city_and_depot, scene: fn()) {
  with_no_spool(() => {
    make_spool(segment_bytes, uploaders)
    scene()
  })
}

pub const city_and_depot: List<Text> = ["city", "depot"]
pub const mebibyte = 1_048_576

pub fn make_spool(segment_bytes: Int, uploaders: [Text]) {
  perform("init bus --segment-bytes {segment_bytes}")
  for name in uploaders { perform("add bus {name}") }
}

// The program wrote these files before it had sources.
pub fn with_older_spool(scene: fn()) {
  saved = "3959014584a525ee813cd793d7181ea102a645fcfa43332d34181c6244636974798109f76243312d32413404"
  with_no_spool(() => {
    write_file(manifest_file, codec.from_hex(saved) else panic("that's hex"))
    write_file(segment_file(3), "4ff926fa 3\tcc\nf85e339e 4\tdd\n")
    scene()
  })
}

// Segments 1-2 and 3-4 are full, and 5 has room. Only depot is still waiting for 1 and 4. Record 5
// was door's number 1.
pub fn with_backlog(scene: fn()) {
  with_spool(() => {
    perform("append bus", "a\nb\nc\nd\n")
    perform(append_door, "1\te\n")
    perform("ack bus city 1-4")
    perform("ack bus depot 2-3")
    scene()
  })
}

// These commands show all of the backlog's state.
pub const views: List<Text> = ["status bus", "read bus city", "read bus depot"]

// One change of each kind that can be made to the backlog.
pub table Change | arguments: Str            | input: Str {
  extend         | "append bus"              | "f\n"
  roll_over      | "append bus"              | "f\ng\nh\ni\n"
  ack_ahead      | "ack bus depot 5"         | ""
  release        | "ack bus depot 1 4"       | ""
  join           | "add bus tram"            | ""
  resend         | append_door               | "1\te\n3\tf\n2\tg\n3\tf\n"
  forget         | "forget bus door"         | ""
  rename         | "rename bus city council" | ""
}
