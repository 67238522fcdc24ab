// Compares the command with a simple model, which was written from the spec and README.md.
import io
import server/scenarios { CommandResult, main_host, power_loss, run_command, write_file }
import ./helpers {
  FewIds, SmallId, access_denied, io_error, letter, output_of, put_folder_at, reserve_file,
  reserve_line, segment_file, segment_files, set_denied_files, undeleted_line, with_spool,
}
import ./worn_card { Fault, set_card_faults, with_worn_card }

type Uploader = city | depot | tram
type BatchSize = Int where 1 <= it <= 3
type Source = door | fare | city
type SentNumber = Int where 0 <= it <= 5  // 0 is refused.
type SentNumbers = List<SentNumber> where 1 <= it.size <= 4

type Step =
  | append(BatchSize)
  | add(Uploader)
  | rename(Uploader, Uploader)
  | ack(Uploader, SmallId, SmallId)
  | send(Source, SentNumbers)
  | forget(Source)
  | power_cut

type Steps = List<Step> where it.size <= 25

// Each segment is a list of its ids, and each uploader has a list of the ids that it's waiting for.
type Model {
  last_id: Int = 0,
  segments: List<List<Int>> = [],
  waiting: Map<Text, List<Int>> = Map(),
  numbers: List<(Source, Int)> = [],  // These are in the order that they were stored.
}

fn Model.append(edit self, bad: [Int]) {
  @last_id += 1
  is_sound = not bad.has(@last_id - 1)
  if is_sound and edit @segments.last() is some(segment) and segment == [@last_id - 1] {
    segment.push(@last_id)
  } else {
    @segments.push([@last_id])
  }

  for _, edit ids in @waiting { ids.push(@last_id) }
}

fn Model.answers(self, source: Source, sent: SentNumbers) -> List<Text> {
  var answers = List<Text>(), id = @last_id
  for index, number in sent {
    if number == 0 {
      answers.push("refused")
    } else if @numbers.has((source, number)) or sent[..index].has(number) {
      answers.push("repeat")
    } else {
      id += 1
      answers.push("{id}")
    }
  }

  answers
}

fn Model.runs(self, source: Source) -> List<Text> {
  var runs = List<Text>()
  for first in 1..=5 {
    if not @numbers.has((source, first)) or @numbers.has((source, first - 1)) { continue }
    var last = first
    while @numbers.has((source, last + 1)) { last += 1 }
    runs.push(if last == first { "{first}" } else { "{first}-{last}" })
  }

  runs
}

fn Model.source_lines(self) -> List<Text> {
  var lines = List<Text>()
  for (source, _) in @numbers {
    count = @numbers.count(pair => pair.0 == source)
    lines.push_unique("source {source.name}: {count} stored: {@runs(source).join(" ")}")
  }

  lines
}

// Returns the exit code. The segment files that are named for an id in `bad` can't be written.
fn Model.take_step(edit self, step: Step, bad: [Int]) -> Int {
  match step {
    :append(count) => {
      var next = copy self
      for _ in 0..count { next.append(bad) }
      if next.files().any(first => first > @last_id and bad.has(first)) { return 4 }
      self = next
    }
    :add(uploader) => _ = @waiting.get_or_insert(uploader.name, @segments.flat_map(ids => copy ids))
    :rename(from, to) => {
      place = @waiting.position(from.name) else return 1
      if from == to { return 0 }
      if @waiting.has(to.name) { return 1 }
      var rows = (copy @waiting).into_list()
      rows[place].0 = to.name
      @waiting = Map.of_pairs(rows)
    }
    :ack(uploader, a, b) => {
      edit ids = @waiting.get(uploader.name) else return 1
      if max(a, b) > @last_id { return 1 }
      ids.retain(id => id < min(a, b) or id > max(a, b))
      @segments.retain(segment => segment.any(id => @waiting.any((_, wanted) => wanted.has(id))))
    }
    :send(source, sent) => {
      var fresh = List<(Source, Int)>()
      for index, answer in @answers(source, sent) {
        if answer.to_int() is not none { fresh.push((source, sent[index])) }
      }

      var next = copy self
      for _ in fresh {
        if next.take_step(:append(1), bad) == 4 { return 4 }
      }

      next.numbers.append(fresh)
      self = next
      if sent.has(0) { return 1 }
    }
    :forget(source) => @numbers.retain(pair => pair.0 != source)
    :power_cut => {}
  }

  0
}

fn Model.files(self) -> List<Int> { @segments.map(ids => ids[0]) }

fn take_real_step(step: Step, model: Model) -> CommandResult {
  last_id = model.last_id
  match step {
    :append(count) => {
      run_command("append bus", List.filled_by(count, i => "{letter(last_id + 1 + i)}\n").join(""))
    }
    :add(uploader) => run_command("add bus {uploader.name}")
    :rename(from, to) => run_command("rename bus {from.name} {to.name}")
    :ack(uploader, a, b) => run_command("ack bus {uploader.name} {min(a, b)}-{max(a, b)}")
    :send(source, sent) => {
      answers = model.answers(source, sent)
      var input = ""
      for index, number in sent {
        input.add("{number}\t{answers[index].to_int().map(letter) else "X"}\n")
      }

      ended = run_command("append bus --source {source.name}", input)
      expect ended.stdout == if ended.exit_code == 4 { "" } else { "{answers.join("\n")}\n" }
      ended
    }
    :forget(source) => run_command("forget bus {source.name}")
    :power_cut => {
      power_loss()
      CommandResult {}
    }
  }
}

fn expect_state_of(model: Model) {
  report = output_of("status bus")
  listed = report.lines().filter_map(line => Text((try line.strip_prefix("uploader ")).cut(':').0))
  expect listed == model.waiting.keys()
  for name, ids in model.waiting {
    cursor = (ids.first() else model.last_id + 1) - 1
    expect report.contains("uploader {name}: cursor {cursor}, {ids.size} waiting")
    expect output_of("read bus {name}") == ids.map(id => "{id}\t{letter(id)}\n").join("")
  }

  source_lines = report.lines().filter(line => line.starts_with("source ")).map(line => Text(line))
  expect source_lines == model.source_lines()
}

// What's wrong with the segment files that are named for these ids.
type Trouble =
  | nothing
  | denied(List<Int>)                  // They can't be deleted, read or written.
  | unwritable(List<Int>, WriteFault)  // They're on a worn card, and can still be read and deleted.

type WriteFault = Fault where it is not :block(_)

fn Trouble.bad_files(self) -> List<Int> {
  match self {
    :nothing => []
    :denied(bad) | :unwritable(bad, _) => bad
  }
}

fn Trouble.begin(self) {
  match self {
    :nothing => {}
    :denied(bad) => set_denied_files(bad.map(segment_file))
    :unwritable(bad, fault) => set_card_faults(bad.map(first => (segment_file(first), fault)))
  }
}

fn Trouble.end(self) {
  match self {
    :nothing => {}
    :denied(_) => set_denied_files([])
    :unwritable(_, _) => set_card_faults([])
  }
}

// Takes a step in the spool and in the model, with this trouble just meanwhile, and compares them.
fn check_step(edit model: Model, step: Step, trouble: Trouble) {
  files_before = segment_files()
  trouble.begin()
  ended = take_real_step(step, model)
  trouble.end()
  expect ended.exit_code == model.take_step(step, trouble.bad_files())
  expect_state_of(model)
  if step is :send(source, _) | :forget(source) {
    expect output_of("stored bus {source.name}")
      == model.runs(source).map(span => "{span}\n").join("")
  }

  // A power cut may bring back a finished segment's file until the next change.
  kept = model.files()
  expect kept.all(first => segment_files().has(first))
  if step is :power_cut { return }

  // Each finished file is deleted or named, though a failed append may leave new ones behind.
  finished = files_before.filter(first => not kept.has(first))
  stuck = finished.filter(first => trouble is :denied(bad) and bad.has(first))
  if ended.exit_code != 4 { expect segment_files() == (kept + stuck).sorted() }
  var warnings = ended.stderr.lines().map(line => "{line}\n")
  if ended.exit_code != 0 { _ = warnings.pop() }  // The last line says why it failed.
  expect warnings.sorted() == stuck.map(first => undeleted_line(first, access_denied))
}

// Checks these steps on an empty spool, with no trouble, and returns the model that they lead to.
fn check_first_steps(steps: [Step]) -> Model {
  var model = Model {}
  for step in steps { check_step(edit model, step, :nothing) }
  model
}

test "the command agrees with a simple model" (steps: Steps) with scenarios {
  set_time_limit(120s)
  with_spool(uploaders: [], () => { _ = check_first_steps(steps) })
}

type WornSteps = List<(Step, FewIds)> where it.size <= 10

test "whichever files go bad, the command agrees with the model" (steps: WornSteps) with scenarios {
  set_time_limit(120s)
  with_spool(uploaders: [], () => {
    var model = check_first_steps([:add(:city), :append(3), :append(3), :append(1)])
    for (step, bad) in steps {
      check_step(edit model, step, :denied(bad.map(first => Int(first))))
    }
  })
}

// Each step has a fault, and says which of the files from the last record's on have it.
type FaultySteps = List<(Step, WriteFault, [Bool; 3])> where 3 <= it.size <= 10

test "whichever files can't be written, the command agrees with the model" (steps: FaultySteps)
    with scenarios {
  set_time_limit(120s)
  with_worn_card(uploaders: [], () => {
    var model = check_first_steps([:add(:city), :append(1)])
    for (step, fault, is_bad) in steps {
      bad = [0, 1, 2].filter(i => is_bad[i]).map(i => model.last_id + i)
      check_step(edit model, step, :unwritable(bad, fault))
    }
  })
}

type BadReserve = folder | unopenable | unwritable | unsyncable | too_large_to_keep

// Replaces the reserve with this one, and returns the reason that the disk will give.
fn BadReserve.put_in_place(self) -> Text {
  set_denied_files([])
  main_host().run_function(() => io.remove_tree(reserve_file))
  match self {
    :folder => {
      put_folder_at(reserve_file)
      return "it's a folder"
    }
    :unopenable => {
      set_denied_files([reserve_file])
      return access_denied
    }
    :unwritable => set_card_faults([(reserve_file, :writes)])
    :unsyncable => set_card_faults([(reserve_file, :syncs)])
    :too_large_to_keep => {
      write_file(reserve_file, List.filled(600_000, u8(0)))
      set_card_faults([(reserve_file, :resizes)])
    }
  }

  io_error
}

type StepsWithReserves = List<(Step, BadReserve)> where 3 <= it.size <= 10

test "whatever is wrong with the reserve, the command agrees with the model" (
  steps: StepsWithReserves,
) with scenarios {
  set_time_limit(120s)
  with_worn_card(uploaders: [], () => {
    var model = check_first_steps([:add(:city), :append(3)])
    for (step, reserve) in steps {
      warning = reserve_line(reserve.put_in_place())
      last_id = model.last_id
      ended = take_real_step(step, model)
      expect ended.exit_code == model.take_step(step, [])
      expect_state_of(model)

      // Only a change that has something to save uses the reserve.
      is_saved = match step {
        :append(_) | :send(_, _) => model.last_id > last_id
        :rename(from, to) => ended.exit_code == 0 and from != to
        :add(_) | :ack(_, _, _) | :forget(_) => ended.exit_code == 0
        :power_cut => false
      }

      expect ended.stderr.count(reserve_file) == if is_saved { 1 } else { 0 }
      if is_saved { expect ended.stderr.starts_with(warning) }
    }
  })
}
