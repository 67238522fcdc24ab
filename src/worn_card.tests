// A card whose faults last. Those of `simulate` pass after one call, and can't be aimed at a file.
import bytes { Bytes }
import io
import system { Disk, OpenFile }
import server/scenarios { write_file }

// The calls on a file that give an I/O error.
pub type Fault =
  | block(Int)  // a read of any byte in this 4096-byte block
  | writes
  | syncs
  | resizes

pub data Card { faults: List<(Text, Fault)> }

Card is Bytes

const card_file = "bus/faults"

// From now on, just these kinds of call on these files give an I/O error, and the others work.
pub fn set_card_faults(faults: [(Text, Fault)]) {
  write_file(card_file, bytes.encode(Card { faults }))
}

pub fn load_card() -> Card {
  saved = io.read(card_file) catch failure {
    if failure.reason is :missing { panic("the scene begins with set_card_faults") }
    return load_card()  // That was one of `simulate`'s faults, which are meant for the program.
  }

  bytes.try_decode<Card>(saved) else panic("set_card_faults wrote this")
}

fn Card.has(self, file: OpenFile, is_met: fn(Fault) -> Bool) -> Bool {
  :ok(opened) = Disk.stat_file(file) else return false
  @faults.any(((path, fault)) => {
    is_met(fault)
      and Fs.stat_path(:path(system.any_path(path))) is :ok(named)
      and named.is_same_file(opened)
  })
}

fn Card.has_bad_block(self, file: OpenFile, at: Int, size: Int) -> Bool {
  @has(file, fault => fault is :block(index) and at / 4096 <= index <= (at + size - 1) / 4096)
}

pub Card is Disk {
  fn read_at(self, file: OpenFile, at: Int, edit into: [u8]) -> Disk.read_at {
    if @has_bad_block(file, at, into.size) { return :failed(:other) }
    Disk.read_at(file, at, edit into)
  }

  fn read_at_yielding(self, file: OpenFile, at: Int, edit into: [u8]) -> Disk.read_at_yielding {
    if @has_bad_block(file, at, into.size) { return :failed(:other) }
    Disk.read_at_yielding(file, at, edit into)
  }

  fn write_at(self, file: OpenFile, at: Int, data: [u8]) -> Disk.write_at {
    if @has(file, fault => fault is :writes) { return :failed(:other) }
    Disk.write_at(file, at, data)
  }

  fn sync_yielding(self, file: OpenFile, whole: Bool) -> Disk.sync_yielding {
    if @has(file, fault => fault is :syncs) { return :failed(:other) }
    Disk.sync_yielding(file, whole)
  }

  fn resize(self, file: OpenFile, size: Int) -> Disk.resize {
    if @has(file, fault => fault is :resizes) { return :failed(:other) }
    Disk.resize(file, size)
  }

  forward open, open_like, open_to_change, open_above, save_target, draft, draft_in_turn
  forward draft_like, create_to_replace, publish, copy_range, sync, reserve, truncate_and_reopen
  forward size, stat_file, lock, is_locked, sync_parent, unlink, keep_open, free_space, close
  forward real_path
}
