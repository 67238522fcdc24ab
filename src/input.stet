// Reads standard input in batches of whole lines, as they arrive.
import io
import tasks

const batch_bytes = 4_194_304
pub const usual_wait = 5ms

// The reader's buffer begins with the current batch, whose size includes its last line feed.
pub type Input { reader: io.Reader, batch_size: Size = 0 }

pub fn Input.new() -> Input { Input { reader: io.stdin() } }

// Moves on to the next batch. It waits for a whole line, and then up to `wait` for more. Returns
// false if the input ends first.
pub fn Input.advance(edit self, wait: Duration) -> Bool {
  @reader.skip(replace(edit @batch_size, 0))

  var unfinished = @reader.buffered().size
  while @reader.fill(unfinished + 1) > unfinished {
    @gather(wait)
    if @reader.buffered()[unfinished..].find_last('\n') is some(offset) {
      @batch_size = unfinished + offset + 1
      return true
    }

    unfinished = @reader.buffered().size
  }

  false
}

// Returns the batch's lines, after `advance` has returned true.
pub fn Input.lines(self) -> List<[u8]> {
  claim every line in result { not line.has('\n') }

  @reader.buffered()[..@batch_size - 1].split('\n').list()
}

// Whether a part of a line has come after the last batch.
pub fn Input.is_unfinished(self) -> Bool { @reader.buffered().size > @batch_size }

// Each batch costs a few syncs and a new manifest, so wait a moment for more input to share them.
fn Input.gather(edit self, wait: Duration) {
  _ = tasks.limit_waits(wait, () => @reader.fill(batch_bytes)) catch io.Error(failure) {
    // Time ran out during a read, or between two. Neither loses any input.
    if failure.reason is :busy | :canceled { return }
    fail failure
  }
}

const busy_batch_bytes = 4096
const longest_wait = 250ms

// A source's gaps make every save slower, and a busy producer would pay for one each time that it
// filled its pipe. So after a large batch, the next one gathers for about as long as that one took.
pub fn Input.wait_after(self, elapsed: Duration) -> Duration {
  if @batch_size <= busy_batch_bytes { return usual_wait }
  max(usual_wait, min(elapsed, longest_wait))
}
