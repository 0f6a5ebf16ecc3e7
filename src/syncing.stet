// Syncs a save as it's written, which would otherwise leave it all to the sync that ends the save.
import file_changes { Writer }
import io
import tasks

// How many bytes are written between the start of one sync and the next.
pub type Interval = Int where it >= 1

pub const one_core_interval: Interval = 16 << 20

// For a save by several lanes, each of which has this much memory.
pub fn lanes_interval(lane_bytes: Size) -> Interval {
  require lane_bytes > 0

  min(2 * lane_bytes, 4 << 20)
}

// A run can't end during a sync, even by a signal, so it doesn't get further ahead of the disk.
const max_unsynced_bytes = 128 << 20

pub fn add(text: [u8], interval: Interval, edit writer: Writer) {
  start = writer.position()
  writer.add(text)
  sync_if_due(start, interval, edit writer)
}

// Call it after writing, with the position at which that began.
pub fn sync_if_due(start: Size, interval: Interval, edit writer: Writer) {
  end = writer.position()
  if end / max_unsynced_bytes > start / max_unsynced_bytes {
    writer.sync()
  } else if end / interval > start / interval {
    start_sync(edit writer)
  }
}

// Has the disk start on what's been written. Only the wait is canceled. The sync goes on, and the
// next one says how it ended.
fn start_sync(edit writer: Writer) {
  (failure, _) = tasks.race(() => try_sync(edit writer), () => tasks.sleep(0s))
  if failure is some(e) and e.reason is not :canceled { fail e }
}

fn try_sync(edit writer: Writer) -> io.Error? {
  writer.sync() catch e { return e }
  none
}

// Call it after the last write, or the save's own sync might only wait for one that began earlier.
pub fn finish(interval: Interval, edit writer: Writer) {
  if writer.position() >= interval { writer.sync() }
}
