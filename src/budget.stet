// Divides the memory budget among the buffers that can be in use at one time.
must not panic

import ./syncing

// The smallest budget that has room for a few rows in each buffer.
pub const min_bytes = 1024

pub type Bytes = Int where it >= min_bytes

const row_bytes = 32

// A merge keeps a file open for each run, and two merges have to stay within the usual limit
// of 256.
const max_fan_in = 64

// A larger block would save few system calls, and no longer fit in the cache.
const max_block_rows = 2048

// The union-find that finishes in memory numbers its entries in 32 bits, and a link has two.
pub const max_sort_rows = 1 << 31

// Besides the merges' blocks, up to three are being read or written, and one is being packed.
const other_blocks = 4

pub data Plan {
  // How many rows are sorted at once. It's also how many links are few enough to finish in memory.
  sort_rows: Int where 1 <= it <= max_sort_rows,
  // How many rows are read or written at once.
  block_rows: Int where 1 <= it <= max_block_rows,
  // How many runs are merged at once.
  fan_in: Int where 2 <= it <= max_fan_in,
}

// The most that any stage holds. One merge is read while another is filled, and each has a block
// for each run and a batch that's as large as all of those. A stage may need as much again beside
// the rows that it sorts, for a heap or a union-find.
spec fn peak_bytes(plan: Plan) -> Int {
  merge = 2 * plan.fan_in * plan.block_rows
  32 * (2 * plan.sort_rows + 2 * merge + 4 * plan.block_rows)
}

pub fn plan(budget: Bytes) -> Plan {
  claim peak_bytes(result) <= budget

  // The budget is put to use: the rows that are sorted at once take an eighth of it or more.
  claim 32 * result.sort_rows >= budget / 8 or result.sort_rows == max_sort_rows

  // About a quarter goes to blocks.
  rows = budget / row_bytes
  fan_in = (rows.isqrt() / 8).clamp(4, max_fan_in)
  blocks = 4 * fan_in + other_blocks
  block_rows = (rows / 4 / blocks).clamp(1, max_block_rows)
  Plan { sort_rows: min((rows - blocks * block_rows) / 2, max_sort_rows), block_rows, fan_in }
}

expect plan(min_bytes) == Plan { sort_rows: 6, block_rows: 1, fan_in: 4 }
expect plan(1 << 20) == Plan { sort_rows: 12_290, block_rows: 89, fan_in: 22 }
expect plan(64 << 20) == Plan { sort_rows: 786_496, block_rows: 2016, fan_in: 64 }
expect plan(Int.max_value()).sort_rows == max_sort_rows

// What one lane may hold as it sorts with bins.
pub data Room {
  // For the records that are sorted at once, whose offsets have 32 bits.
  part_bytes: Int where 1 <= it <= 1 << 30,
  // For the records that are waiting to fill a block.
  slot_bytes: Size,
  // For the bytes that are waiting to be written to one file.
  spool_bytes: Int where 1 <= it <= 1 << 30,
}

// A slot of less than this would make reading a bin slow.
pub const min_slot_bytes = 1024

// With this many sampled keys for each bin, few turn out a third larger than was meant.
pub const samples_per_bin = 64

// With fewer, a sample with two common keys might not be divided at all.
pub const fewest_bins = 5
const most_bins = 4096

pub type BinLimit = Int where fewest_bins <= it <= most_bins

pub fn Room.max_bins(self) -> BinLimit {
  (@slot_bytes / min_slot_bytes).clamp(fewest_bins, most_bins)
}

pub fn Room.max_samples(self) -> Size { samples_per_bin * @max_bins() }

pub const max_lanes = 8

// The plan for a first round that takes the links in batches.
pub data Batching {
  // How many cores may work at once. Nothing else here may depend on how many there are, or the
  // choice of connecting links would.
  lane_count: Int where 1 <= it <= max_lanes,
  // An input with fewer links than this isn't batched.
  head_links: Int where it >= 1,
  // How much text is handed to a lane at once.
  span_bytes: Int where it >= 1,
  batch_entries: Int where 2 <= it <= max_batch_entries,
  // For sorting entries and links.
  room: Room,
  // For sorting the notes on shared entries, which are usually few.
  note_room: Room,
  // For the text that a lane has ready.
  page_bytes: Size,
  // For saving the answer.
  sync_interval: syncing.Interval,
  // How many of the links that it leaves are few enough to finish in memory at once.
  finish_rows: Int where 0 <= it <= max_sort_rows,
  // For the later rounds, if there are more.
  later: Plan,
}

// With less, a batch would be too small to hold most families.
const min_batching_bytes = 256 << 10

// A larger batch would leave fewer links for later, but be slower to build.
const max_batch_entries = 1 << 14

// Four lanes are at their fastest with this much between them.
const ample_bytes = 7 << 20

// The allocator reuses blocks up to this size for anything. It keeps a larger one for its own kind,
// so each stage's would add to the last's.
pub const max_reused_bytes = 800_000

// For each of a link's two entries: the entry, its place in a union-find and a connecting link.
const finish_row_bytes = 2 * (8 + 4 + 16)

// The most that the lanes hold between them. To read, each has a batch, its hash table and a
// sample. To deal, each has a batch, slots, a spool and a part of the notes. To find shared entries
// or to write, each has a part and a few smaller buffers. After reading, they share one sample.
spec fn lanes_peak_bytes(plan: Batching) -> Int {
  (room, notes) = (plan.room, plan.note_room)
  reading = 64 * plan.batch_entries + room.spool_bytes + 16 * room.max_samples()
  dealing = 40 * plan.batch_entries + room.slot_bytes + room.spool_bytes + notes.part_bytes
  sharing = room.part_bytes + notes.slot_bytes + 2 * room.spool_bytes
  writing = room.part_bytes + plan.page_bytes
  sorting = plan.lane_count * max(dealing, max(sharing, writing)) + 8 * room.max_samples()
  max(plan.lane_count * reading, sorting)
}

spec fn later_peak_bytes(plan: Batching) -> Int {
  max(peak_bytes(plan.later), 56 * plan.finish_rows)
}

// Returns none if the budget is too small for batches.
pub fn batching(budget: Bytes, core_count: Int) -> Batching? {
  require core_count >= 1
  claim (result is none) == (budget < 256 << 10)
  claim if result is some(chosen) {
    lanes_peak_bytes(chosen) <= budget and later_peak_bytes(chosen) <= budget
  }

  // A core may keep the memory that its lane has freed, so the two together are limited too.
  claim if result is some(chosen) {
    lanes_peak_bytes(chosen) + later_peak_bytes(chosen) <= budget + (6 << 20)
  }

  if budget < min_batching_bytes { return none }

  lanes_bytes = max(budget / 2, min(budget, ample_bytes))
  finish_bytes = budget / 2 + min(budget, ample_bytes) / 4
  lane_count = if lanes_bytes < 2 * ample_bytes { 4 } else { max_lanes }
  lane_bytes = min(lanes_bytes / lane_count, 1 << 30)
  batch_entries = min(lane_bytes / 128, max_batch_entries)
  spool_bytes = min(lane_bytes / 32, 1 << 16)
  Batching {
    lane_count: min(lane_count, core_count),
    head_links: 4096,
    span_bytes: 128 * batch_entries,
    batch_entries,
    room: Room { part_bytes: lane_bytes * 7 / 16, slot_bytes: lane_bytes * 7 / 16, spool_bytes },
    note_room: Room { part_bytes: lane_bytes / 8, slot_bytes: lane_bytes / 8, spool_bytes },
    page_bytes: min(lane_bytes * 7 / 16, max_reused_bytes),
    sync_interval: syncing.lanes_interval(lane_bytes),
    finish_rows: min(finish_bytes / finish_row_bytes, max_sort_rows),
    later: plan(budget / 3),
  }
}

pub proof fn cores_only_decide_the_lanes(budget: Bytes, core_count: Int) {
  require core_count >= 1
  claim if batching(budget, core_count) is some(chosen) {
    batching(budget, 1) == Batching { ..chosen, lane_count: 1 }
  }
}
