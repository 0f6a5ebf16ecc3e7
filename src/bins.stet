// Sorts more records than memory holds, by dealing them into bins on disk. Each bin is a range of
// keys, and is meant to fit in memory. One that doesn't is dealt again.
//
// Several lanes can deal at once, each to its own file. A lane has a slot in memory for each bin,
// and writes a full one as a block, after a header that leads to that bin's block before. So a bin
// is a pile of blocks in each file, which is read from the newest down, and no index grows with
// the input.
//
// The order of records with the same key depends on the order of the lanes and of their pushes, but
// not on where one lane ends and the next begins.
import io
import ./budget { Room, samples_per_bin }
import ./buffers
import ./parts { Part }
import ./ranges { Ranges }
import ./records { Layout, Spool, padding }
import ./temporary { TempError }

// A block starts with the offset of the one before it, and that one's count of records.
const header_bytes = 8 + 2

// A larger slot would gain little.
const max_slot_bytes = 4096

// About this many records sort within a core's cache, so larger bins are only a last resort.
const ideal_bin_records = 15_000

// Where bins go, what they hold, and how much memory a lane may use for them.
pub data Format { folder: Path, room: Room, layout: Layout }

// How many records fit in memory at once.
fn Format.capacity(self) -> Size {
  max(@room.part_bytes / (@layout.size() + parts.sorting_bytes), 1)
}

// How many records a bin is meant to have, if there's room for enough bins.
pub fn Format.bin_records(self) -> Size { (@capacity() * 3 / 4).clamp(1, ideal_bin_records) }

// One in how many of these records to sample.
pub fn Format.stride(self, count: Size) -> Size {
  max(max(@bin_records() / samples_per_bin, count.ceil_div(@room.max_samples())), 1)
}

// How many bins these records need, if they can be divided evenly.
pub fn Format.bin_count(self, count: Size) -> Size {
  count.ceil_div(@bin_records()).clamp(1, @room.max_bins())
}

// The sample has one in every `stride` of the keys.
pub fn Format.ranges_for(self, take sample: List<u64>, stride: Size) -> Ranges {
  Ranges.of_sample(sample, @bin_records() / stride, @room.max_bins())
}

// What one lane has put in one bin: where its newest block is, how many records that has, and how
// many all the blocks have.
pub data Pile { newest: Size = 0, newest_count: u16 = 0, count: Size = 0 }

pub type Bins {
  pub readonly format: Format,
  ranges: Ranges,
  slot_records: Size,
  files: List<io.File>,
  piles_by_lane: List<List<Pile>> = [],
}

pub fn Bins.new(format: Format, take ranges: Ranges, lane_count: Size) -> Bins {
  ideal_bytes =
    (budget.max_reused_bytes / ranges.count()).clamp(budget.min_slot_bytes, max_slot_bytes)
  slot_bytes = min(format.room.slot_bytes / ranges.count(), ideal_bytes) - padding
  slot_records = (slot_bytes / format.layout.size()).clamp(1, format.bin_records())
  files = List.filled_by(lane_count, _ => temporary.create(format.folder))
  Bins { format, ranges, slot_records, files }
}

fn Bins.max_block_records(self) -> Size { max(@slot_records, @format.bin_records() / 8) }

pub fn Bins.count(self) -> Size { @ranges.count() }

pub fn Bins.record_count(self) -> Size { @piles_by_lane.sum(piles => record_count(piles)) }

pub fn Bins.bin_of(self, key: u64) -> Int { @ranges.range_of(key) }

// Takes what a lane's dealer returned. The lanes have to be added in order.
pub fn Bins.add_lane(edit self, take piles: List<Pile>) { @piles_by_lane.push(piles) }

pub type Dealer {
  ranges: read Ranges,
  layout: Layout,
  slot_size: Size,
  bytes: List<u8>,
  slots: List<Slot>,
  piles: List<Pile>,
  spool: Spool,
  max_block_records: Size,
  latest_bin: Int = 0,  // This is a hint for finding bins.
  last_written: Int? = none,
}

// Where in a dealer's bytes a bin's next record goes, and where its slot ends.
data Slot { next: u32, end: u32 }

pub fn Bins.dealer(self, lane: Size) -> Dealer {
  slot_size = @slot_records * @format.layout.size()
  stride = slot_size + padding
  Dealer {
    ranges: @ranges,
    layout: @format.layout,
    slot_size,
    bytes: buffers.zeros(@count() * stride, min(@format.room.slot_bytes, budget.max_reused_bytes)),
    slots: List.filled_by(@count(), bin => Slot {
      next: u32(bin * stride),
      end: u32(bin * stride + slot_size),
    }),
    piles: List.filled(@count(), Pile {}),
    spool: Spool(@files[lane], @format.room.spool_bytes),
    max_block_records: @max_block_records(),
  }
}

// The first field is the key.
pub inline fn Dealer.push<n>(edit self, fields: [u64; n]) {
  bin = @bin_of(fields[0])
  @push_to(bin, fields)
}

pub inline fn Dealer.bin_of(edit self, key: u64) -> Int { @ranges.find(key, edit @latest_bin) }

// The bin has to be the key's.
pub inline fn Dealer.push_to<n>(edit self, bin: Int, fields: [u64; n]) {
  edit slot = @slots[bin]
  @layout.store(edit @bytes, slot.next, fields)
  slot.next += u32(n * @layout.width)
  if slot.next == slot.end { @empty_slot(bin) }
}

fn Dealer.empty_slot(edit self, bin: Int) {
  edit slot = @slots[bin]
  start = slot.end - u32(@slot_size)
  filled = @bytes[start..slot.next]
  count = u16(filled.size / @layout.size())
  edit pile = @piles[bin]

  // Where records come nearly in order, a bin fills its slot many times running. It's quicker to
  // read those as one block.
  if @last_written == bin and Int(pile.newest_count) + count <= @max_block_records {
    pile.newest_count += count
  } else {
    offset = @spool.position()
    @spool.add(u64(pile.newest).le_bytes())
    @spool.add(pile.newest_count.le_bytes())
    (pile.newest, pile.newest_count) = (offset, count)
  }

  @spool.add(filled)
  pile.count += count
  @last_written = bin
  slot.next = start
}

pub fn Dealer.finish(take self) -> List<Pile> {
  for bin in 0..@slots.size {
    if Int(@slots[bin].end - @slots[bin].next) < @slot_size { @empty_slot(bin) }
  }

  _ = (take @spool).finish()
  take @piles
}

// How many times some records have been dealt again, each time to another copy on disk. It's enough
// for each bit of a key, and then to give one key a bin to itself, however many records there are.
type Depth = Int where 0 <= it <= 64 + 1

// How far some bins have been read.
pub type Cursor {
  bin: Int,
  end: Int,
  depth: Depth = 0,
  unread: List<Pile> = [],             // What's left of a bin that has one key, and doesn't fit.
  finer: Box<(Bins, Cursor)>? = none,  // What any other bin that doesn't fit was dealt into.
}

// For the bins from `first` up to `end`.
pub fn Cursor.new(first: Int, end: Int) -> Cursor { Cursor { bin: first, end } }

// It has room for any of the parts, unless they're dealt again.
pub fn Bins.empty_part(self) -> Part {
  var largest: Size = 0
  for bin in 0..@count() {
    largest = max(largest, min(record_count(@piles_of(bin)), @max_part_records(bin)))
  }

  Part(@format.layout, largest)
}

fn Bins.piles_of(self, bin: Int) -> List<Pile> { @piles_by_lane.map(lane => lane[bin]) }

// A bin with one key needs no sorting, so it gains nothing from being read whole.
fn Bins.max_part_records(self, bin: Int) -> Size {
  if @ranges.has_one_key(bin) { @format.bin_records() } else { @format.capacity() }
}

// Reads the next records, which aren't sorted yet, or returns false if there are none. No key is
// lower than one in an earlier part. A key is only in several parts if it's too common for one, and
// then they have no other key.
pub fn Bins.next_part(self, edit cursor: Cursor, edit part: Part) -> Bool {
  loop {
    if edit cursor.finer is some(finer) {
      if finer.value.0.next_part(edit finer.value.1, edit part) { return true }
      cursor.finer = none
    }

    part.is_common = record_count(cursor.unread) > 0
    if part.is_common {
      @read(edit cursor.unread, @format.bin_records(), edit part)
      part.order.reverse()
      return true
    }

    if cursor.bin >= cursor.end { return false }
    bin = cursor.bin
    cursor.bin += 1
    var piles = @piles_of(bin)
    if record_count(piles) <= @max_part_records(bin) {
      @read(edit piles, @format.capacity(), edit part)
      if not part.order.is_empty() { return true }
    } else if @ranges.has_one_key(bin) {
      cursor.unread = piles
    } else {
      part = Part(@format.layout, 0)  // Its memory is needed.
      finer = @deal_again(piles)
      part = Part(@format.layout, @format.capacity())
      count = finer.count()
      cursor.finer = Box.of((finer, Cursor { bin: 0, end: count, depth: cursor.depth + 1 }))
    }
  }
}

// Visits the sorted parts of the bins from `first` up to `end`.
pub inline fn Bins.each_sorted<E>(self, first: Int, end: Int, visit: fn(Part) fails E | TempError) {
  var cursor = Cursor(first, end), part = @empty_part()
  while @next_part(edit cursor, edit part) {
    part.sort()
    visit(part)
  }
}

fn record_count(piles: [Pile]) -> Int { piles.sum(pile => pile.count) }

// Removes the newest blocks from the piles, as many as have up to `max_count` records. The
// part has those records in the order that they were pushed.
fn Bins.read(self, edit piles: [Pile], max_count: Size, edit part: Part) {
  record_bytes = @format.layout.size()
  end = header_bytes + min(record_count(piles), max_count) * record_bytes
  part.make_room(end + padding)
  var start = end, lane = piles.size - 1
  while lane >= 0 {
    pile = piles[lane]
    if pile.count == 0 {
      lane -= 1
      continue
    }

    // The header lands just before its records, where the next block will overwrite it.
    count = Int(pile.newest_count)
    header = start - count * record_bytes - header_bytes
    if header < 0 { break }
    temporary.read(@files[lane], pile.newest, edit part.bytes[header..start])
    newest = Size.of(part.bytes.load_le64(header)) else fail temporary.damaged(@files[lane])
    piles[lane] = Pile {
      newest,
      newest_count: part.bytes.load_le16(header + 8),
      count: pile.count - count,
    }

    start = header + header_bytes
  }

  part.select(start, end)
}

// It keeps within the memory of one part, since its caller may be dealing too. A long input has
// many bins dealt again, so their buffers have fixed capacities, for the reason in buffers.stet.
fn Bins.deal_again(self, piles: [Pile]) -> Bins {
  part_bytes = @format.room.part_bytes
  room = Room { part_bytes, slot_bytes: part_bytes / 2, spool_bytes: part_bytes / 8 + 1 }
  format = Format { ..@format, room }

  stride = format.stride(record_count(piles))
  var sample = List<u64>(), passed: Size = 0
  var lowest = u64.max_value(), highest = u64(0)
  sample.reserve_exact(room.max_samples() + 1)
  @each_block(piles, block => {
    end = passed + block.order.size
    ranges.each_sampled(
      passed,
      end,
      stride,
      i => sample.push(block.field(block.order[end - 1 - i], 0)),
    )
    passed = end

    for offset in block.order {
      key = block.field(offset, 0)
      (lowest, highest) = (min(lowest, key), max(highest, key))
    }
  })

  // The keys' order may mislead the sample every time. Halving their spread too limits the depth.
  var finer = Bins(format, format.ranges_for(sample, stride).cut_halfway(lowest, highest), 1)
  var dealer = finer.dealer(0)
  @each_block(piles, block => {
    for offset in reverse block.order { dealer.push_copy(block, offset) }
  })

  finer.add_lane(dealer.finish())
  finer
}

// The newest comes first.
fn Bins.each_block<E>(self, piles: [Pile], visit: fn(Part) fails E | TempError) {
  var unread = piles.list(), block = Part(@format.layout, @max_block_records())
  while record_count(unread) > 0 {
    @read(edit unread, @max_block_records(), edit block)
    visit(block)
  }
}

inline fn Dealer.push_copy(edit self, part: Part, offset: u32) {
  match part.layout.fields {
    2 => @push(part.record<2>(offset))
    3 => @push(part.record<3>(offset))
    else => panic("bins have two or three fields")
  }
}
