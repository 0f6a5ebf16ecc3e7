// Joins a batch of links in memory, and keeps only those that hold its trees together.
//
// Each entry of the batch has a place, in the order that they first appeared. Every entry but a
// tree's lowest, which is its root, is attached to a neighbor by one input link.
import io
import ./records { Layout, Spool, Width, padding }
import ./rows { Entry, Link }
import ./temporary

// A place has to fit in 15 bits, and so does the size of a tree.
pub const max_entries = (1 << 15) - 1

pub type Capacity = Int where 2 <= it <= max_entries

// The most that a Builder holds for each entry, in its table, its lists and the finished forest.
pub const building_bytes = 16 + 16 + 12

// Twice the place of an entry's parent, plus one if their link has the child first. A root is its
// own parent.
type Attachment = u16

pub type Builder {
  seed: u64,
  shift: Int where 0 <= it < 64,
  table: List<u16>,  // A hash table of places plus one, which is at most a quarter full.
  pub readonly count: Size = 0,
  entries: List<Entry>,
  attachments: List<Attachment>,
  leaders: List<u16>,  // A union-find, whose leaders are the trees' present roots.
  sizes: List<u16>,
}

// The seed keeps an input from being made to collide in the table. It has no effect on the forest.
pub fn Builder.new(capacity: Capacity, seed: u64) -> Builder {
  bits = u64(4 * capacity - 1).bit_width()
  Builder {
    seed,
    shift: 64 - bits,
    table: List.filled(1 << bits, 0),
    entries: List.filled(capacity, 0),
    attachments: List.filled_by(capacity, place => u16(2 * place)),
    leaders: List.filled_by(capacity, place => u16(place)),
    sizes: List.filled(capacity, 1),
  }
}

// How many more links are sure to fit.
pub fn Builder.room(self) -> Int { (@entries.size - @count) / 2 }

pub fn Builder.add(edit self, links: [Link]) {
  require links.size <= @room()

  // Apart, the lookups overlap, and don't wait on the joins' unpredictable branches.
  var places = [(u16(0), u16(0)); 64]
  for group in links.chunks(places.size) {
    for i, link in group { places[i] = (@place_of(link.first), @place_of(link.second)) }
    for (first, second) in places[..group.size] { @join(first, second) }
  }
}

// Gives a new entry the next place. Nothing branches on whether it's new, which is hard to predict.
inline fn Builder.place_of(edit self, entry: Entry) -> u16 {
  mixed = (entry ^ @seed) *% 0x9e37_79b9_7f4a_7c15
  var slot = Int(((mixed ^ (mixed >> 32)) *% 0xd6e8_feb8_6659_fd93) >> @shift)
  @entries[@count] = entry
  loop {
    found = Int(@table[slot])
    is_new = Int(found == 0)
    place = found + is_new * (@count + 1) - 1
    if @entries[place] == entry {
      @table[slot] = u16(place + 1)
      @count += is_new
      return u16(place)
    }

    slot = (slot + 1) & (@table.size - 1)
  }
}

// Hangs the smaller tree from the larger, unless they're the same.
inline fn Builder.join(edit self, first: u16, second: u16) {
  (one, other) = (@leader_of(first), @leader_of(second))
  if one == other { return }

  size = @sizes[one] + @sizes[other]
  if @sizes[one] < @sizes[other] {
    @hang(first, 2 * second + 1)
    @leaders[one] = other
    @sizes[other] = size
  } else {
    @hang(second, 2 * first)
    @leaders[other] = one
    @sizes[one] = size
  }
}

inline fn Builder.leader_of(edit self, place: u16) -> u16 {
  var leader = @leaders[place]
  while @leaders[leader] != leader {
    leader = @leaders[leader]
    @leaders[place] = leader
  }

  leader
}

// Makes an entry the top of its tree, by turning the links above it around, and then attaches it.
inline fn Builder.hang(edit self, top: u16, attachment: Attachment) {
  var place = top, wanted = attachment
  loop {
    had = replace(edit @attachments[place], wanted)
    if had / 2 == place { return }
    wanted = 2 * place + (1 - had % 2)
    place = had / 2
  }
}

// Returns the forest, and is then ready for another batch.
pub fn Builder.finish(edit self) -> Forest {
  var lowest = List.filled_by(@count, place => u16(place)), all_bits = u64(0)
  for place in 0..@count {
    leader = @leader_of(u16(place))
    if @entries[place] < @entries[lowest[leader]] { lowest[leader] = u16(place) }
    all_bits |= @entries[place]
  }

  for place in 0..@count {
    if @leaders[place] == u16(place) { @hang(lowest[place], 2 * lowest[place]) }
  }

  var forest = Forest.blank(@count, records.width_of(all_bits))
  for place in 0..@count {
    at = place * forest.stride()
    forest.bytes.store_le16(at, @attachments[place])
    forest.bytes.store_le16(at + 2, lowest[@leaders[place]])
    forest.bytes.store_le64(at + 4, @entries[place])
  }

  @clear()
  forest
}

fn Builder.clear(edit self) {
  @table.fill(0)
  @sizes[..@count].fill(1)
  for place, edit attachment in @attachments[..@count] { attachment = u16(2 * place) }
  for place, edit leader in @leaders[..@count] { leader = u16(place) }
  @count = 0
}

// For each entry, `bytes` has its attachment, the place of its root, and the entry itself.
pub type Forest { pub readonly count: Size, pub readonly width: Width, bytes: List<u8> }

fn Forest.blank(count: Size, width: Width) -> Forest {
  Forest { count, width, bytes: List.filled(count * (4 + width) + padding, 0) }
}

inline fn Forest.stride(self) -> Size { 4 + @width }

pub inline fn Forest.entry(self, place: Int) -> Entry {
  Layout { fields: 1, width: @width }.load<1>(@bytes, place * @stride() + 4)[0]
}

pub inline fn Forest.root(self, place: Int) -> Int { @bytes.load_le16(place * @stride() + 2) }

pub inline fn Forest.parent(self, place: Int) -> Int { @bytes.load_le16(place * @stride()) / 2 }

// The input link between an entry and its parent.
pub inline fn Forest.link(self, place: Int) -> Link {
  parent = @parent(place)
  step = (place - parent) * Int(@bytes.load_le16(place * @stride()) % 2)
  Link { first: @entry(parent + step), second: @entry(place - step) }
}

const header_bytes = 3

pub fn Forest.write(self, edit spool: Spool) {
  spool.add(u16(@count).le_bytes())
  spool.add([u8(@width)])
  spool.add(@bytes[..@count * @stride()])
}

// Reads the forest at `offset`, and moves that past it.
pub fn Forest.read(file: io.File, edit offset: Size) -> Forest {
  var header = [u8(0); header_bytes]
  temporary.read(file, offset, edit header)
  width = Width.of(header[2]) else fail temporary.damaged(file)
  var forest = Forest.blank(header.load_le16(0), width)
  size = forest.count * forest.stride()
  temporary.read(file, offset + header_bytes, edit forest.bytes[..size])
  offset += header_bytes + size
  forest
}
