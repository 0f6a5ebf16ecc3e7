// Joins a batch of links in memory, and keeps only those that hold its trees together.
//
// Each entry of the batch has a place, in the order that they first appeared. Every entry but a
// tree's lowest, which is its root, is attached to a neighbor by one input link.
part proofs/forest

import io
import ./records { Layout, Spool, Width, padding }
import ./rows { Entry, Link }
import ./temporary

// A place has to fit in 15 bits.
pub const max_entries = (1 << 15) - 1

pub type Capacity = Int where 2 <= it <= max_entries

// Twice the place of an entry's parent, plus one if their link has the child first. A root is its
// own parent.
type Attachment = u16

// No place is this high, so it marks an empty slot of the table.
const no_place: u16 = 0xffff

// Links are added this many at a time.
const group_size = 128

pub type Builder {
  seed: u64,
  table: List<u16>,  // A hash table of places, which is at most an eighth full.
  pub readonly count: Size = 0,
  entries: List<Entry>,
  attachments: List<Attachment>,  // It has a spare at the end, for writes that aren't wanted.
  leaders: List<u16>,  // A union-find, whose leaders are the trees' present tops.
  pub readonly links: ProofOnly<List<Link>> = proof_only([]),  // All of the batch's so far.
  pairs: ProofOnly<List<Pair>> = proof_only([]),  // The same.
}
  claim @count <= @entries.size <= max_entries
  claim finds_all(@table, @entries[..@count], @seed)
  claim are_places(@pairs, @links, @entries[..@count])

// The places of a link's two entries.
type Pair = (u16, u16)

// The seed keeps an input from being made to collide in the table. It has no effect on the forest.
pub fn Builder.new(capacity: Capacity, seed: u64) -> Builder {
  Builder {
    seed,
    table: List.filled(1 << u64(8 * capacity - 1).bit_width(), no_place),
    entries: List.filled(capacity, 0),
    attachments: List.filled_by(capacity + 1, place => u16(2 * place)),
    leaders: List.filled(capacity, 0),
  }
}

pub fn Builder.entries_so_far(self) -> [Entry] { @entries[..@count] }

// How many more links are sure to fit.
pub fn Builder.room(self) -> Int { (@entries.size - @count) / 2 }

// Each step is a loop of its own, and none branches on what's hard to predict: whether an entry is
// new, and so whether a link closes a loop.
pub fn Builder.add(edit self, links: [Link]) {
  require links.size <= @room()
  claim @links == old @links + links

  var added: Size = 0
  while added < links.size {
    invariant added <= links.size and @links == old @links + links[..added]

    group = links[added..].first_items(group_size)
    @add_group(group)
    added += group.size
  }
}

inline fn Builder.add_group(edit self, group: [Link]) {
  require group.size <= group_size
  claim @links == old @links + group

  var pairs = [(u16(0), u16(0)); group_size]
  known = @count
  @count = find_places(group, edit pairs, edit @table, edit @entries, known, @seed)
  proof places_of_both(@pairs, @links, pairs[..group.size], group, @entries[..@count], known)
  @links = proof_only(@links + group)
  @pairs = proof_only(@pairs + pairs[..group.size])
  left = attach_new_entries(edit pairs[..group.size], edit @attachments, known)
  inherit_leaders(edit @leaders[..@count], @attachments[..@count], known)
  for (first, second) in pairs[..left] { join(edit @attachments, edit @leaders, first, second) }
}

// Finds the places of each link's entries, and gives a new entry the next. Returns the new count.
simd fn find_places(
  links: [Link],
  edit pairs: [Pair; group_size],
  edit table: [u16],
  edit entries: [Entry],
  known: Size,
  seed: u64,
) -> Size {
  require links.size <= group_size, table.size >= 2
  proved require known <= entries.size <= max_entries and finds_all(table, entries[..known], seed)
  claim known <= result <= entries.size and entries[..known] == (old entries)[..known]
  claim finds_all(table, entries[..result], seed)
  claim are_their_places(pairs[..links.size], links, entries[..result])
  claim every place in known..result { is_used(pairs[..links.size], place) }

  var count = u16(known)
  shift = shift_for(table.size)
  for i, link in links {
    invariant known <= count <= entries.size and entries[..known] == (old entries)[..known]
    invariant finds_all(table, entries[..count], seed)
    invariant every k in 0..i {
      pairs[k].0 < count
        and pairs[k].1 < count
        and entries[pairs[k].0] == links[k].first
        and entries[pairs[k].1] == links[k].second
    }

    invariant every place in known..Int(count) {
      any k in 0..i { pairs[k].0 == place or pairs[k].1 == place }
    }

    pairs[i].0 = place_of(link.first, edit table, edit entries, edit count, seed, shift)
    pairs[i].1 = place_of(link.second, edit table, edit entries, edit count, seed, shift)
  }

  count
}

inline fn place_of(
  entry: Entry,
  edit table: [u16],
  edit entries: [Entry],
  edit count: u16,
  seed: u64,
  shift: Int,
) -> u16 {
  proved require count <= entries.size <= max_entries and finds_all(table, entries[..count], seed)
  proved require shift == shift_for(table.size)
  claim result < count <= entries.size and entries[result] == entry
  claim count == old count or (count == old count + 1 and result == old count)
  claim every place in 0..Int(old count) { entries[place] == (old entries)[place] }
  claim finds_all(table, entries[..count], seed)

  var slot = first_slot(entry, seed, shift)
  entries[count] = entry
  prove entries[..count] == (old entries)[..count]
  loop {
    invariant table == old table and count == old count and slot >= 0
    invariant every passed in 0..table.size {
      if is_between(first_slot(entry, seed, shift), passed, slot) {
        table[passed] < count and entries[table[passed]] != entry
      }
    }

    place = min(table[slot], count)
    if entries[place] == entry {
      proof probing_ends(table, entries, count, seed, slot)
      table[slot] = place
      count += u16(Int(place == count))
      return place
    }

    proof masking_wraps(slot, table.size)
    slot = (slot + 1) & (table.size - 1)
  }
}

inline fn shift_for(table_size: Size) -> Int { 65 - u64(table_size).bit_width() }

inline fn first_slot(entry: Entry, seed: u64, shift: Int) -> Int {
  require 1 <= shift < 64

  Int(((entry ^ seed) *% 0x9e37_79b9_7f4a_7c15) >> shift)
}

// A link with a new entry can't close a loop, so that entry attaches to the other. Moves the other
// links to the front, and returns how many they are.
simd fn attach_new_entries(
  edit pairs: [(u16, u16)],
  edit attachments: [Attachment],
  known: Size,
) -> Size {
  var next_new = known, left: Size = 0
  spare = attachments.size - 1
  for i in 0..pairs.size {
    (first, second) = pairs[i]
    child = Int(max(first, second))
    is_new = Int(child >= next_new)
    attachments[spare + is_new * (child - spare)] =
      2 * min(first, second) + u16(Int(first > second))
    next_new = max(next_new, child + 1)
    pairs[left] = (first, second)
    left += 1 - is_new
  }

  left
}

fn inherit_leaders(edit leaders: [u16], attachments: [Attachment], known: Size) {
  require attachments.size == leaders.size

  for place in known..leaders.size {
    leaders[place] = u16(place)
    leaders[place] = leaders[attachments[place] / 2]
  }
}

inline fn join(edit attachments: [Attachment], edit leaders: [u16], first: u16, second: u16) {
  if leaders[first] != leaders[second] { join_trees(edit attachments, edit leaders, first, second) }
}

// Hangs one tree from the other, unless they're the same. It's the one whose entry is nearer its
// top, so the work is never more than the size of the smaller.
fn join_trees(edit attachments: [Attachment], edit leaders: [u16], first: u16, second: u16) {
  (one, other) = (leader_of(edit leaders, first), leader_of(edit leaders, second))
  if one == other { return }

  var above_first = first, above_second = second
  while above_first != one and above_second != other {
    above_first = attachments[above_first] / 2
    above_second = attachments[above_second] / 2
  }

  if above_second == other {
    hang(edit attachments, second, 2 * first)
    leaders[other] = one
  } else {
    hang(edit attachments, first, 2 * second + 1)
    leaders[one] = other
  }
}

inline fn leader_of(edit leaders: [u16], start: u16) -> u16 {
  var leader = leaders[start]
  while leaders[leader] != leader {
    leaders[leader] = leaders[leaders[leader]]
    leader = leaders[leader]
  }

  leaders[start] = leader
  leader
}

// Makes an entry the top of its tree, by turning the links above it around, and then attaches it.
inline fn hang(edit attachments: [Attachment], top: u16, attachment: Attachment) {
  var place = top, wanted = attachment
  loop {
    had = replace(edit attachments[place], wanted)
    if had / 2 == place { return }
    wanted = 2 * place + (1 - had % 2)
    place = had / 2
  }
}

// Returns the forest, and is then ready for another batch.
pub fn Builder.finish(edit self) -> Forest {
  entries = @entries[..@count]
  edit leaders = @leaders[..@count]
  var lowest = List.filled_by(entries.size, place => u16(place)), all_bits = u64(0)
  for place, entry in entries {
    leader = leader_of(edit leaders, u16(place))
    if entry < entries[lowest[leader]] { lowest[leader] = u16(place) }
    all_bits |= entry
  }

  for place, leader in leaders {
    if leader == u16(place) { hang(edit @attachments, lowest[place], 2 * lowest[place]) }
  }

  var forest = Forest.blank(u16(entries.size), records.width_of(all_bits))
  stride = forest.stride()
  for place, entry in entries {
    edit record = forest.bytes[place * stride..][..12]
    record.store_le16(0, @attachments[place])
    record.store_le16(2, lowest[leaders[place]])
    record.store_le64(4, entry)
  }

  @table.fill(no_place)
  for place, edit attachment in @attachments { attachment = u16(2 * place) }
  @count = 0
  (@links, @pairs) = (proof_only([]), proof_only([]))
  forest
}

// For each entry, `bytes` has its attachment, the place of its root, and the entry itself.
pub type Forest { pub readonly count: u16, pub readonly width: Width, mask: u64, bytes: List<u8> }

// An entry of a forest, and the places of its parent and its root.
pub data Member { entry: Entry, parent: u16, root: u16, is_first_in_link: Bool }

fn Forest.blank(count: u16, width: Width) -> Forest {
  mask = Layout { fields: 1, width }.mask()
  Forest { count, width, mask, bytes: List.filled(Int(count) * (4 + width) + padding, 0) }
}

inline fn Forest.stride(self) -> Size { 4 + @width }

pub inline fn Forest.at(self, place: u16) -> Member {
  record = @bytes[Int(place) * @stride()..][..12]
  Member {
    entry: record.load_le64(4) & @mask,
    parent: record.load_le16(0) / 2,
    root: record.load_le16(2),
    is_first_in_link: record.load_le16(0) % 2 == 1,
  }
}

// The input link between a member and its parent. Which comes first is hard to predict, so they're
// swapped without a branch.
pub inline fn Forest.link(self, member: Member) -> Link {
  parent = @at(member.parent).entry
  swap = (parent ^ member.entry) * u64(Int(member.is_first_in_link))
  Link { first: parent ^ swap, second: member.entry ^ swap }
}

const header_bytes = 3

pub fn Forest.write(self, edit spool: Spool) {
  spool.add(@count.le_bytes())
  spool.add([u8(@width)])
  spool.add(@bytes[..Int(@count) * @stride()])
}

// Reads the forest at `offset`, and moves that past it.
pub fn Forest.read(file: io.File, edit offset: Size) -> Forest {
  var header = [u8(0); header_bytes]
  temporary.read(file, offset, edit header)
  width = Width.of(header[2]) else fail temporary.damaged(file)
  var forest = Forest.blank(header.load_le16(0), width)
  size = Int(forest.count) * forest.stride()
  temporary.read(file, offset + header_bytes, edit forest.bytes[..size])
  offset += header_bytes + size
  forest
}
