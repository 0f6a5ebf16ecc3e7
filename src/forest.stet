// Joins a batch of links in memory, and keeps only those that hold its trees together.
//
// Each entry of the batch has a place, in the order that they first appeared. Every entry but a
// tree's lowest, which is its root, is attached to a neighbor by one input link.
part proofs/forest

import io
import ./answers { are_joined, is_answer }
import ./buffers
import ./hashing { golden_multiplier }
import ./records { Spool, Width, mask_of, padding }
import ./rows { Entry, Link, Row }
import ./temporary

// A place has to fit in 15 bits.
pub const max_entries = (1 << 15) - 1

pub type Capacity = Int where 2 <= it <= max_entries

// Twice the place of an entry's parent, plus one if their link has the child first. A root is its
// own parent.
type Attachment = u16

// No place is this high, so it marks an empty slot of the table.
const no_place: u16 = 0xffff

// Links are added this many at a time.
const group_size = 128

pub type Builder {
  seed: u64,
  table: List<u16>,  // A hash table of places, which is at most an eighth full.
  pub readonly count: Size = 0,
  entries: List<Entry>,
  attachments: List<Attachment>,  // It has a spare at the end, for writes that aren't wanted.
  leaders: List<u16>,  // A union-find, whose leaders are the trees' present tops.
  pub readonly links: ProofOnly<List<Link>> = proof_only([]),  // All of the batch's so far.
  pairs: ProofOnly<List<Pair>> = proof_only([]),  // The same.
  shape: ProofOnly<Shape> = proof_only(Shape {}),
}
  claim @count <= @entries.size <= max_entries
  claim finds_all(@table, @entries[..@count], @seed)
  claim are_places(@pairs, @links, @entries[..@count])
  claim @attachments.size == @entries.size + 1 and @leaders.size == @entries.size
  claim every place in @count..@entries.size { @attachments[place] == 2 * place }
  claim @shape.tops.size == @count and is_joined_by(@pairs, @attachments, @leaders, @shape)
  claim every pair in @pairs { is_in_one_tree(pair, @shape) }

// The places of a link's two entries.
type Pair = (u16, u16)

// The seed keeps an input from being made to collide in the table. It has no effect on the forest.
pub fn Builder.new(capacity: Capacity, seed: u64) -> Builder {
  Builder {
    seed,
    table: List.filled(1 << u64(8 * capacity - 1).bit_width(), no_place),
    entries: List.filled(capacity, 0),
    attachments: List.filled_by(capacity + 1, place => u16(2 * place)),
    leaders: List.filled(capacity, 0),
  }
}

pub fn Builder.entries_so_far(self) -> [Entry] { @entries[..@count] }

// How many more links are sure to fit.
pub fn Builder.room(self) -> Int { (@entries.size - @count) / 2 }

// Each step is a loop of its own, and none branches on what's hard to predict: whether an entry is
// new, and so whether a link closes a loop.
pub fn Builder.add(edit self, links: [Link]) {
  require links.size <= @room()
  claim @links == old @links + links

  var added: Size = 0
  while added < links.size {
    group = links[added..].first_items(group_size)
    @add_group(group)
    added += group.size
  }
}

inline fn Builder.add_group(edit self, group: [Link]) {
  require group.size <= group_size
  claim @links == old @links + group

  var pairs = [(u16(0), u16(0)); group_size]
  known = @count
  @count = find_places(group, edit pairs, edit @table, edit @entries, known, @seed)
  @links = proof_only(@links + group)
  @pairs = proof_only(@pairs + pairs[..group.size])
  join_pairs(
    edit pairs[..group.size],
    edit @attachments,
    edit @leaders,
    known,
    @count,
    @pairs,
    edit @shape,
  )
}

// The entries from `known` up to `count` are new.
inline fn join_pairs(
  edit pairs: [Pair],
  edit attachments: [Attachment],
  edit leaders: [u16],
  known: Size,
  count: Size,
  given: ProofOnly<List<Pair>>,
  edit shape: ProofOnly<Shape>,
) {
  proved require known <= count <= leaders.size <= max_entries
    and attachments.size == leaders.size + 1
  proved require every pair in pairs { pair.0 < count and pair.1 < count and given.has(pair) }
  proved require shape.tops.size == known and is_joined_by(given, attachments, leaders, shape)
  proved require every place in known..leaders.size { attachments[place] == 2 * place }
  claim shape.tops.size == count
    and is_joined_by(given, attachments, leaders, shape)
    and only_merged(shape, old shape)
  claim every place in count..leaders.size { attachments[place] == 2 * place }
  claim every pair in old pairs { is_in_one_tree(pair, shape) }

  left = attach_new_entries(edit pairs, edit attachments, known)
  inherit_leaders(edit leaders, attachments, known, count, edit shape)
  spec inherited = shape
  for i, (first, second) in pairs[..left] {
    invariant shape.tops.size == count
      and is_joined_by(given, attachments, leaders, shape)
      and only_merged(shape, inherited)
    invariant every k in 0..i { is_in_one_tree(pairs[k], shape) }

    if leaders[first] != leaders[second] {
      join_trees(edit attachments, edit leaders, first, second, given, edit shape)
    }
  }
}

// Finds the places of each link's entries, and gives a new entry the next. Returns the new count.
simd fn find_places(
  links: [Link],
  edit pairs: [Pair; group_size],
  edit table: [u16],
  edit entries: [Entry],
  known: Size,
  seed: u64,
) -> Size {
  require links.size <= group_size, table.size >= 2
  proved require known <= entries.size <= max_entries and finds_all(table, entries[..known], seed)
  claim known <= result <= entries.size and entries[..known] == (old entries)[..known]
  claim finds_all(table, entries[..result], seed)
  claim are_their_places(pairs[..links.size], links, entries[..result])
  claim every place in known..result { is_used(pairs[..links.size], place) }

  var count = u16(known)
  shift = shift_for(table.size)
  for i, link in links {
    invariant every place in known..Int(count) {
      any k in 0..i { pairs[k].0 == place or pairs[k].1 == place }
    }

    pairs[i].0 = place_of(link.first, edit table, edit entries, edit count, seed, shift)
    pairs[i].1 = place_of(link.second, edit table, edit entries, edit count, seed, shift)
  }

  count
}

inline fn place_of(
  entry: Entry,
  edit table: [u16],
  edit entries: [Entry],
  edit count: u16,
  seed: u64,
  shift: Int,
) -> u16 {
  proved require count <= entries.size <= max_entries and finds_all(table, entries[..count], seed)
  proved require shift == shift_for(table.size)
  claim result < count <= entries.size and entries[result] == entry
  claim count == old count or (count == old count + 1 and result == old count)
  claim every place in 0..Int(old count) { entries[place] == (old entries)[place] }
  claim finds_all(table, entries[..count], seed)

  var slot = first_slot(entry, seed, shift)
  entries[count] = entry
  loop {
    // Each slot so far has another entry, so an empty one shows that this entry is new.
    invariant every passed in 0..table.size {
      if is_between(first_slot(entry, seed, shift), passed, slot) {
        table[passed] < count and entries[table[passed]] != entry
      }
    }

    place = min(table[slot], count)
    if entries[place] == entry {
      proof probing_ends(table, entries, count, seed, slot)
      table[slot] = place
      count += u16(Int(place == count))
      return place
    }

    proof masking_wraps(slot, table.size)
    slot = (slot + 1) & (table.size - 1)
  }
}

inline fn shift_for(table_size: Size) -> Int { 65 - u64(table_size).bit_width() }

inline fn first_slot(entry: Entry, seed: u64, shift: Int) -> Int {
  require 1 <= shift < 64

  Int(((entry ^ seed) *% golden_multiplier) >> shift)
}

// A link with a new entry can't close a loop, so that entry attaches to the other. Moves the other
// links to the front, and returns how many they are.
simd fn attach_new_entries(
  edit pairs: [Pair],
  edit attachments: [Attachment],
  known: Size,
) -> Size {
  proved require attachments.size <= max_entries + 1
  proved require every pair in pairs { max(pair.0, pair.1) < attachments.size - 1 }
  claim result <= pairs.size and every k in 0..result { (old pairs).has(pairs[k]) }
  claim every place in 0..attachments.size - 1 {
    attachments[place] == (old attachments)[place]
      or (place >= known and is_attached_by(old pairs, place, attachments[place]))
  }

  claim every pair in old pairs {
    (any k in 0..result { pairs[k] == pair })
      or attachments[max(pair.0, pair.1)] / 2 == min(pair.0, pair.1)
  }

  var next_new = known, left: Size = 0
  spare = attachments.size - 1
  for i in 0..pairs.size {
    invariant left <= i
      and next_new >= known
      and every k in i..pairs.size { pairs[k] == (old pairs)[k] }

    invariant every j in 0..i {
      spec pair = (old pairs)[j]
      max(pair.0, pair.1) < next_new
        and ((any k in 0..left { pairs[k] == pair })
          or attachments[max(pair.0, pair.1)] / 2 == min(pair.0, pair.1))
    }

    (first, second) = pairs[i]
    child = Int(max(first, second))
    is_new = Int(child >= next_new)
    attachments[spare + is_new * (child - spare)] =
      2 * min(first, second) + u16(Int(first > second))
    next_new = max(next_new, child + 1)
    pairs[left] = (first, second)
    left += 1 - is_new
  }

  left
}

inline fn inherit_leaders(
  edit leaders: [u16],
  attachments: [Attachment],
  known: Size,
  count: Size,
  edit shape: ProofOnly<Shape>,
) {
  require known <= count <= leaders.size, count <= attachments.size
  proved require shape.tops.size == known
    and has_shape(attachments, shape)
    and lead_to(leaders, shape)
  proved require every place in known..count { attachments[place] / 2 <= place }
  claim shape.tops.size == count and has_shape(attachments, shape) and lead_to(leaders, shape)
  claim every place in 0..known { shape.tops[place] == (old shape).tops[place] }

  for place in known..count {
    leaders[place] = u16(place)
    leaders[place] = leaders[attachments[place] / 2]
    shape = proof_only(with_child(shape, attachments[place] / 2))
  }
}

// Hangs one tree from the other, unless they're the same. It's the one whose entry is nearer its
// top, so the work is never more than the size of the smaller.
fn join_trees(
  edit attachments: [Attachment],
  edit leaders: [u16],
  first: u16,
  second: u16,
  given: ProofOnly<List<Pair>>,
  edit shape: ProofOnly<Shape>,
) {
  proved require is_joined_by(given, attachments, leaders, shape) and given.has((first, second))
  proved require max(first, second) < shape.tops.size <= max_entries
  claim is_joined_by(given, attachments, leaders, shape)
    and shape.tops.size == (old shape).tops.size
  claim only_merged(shape, old shape) and is_in_one_tree((first, second), shape)
  claim every place in shape.tops.size..attachments.size {
    attachments[place] == (old attachments)[place]
  }

  one = leader_of(edit leaders, first, shape)
  other = leader_of(edit leaders, second, shape)
  if one == other { return }

  var above_first = first, above_second = second
  while above_first != one and above_second != other {
    above_first = attachments[above_first] / 2
    above_second = attachments[above_second] / 2
  }

  if above_second == other {
    hang(edit attachments, second, 2 * first, given, edit shape)
    leaders[other] = one
    shape = proof_only(raised(shape, one, other))
  } else {
    hang(edit attachments, first, 2 * second + 1, given, edit shape)
    leaders[one] = other
    shape = proof_only(raised(shape, other, one))
  }
}

inline fn leader_of(edit leaders: [u16], start: u16, shape: ProofOnly<Shape>) -> u16 {
  proved require lead_to(leaders, shape) and start < shape.tops.size
  claim lead_to(leaders, shape) and result == shape.tops[start] and leaders[start] == result
  claim every place in 0..shape.tops.size {
    if (old leaders)[place] == shape.tops[place] { leaders[place] == shape.tops[place] }
  }

  var leader = leaders[start]
  while leaders[leader] != leader {
    leaders[leader] = leaders[leaders[leader]]
    leader = leaders[leader]
  }

  leaders[start] = leader
  leader
}

// Makes an entry the top of its tree, by turning the links above it around, and then attaches it to
// itself or to another tree.
inline fn hang(
  edit attachments: [Attachment],
  top: u16,
  attachment: Attachment,
  given: ProofOnly<List<Pair>>,
  edit shape: ProofOnly<Shape>,
) {
  proved require has_shape(attachments, shape) and are_real(given, attachments, shape.tops.size)
  proved require max(top, attachment / 2) < shape.tops.size <= max_entries
    and is_real(given, top, attachment)
  proved require attachment / 2 == top or shape.tops[attachment / 2] != shape.tops[top]
  claim has_shape(attachments, shape) and are_real(given, attachments, shape.tops.size)
  claim shape.tops == hung_tops((old shape).tops, top, attachment / 2)
    and shape.heights == (old shape).heights
  claim every place in shape.tops.size..attachments.size {
    attachments[place] == (old attachments)[place]
  }

  var place = top, wanted = attachment
  spec var path = List<u16>()
  loop {
    invariant is_turning(attachments, old attachments, old shape, path, top, attachment, place)
      and identical(shape, old shape)
    invariant are_real(given, attachments, shape.tops.size) and is_real(given, place, wanted)
    invariant if path.is_empty() {
      place == top and wanted == attachment
    } else {
      path.has(top) and path.has(wanted / 2)
    }

    had = replace(edit attachments[place], wanted)
    spec path = path + [place]
    if had / 2 == place { break }
    wanted = 2 * place + (1 - had % 2)
    place = had / 2
  }

  proof turning_keeps_a_shape(attachments, old attachments, shape, path, top, attachment)
  shape = proof_only(hung(shape, path, top, attachment / 2))
}

// Returns the forest, and is then ready for another batch.
pub fn Builder.finish(edit self) -> Forest {
  claim is_answer(edges_of(old @links), result.labels()) and result.has_trees()
  claim @links.is_empty()

  entries = @entries[..@count]
  edit leaders = @leaders[..@count]
  (lowest, all_bits) = find_lowest(entries, edit leaders, @shape)
  hang_from_lowest(edit @attachments, leaders, lowest, @pairs, edit @shape)
  forest = pack(entries, @attachments, leaders, lowest, records.width_of(all_bits))
  proof forest_is_the_answer(forest, @links, @pairs, entries, @attachments, @shape)

  @table.fill(no_place)
  for place, edit attachment in @attachments { attachment = u16(2 * place) }
  @count = 0
  (@links, @pairs, @shape) = (proof_only([]), proof_only([]), proof_only(Shape {}))
  forest
}

// Leads each place straight to its top. Returns the place of the lowest entry under each top, and
// the bits that are set in any entry.
inline fn find_lowest(
  entries: [Entry],
  edit leaders: [u16],
  shape: ProofOnly<Shape>,
) -> (List<u16>, u64) {
  proved require lead_to(leaders, shape) and shape.tops.size == entries.size == leaders.size
  claim every place in 0..entries.size {
    leaders[place] == shape.tops[place] and entries[place] <= result.1
  }

  claim are_in_their_trees(result.0, shape.tops)
  claim every place in 0..entries.size { entries[result.0[shape.tops[place]]] <= entries[place] }

  var lowest = List.filled_by(entries.size, place => u16(place)), all_bits = u64(0)
  for place, entry in entries {
    invariant lead_to(leaders, shape) and are_in_their_trees(lowest, shape.tops)
    invariant every done in 0..place {
      leaders[done] == shape.tops[done]
        and entries[done] <= all_bits
        and entries[lowest[shape.tops[done]]] <= entries[done]
    }

    leader = leader_of(edit leaders, u16(place), shape)
    if entry < entries[lowest[leader]] { lowest[leader] = u16(place) }
    all_bits |= entry
  }

  (lowest, all_bits)
}

inline fn hang_from_lowest(
  edit attachments: [Attachment],
  leaders: [u16],
  lowest: [u16],
  given: ProofOnly<List<Pair>>,
  edit shape: ProofOnly<Shape>,
) {
  proved require has_shape(attachments, shape) and are_real(given, attachments, shape.tops.size)
  proved require leaders.size == shape.tops.size <= max_entries
    and are_in_their_trees(lowest, shape.tops)
  proved require every place, leader in leaders { leader == shape.tops[place] }
  claim has_shape(attachments, shape) and are_real(given, attachments, shape.tops.size)
  claim shape.tops.size == leaders.size
    and every place, leader in leaders { shape.tops[place] == lowest[leader] }

  for place, leader in leaders {
    invariant shape.tops.size == leaders.size and every each, top in leaders {
      shape.tops[each] == if top < place { lowest[top] } else { top }
    }

    if leader == u16(place) {
      hang(edit attachments, lowest[place], 2 * lowest[place], given, edit shape)
    }
  }
}

inline fn pack(
  entries: [Entry],
  attachments: [Attachment],
  leaders: [u16],
  lowest: [u16],
  width: Width,
) -> Forest {
  proved require every entry in entries { entry <= mask_of(width) }
  claim result.count == entries.size
  claim every place, entry in entries {
    place < min(attachments.size, leaders.size)
      and leaders[place] < lowest.size
      and result.member(place) == member_of(entry, attachments[place], lowest[leaders[place]])
  }

  var forest = Forest.blank(u16(entries.size), width)
  for place, entry in entries {
    forest.put(place, entry, attachments[place], lowest[leaders[place]])
  }

  forest
}

// It overwrites the start of the next place.
inline fn Forest.put(edit self, place: Size, entry: Entry, attachment: Attachment, root: u16) {
  proved require entry <= @mask
  claim @count == old @count and @width == old @width
  claim @member(place) == member_of(entry, attachment, root)
  claim every earlier in 0..place { @member(earlier) == (old self).member(earlier) }

  edit record = @bytes[place * @stride()..][..12]
  record.store_le16(0, attachment)
  record.store_le16(2, root)
  record.store_le64(4, entry)
}

// For each entry, `bytes` has its attachment, the place of its root, and the entry itself.
pub type Forest { pub readonly count: u16, pub readonly width: Width, mask: u64, bytes: List<u8> }
  claim @mask == mask_of(@width)

// An entry of a forest, and the places of its parent and its root.
pub data Member { entry: Entry, parent: u16, root: u16, is_first_in_link: Bool }

fn Forest.blank(count: u16, width: Width) -> Forest {
  mask = mask_of(width)
  size = Int(count) * (4 + width) + padding
  Forest { count, width, mask, bytes: buffers.zeros(size, 1 << u64(size - 1).bit_width()) }
}

inline fn Forest.stride(self) -> Size { 4 + @width }

pub inline fn Forest.at(self, place: u16) -> Member {
  claim result == @member(place)

  record = @bytes[Int(place) * @stride()..][..12]
  Member {
    entry: record.load_le64(4) & @mask,
    parent: record.load_le16(0) / 2,
    root: record.load_le16(2),
    is_first_in_link: record.load_le16(0) % 2 == 1,
  }
}

// The input link between a member and its parent. Which comes first is hard to predict, so they're
// swapped without a branch.
pub inline fn Forest.link(self, member: Member) -> Link {
  claim result == @link_of(member)

  parent = @at(member.parent).entry
  swap = (parent ^ member.entry) * u64(Int(member.is_first_in_link))
  Link { first: parent ^ swap, second: member.entry ^ swap }
}

// What `at` returns.
pub spec fn Forest.member(self, place: Int) -> Member {
  opaque

  at = place * (4 + @width)
  member_of(
    (@bytes.le64(at + 4) else 0) & @mask,
    @bytes.le16(at) else 0,
    @bytes.le16(at + 2) else 0,
  )
}

spec fn member_of(entry: Entry, attachment: Attachment, root: u16) -> Member {
  Member { entry, parent: attachment / 2, root, is_first_in_link: attachment % 2 == 1 }
}

spec fn Forest.link_of(self, member: Member) -> Link {
  (child, parent) = (member.entry, @member(member.parent).entry)
  if member.is_first_in_link {
    Link { first: child, second: parent }
  } else {
    Link { first: parent, second: child }
  }
}

// Each entry, its root, and the link to its parent.
pub spec fn Forest.labels(self) -> [Row] {
  opaque

  claim result.size == @count and every place, label in result { label == @label(place) }

  range_list(0, @count).map(place => @label(place))
}

spec fn Forest.label(self, place: Int) -> Row {
  member = @member(place)
  Row { key: member.entry, value: @member(member.root).entry, link: @link_of(member) }
}

// An entry's parent is in the same tree, and only a root is its own.
pub spec fn Forest.has_trees(self) -> Bool {
  every place in 0..Int(@count) {
    spec member = @member(place)
    max(member.parent, member.root) < @count
      and @member(member.parent).root == member.root
      and (member.parent == place) == (member.root == place)
  }
}

spec fn edges_of(links: [Link]) -> [Row] {
  links.map(link => Row { key: link.first, value: link.second, link })
}

const header_bytes = 3

pub fn Forest.write(self, edit spool: Spool) {
  spool.add(@count.le_bytes())
  spool.add([u8(@width)])
  spool.add(@bytes[..Int(@count) * @stride()])
}

// Reads the forest at `offset`, and moves that past it.
pub fn Forest.read(file: io.File, edit offset: Size) -> Forest {
  var header = [u8(0); header_bytes]
  temporary.read(file, offset, edit header)
  width = Width.of(header[2]) else fail temporary.damaged(file)
  var forest = Forest.blank(header.load_le16(0), width)
  size = Int(forest.count) * forest.stride()
  temporary.read(file, offset + header_bytes, edit forest.bytes[..size])
  offset += header_bytes + size
  forest
}
