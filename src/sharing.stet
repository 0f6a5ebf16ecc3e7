// Finds the entries that are in more than one batch, by sorting every batch's entries on disk, and
// sends word of them back to their batches.
//
// That word is a note, whose key has one of the entry's positions (note_keys.stet). Its other field
// is what the entry is called: at first its own number, and in the end its cluster's name.
import io
import ./batches { Batches, ForestReader }
import ./bins { Bins, Cursor, Dealer, Format }
import ./budget { Batching }
import ./forest { Forest }
import ./hashing { golden_multiplier }
import ./lanes
import ./note_keys
import ./parts { Part }
import ./ranges { Ranges }
import ./records { Layout, Spool }
import ./rows { Entry }
import ./tapes { Tape }
import ./temporary { TempError }

// The notes of the shared entries, which the files have in order of entry.
pub type Shared { format: Format, position_count: Size, files: List<io.File>, sizes: List<Size> }

// Also returns the notes by position.
pub fn find_shared(batches: Batches, folder: Path, plan: Batching) -> (Shared, Bins) {
  position_count = batches.position_count()
  layout = batches.format.layout
  by_entry = deal_positions(batches)

  format = Format { folder, room: plan.note_room, layout }
  lane_count = min(plan.lane_count, by_entry.count())
  files = List.filled_by(lane_count, _ => temporary.create(folder))
  var notes =
    Bins(format, even_ranges(position_count, format.bin_count(position_count)), lane_count)
  results = lanes.map(lane_count, lane => {
    var dealer = notes.dealer(lane), spool = Spool(files[lane], plan.room.spool_bytes)
    (first, end) =
      (by_entry.count() * lane / lane_count, by_entry.count() * (lane + 1) / lane_count)
    each_shared(by_entry, Cursor(first, end), note => {
      dealer.push(note)
      spool.push(layout, note)
    })

    (dealer.finish(), spool.finish())
  })

  for (piles, _) in results { notes.add_lane(piles) }
  (Shared { format, position_count, files, sizes: results.map(result => result.1) }, notes)
}

// Each record is an entry and one of its positions.
fn deal_positions(batches: Batches) -> Bins {
  var bins = Bins(batches.format, batches.by_entry, batches.lane_count())
  results = lanes.map(batches.lane_count(), lane => {
    var dealer = bins.dealer(lane), reader = batches.reader(lane)
    while reader.next() is some((forest, start)) { deal_forest(forest, start, edit dealer) }

    dealer.finish()
  })

  for piles in take results { bins.add_lane(piles) }
  bins
}

simd fn deal_forest(forest: Forest, start: Size, edit dealer: Dealer) {
  for place in 0..forest.count { dealer.push([forest.at(place).entry, u64(start + place)]) }
}

fn even_ranges(position_count: Size, count: Size) -> Ranges {
  step = max(position_count.ceil_div(count), 1)
  Ranges.ending_at(List.filled_by(count - 1, i => note_keys.highest_before(step * (i + 1))))
}

// Visits the notes for some bins' entries, in order.
fn each_shared<E>(by_entry: Bins, take cursor: Cursor, visit: fn([u64; 2]) fails E | TempError) {
  var latest: Entry? = none, part = by_entry.empty_part()
  while by_entry.next_part(edit cursor, edit part) {
    if not part.is_common { drop_most_singles(edit part) }
    part.sort()
    for i, offset in part.order {
      entry = part.field(offset, 0)
      is_repeat = latest == entry
      is_repeated = part.order.get(i + 1).map(next => part.field(next, 0)) == entry
      if is_repeat or is_repeated or part.is_common {
        visit([note_keys.of(part.field(offset, 1), is_repeat), entry])
      }

      latest = entry
    }
  }
}

// An entry whose hash no other record has isn't shared. That's usually nearly all of them, and it's
// much quicker to see than sorting them is.
simd fn drop_most_singles(edit part: Part) {
  // An entry that has several records keeps them all, and none gains one.
  claim every entry: Entry {
    spec (had, has) =
      (records_of(old part, old part.order, entry), records_of(old part, part.order, entry))
    has == had or (had.size == 1 and has.is_empty())
  }

  claim part.bytes == old part.bytes and part.layout == old part.layout

  shift = 62 - u64(part.order.size).bit_width()
  var counts = List.filled(1 << (64 - shift), u8(0)), kept = 0
  for i, offset in part.order {
    invariant every slot, count in counts {
      count == min(part.order[..i].count(each => hash_of(part, each, shift) == slot), 2)
    }

    invariant every k in 0..i { 0 <= hash_of(part, part.order[k], shift) < counts.size }

    edit count = counts[hash(part.field(offset, 0), shift)]
    count = min(count + 1, 2)
  }

  for i in 0..part.order.size {
    invariant 0 <= kept <= i
      and part.order.size == old part.order.size
      and part.order[i..] == (old part.order)[i..]

    offset = part.order[i]
    part.order[kept] = offset
    kept += Int(counts[hash(part.field(offset, 0), shift)] == 2)
  }

  part.order.truncate(kept)
  prove every entry: Entry {
    records_of(old part, part.order, entry)
      == if counts.get(hash(entry, shift)) == 2 {
        records_of(old part, old part.order, entry)
      } else {
        []
      }
  }

  prove every entry: Entry {
    records_of(old part, old part.order, entry).size
      <= (old part.order).count(each => hash_of(old part, each, shift) == hash(entry, shift))
  } by {
    same_entry_same_hash(old part, old part.order, entry, shift)
  }
}

proof fn same_entry_same_hash(part: Part, offsets: [u32], entry: Entry, shift: Int) {
  require 1 <= shift < 64
  claim records_of(part, offsets, entry).size
    <= offsets.count(each => hash_of(part, each, shift) == hash(entry, shift))

  if offsets.size > 0 {
    same_entry_same_hash(part, offsets[..offsets.size - 1], entry, shift)
  }
}

spec fn records_of(part: Part, offsets: [u32], entry: Entry) -> [u32] {
  offsets.filter(offset => part.field_at(offset, 0) == entry)
}

spec fn hash_of(part: Part, offset: u32, shift: Int) -> Int {
  require 1 <= shift < 64

  hash(part.field_at(offset, 0), shift)
}

// Entries that are close together never collide.
inline fn hash(entry: Entry, shift: Int) -> Int {
  require 1 <= shift < 64

  Int((entry *% golden_multiplier) >> shift)
}

// Returns the notes by position again, now with their clusters' names. A shared entry with no label
// was left with no links, so it's the lowest in its cluster.
pub fn Shared.into_named_notes(take self, edit labels: Tape) -> Bins {
  Format { layout, room, .. } = @format
  count = @format.bin_count(@sizes.sum() / layout.size())
  var notes = Bins(@format, even_ranges(@position_count, count), 1)
  var dealer = notes.dealer(0)
  for lane, file in @files {
    records.each_record<2>(file, @sizes[lane], layout, room.spool_bytes, note => {
      dealer.push([note[0], labels.seek(note[1])?.value else note[1]])
    })
  }

  labels.rewind()
  notes.add_lane(dealer.finish())
  notes
}

// One of a shared entry's positions is its `first`, so that it's listed once.
pub type Role = private | first | repeat

pub data Note { place: u16, role: Role, name: Entry }

// A forest, its first position, and the notes on its shared entries.
pub data Batch { forest: Forest, start: Size, notes: List<Note> = [] }

pub fn Batch.roles(self) -> List<Role> {
  var roles = List.filled(@forest.count, Role.private)
  for note in @notes { roles[note.place] = note.role }
  roles
}

// What each tree of a batch is called.
pub type Names { batch: read Batch, note_by_root: List<u16> }

pub fn Batch.names(self) -> Names {
  var note_by_root = List.filled(@forest.count, u16.max_value())
  for i, note in @notes { note_by_root[@forest.at(note.place).root] = u16(i) }
  Names { batch: self, note_by_root }
}

pub inline fn Names.of(self, root: u16) -> Entry {
  @batch.notes.get(@note_by_root[root])?.name else @batch.forest.at(root).entry
}

// Visits one lane's batches in order.
pub fn each_batch<E>(
  batches: Batches,
  notes: Bins,
  lane: Size,
  visit: fn(Batch) fails E | TempError,
) {
  var reader = batches.reader(lane)
  (forest, start) = reader.next() else return
  end = batches.first_position(lane + 1)
  var batch = Batch { forest, start }
  first_bin = notes.bin_of(note_keys.lowest_from(start))
  last_bin = notes.bin_of(note_keys.highest_before(end))
  notes.each_sorted(first_bin, last_bin + 1, part => {
    for offset in part.order {
      key = part.field(offset, 0)
      position = note_keys.position_in(key)
      if not (start <= position < end) { continue }
      while position >= batch.start + batch.forest.count {
        visit(batch)
        if not batch.advance(edit reader) { panic("a lane's positions are all in its forests") }
      }

      batch.notes.push(Note {
        place: u16(position - batch.start),
        role: if note_keys.marks_repeat(key) { :repeat } else { :first },
        name: part.field(offset, 1),
      })
    }
  })

  loop {
    visit(batch)
    if not batch.advance(edit reader) { return }
  }
}

// Becomes the next batch, or returns false if there's none. It keeps the notes' buffer.
fn Batch.advance(edit self, edit reader: ForestReader) -> Bool {
  (forest, start) = reader.next() else return false
  (@forest, @start) = (forest, start)
  @notes.clear()
  true
}
