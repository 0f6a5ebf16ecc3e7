// The first round of shrinking a long input, and the way back.
//
// An entry that's in only one batch has all its links there, so it can attach to its parent in that
// batch's forest without waiting for any other. What's left are the shared entries and the roots.
// Each of those is relabeled as an edge to the nearest one above it. A tree's links are usually
// listed together, so few are left.
import io
import ./batches { Batches }
import ./bins { Bins, Dealer, Format, Pile }
import ./budget { Batching }
import ./forest { Forest }
import ./lanes
import ./ranges
import ./records { Layout, Spool }
import ./rows { Entry, Link, Row }
import ./sharing { Batch, Names, Role, Shared }
import ./tapes { Tape }
import ./temporary { TempError }

pub type FirstRound {
  folder: Path,
  plan: Batching,
  batches: Batches,
  shared: Shared,
  pub readonly attached: Size,  // How many entries attached.
}

// The edges that the round left, in a file for each lane.
pub type Remainder { layout: Layout, buffer_bytes: Size, files: List<io.File>, sizes: List<Size> }

pub fn Remainder.count(self) -> Size { @sizes.sum() / @layout.size() }

pub inline fn Remainder.each<E>(take self, visit: fn(Row) fails E | TempError) {
  for lane, file in @files {
    records.each_record<4>(file, @sizes[lane], @layout, @buffer_bytes, edge => {
      visit(rows.edge(edge[0], edge[1], Link { first: edge[2], second: edge[3] }))
    })
  }
}

pub fn shrink(take batches: Batches, folder: Path, plan: Batching) -> (FirstRound, Remainder) {
  (shared, notes) = sharing.find_shared(batches, folder, plan)
  layout = Layout { fields: 4, width: batches.width() }
  files = List.filled_by(batches.lane_count(), _ => temporary.create(folder))
  results = lanes.map(files.size, lane => {
    var spool = Spool(files[lane], plan.room.spool_bytes), count: Size = 0
    sharing.each_batch(batches, notes, lane, batch => {
      count += attach(batch, layout, edit spool)
    })

    (spool.finish(), count)
  })

  (sizes, attached) = (results.map(result => result.0), results.sum(result => result.1))
  remainder = Remainder { layout, buffer_bytes: plan.room.spool_bytes, files, sizes }
  (FirstRound { folder, plan, batches, shared, attached }, remainder)
}

// Writes the edges that are left, and returns how many entries attached.
fn attach(batch: Batch, layout: Layout, edit edges: Spool) -> Size {
  forest = batch.forest

  // A step up from each entry that attached. The others lead to themselves.
  var above = List.filled_by(forest.count, place => forest.at(u16(place)).parent)
  for note in batch.notes { above[note.place] = note.place }

  for note in batch.notes {
    member = forest.at(note.place)
    if member.parent != note.place {
      top = forest.at(climb(edit above, member.parent))
      link = forest.link(member)
      edges.push(layout, [member.entry, top.entry, link.first, link.second])
    }
  }

  var attached: Size = 0
  for place, step in above { attached += Int(step != u16(place)) }
  attached
}

// It halves the path as it goes, so that long ones aren't climbed again and again.
fn climb(edit above: [u16], start: u16) -> u16 {
  var place = start
  while above[place] != place {
    above[place] = above[above[place]]
    place = above[place]
  }

  place
}

// The two halves of an answer, and what their records hold.
pub type Section =
  | entries  // an entry, and its cluster
  | links    // a cluster, and the two entries of one of its connecting links

// The entries are in their bins. The links aren't yet, so that they can be dealt while the entries
// are being written.
pub type Unwound {
  pub readonly plan: Batching,
  pub readonly entries: Bins,
  links: Bins,
  batches: Batches,
  notes: Bins,
  labels: Tape,
}

// Takes the labels of the entries that the round left linked.
pub fn FirstRound.unwind(take self, take labels: Tape) -> Unwound {
  FirstRound { folder, plan, batches, shared, .. } = take self
  notes = shared.into_named_notes(edit labels)
  layout = Layout { fields: 2, width: batches.width() }
  entry_format = Format { folder, room: plan.room, layout }
  link_format = Format { ..entry_format, layout: Layout { ..layout, fields: 3 } }

  stride = link_format.stride(batches.position_count())
  (entries, names) = deal_entries(batches, notes, entry_format, stride)

  // There's an extra lane, for the links that the later rounds chose.
  links = Bins(link_format, link_format.ranges_for(names, stride), batches.lane_count() + 1)
  Unwound { plan, entries, links, batches, notes, labels }
}

// Also samples the connecting links' clusters. Every entry has one such link, unless it's the name.
fn deal_entries(
  batches: Batches,
  notes: Bins,
  format: Format,
  stride: Size,
) -> (Bins, List<Entry>) {
  var bins = Bins(format, batches.by_entry, batches.lane_count()), sample = List<Entry>()
  results = lanes.map(batches.lane_count(), lane => {
    var dealer = bins.dealer(lane), sampled = List<Entry>()
    sharing.each_batch(batches, notes, lane, batch => {
      (roles, names) = (batch.roles(), batch.names())
      deal_batch_entries(batch.forest, roles, names, edit dealer)
      ranges.each_sampled(batch.start, batch.start + roles.size, stride, position => {
        place = u16(position - batch.start)
        member = batch.forest.at(place)
        name = names.of(member.root)
        if roles[place] is not :repeat and name != member.entry { sampled.push(name) }
      })
    })

    (dealer.finish(), sampled)
  })

  for (piles, sampled) in take results {
    bins.add_lane(piles)
    sample.extend(sampled)
  }

  (bins, sample)
}

// A tree's entries are usually side by side, so its name is only looked up when the root changes.
simd fn deal_batch_entries(forest: Forest, roles: [Role], names: Names, edit dealer: Dealer) {
  var root = u16.max_value(), name: Entry = 0
  for place in 0..forest.count {
    member = forest.at(place)
    if member.root != root { (root, name) = (member.root, names.of(member.root)) }
    if roles[place] is not :repeat { dealer.push([member.entry, name]) }
  }
}

pub fn Unwound.lane_count(self) -> Size { @batches.lane_count() }

// Deals the links by which one lane's entries attached.
pub fn Unwound.deal_links(self, lane: Size) -> List<Pile> {
  var dealer = @links.dealer(lane)
  sharing.each_batch(@batches, @notes, lane, batch => {
    deal_batch_links(batch.forest, batch.roles(), batch.names(), edit dealer)
  })

  dealer.finish()
}

// What `deal_links` returned for each lane.
pub type Dealt = List<List<Pile>>

pub fn Unwound.into_links(take self, take dealt: Dealt) -> Bins {
  require dealt.size == @lane_count()

  var links = take @links
  for piles in take dealt { links.add_lane(piles) }

  var dealer = links.dealer(@batches.lane_count())
  @labels.each(label => {
    if label.key != label.value {
      dealer.push([label.value, label.link.first, label.link.second])
    }
  })

  links.add_lane(dealer.finish())
  links
}

simd fn deal_batch_links(forest: Forest, roles: [Role], names: Names, edit dealer: Dealer) {
  var root = u16.max_value(), name: Entry = 0, bin = 0
  for place in 0..forest.count {
    member = forest.at(place)
    if member.root != root {
      (root, name) = (member.root, names.of(member.root))
      bin = dealer.bin_of(name)
    }

    if roles[place] is :private and place != root {
      link = forest.link(member)
      dealer.push_to(bin, [name, link.first, link.second])
    }
  }
}
