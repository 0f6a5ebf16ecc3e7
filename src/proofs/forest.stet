part of forest

spec fn is_power_of_two(size: Int) -> Bool {
  any bits in 4..19 { size == 1 << bits }
}

proof fn masking_wraps(slot: Int, size: Int) {
  require is_power_of_two(size), 0 <= slot < size
  claim (slot + 1) & (size - 1) == if slot + 1 == size { 0 } else { slot + 1 }
}

// Probing from `start` passes `slot` before it reaches `end`.
spec fn is_between(start: Int, slot: Int, end: Int) -> Bool {
  if start <= end { start <= slot < end } else { start <= slot or slot < end }
}

spec fn home_of(entry: Entry, seed: u64, table_size: Int) -> Int {
  opaque
  if table_size < 16 or table_size > 1 << 18 { return 0 }
  first_slot(entry, seed, shift_for(table_size))
}

spec fn is_found_at(table: [u16], home: Int, slot: Int) -> Bool {
  every passed in 0..table.size {
    if is_between(home, passed, slot) { table[passed] != no_place }
  }
}

// The entries are all different, and probing for any of them reaches its place.
spec fn finds_all(table: [u16], entries: [Entry], seed: u64) -> Bool {
  is_power_of_two(table.size)
    and (every j in 0..entries.size {
      every i in 0..j { entries[i] != entries[j] }
    })
    and (every place in table { place == no_place or place < entries.size })
    and every place, entry in entries {
      any slot in 0..table.size {
        table[slot] == place and is_found_at(table, home_of(entry, seed, table.size), slot)
      }
    }
}

// If probing for the entry after the known ones reaches an empty slot, that entry is new.
proof fn probing_ends(table: [u16], entries: [Entry], count: u16, seed: u64, slot: Int) {
  require count < entries.size <= max_entries,
    finds_all(table, entries[..count], seed),
    0 <= slot < table.size

  spec home = home_of(entries[count], seed, table.size)

  require every passed in 0..table.size {
    if is_between(home, passed, slot) {
      table[passed] < count and entries[table[passed]] != entries[count]
    }
  }

  claim if table[slot] == no_place {
    finds_all(table.with_item_at(slot, count), entries[..count + 1], seed)
  }
}

spec fn are_their_places(pairs: [Pair], links: [Link], entries: [Entry]) -> Bool {
  pairs.size == links.size and every i, pair in pairs {
    pair.0 < entries.size
      and pair.1 < entries.size
      and links[i] == Link { first: entries[pair.0], second: entries[pair.1] }
  }
}

spec fn is_used(pairs: [Pair], place: Int) -> Bool {
  any pair in pairs { pair.0 == place or pair.1 == place }
}

// The pairs stand for the links, and every entry is in one.
spec fn are_places(pairs: [Pair], links: [Link], entries: [Entry]) -> Bool {
  are_their_places(pairs, links, entries)
    and every place in 0..entries.size { is_used(pairs, place) }
}

// For each place, the top of its tree, a depth that's greater than its parent's, and a height
// that's less than its leader's. The last two rule out loops.
spec data Shape { tops: List<Int> = [], depths: List<Int> = [], heights: List<Int> = [] }

spec fn are_tops(tops: [Int]) -> Bool {
  every top in tops { 0 <= top < tops.size and tops[top] == top }
}

spec fn has_shape(attachments: [Attachment], shape: Shape) -> Bool {
  (tops, depths) = (shape.tops, shape.depths)
  depths.size == tops.size <= attachments.size and are_tops(tops) and every place in 0..tops.size {
    spec parent = attachments[place] / 2
    parent < tops.size
      and tops[parent] == tops[place]
      and depths[place] >= 0
      and if tops[place] == place { parent == place } else { depths[parent] < depths[place] }
  }
}

spec fn lead_to(leaders: [u16], shape: Shape) -> Bool {
  (tops, heights) = (shape.tops, shape.heights)
  heights.size == tops.size <= leaders.size and are_tops(tops) and every place in 0..tops.size {
    spec leader = leaders[place]
    leader < tops.size
      and tops[leader] == tops[place]
      and if tops[place] == place { leader == place } else { heights[leader] > heights[place] }
  }
}

// One top now leads another.
spec fn raised(shape: Shape, leader: u16, follower: u16) -> Shape {
  require max(leader, follower) < shape.heights.size

  Shape {
    ..shape,
    heights: shape.heights.with_item_at(
      leader,
      max(shape.heights[leader], shape.heights[follower] + 1),
    ),
  }
}

// The attachment is to itself, or is one of the pairs, the right way round.
spec fn is_real(pairs: [Pair], place: Int, attachment: Attachment) -> Bool {
  attachment / 2 == place or any pair in pairs { stands_for(pair, place, attachment) }
}

spec fn stands_for(pair: Pair, place: Int, attachment: Attachment) -> Bool {
  if attachment % 2 == 1 {
    pair.0 == place and pair.1 == attachment / 2
  } else {
    pair.0 == attachment / 2 and pair.1 == place
  }
}

spec fn is_attached_by(pairs: [Pair], place: Int, attachment: Attachment) -> Bool {
  attachment / 2 <= place and any pair in pairs { stands_for(pair, place, attachment) }
}

spec fn are_real(pairs: [Pair], attachments: [Attachment], count: Int) -> Bool {
  count <= attachments.size
    and every place in 0..count { is_real(pairs, place, attachments[place]) }
}

// The attachments make trees of this shape out of the pairs, and the leaders know their tops.
spec fn is_joined_by(
  pairs: [Pair],
  attachments: [Attachment],
  leaders: [u16],
  shape: Shape,
) -> Bool {
  has_shape(attachments, shape)
    and are_real(pairs, attachments, shape.tops.size)
    and lead_to(leaders, shape)
}

spec fn is_in_one_tree(pair: Pair, shape: Shape) -> Bool {
  max(pair.0, pair.1) < shape.tops.size and shape.tops[pair.0] == shape.tops[pair.1]
}

// Places that were in one tree still are.
spec fn only_merged(after: Shape, before: Shape) -> Bool {
  before.tops.size <= after.tops.size
    and are_tops(before.tops)
    and every place, top in before.tops { after.tops[place] == after.tops[top] }
}

spec fn are_in_their_trees(chosen: [u16], tops: [Int]) -> Bool {
  chosen.size == tops.size
    and are_tops(tops)
    and every place, choice in chosen { choice < tops.size and tops[choice] == tops[place] }
}

// The next place is its own parent, or has an earlier one.
spec fn with_child(shape: Shape, parent: Int) -> Shape {
  Shape {
    tops: shape.tops + [shape.tops.get(parent) else parent],
    depths: shape.depths + [(shape.depths.get(parent) else 0) + 1],
    heights: shape.heights + [(shape.heights.get(parent) else 0) - 1],
  }
}

// The path from `top` has been turned around, and `next` is the place above it.
spec fn is_turning(
  after: [Attachment],
  before: [Attachment],
  shape: Shape,
  path: [u16],
  top: u16,
  attachment: Attachment,
  next: u16,
) -> Bool {
  is_turned(after, before, shape, path, top, attachment)
    and next < shape.tops.size
    and shape.tops[next] == shape.tops[top]
    and every place in path { shape.depths[next] < shape.depths[place] }
}

spec fn is_turned(
  after: [Attachment],
  before: [Attachment],
  shape: Shape,
  path: [u16],
  top: u16,
  attachment: Attachment,
) -> Bool {
  (tops, depths) = (shape.tops, shape.depths)
  after.size == before.size
    and top < tops.size <= after.size
    and depths.size == tops.size
    and (every place in 0..after.size {
      after[place] == before[place] or any turned in path { turned == place }
    })
    and (every place in path {
      place < tops.size and tops[place] == tops[top] and depths[place] <= depths[top]
    })
    and every place in path {
      if place == top {
        after[place] == attachment
      } else {
        path.has(after[place] / 2) and depths[after[place] / 2] > depths[place]
      }
    }
}

spec fn hung_tops(tops: [Int], top: u16, parent: u16) -> [Int] {
  require max(top, parent) < tops.size

  tops.map(each => if each != tops[top] {
    each
  } else if parent == top {
    Int(top)
  } else {
    tops[parent]
  })
}

// The path's depths are turned around too, and the rest of its tree goes below them all.
spec fn hung(shape: Shape, path: [u16], top: u16, parent: u16) -> Shape {
  require max(top, parent) < shape.tops.size == shape.depths.size

  (tops, depths) = (shape.tops, shape.depths)
  level = depths[parent] + depths[top] + 1
  Shape {
    ..shape,
    tops: hung_tops(tops, top, parent),
    depths: range_list(0, tops.size).map(place => {
      if tops[place] != tops[top] {
        depths[place]
      } else if any turned in path { turned == place } {
        level - depths[place]
      } else {
        level + depths[place] + 1
      }
    }),
  }
}

proof fn turning_keeps_a_shape(
  after: [Attachment],
  before: [Attachment],
  shape: Shape,
  path: [u16],
  top: u16,
  attachment: Attachment,
) {
  require has_shape(before, shape), is_turned(after, before, shape, path, top, attachment)
  require path.has(top), any turned in path { turned == shape.tops[top] }
  require attachment / 2 < shape.tops.size,
    attachment / 2 == top or shape.tops[attachment / 2] != shape.tops[top]
  claim has_shape(after, hung(shape, path, top, attachment / 2))
}

proof fn forest_is_the_answer(
  forest: Forest,
  links: [Link],
  pairs: [Pair],
  entries: [Entry],
  attachments: [Attachment],
  shape: Shape,
) {
  require forest.count == entries.size == shape.tops.size, are_places(pairs, links, entries)
  require every j in 0..entries.size {
    every i in 0..j { entries[i] != entries[j] }
  }

  require has_shape(attachments, shape), are_real(pairs, attachments, entries.size)
  require every pair in pairs { is_in_one_tree(pair, shape) }
  require every place, top in shape.tops {
    entries[top] <= entries[place]
      and forest.member(place) == member_of(entries[place], attachments[place], u16(top))
  }

  claim is_answer(edges_of(links), forest.labels()) and forest.has_trees()

  spec (edges, labels) = (edges_of(links), forest.labels())
  spec spanning = edges.filter(edge => answers.is_listed(edge, labels))
  prove every place, label in labels {
    label.key == entries[place] and label.value == entries[shape.tops[place]]
  }

  prove every place, label in labels { (label.key == label.value) == (shape.tops[place] == place) }
  prove every place, label in labels {
    shape.tops[place] == place
      or spanning.has(Row { key: label.link.first, value: label.link.second, link: label.link })
  } by {
    if shape.tops[place] != place { prove links.has(label.link) }
  }

  prove every place in 0..entries.size {
    shape.tops[place] == place
      or answers.are_linked(spanning, entries[place], entries[attachments[place] / 2])
  }

  prove every place, label in labels { are_joined(spanning, label.key, label.value) } by {
    joined_to_top(spanning, entries, attachments, shape, place)
  }

  prove every place, label in labels {
    label.key == label.value or are_joined(spanning, label.link.first, label.key)
  } by {
    if label.key != label.value {
      answers.edge_joins(spanning, entries[attachments[place] / 2], label.key)
    }
  }

  prove every i, edge in edges {
    labels[pairs[i].0].key == edge.key
      and labels[pairs[i].1].key == edge.value
      and labels[pairs[i].0].value == labels[pairs[i].1].value
  }

  prove answers.lists_each_once(edges, labels)
  prove answers.names_are_lowest(labels)
  answers.spanning_edges_show_the_answer(edges, labels, spanning)
}

proof fn joined_to_top(
  edges: [Row],
  entries: [Entry],
  attachments: [Attachment],
  shape: Shape,
  place: Int,
) {
  require has_shape(attachments, shape), 0 <= place < entries.size == shape.tops.size
  require every each in 0..entries.size {
    shape.tops[each] == each
      or answers.are_linked(edges, entries[each], entries[attachments[each] / 2])
  }

  decreases shape.depths[place]
  claim are_joined(edges, entries[place], entries[shape.tops[place]])

  if shape.tops[place] == place {
    answers.joins_itself(edges, entries[place])
  } else {
    spec parent = attachments[place] / 2
    joined_to_top(edges, entries, attachments, shape, parent)
    answers.edge_joins(edges, entries[place], entries[parent])
    answers.joins_through(edges, entries[place], entries[parent], entries[shape.tops[place]])
  }
}
