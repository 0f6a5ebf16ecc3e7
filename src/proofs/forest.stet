part of forest

spec fn is_power_of_two(size: Int) -> Bool {
  any bits in 4..19 { size == 1 << bits }
}

proof fn masking_wraps(slot: Int, size: Int) {
  require is_power_of_two(size), 0 <= slot < size
  claim (slot + 1) & (size - 1) == if slot + 1 == size { 0 } else { slot + 1 }
}

// Probing from `start` passes `slot` before it reaches `end`.
spec fn is_between(start: Int, slot: Int, end: Int) -> Bool {
  if start <= end { start <= slot < end } else { start <= slot or slot < end }
}

spec fn home_of(entry: Entry, seed: u64, table_size: Int) -> Int {
  opaque
  if table_size < 16 or table_size > 1 << 18 { return 0 }
  first_slot(entry, seed, shift_for(table_size))
}

spec fn is_found_at(table: [u16], home: Int, slot: Int) -> Bool {
  every passed in 0..table.size {
    if is_between(home, passed, slot) { table[passed] != no_place }
  }
}

// The entries are all different, and probing for any of them reaches its place.
spec fn finds_all(table: [u16], entries: [Entry], seed: u64) -> Bool {
  is_power_of_two(table.size)
    and (every j in 0..entries.size {
      every i in 0..j { entries[i] != entries[j] }
    })
    and (every place in table { place == no_place or place < entries.size })
    and every place, entry in entries {
      any slot in 0..table.size {
        table[slot] == place and is_found_at(table, home_of(entry, seed, table.size), slot)
      }
    }
}

// If probing for the entry after the known ones reaches an empty slot, that entry is new.
proof fn probing_ends(table: [u16], entries: [Entry], count: u16, seed: u64, slot: Int) {
  require count < entries.size <= max_entries,
    finds_all(table, entries[..count], seed),
    0 <= slot < table.size

  spec home = home_of(entries[count], seed, table.size)

  require every passed in 0..table.size {
    if is_between(home, passed, slot) {
      table[passed] < count and entries[table[passed]] != entries[count]
    }
  }

  claim if table[slot] == no_place {
    finds_all(table.with_item_at(slot, count), entries[..count + 1], seed)
  }

  if table[slot] == no_place {
    prove every place in 0..Int(count) { entries[place] != entries[count] } by {
      prove entries[..count][place] == entries[place]
    }

    prove is_found_at(table.with_item_at(slot, count), home, slot)
    prove every place in 0..Int(count) { entries[..count + 1][place] == entries[..count][place] }
  }
}

spec fn are_their_places(pairs: [Pair], links: [Link], entries: [Entry]) -> Bool {
  pairs.size == links.size and every i, pair in pairs {
    pair.0 < entries.size
      and pair.1 < entries.size
      and links[i] == Link { first: entries[pair.0], second: entries[pair.1] }
  }
}

spec fn is_used(pairs: [Pair], place: Int) -> Bool {
  any pair in pairs { pair.0 == place or pair.1 == place }
}

// The pairs stand for the links, and every entry is in one.
spec fn are_places(pairs: [Pair], links: [Link], entries: [Entry]) -> Bool {
  are_their_places(pairs, links, entries)
    and every place in 0..entries.size { is_used(pairs, place) }
}

proof fn places_of_both(
  pairs: [Pair],
  links: [Link],
  more_pairs: [Pair],
  more_links: [Link],
  entries: [Entry],
  known: Int,
) {
  require 0 <= known <= entries.size, are_places(pairs, links, entries[..known])
  require are_their_places(more_pairs, more_links, entries)
  require every place in known..entries.size { is_used(more_pairs, place) }
  claim are_places(pairs + more_pairs, links + more_links, entries)
}
