// Slow and obvious versions, which the tests compare the real code with.
import ./rows { Entry, Link, Row }

// The row's link repeats its entries, so a test can tell if the two get separated.
pub fn row_of(key: Entry, value: Entry) -> Row {
  Row { key, value, link: Link { first: key, second: value } }
}

pub fn sorted_distinct(rows: [Row]) -> List<Row> {
  var sorted = rows.sorted_by(row => (row.key, row.value))
  sorted.dedup()
  sorted
}

// The links that aren't named either way round. An entry that's then in none is linked to itself.
pub fn without(links: [Link], named: [Link]) -> List<Link> {
  var kept = links.filter(
    link => not named.has(link) and not named.has(Link { first: link.second, second: link.first })
  )
  for entry in links.flat_map(link => [link.first, link.second]) {
    if not kept.any(link => link.first == entry or link.second == entry) {
      kept.push(Link { first: entry, second: entry })
    }
  }

  kept
}

// Returns each entry and its cluster, in order. The lower name spreads along every link, until
// nothing changes.
pub fn clusters(links: [Link]) -> List<(Entry, Entry)> {
  var names = Map<Entry, Entry>(), changed = true
  for link in links {
    names[link.first] = link.first
    names[link.second] = link.second
  }

  while changed {
    changed = false
    for link in links {
      first = names.get(link.first) else panic("it was added above")
      second = names.get(link.second) else panic("it was added above")
      if first != second {
        names[link.first] = min(first, second)
        names[link.second] = min(first, second)
        changed = true
      }
    }
  }

  names.map((entry, name) => (entry, name)).sorted()
}

// Checks all that SPEC.md says of an answer, which lists entries and links with their clusters.
pub fn check_answer(input: [Link], entries: [(Entry, Entry)], connecting: [(Link, Entry)]) {
  expect entries == clusters(input)

  for (link, cluster) in connecting {
    expect input.has(link)
    expect entries.has((link.first, cluster))
  }

  for (entry, cluster) in entries {
    if entry == cluster {
      expect connecting.count(listed => listed.1 == cluster)
        == entries.count(listed => listed.1 == cluster) - 1
    }
  }

  // The connecting links make the same clusters by themselves.
  alone = entries.map(((entry, _)) => Link { first: entry, second: entry })
  expect clusters(alone + connecting.map(listed => listed.0)) == entries
}

pub fn check_labels(input: [Link], labels: [Row]) {
  joined = labels.filter(label => label.key != label.value)
  check_answer(
    input,
    labels.map(label => (label.key, label.value)),
    joined.map(label => (label.link, label.value)),
  )
}

// Returns the entries of the shortest chain, and of several the lowest. Each entry's best chain so
// far is extended along every link, until nothing changes.
pub fn chain(links: [Link], from: Entry, to: Entry) -> List<Entry>? {
  var best = Map<Entry, List<Entry>>(), changed = true
  best[from] = [from]
  while changed {
    changed = false
    for link in links {
      for (near, far) in [(link.first, link.second), (link.second, link.first)] {
        longer = (best.get(near) else continue) + [far]
        if best.get(far) is some(known) and (known.size, known) <= (longer.size, longer) {
          continue
        }

        best[far] = longer
        changed = true
      }
    }
  }

  best.get(to)
}

// The earliest link between two entries and its line, in an input that has only links.
pub fn earliest_link(links: [Link], one: Entry, other: Entry) -> (Link, Size) {
  index = links.find_where(
    link => (link.first, link.second) == (one, other) or (link.first, link.second) == (other, one)
  ) else panic("they aren't linked")
  (links[index], index + 1)
}
