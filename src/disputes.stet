// The links that `--without` leaves out.
//
// Their entries are still in the input, and may be in no other link. So such a link isn't just
// dropped. It gives way to a link from each of its entries to itself, which joins nothing and is
// never shown.
import ./rows { Entry, Link }

// Each pair has its lower entry first.
pub type Disputes { pairs: Set<(Entry, Entry)> }

pub fn Disputes.new(named: [Link]) -> Disputes {
  // Just the named links are left out, either way round.
  claim every link: Link {
    result.leaves_out(link)
      == (named.has(link) or named.has(Link { first: link.second, second: link.first }))
  }

  Disputes { pairs: Set.of(named.map(link => pair_of(link))) }
}

inline fn pair_of(link: Link) -> (Entry, Entry) {
  (min(link.first, link.second), max(link.first, link.second))
}

pub fn Disputes.is_empty(self) -> Bool { @pairs.is_empty() }

inline fn Disputes.leaves_out(self, link: Link) -> Bool {
  not @is_empty() and @pairs.has(pair_of(link))
}

// Visits the link, or else what takes its place.
pub inline fn Disputes.each_remaining<E>(self, link: Link, visit: fn(Link) fails E) {
  if @leaves_out(link) and link.first != link.second {
    for entry in [link.first, link.second] { visit(Link { first: entry, second: entry }) }
  } else {
    visit(link)
  }
}

spec fn has_entry(links: [Link], entry: Entry) -> Bool {
  any link in links { link.first == entry or link.second == entry }
}

pub fn Disputes.remaining(self, links: [Link]) -> List<Link> {
  // Two different entries stay linked exactly when their link isn't left out.
  claim every link: Link {
    if link.first != link.second {
      result.has(link) == (links.has(link) and not @leaves_out(link))
    }
  }

  // Nobody vanishes along with a link, and nobody is made up.
  claim every entry: Entry { has_entry(result, entry) == has_entry(links, entry) }

  // Pairs that no line links change nothing, not even the order.
  claim if every link in links { not @leaves_out(link) } { result == links }

  var kept = List<Link>()
  kept.reserve(links.size)
  for given in links { @each_remaining(given, link => kept.push(link)) }
  kept
}
