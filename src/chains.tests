import random
import system { FakeDisk }
import ./fixtures { Person, TinyPlan, entry_of, graph_on_four, input_of, tiniest }
import ./plain

with Fs, Disk, FileInfo, FileControl = FakeDisk.new()

fn ends_between(
  links: [Link],
  from: Entry,
  to: Entry,
  plan: TinyPlan,
  without: [Link],
) -> List<Row>? {
  chain = try find(input_of(links), Disputes(without), from, to, plan.workspace(), _ => {})
  var ends = List<Row>()
  chain.each_end(end => ends.push(end))
  ends
}

fn check_chain(links: [Link], from: Entry, to: Entry, plan: TinyPlan, without: [Link] = []) {
  remaining = plain.without(links, without)
  clusters = Map.of_pairs(plain.clusters(remaining))
  if [from, to].first_where(entry => not clusters.has(entry)) is some(entry) {
    expect ends_between(links, from, to, plan, without) fails AbsentEntry { entry }
    return
  }

  found = ends_between(links, from, to, plan, without)
  expect (found is not none) == (clusters.get(from) == clusters.get(to))
  expect found
    == plain.chain(remaining, from, to).map(entries => List.filled_by(entries.size - 1, i => {
      (link, line) = plain.earliest_link(links, entries[i], entries[i + 1])
      Row { key: entries[i], value: u64(line), link }
    }))
}

test "agrees with the plain version, whatever the plan" (
  pairs: List<(Person, Person)>,
  from: Person,
  to: Person,
  plan: TinyPlan,
) {
  check_chain(fixtures.links_between(pairs), entry_of(from), entry_of(to), plan)
}

test "agrees with the plain version when links are left out" (
  pairs: List<(Person, Person)>,
  plan: TinyPlan,
) {
  links = fixtures.links_between(pairs)
  (from, to) = (links.first()?.first else 0, links.last()?.second else 0)
  check_chain(links, from, to, plan, fixtures.any_disputed(links))
}

test "every graph on four entries" {
  set_time_limit(120s)
  check_chain(graph_on_four(each(0..1 << 10)), 0, each(0, 3), tiniest)
}

// Entries are in groups of three, and links stay within a group or lead to the next.
test "long chains with many ties and repeats" (seed: u64, plan: TinyPlan) {
  set_time_limit(120s)
  var rng = random.new(seed), entries = List.filled_by(24, person => entry_of(person))
  rng.shuffle(edit entries)
  links = List.filled_by(70, _ => {
    start = 3 * rng.below(7)
    Link { first: entries[start + rng.below(6)], second: entries[start + rng.below(6)] }
  })

  check_chain(links, entries[0], entries[23], plan)
  check_chain(links, entries[23], entries[0], plan)
  check_chain(links, entries[0], entries[23], plan, without: links[..8])
}
