import system { FakeDisk }
import ./bins { Bins, Cursor }
import ./fixtures { Person, TinyBatching, TinyPlan, graph_on_four, link, tiniest }
import ./plain
import ./rows { Entry }

with Fs, Disk, FileInfo, FileControl = FakeDisk.new()

// Checks the whole answer, and returns how many rounds it took.
fn check_clusters(links: [Link], plan: TinyPlan) -> ignorable Int {
  var graph = Graph(plan.workspace()), round_count = 0
  for link in links { graph.add(link) }
  var labels = graph.label_entries(progress => if progress is :shrank(..) { round_count += 1 })
  plain.check_labels(links, fixtures.rest_of(edit labels))
  round_count
}

test "agrees with the plain version, whatever the plan" (
  pairs: List<(Person, Person)>,
  plan: TinyPlan,
) {
  check_clusters(fixtures.links_between(pairs), plan)
}

test "every graph on four entries" {
  set_time_limit(120s)
  check_clusters(graph_on_four(each(0..1 << 10)), tiniest)
}

test "links that fit in memory need no rounds" {
  links = [link(1, 2), link(3, 2), link(4, 5)]
  expect check_clusters(links, TinyPlan { ..tiniest, sort_rows: 3 }) == 0
  expect check_clusters(links, TinyPlan { ..tiniest, sort_rows: 2 }) == 1
}

test "a rising chain takes one round" {
  expect check_clusters(List.filled_by(100, i => link(u64(i), u64(i + 1))), tiniest) == 1
}

test "a star around the highest entry takes two" {
  expect check_clusters(List.filled_by(100, i => link(100, u64(i))), tiniest) == 2
}

test "one link that's repeated takes one" {
  expect check_clusters(List.filled(100, link(8, 3)), tiniest) == 1
}

// Along this chain, every other entry is lower than both its neighbors, in every round.
test "a chain that only halves in each round" {
  var chain: List<Entry> = [0]
  while chain.size < 128 {
    chain = chain.flat_map(entry => [entry, entry + u64(chain.size)])
  }

  links = List.filled_by(127, place => link(chain[place], chain[place + 1]))
  expect check_clusters(links, tiniest) == 6
}

fn sorted_records<n>(bins: Bins) -> List<[u64; n]> {
  var sorted = List<[u64; n]>()
  bins.each_sorted(0, bins.count(), part => {
    for offset in part.order { sorted.push(part.record<n>(offset)) }
  })

  sorted
}

// Checks the whole answer, and returns the connecting links.
fn check_batched(links: [Link], batching: Batching, without: [Link] = []) -> List<(Link, Entry)> {
  batches = fixtures.read_batches(fixtures.input_of(links), batching, Disputes(without))
  unwound = find_in_batches(batches, ".", batching, _ => {})
  entries = sorted_records<2>(unwound.entries).map(record => (record[0], record[1]))
  dealt = List.filled_by(unwound.lane_count(), lane => unwound.deal_links(lane))
  links_by_cluster = sorted_records<3>(unwound.into_links(dealt))
  connecting =
    links_by_cluster.map(record => (Link { first: record[1], second: record[2] }, record[0]))

  plain.check_answer(plain.without(links, without), entries, connecting)
  expect connecting.is_sorted_by(listed => listed.1)
  connecting
}

fn check_in_any_lanes(links: [Link], batching: Batching) {
  expect check_batched(links, batching)
    == check_batched(links, Batching { ..batching, lane_count: 1 })
}

test "batches agree with the plain version, and give the same links in any lanes" (
  pairs: List<(Person, Person)>,
  tiny: TinyBatching,
) {
  set_time_limit(300s)
  check_in_any_lanes(fixtures.links_between(pairs), tiny.plan())
}

test "batches with links left out agree with the plain version" (
  pairs: List<(Person, Person)>,
  tiny: TinyBatching,
) {
  set_time_limit(300s)
  links = fixtures.links_between(pairs)
  _ = check_batched(links, tiny.plan(), fixtures.any_disputed(links))
}

test "made-up families whose loops cross from batch to batch" (seed: u64, tiny: TinyBatching) {
  set_time_limit(120s)
  check_in_any_lanes(fixtures.made_up_links(60, seed), tiny.plan())
}

test "every graph on four entries, in batches" {
  set_time_limit(120s)
  ample = budget.batching(1 << 20, 1) else panic("1M has a plan")
  room = fixtures.TinyRoom { part_bytes: 400, slot_bytes: 400, spool_bytes: 100 }.room()
  plan = Batching { ..ample, head_links: 1, batch_entries: 4, room, note_room: room }
  _ = check_batched(graph_on_four(each(0..1 << 10)), plan)
}
