import system { FakeDisk, Stdin }
import ./fixtures { Person, TinyBatching, input_of, input_with, no_disputes, read_batches }
import ./plain

with Fs, Disk, FileInfo, FileControl = FakeDisk.new()

fn batches_of(
  text: Str,
  plan: Batching,
  can_divide: Bool,
  disputes: Disputes = no_disputes,
) -> Batches {
  with Stdin = system.FakeStdin.new(text) {
    file = if can_divide { input_with(text) } else { InputFile.open(none) }
    read_batches(file, plan, disputes)
  }
}

fn forests_of(
  text: Str,
  plan: Batching,
  can_divide: Bool,
  disputes: Disputes = no_disputes,
) -> List<(Forest, Size)> {
  batches = batches_of(text, plan, can_divide, disputes)
  var found = List<(Forest, Size)>()
  for lane in 0..batches.lane_count() {
    var reader = batches.reader(lane)
    while reader.next() is some(forest) { found.push(forest) }
  }

  expect batches.position_count() == found.sum(((forest, _)) => Int(forest.count))
  found
}

test "the forests make the same clusters as the links, and are the same in any lanes" (
  pairs: List<(Person, Person)>,
  tiny: TinyBatching,
) {
  links = fixtures.links_between(pairs)
  text = fixtures.text_of(links)
  forests = forests_of(text, tiny.plan(), can_divide: true)
  expect forests == forests_of(text, tiny.plan(), can_divide: false)

  kept = forests.flat_map(
    ((forest, _)) => List.filled_by(forest.count, i => forest.link(forest.at(u16(i))))
  )
  expect plain.clusters(kept) == plain.clusters(links)
}

test "with links left out, the forests are still the same in any lanes" (
  pairs: List<(Person, Person)>,
  tiny: TinyBatching,
) {
  links = fixtures.links_between(pairs)
  disputes = Disputes(fixtures.any_disputed(links))
  text = fixtures.text_of(links)
  expect forests_of(text, tiny.plan(), true, disputes)
    == forests_of(text, tiny.plan(), false, disputes)
}

test "a source that's read without batches leaves out links, in its head and after it" (
  pairs: List<(Person, Person)>,
  tiny: TinyBatching,
) {
  links = fixtures.links_between(pairs)
  disputes = Disputes(fixtures.any_disputed(links))
  file = input_of(links)
  var found = List<Link>()
  Source(file, disputes, tiny.head_links).each_link(link => found.push(link))
  expect found == disputes.remaining(links)
}

// The ranges decide the order of a cluster's links. There are too many entries to sample them all.
test "the entries' ranges are the same in any lanes" (seed: u64, tiny: TinyBatching) {
  text = fixtures.text_of(fixtures.made_up_links(200, seed))
  expect batches_of(text, tiny.plan(), can_divide: true).by_entry
    == batches_of(text, tiny.plan(), can_divide: false).by_entry
}

test "the links that are kept are real, and make the same clusters" (
  pairs: List<(Person, Person)>,
  tiny: TinyBatching,
) {
  links = fixtures.links_between(pairs)
  var kept = List<Link>()
  read_batches(input_of(links), tiny.plan()).each_link(link => kept.push(link))
  expect kept.all(link => links.has(link)) and plain.clusters(kept) == plain.clusters(links)
}

test "the first bad line has its number, whichever lane it's in" (
  before: u8,
  after: u8,
  tiny: TinyBatching,
) {
  text = "{"1 2\n\n# 3\n".repeat(before % 40)}x\n{"4 5\ny\n".repeat(after % 40)}"
  expect forests_of(text, tiny.plan(), each(true, false)) fails BadLine {
    number: 3 * Int(before % 40) + 1,
    problem: :not_a_link,
  }
}

test "a lone CR in a comment is refused, whichever lane it's in" (
  before: u8,
  after: u8,
  tiny: TinyBatching,
) {
  text = "{"1 2\r\n# 3\r\n".repeat(before % 40)}# 4{"\r5 6".repeat(1 + after % 40)}\r\nx\n"
  expect forests_of(text, tiny.plan(), each(true, false)) fails BadLine {
    number: 2 * Int(before % 40) + 1,
    problem: :lone_cr,
  }
}

const room = budget.Room { part_bytes: 100, slot_bytes: 100, spool_bytes: 100 }

const three_lanes = Batching {
  lane_count: 3,
  head_links: 1,
  span_bytes: 1000,
  batch_entries: 8,
  room,
  note_room: room,
  page_bytes: 100,
  sync_interval: 100,
  finish_rows: 0,
  later: budget.plan(1024),
}

test "a line that's too long is refused, even if it covers whole lanes" {
  text = "1 2\n3 4\n{"#".repeat(input.max_line_bytes)}\n5 6\n"
  expect forests_of(text, three_lanes, can_divide: true) fails BadLine {
    number: 3,
    problem: :too_long,
  }
}

test "a file that grows or shrinks after its head was read is refused, in any lanes" {
  file = input_with("1 2\n".repeat(3000))
  source = Source(file, no_disputes, 1)
  io.open_to_write("in").resize(each(0, 3, 2000, 11_999, 12_001))
  plan = Batching { ..three_lanes, lane_count: each(1, 3) }
  expect Batches.read(source, ".", plan) fails InputChanged {}
}
