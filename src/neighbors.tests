import system { FakeDisk }
import ./fixtures { Person, TinyPlan }
import ./rows { Link }

with Fs, Disk, FileInfo, FileControl = FakeDisk.new()

fn neighbors_in(text: Str, workspace: Workspace) -> Neighbors {
  Neighbors.read(LinkReader(fixtures.input_with(text)), fixtures.no_disputes, workspace)
}

fn check_entry(edit neighbors: Neighbors, links: [Link], entry: Entry) {
  var found = List<Row>(), expected = List<Row>()
  neighbors.each_end(entry, end => found.push(end))
  for index, link in links {
    if link.first == entry or link.second == entry {
      expected.push(Row { key: entry, value: u64(index + 1), link })
    }
  }

  expect found == expected
  expect neighbors.has(entry) == not expected.is_empty()
}

test "an entry's links are found in the input's order, with their repeats" (
  pairs: List<(Person, Person)>,
  plan: TinyPlan,
) {
  links = fixtures.links_between(pairs)
  var neighbors = neighbors_in(fixtures.text_of(links), plan.workspace())
  expect neighbors.link_count == links.size
  for person in 0..24 {
    check_entry(edit neighbors, links, fixtures.entry_of(person))
  }
}

// Entry 500 has half of the ends, and the odd entries have none.
test "an index of several layers, whether their last blocks are full or not" {
  set_time_limit(120s)
  (link_count, layer_count) = each((16, 0), (17, 1), (512, 1), (513, 2), (1500, 2))
  links = List.filled_by(link_count, i => Link { first: 500, second: u64(2 + i * 37 % 499 * 4) })
  workspace = TinyPlan { sort_rows: 1, block_rows: 4, fan_in: 4 }.workspace()
  var neighbors = neighbors_in(fixtures.text_of(links), workspace)
  expect neighbors.index.size == layer_count
  for i in 0..2000 { check_entry(edit neighbors, links, u64(i * 7 % 2000)) }
}

test "a line number may be wider than every entry" {
  workspace = fixtures.tiniest.workspace()
  var neighbors = neighbors_in("{"\n".repeat(255)}1 2\n", workspace), lines = List<u64>()
  neighbors.each_end(2, end => lines.push(end.value))
  expect lines == [256]
}
