import system { FakeDisk }
import ./fixtures { Person }
import ./plain
import ./rows { Row }

with Fs, Disk, FileInfo, FileControl = FakeDisk.new()

fn labels_of(forest: Forest) -> List<Row> {
  members = List.filled_by(forest.count, place => forest.at(u16(place)))
  labels = members.map(member => Row {
    key: member.entry,
    value: members[member.root].entry,
    link: forest.link(member),
  })

  labels.sorted_by(label => label.key)
}

fn check_forest(links: [Link], edit builder: Builder) -> ignorable Forest {
  var rest = links
  while not rest.is_empty() {
    group = rest.first_items(builder.room())
    builder.add(group)
    rest = rest[group.size..]
  }

  forest = builder.finish()
  plain.check_labels(links, labels_of(forest))

  for start in 0..forest.count {
    var place = start
    for _ in 0..forest.count { place = forest.at(place).parent }
    expect place == forest.at(start).root
  }

  forest
}

test "agrees with the plain version, batch after batch, whatever the seed" (
  batches: List<List<(Person, Person)>>,
  seed: u64,
) {
  var builder = Builder(60, seed)
  for pairs in batches.first_items(3) {
    links = fixtures.links_between(pairs)
    var unseeded = Builder(60, 0)
    expect check_forest(links, edit builder) == check_forest(links, edit unseeded)
  }
}

test "large trees that meet" {
  links = fixtures.made_up_links(300, 1)
  var builder = Builder(900, 1)
  check_forest(links.sorted_by(link => link.first), edit builder)
}

test "the largest batch" {
  var builder = Builder(max_entries, 1), next = u64(1)
  builder.add([Link { first: 0, second: 0 }])
  while builder.room() > 0 {
    builder.add([Link { first: next + 1, second: next }])
    next += 2
  }

  forest = builder.finish()
  expect forest.count == max_entries
  expect forest.link(forest.at(max_entries - 2)) == Link { first: next - 1, second: next - 2 }
}

test "forests read back as they were written" (batches: List<List<(Person, Person)>>) {
  file = temporary.create(".")
  var builder = Builder(26, 0), spool = Spool(file, 50), offset: Size = 0
  forests = batches.first_items(3).map(pairs => {
    for link in fixtures.links_between(pairs) { builder.add([link]) }
    builder.finish()
  })

  for forest in forests { forest.write(edit spool) }
  size = spool.finish()
  for forest in forests { expect Forest.read(file, edit offset) == forest }
  expect offset == size
}
