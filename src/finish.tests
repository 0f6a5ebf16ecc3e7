import system { FakeDisk }
import ./fixtures { Person, TinyPlan }
import ./plain
import ./rows { Link }

with Fs, Disk, FileInfo, FileControl = FakeDisk.new()

fn labels_of(links: [Link]) -> List<Row> {
  edges = links.map(link => rows.edge(link.first, link.second, link))
  var labels = label_entries(edges, TinyPlan { sort_rows: 1, block_rows: 4, fan_in: 2 }.workspace())
  fixtures.rest_of(edit labels)
}

test "a chain and an entry that's linked only to itself" {
  (upper, lower) = (Link { first: 9, second: 7 }, Link { first: 3, second: 7 })
  expect labels_of([upper, Link { first: 5, second: 5 }, lower]) == [
    rows.name_label(3),
    rows.name_label(5),
    Row { key: 7, value: 3, link: lower },
    Row { key: 9, value: 3, link: upper },
  ]
}

test "agrees with the plain version" (pairs: List<(Person, Person)>) {
  links = fixtures.links_between(pairs)
  plain.check_labels(links, labels_of(links))
}
