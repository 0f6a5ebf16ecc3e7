import ./fixtures { Person, entry_of }

// Each cluster has its name, another entry and a link, which go to different balances.
fn balance_of(clusters: [Person]) -> Balance {
  var entries = Balance(), links = Balance()
  for cluster in clusters.map(entry_of) {
    entries.add_entry(cluster, cluster)
    entries.add_entry(cluster +% 1, cluster)
    links.add_link(cluster)
  }

  entries.merge(links)
  entries
}

test "a link too few, too many or in the wrong cluster shows" (
  clusters: List<Person>,
  one: Person,
  other: Person,
) {
  var too_many = balance_of(clusters), too_few = balance_of(clusters)
  expect too_many.is_even()

  too_many.add_link(entry_of(one))
  too_few.add_entry(entry_of(other) +% 1, entry_of(other))
  expect not too_many.is_even() and not too_few.is_even()

  too_many.merge(too_few)
  expect too_many.is_even() == (one == other)
}
