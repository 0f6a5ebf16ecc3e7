import ./plain

fn links_of(entry_count: Size, seed: u64) -> List<Link> {
  var links = List<Link>()
  each_link(entry_count, seed, link => links.push(link))
  links
}

test "the links name every entry from 1 up, and no other" (entry_count: u8, seed: u64) {
  named = plain.clusters(links_of(entry_count, seed)).map(((entry, _)) => entry)
  expect named == List.filled_by(entry_count, i => u64(i + 1))
}

test "there are several families, and more links than they need" {
  links = links_of(200, 1)
  family_count = plain.clusters(links).count(((entry, cluster)) => entry == cluster)
  expect 1 < family_count < 100 and links.size > 200 - family_count
}

test "the seed decides the links" {
  expect links_of(50, 1) == links_of(50, 1) and links_of(50, 1) != links_of(50, 2)
}
