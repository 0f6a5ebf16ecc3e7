import ./fixtures { Person, link }
import ./plain

test "a link is left out either way round, and its entries stay" {
  disputes = Disputes([each(link(12, 30), link(30, 12))])
  expect disputes.remaining([link(12, 7), link(30, 12), link(30, 41)])
    == [link(12, 7), link(30, 30), link(12, 12), link(30, 41)]
}

test "naming a link to itself, or one that isn't there, changes nothing" {
  links = [link(7, 7), link(7, 12), link(12, 30)]
  expect Disputes([link(7, 7), link(7, 30), link(98, 99)]).remaining(links) == links
}

test "what remains makes the same clusters as in the plain version" (
  pairs: List<(Person, Person)>,
) {
  links = fixtures.links_between(pairs)
  named = fixtures.any_disputed(links)
  expect plain.clusters(Disputes(named).remaining(links))
    == plain.clusters(plain.without(links, named))
}
