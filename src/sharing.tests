import system { FakeDisk }
import ./fixtures { Person, TinyBatching }
import ./rows { Link, Row }

with Fs, Disk, FileInfo, FileControl = FakeDisk.new()

fn all_batches(batches: Batches, notes: Bins) -> List<Batch> {
  var found = List<Batch>()
  for lane in 0..batches.lane_count() {
    each_batch(batches, notes, lane, batch => found.push(batch))
  }

  found
}

fn check_sharing(links: [Link], plan: Batching) {
  batches = fixtures.read_batches(fixtures.input_of(links), plan)
  (shared, notes) = find_shared(batches, ".", plan)

  var roles = Map<Entry, List<Role>>()
  for batch in all_batches(batches, notes) {
    for place, role in batch.roles() {
      roles.get_or_insert(batch.forest.at(u16(place)).entry, []).push(role)
    }
  }

  expect roles.values().flatten().size == batches.position_count()
  for _, found in roles {
    expect found == [Role.private]
      or (found.size > 1 and not found.has(:private) and found.count(role => role is :first) == 1)
  }

  // If every entry's label is 0, just the trees that have a shared entry are renamed.
  zeros = roles.keys().sorted().map(entry => Row { ..rows.name_label(entry), value: 0 })
  var labels = Tape.of(zeros, fixtures.tiny.workspace())
  for batch in all_batches(batches, shared.into_named_notes(edit labels)) {
    places = List.filled_by(batch.forest.count, place => u16(place))
    for root in places.map(place => batch.forest.at(place).root) {
      is_open = places.any(
        place => batch.forest.at(place).root == root and batch.roles()[place] is not :private
      )
      expect batch.names().of(root) == if is_open { 0 } else { batch.forest.at(root).entry }
    }
  }
}

test "an entry is shared if it's in several batches, and is first in one of them" (
  pairs: List<(Person, Person)>,
  tiny: TinyBatching,
) {
  check_sharing(fixtures.links_between(pairs), tiny.plan())
}

test "an entry that's in more batches than a part holds" (tiny: TinyBatching) {
  check_sharing(List.filled_by(40, leaf => Link { first: 20, second: u64(leaf) }), tiny.plan())
}
