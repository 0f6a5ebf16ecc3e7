fn overlap_of(batches: [List<Entry>]) -> Overlap {
  var overlap = Overlap()
  for batch in batches { overlap.add(batch) }
  overlap
}

fn run(start: Int, end: Int) -> List<Entry> { List.filled_by(end - start, i => u64(start + i)) }

test "it's exact for a few entries, and close for many" {
  expect overlap_of([]).shared_percent() == 0
  expect overlap_of([[1, 2, 3], [3, 4]]).shared_percent() == 40
  expect overlap_of([run(0, 5000), run(5000, 10_000)]).shared_percent() == 0
  expect 45 <= overlap_of([run(0, 5000), run(2500, 7500)]).shared_percent() <= 55
}

test "it doesn't depend on how the batches are divided" (starts: List<u8>, cut: u8) {
  batches = starts.first_items(6).map(start => run(4 * Int(start), 4 * Int(start) + 200))
  middle = Int(cut) % (batches.size + 1)
  var merged = overlap_of(batches[..middle])
  merged.merge(overlap_of(batches[middle..]))
  expect merged == overlap_of(batches)
}
