// Estimates how much the batches overlap, by counting how often a few entries turn up.
//
// Those are the entries with the lowest hashes. That choice needs no word between lanes, and
// doesn't depend on how the batches are divided among them.
import ./rows { Entry }

const max_watched = 256

// The hash is one to one, so it can stand for its entry.
data Watched { hash: u64, batch_count: Size }

// `watched` is in order of hash. No hash above `limit` can be among the lowest.
pub type Overlap { watched: List<Watched> = [], limit: u64 = u64.max_value() }

pub fn Overlap.new() -> Overlap { Overlap {} }

// Takes the entries of one batch.
pub fn Overlap.add(edit self, entries: [Entry]) {
  for entry in entries {
    hash = ~entry *% 0xd6e8_feb8_6659_fd93
    if hash <= @limit { @watch(Watched { hash, batch_count: 1 }) }
  }
}

pub fn Overlap.merge(edit self, other: Overlap) {
  for watched in other.watched { @watch(watched) }
}

fn Overlap.watch(edit self, seen: Watched) {
  at = @watched.partition_point(watched => watched.hash < seen.hash)
  if @watched.get(at)?.hash == seen.hash {
    @watched[at].batch_count += seen.batch_count
    return
  }

  @watched.insert(at, seen)
  @watched.truncate(max_watched)
  if @watched.size == max_watched { @limit = @watched[max_watched - 1].hash }
}

// Of all the positions in the batches, about how many in 100 have an entry that's in several.
pub fn Overlap.shared_percent(self) -> Int {
  total = @watched.sum(watched => watched.batch_count)
  private = @watched.count(watched => watched.batch_count == 1)
  100 * (total - private) / max(total, 1)
}
