// Checks on every run that each cluster has one fewer links than entries. That shows a record
// that's lost or repeated as the answer is sorted on disk, which isn't proved. It can't show that
// the clusters are right.
//
// Each entry but a cluster's name adds a weight for its cluster, and each link takes one away.
import ./hashing { golden_multiplier }
import ./rows { Entry }

pub type Balance { sum: u64 = 0 }

pub fn Balance.new() -> Balance { Balance {} }

// It's never 0, so one line that's lost or repeated always shows. Several might cancel, by a rare
// chance.
inline fn weight(cluster: Entry) -> u64 {
  claim result != 0

  mixed = cluster *% golden_multiplier
  (mixed ^ (mixed >> 29)) | 1
}

pub inline fn Balance.add_entry(edit self, entry: Entry, cluster: Entry) {
  @sum = @sum +% weight(cluster) * u64(Int(entry != cluster))
}

pub inline fn Balance.add_link(edit self, cluster: Entry) { @sum = @sum -% weight(cluster) }

pub fn Balance.merge(edit self, other: Balance) { @sum = @sum +% other.sum }

pub fn Balance.is_even(self) -> Bool { @sum == 0 }
