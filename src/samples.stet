// A sample of a stream of entries, which is the same however the stream is divided among lanes.
//
// Each entry that's offered has a rank, and each rank is half as common as the one below. A sample
// keeps those from some rank up, which is the lowest that leaves few enough.
import ./rows { Entry }

pub data Pick { entry: Entry, rank: Size }

pub type Sample {
  pub readonly limit: Size,
  pub readonly min_rank: Size = 0,
  pub readonly picks: List<Pick> = [],
  pub readonly offered: ProofOnly<List<Pick>> = proof_only([]),
}
  claim @picks == from_rank(@offered, @min_rank) and @picks.size <= @limit
  claim is_needed(@offered, @min_rank, @limit)

spec fn from_rank(picks: [Pick], min_rank: Int) -> [Pick] {
  picks.filter(pick => pick.rank >= min_rank)
}

// With any lower rank, there would be too many.
spec fn is_needed(offered: [Pick], min_rank: Int, limit: Int) -> Bool {
  min_rank == 0 or from_rank(offered, min_rank - 1).size > limit
}

pub fn Sample.new(limit: Size) -> Sample { Sample { limit } }

pub fn Sample.offer(edit self, pick: Pick) {
  claim @offered == old @offered + [pick] and @limit == old @limit

  @offered = proof_only(@offered + [pick])
  if pick.rank >= @min_rank { @picks.push(pick) }
  thin_out(edit @picks, edit @min_rank, @limit, @offered)
}

// Takes the sample of the next part of the stream.
pub fn Sample.append(edit self, take later: Sample) {
  require later.limit == @limit
  claim @offered == old @offered + old later.offered and @limit == old @limit

  min_rank = max(@min_rank, later.min_rank)
  proof raising_the_rank(@offered, @min_rank, min_rank)
  proof raising_the_rank(later.offered, later.min_rank, min_rank)
  @offered = proof_only(@offered + later.offered)
  @picks.extend(later.picks)
  @picks.retain(pick => pick.rank >= min_rank)
  @min_rank = min_rank
  thin_out(edit @picks, edit @min_rank, @limit, @offered)
}

fn thin_out(
  edit picks: List<Pick>,
  edit min_rank: Size,
  limit: Size,
  offered: ProofOnly<List<Pick>>,
) {
  proved require picks == from_rank(offered, min_rank) and is_needed(offered, min_rank, limit)
  claim picks == from_rank(offered, min_rank) and is_needed(offered, min_rank, limit)
  claim picks.size <= limit

  while picks.size > limit {
    proof raising_the_rank(offered, min_rank, min_rank + 1)
    min_rank += 1
    picks.retain(pick => pick.rank >= min_rank)
  }
}

proof fn raising_the_rank(picks: [Pick], lower: Int, higher: Int) {
  require lower <= higher
  claim from_rank(from_rank(picks, lower), higher) == from_rank(picks, higher)
}

// A sample depends only on what was offered, and not on how its parts were put together.
pub proof fn only_the_stream_matters(one: Sample, other: Sample) {
  require one.offered == other.offered, one.limit == other.limit
  claim one.min_rank == other.min_rank and one.picks == other.picks

  if one.min_rank < other.min_rank {
    raising_the_rank(one.offered, one.min_rank, other.min_rank - 1)
  } else if other.min_rank < one.min_rank {
    raising_the_rank(one.offered, other.min_rank, one.min_rank - 1)
  }
}
