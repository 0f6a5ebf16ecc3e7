// A lane is a share of a stage's work that runs on one core, with its own buffers and files.
import cores

// Runs all the lanes at once, and returns their results in order.
pub inline fn map<R: Copy + Owned, E: Copy>(
  count: Size,
  work: concurrent fn(Size) -> R fails E,
) -> List<R> {
  cores.map(List<Size>.filled_by(count, lane => lane), work)
}

// Runs the lanes as `map` does, but the last one's core first does some other jobs. Returns the
// results of both, in order.
pub inline fn map_with_jobs<R: Copy + Owned, J: Copy + Owned, E: Copy>(
  count: Size,
  work: concurrent fn(Size) -> R fails E,
  job_count: Size,
  job: concurrent fn(Size) -> J fails E,
) -> (List<R>, List<J>) {
  require count > 0

  // Each core takes the next of these when it's free, so the last lane starts after the jobs.
  last = count - 1
  results: List<(R?, J?)> = map(count + job_count, i => {
    if last <= i < last + job_count { (none, job(i - last)) } else { (work(min(i, last)), none) }
  })

  (results.filter_map(result => result.0), results.filter_map(result => result.1))
}
