// A lane is a share of a stage's work that runs on one core, with its own buffers and files.
import cores

// Runs all the lanes at once, and returns their results in order.
pub inline fn map<R: Copy + Owned, E: Copy>(
  count: Size,
  work: concurrent fn(Size) -> R fails E,
) -> List<R> {
  cores.map(List<Size>.filled_by(count, lane => lane), work)
}
