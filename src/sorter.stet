// Sorts more rows than memory holds, by writing sorted runs to tapes and merging them.
//
// Of rows that have the same key and value, only one comes out.
import ./radix
import ./rows { Entry, Row }
import ./tapes { Tape, TapeWriter, Workspace }
import ./temporary { TempError }

pub type Sorter { buffer: List<Row>, runs: Runs }

pub fn Sorter.new(workspace: Workspace) -> Sorter { Sorter { buffer: [], runs: Runs(workspace) } }

pub inline fn Sorter.push(edit self, row: Row) {
  if @buffer.size == @runs.workspace.plan.sort_rows { @runs.add(edit @buffer) }
  @buffer.push(row)
}

pub fn Sorter.fits_in_memory(self) -> Bool { @runs.runs.is_empty() }

// Returns the rows as they were pushed.
pub fn Sorter.into_unsorted(take self) -> List<Row> {
  require @fits_in_memory()

  take @buffer
}

// Writes out the last run too, so that the next stage has the memory.
pub fn Sorter.finish(take self) -> Runs {
  @runs.add(edit @buffer)
  take @runs
}

// Removes the rows, and visits them in order. It only uses the disk if they didn't fit in memory.
pub inline fn Sorter.drain<E>(edit self, visit: fn(Row) fails E | TempError) {
  if @fits_in_memory() {
    radix.sort_distinct(edit @buffer)
    for row in @buffer { visit(row) }
    @buffer.clear()
  } else {
    @runs.add(edit @buffer)
    @runs.each(visit)
  }
}

// Sorts the tape's unread rows by their values, which become their keys, and rewinds it.
pub fn by_value(edit tape: Tape, workspace: Workspace) -> Runs {
  var flipped = Sorter(workspace)
  tape.each(row => flipped.push(row.flipped()))
  tape.rewind()
  flipped.finish()
}

// Sorted runs, which are merged as they're read. More can be added between reads, so they also
// serve as a priority queue. The levels never rise from one run to the next.
pub type Runs { workspace: Workspace, runs: List<Run> }
  // The budget has a block for each of this many.
  claim @runs.size <= @workspace.plan.fan_in

// The level is how many times, at most, its rows have been merged.
type Run { tape: Tape, level: Size }

pub fn Runs.new(workspace: Workspace) -> Runs { Runs { workspace, runs: [] } }

// Counts the rows that the runs began with, including those that are in several.
pub fn Runs.row_count(self) -> Int { @runs.sum(run => run.tape.row_count) }

// Moves the rows to a new run.
pub fn Runs.add(edit self, edit rows: List<Row>) {
  if rows.is_empty() { return }
  radix.sort_distinct(edit rows)
  @add_tape(Tape.of(rows, @workspace))
  rows.clear()
}

// The tape's rows have to be sorted and distinct.
pub fn Runs.add_tape(edit self, take tape: Tape) {
  if @runs.size == @workspace.plan.fan_in { @merge_lowest_level() }
  @runs.push(Run { tape, level: 0 })
}

pub fn Runs.into_tape(take self) -> Tape {
  var merged = TapeWriter(@workspace)
  @each(row => merged.push(row))
  merged.finish()
}

// Makes room for another run. Leaving the higher levels alone means that long runs are seldom
// rewritten: with 64 at once, no row is merged here twice before there have been 2,000 runs.
fn Runs.merge_lowest_level(edit self) {
  level = @runs[@runs.size - 2].level  // The last may be alone on its level.
  higher = @runs[..@runs.size - 2].count(run => run.level > level)
  lowest = Runs { workspace: @workspace, runs: @runs.split_off(higher) }
  @runs.push(Run { tape: lowest.into_tape(), level: level + 1 })
}

// Removes the rows whose keys are at most `limit`, and visits them in order.
pub inline fn Runs.each_up_to<E>(edit self, limit: Entry, visit: fn(Row) fails E | TempError) {
  var batch = List<Row>()
  while @next_batch(limit, edit batch) {
    for row in batch { visit(row) }
  }
}

pub inline fn Runs.each<E>(edit self, visit: fn(Row) fails E | TempError) {
  @each_up_to(Entry.max_value(), visit)
}

// Takes the loaded rows that nothing on disk can come before, and sorts them. Unlike a tournament
// among the runs, that costs the same for each row however many runs there are. Returns false if no
// rows are left within the limit.
fn Runs.next_batch(edit self, limit: Entry, edit batch: List<Row>) -> Bool {
  var last = (limit, Entry.max_value())
  for edit run in @runs {
    if run.tape.fill() and run.tape.ahead().last() is some(row) {
      last = min(last, (row.key, row.value))
    }
  }

  @runs.retain(run => not run.tape.ahead().is_empty())  // This frees a finished run's disk space.

  batch.clear()
  for edit run in @runs {
    count = run.tape.ahead().partition_point(row => (row.key, row.value) <= last)
    batch.extend(run.tape.ahead()[..count])
    run.tape.skip(count)
  }

  radix.sort_distinct(edit batch)
  not batch.is_empty()
}
