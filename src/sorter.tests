import system { FakeDisk }
import ./fixtures { TinyPlan }
import ./plain { row_of }

with Fs, Disk, FileInfo, FileControl = FakeDisk.new()

// Few enough that rows often tie, and with both ends of the range.
table Sample | entry: Entry {
  zero       | 0
  one        | 1
  two        | 2
  large      | 70_000
  highest    | 0xffff_ffff_ffff_ffff
}

fn rows_of(pairs: [(Sample, Sample)]) -> List<Row> {
  pairs.map(((key, value)) => row_of(key.entry, value.entry))
}

fn check_sorter(rows: [Row], plan: TinyPlan) {
  var sorter = Sorter(plan.workspace())
  for row in rows { sorter.push(row) }
  expect sorter.fits_in_memory() == (rows.size <= plan.sort_rows)

  var runs = sorter.finish(), sorted = List<Row>()
  runs.each(row => sorted.push(row))
  expect sorted == plain.sorted_distinct(rows)
}

test "agrees with a plain sort" (pairs: List<(Sample, Sample)>, plan: TinyPlan) {
  check_sorter(rows_of(pairs), plan)
}

test "a sorter that's drained can be filled again" (
  fillings: List<List<(Sample, Sample)>>,
  plan: TinyPlan,
) {
  var sorter = Sorter(plan.workspace())
  for pairs in fillings {
    var sorted = List<Row>()
    for row in rows_of(pairs) { sorter.push(row) }
    sorter.drain(row => sorted.push(row))
    expect sorted == plain.sorted_distinct(rows_of(pairs)) and sorter.fits_in_memory()
  }
}

test "far more runs than can be merged at once" {
  rows = List.filled_by(600, i => row_of(u64(i * 7919 % 101), u64(i % 5)))
  check_sorter(rows, TinyPlan { sort_rows: 4, block_rows: 3, fan_in: each(2..=4) })
}

test "long runs are seldom rewritten" {
  var runs = Runs(TinyPlan { sort_rows: 1, block_rows: 4, fan_in: 4 }.workspace())
  for i in 0..30 {
    var rows: List<Row> = [row_of(u64(i), 0)]
    runs.add(edit rows)
  }

  expect runs.runs.all(run => run.level <= 3)
}

test "runs can be added between reads" (
  steps: List<(List<(Sample, Sample)>, Sample)>,
  plan: TinyPlan,
) {
  var runs = Runs(plan.workspace()), waiting = List<Row>()
  for (pairs, limit) in steps {
    var rows = rows_of(pairs), removed = List<Row>()
    waiting.extend(rows)
    runs.add(edit rows)
    runs.each_up_to(limit.entry, row => removed.push(row))
    expect removed == plain.sorted_distinct(waiting.filter(row => row.key <= limit.entry))
    waiting.retain(row => row.key > limit.entry)
  }
}
