import system { FakeDisk }
import ./fixtures { TinyPlan, tiny }
import ./plain { row_of }
import ./temporary { TempError }

with Fs, Disk, FileInfo, FileControl = FakeDisk.new()

type RowLimit = Int where 1 <= it <= 5

test "any row can be read back, while more are added" (
  steps: List<(Row, u8)>,
  plan: TinyPlan,
  row_limit: RowLimit,
) {
  var file = RowFile(plan.workspace(), 8), window = file.window(row_limit)
  for index, (row, wanted) in steps {
    file.push(row)
    position = Int(wanted) % (index + 1)
    expect file.count() == index + 1
    expect file.get(position, edit window) == steps[position].0
  }

  for index, (row, _) in reverse steps { expect file.get(index, edit window) == row }
}

test "the highest number of each width is kept" {
  width = each(1..=8)
  highest = u64.max_value() >> (64 - 8 * width)
  rows = [row_of(highest, 0), row_of(0, highest), row_of(highest, highest)]
  var file = RowFile(tiny.workspace(), width), window = file.window(2)
  for row in rows { file.push(row) }
  for index, row in rows { expect file.get(index, edit window) == row }
}

test "a file that was cut short is reported" {
  var file = RowFile(tiny.workspace(), 1), window = file.window(2)
  for key in 0..2 { file.push(row_of(u64(key), 0)) }
  file.file.resize(each(0..8))
  expect file.get(0, edit window) fails TempError { reason: io.Error { reason: :changed, .. } }
}
