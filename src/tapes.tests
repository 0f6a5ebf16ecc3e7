import system { FakeDisk }
import ./fixtures { TinyPlan, rest_of, tiny }
import ./plain { row_of }
import ./rows { Link }

with Fs, Disk, FileInfo, FileControl = FakeDisk.new()

test "a tape reads back what was written, and again after a rewind" (
  rows: List<Row>,
  plan: TinyPlan,
) {
  var tape = Tape.of(rows, plan.workspace())
  expect tape.row_count == rows.size
  expect rest_of(edit tape) == rows
  expect rest_of(edit tape) == []
  tape.rewind()
  expect rest_of(edit tape) == rows
}

test "any one entry can set a block's width" {
  for bit in 0..64 {
    for field in 0..4 {
      var entries = [u64(1); 4]
      entries[field] = u64(1) << bit
      row = Row {
        key: entries[0],
        value: entries[1],
        link: Link { first: entries[2], second: entries[3] },
      }

      expect pack([row]).size == 1 + 4 * (bit / 8 + 1)

      var tape = Tape.of([row, row_of(0, 1), row], tiny.workspace())
      expect rest_of(edit tape) == [row, row_of(0, 1), row]
    }
  }
}

test "seeking finds a key's first row, and leaves it unread" {
  var tape = Tape.of([row_of(1, 0), row_of(4, 0), row_of(4, 1), row_of(6, 0)], tiny.workspace())
  expect tape.seek(0) == none
  expect tape.seek(4) == row_of(4, 0) and tape.seek(4) == row_of(4, 0)
  expect tape.seek(5) == none
  expect rest_of(edit tape) == [row_of(6, 0)]
  expect tape.seek(7) == none
}

test "a tape has no name" {
  _tape = Tape.of([row_of(1, 2)], tiny.workspace())
  expect io.list_names(".") == []
}

test "a full disk is reported" {
  Fs.free_bytes = 0
  expect Tape.of([row_of(1, 2)], tiny.workspace()) fails TempError {
    reason: io.Error { reason: :full, .. },
  }
}

test "a tape that was cut short is reported" {
  var tape = Tape.of([row_of(1, 2)], tiny.workspace())
  tape.file.resize(each(0..5))
  expect rest_of(edit tape) fails TempError { reason: io.Error { reason: :changed, .. } }
}
