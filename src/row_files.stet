// A temporary file of rows that can be read in any order, even while it grows.
//
// Unlike a tape's, its rows all have one width, so that each can be found by its position.
import io
import ./packed_rows { RowLayout }
import ./records { Width, padding }
import ./rows { Row }
import ./tapes { Workspace }
import ./temporary

// The latest rows are held in `tail` until they fill a block.
pub type RowFile {
  file: io.File,
  layout: RowLayout,
  pub readonly block_rows: Size,
  saved_rows: Size = 0,
  tail: List<Row> = [],
}

// Every number in its rows has to fit the width.
pub fn RowFile.new(workspace: Workspace, width: Width) -> RowFile {
  RowFile {
    file: temporary.create(workspace.folder),
    layout: RowLayout(width),
    block_rows: workspace.plan.block_rows,
  }
}

pub inline fn RowFile.count(self) -> Size { @saved_rows + @tail.size }

pub inline fn RowFile.push(edit self, row: Row) {
  require @layout.fits(row)

  @tail.push(row)
  if @tail.size == @block_rows { @flush() }
}

fn RowFile.flush(edit self) {
  size = @layout.size(@tail.size)
  var bytes = List.filled(size + padding, u8(0))
  for i, row in @tail { @layout.store(edit bytes, i, row) }
  temporary.write(@file, @layout.size(@saved_rows), bytes[..size])
  @saved_rows += @tail.size
  @tail.clear()
}

// One reader's view of one file: the rows from `start` to `end`, which were read last.
pub type Window { row_limit: Size, bytes: List<u8>, start: Size = 0, end: Size = 0 }

// The window reads up to this many rows at once.
pub fn RowFile.window(self, row_limit: Size) -> Window {
  require row_limit > 0

  Window { row_limit, bytes: List.filled(@layout.size(row_limit) + padding, 0) }
}

// The window has to be one of this file's.
pub inline fn RowFile.get(self, position: Size, edit window: Window) -> Row {
  if position >= @saved_rows { return @tail[position - @saved_rows] }
  if not (window.start <= position < window.end) { @load(position, edit window) }
  @layout.load(window.bytes, position - window.start)
}

// A window starts at a multiple of its limit, so reading backward costs no more than forward.
fn RowFile.load(self, position: Size, edit window: Window) {
  start = position - position % window.row_limit
  end = min(start + window.row_limit, @saved_rows)
  temporary.read(@file, @layout.size(start), edit window.bytes[..@layout.size(end - start)])
  window.start = start
  window.end = end
}
