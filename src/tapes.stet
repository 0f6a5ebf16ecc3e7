// A tape is a temporary file of rows, which is written once and then read in order.
//
// It's a series of blocks, all full but the last. Each is a byte that gives a width from 1 to 8,
// and then every row's four entries in that many bytes each, lowest byte first. So while entry
// numbers are below 16 million, a row takes 12 bytes and not 32.
import io
import ./budget { Plan }
import ./packed_rows { RowLayout, row_at }
import ./records { Width, padding }
import ./rows { Entry, Row }
import ./temporary { TempError }

// Where tapes go, and how much may be held in memory.
pub data Workspace { folder: Path, plan: Plan }

pub type TapeWriter {
  file: io.File,
  block_rows: Size,
  block: List<Row>,
  row_count: Size,
  end: Size,
  pub readonly written: ProofOnly<List<Row>> = proof_only([]),
}

pub fn TapeWriter.new(workspace: Workspace) -> TapeWriter {
  file = temporary.create(workspace.folder)
  TapeWriter { file, block_rows: workspace.plan.block_rows, block: [], row_count: 0, end: 0 }
}

pub inline fn TapeWriter.push(edit self, row: Row) {
  claim @written == old @written + [row]

  @written = proof_only(@written + [row])
  @block.push(row)
  if @block.size == @block_rows { @flush() }
}

fn TapeWriter.flush(edit self) {
  bytes = pack(@block)
  temporary.write(@file, @end, bytes)
  @end += bytes.size
  @row_count += @block.size
  @block.clear()
}

pub fn TapeWriter.finish(take self) -> Tape {
  claim if succeeds { result.written == old @written }

  if not @block.is_empty() { @flush() }
  Tape { file: take @file, block_rows: @block_rows, row_count: @row_count, written: @written }
}

// A tape holds no rows in memory until it's read, or after it's rewound.
pub type Tape {
  file: io.File,
  block_rows: Size,
  pub readonly row_count: Size,
  pub readonly written: ProofOnly<List<Row>>,
  block: List<Row> = [],
  passed: Size = 0,  // How many of the block's rows have been read.
  loaded_rows: Size = 0,
  loaded_bytes: Size = 0,
}

pub fn Tape.of(rows: [Row], workspace: Workspace) -> Tape {
  var writer = TapeWriter(workspace)
  for block in rows.chunks(writer.block_rows) {
    writer.written = proof_only(writer.written + block)
    writer.block.extend(block)
    writer.flush()
  }

  writer.finish()
}

pub fn Tape.rewind(edit self) {
  @block = []
  @passed = 0
  @loaded_rows = 0
  @loaded_bytes = 0
}

// Returns false at the end of the tape. Otherwise `ahead` has at least one row.
pub inline fn Tape.fill(edit self) -> Bool { @passed < @block.size or @load_block() }

// The unread rows that are in memory.
pub inline fn Tape.ahead(self) -> [Row] { @block[@passed..] }

pub inline fn Tape.skip(edit self, count: Size) { @passed += count }

pub inline fn Tape.each<E>(edit self, visit: fn(Row) fails E | TempError) {
  while @fill() {
    for row in @ahead() { visit(row) }
    @passed = @block.size
  }
}

// On a sorted tape, skips the rows with lower keys, and returns the next if it has this key. That
// row is left unread, so the same key can be sought again.
pub inline fn Tape.seek(edit self, key: Entry) -> Row? {
  while @fill() {
    row = @block[@passed]
    if row.key == key { return row }
    if row.key > key { break }
    @passed += 1
  }

  none
}

fn Tape.load_block(edit self) -> Bool {
  count = min(@row_count - @loaded_rows, @block_rows)
  if count == 0 { return false }

  var header = [u8(0)]
  temporary.read(@file, @loaded_bytes, edit header)
  width = Width.of(header[0]) else fail temporary.damaged(@file)
  size = RowLayout(width).size(count)
  var bytes = List.filled(size + padding, u8(0))
  temporary.read(@file, @loaded_bytes + 1, edit bytes[..size])

  @block = unpack(bytes, count, width)
  @passed = 0
  @loaded_rows += count
  @loaded_bytes += 1 + size
  true
}

fn pack(rows: [Row]) -> List<u8> {
  // With any padding after it, the block unpacks to the same rows.
  claim result.size > 0 and 1 <= result[0] <= 8 and result.size == 1 + rows.size * 4 * result[0]
  claim every after: [u8; padding] {
    every i, row in rows { row_at(result[1..] + after, i, result[0]) == row }
  }

  var all_bits = u64(0)
  for i, row in rows {
    invariant every k in 0..i { packed_rows.bits_of(rows[k]) <= all_bits }

    all_bits |= packed_rows.bits_of(row)
  }

  width = records.width_of(all_bits)
  layout = RowLayout(width)
  size = 1 + layout.size(rows.size)
  var bytes = List.filled(size + padding, u8(0))
  bytes[0] = u8(width)
  edit body = bytes[1..]
  for i, row in rows {
    invariant every k in 0..i { row_at(body, k, width) == rows[k] }

    layout.store(edit body, i, row)
  }

  spec padded = body
  bytes.truncate(size)
  prove every after: [u8; padding] {
    every i in 0..rows.size {
      row_at(bytes[1..] + after, i, width) == row_at(padded, i, width)
    }
  } by {
    packed_rows.only_its_bytes_count(bytes[1..] + after, padded, i, width)
  }

  bytes
}

fn unpack(bytes: [u8], count: Size, width: Width) -> List<Row> {
  require bytes.size == count * 4 * width + padding  // This saves a check for each row.
  claim result.size == count and every i, row in result { row == row_at(bytes, i, width) }

  layout = RowLayout(width)
  List.filled_by(count, i => layout.load(bytes, i))
}
