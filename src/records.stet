// Records of a few numbers each, packed into as few bytes as the highest number needs.
import io
import ./temporary { TempError }

pub type Width = Int where 1 <= it <= 8
pub type FieldCount = Int where 1 <= it <= 4

// A record is moved as whole words after one check of its bounds, so this much has to follow the
// last.
pub const padding = 4 * 7

pub fn width_of(highest: u64) -> Width { max(highest.bit_width().ceil_div(8), 1) }

// Each field has `width` bytes, lowest byte first.
pub data Layout { fields: FieldCount, width: Width }

pub inline fn Layout.size(self) -> Size { @fields * @width }

// It takes all the fields, which have to fit the width. It overwrites the padding that follows the
// record.
pub inline fn Layout.store<n>(self, edit bytes: [u8], at: Size, fields: [u64; n]) {
  edit words = bytes[at..at + 8 * n]
  for i in 0..n { words.store_le64(i * @width, fields[i]) }
}

// Returns a record's first fields.
pub inline fn Layout.load<n>(self, bytes: [u8], at: Size) -> [u64; n] {
  words = bytes[at..at + 8 * n]
  var fields = [u64(0); n]
  for i in 0..n { fields[i] = words.load_le64(i * @width) & @mask() }
  fields
}

// The bits of a word that one field takes.
pub inline fn Layout.mask(self) -> u64 { u64.max_value() >> (64 - 8 * @width) }

// Adds to a temporary file in large pieces. It only borrows the file, since one that's made on
// another core can't be handed back.
pub type Spool { file: read io.File, buffer: List<u8>, buffered: Size = 0, written: Size = 0 }

pub fn Spool.new(file: io.File, buffer_bytes: Size) -> Spool {
  Spool { file, buffer: List.filled(buffer_bytes + padding, 0) }
}

// The offset at which the next byte will be.
pub fn Spool.position(self) -> Size { @written + @buffered }

pub fn Spool.add(edit self, bytes: [u8]) {
  var rest = bytes
  while not rest.is_empty() {
    if @room() == 0 { @flush() }
    size = min(rest.size, @room())
    @buffer[@buffered..@buffered + size].copy_from(rest[..size])
    @buffered += size
    rest = rest[size..]
  }
}

// The buffer has to be large enough for a record.
pub inline fn Spool.push<n>(edit self, layout: Layout, fields: [u64; n]) {
  if @room() < layout.size() { @flush() }
  layout.store(edit @buffer, @buffered, fields)
  @buffered += layout.size()
}

inline fn Spool.room(self) -> Int { @buffer.size - padding - @buffered }

fn Spool.flush(edit self) {
  temporary.write(@file, @written, @buffer[..@buffered])
  @written += @buffered
  @buffered = 0
}

// Returns the file's size.
pub fn Spool.finish(take self) -> Size {
  @flush()
  @written
}

// Visits the records in the first `size` bytes of a file, in order.
pub inline fn each_record<n, E>(
  file: io.File,
  size: Size,
  layout: Layout,
  buffer_bytes: Size,
  visit: fn([u64; n]) fails E | TempError,
) {
  step = max(buffer_bytes / layout.size(), 1) * layout.size()
  var buffer = List.filled(min(step, size) + padding, u8(0))
  for offset in 0..size by step {
    filled = min(step, size - offset)
    temporary.read(file, offset, edit buffer[..filled])
    for at in 0..filled by layout.size() { visit(layout.load<n>(buffer, at)) }
  }
}
