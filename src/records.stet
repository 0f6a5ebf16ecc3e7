// Records of a few numbers each, packed into as few bytes as the highest number needs.
import io
import ./temporary { TempError }

pub type Width = Int where 1 <= it <= 8
pub type FieldCount = Int where 1 <= it <= 4

// A record is moved as whole words after one check of its bounds, so this much has to follow the
// last.
pub const padding = 4 * 7

pub fn width_of(highest: u64) -> Width {
  claim highest < 1 << (8 * result) and (result == 1 or highest >= 1 << (8 * result - 8))

  max(highest.bit_width().ceil_div(8), 1)
}

// The bits of a word that a number of this width takes.
pub inline fn mask_of(width: Width) -> u64 { u64.max_value() >> (64 - 8 * width) }

// The number in the `width` bytes from `at`, if there's a whole word there.
pub spec fn number_at(bytes: [u8], at: Int, width: Width) -> u64 {
  (bytes.le64(at) else 0) & (u64.max_value() >> (64 - 8 * width))
}

pub proof fn only_its_bytes_count(one: [u8], other: [u8], at: Int, width: Width) {
  require one.size == other.size, 0 <= at, at + width <= one.size
  require every i in at..at + width { one[i] == other[i] }
  claim number_at(one, at, width) == number_at(other, at, width)
}

// Stores a whole word, which leaves the numbers before it as they were.
pub inline fn store_number(edit bytes: [u8], at: Size, width: ProofOnly<Width>, number: u64) {
  claim if number < 1 << (8 * width) { number_at(bytes, at, width) == number }
  claim every earlier in 0..at - width + 1 {
    number_at(bytes, earlier, width) == number_at(old bytes, earlier, width)
  } by {
    only_its_bytes_count(bytes, old bytes, earlier, width)
  }

  claim bytes[..at] == (old bytes)[..at]

  bytes.store_le64(at, number)
}

// Each field has `width` bytes, lowest byte first.
pub data Layout { fields: FieldCount, width: Width }

pub inline fn Layout.size(self) -> Size { @fields * @width }

// It takes all the fields, which have to fit the width. It overwrites the padding that follows the
// record.
pub inline fn Layout.store<n>(self, edit bytes: [u8], at: Size, fields: [u64; n]) {
  claim every i, field in fields {
    if field <= @mask() { number_at(bytes, at + i * @width, @width) == field }
  }

  claim bytes[..at] == (old bytes)[..at]

  edit words = bytes[at..at + 8 * n]
  for i in 0..n {
    invariant every k in 0..i {
      if fields[k] <= @mask() { number_at(words, k * @width, @width) == fields[k] }
    }

    store_number(edit words, i * @width, proof_only(@width), fields[i])
  }
}

// Returns a record's first fields.
pub inline fn Layout.load<n>(self, bytes: [u8], at: Size) -> [u64; n] {
  claim every i, field in result { field == number_at(bytes, at + i * @width, @width) }

  words = bytes[at..at + 8 * n]
  var fields = [u64(0); n]
  for i in 0..n { fields[i] = words.load_le64(i * @width) & @mask() }
  fields
}

pub inline fn Layout.mask(self) -> u64 { mask_of(@width) }

// Adds to a temporary file in large pieces. It only borrows the file, since one that's made on
// another core can't be handed back.
pub type Spool { file: read io.File, buffer: List<u8>, buffered: Size = 0, written: Size = 0 }

pub fn Spool.new(file: io.File, buffer_bytes: Size) -> Spool {
  Spool { file, buffer: List.filled(buffer_bytes + padding, 0) }
}

// The offset at which the next byte will be.
pub fn Spool.position(self) -> Size { @written + @buffered }

pub fn Spool.add(edit self, bytes: [u8]) {
  var rest = bytes
  while not rest.is_empty() {
    if @room() == 0 { @flush() }
    size = min(rest.size, @room())
    @buffer[@buffered..@buffered + size].copy_from(rest[..size])
    @buffered += size
    rest = rest[size..]
  }
}

// The buffer has to be large enough for a record.
pub inline fn Spool.push<n>(edit self, layout: Layout, fields: [u64; n]) {
  if @room() < layout.size() { @flush() }
  layout.store(edit @buffer, @buffered, fields)
  @buffered += layout.size()
}

inline fn Spool.room(self) -> Int { @buffer.size - padding - @buffered }

fn Spool.flush(edit self) {
  temporary.write(@file, @written, @buffer[..@buffered])
  @written += @buffered
  @buffered = 0
}

// Returns the file's size.
pub fn Spool.finish(take self) -> Size {
  @flush()
  @written
}

// Visits the records in the first `size` bytes of a file, in order.
pub inline fn each_record<n, E>(
  file: io.File,
  size: Size,
  layout: Layout,
  buffer_bytes: Size,
  visit: fn([u64; n]) fails E | TempError,
) {
  step = max(buffer_bytes / layout.size(), 1) * layout.size()
  var buffer = List.filled(min(step, size) + padding, u8(0))
  for offset in 0..size by step {
    filled = min(step, size - offset)
    temporary.read(file, offset, edit buffer[..filled])
    for at in 0..filled by layout.size() { visit(layout.load<n>(buffer, at)) }
  }
}
