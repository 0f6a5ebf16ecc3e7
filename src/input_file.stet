// The open input, which may be a pipe or a terminal. If it's a regular file, it's looked at after
// every read, so that no bytes are used once it has changed.
import io

pub data InputChanged {}

pub type InputFile {
  file: io.File?,    // It's none for a standard input that can only be read in order.
  opened: io.Stat?,  // How a regular file was when it was opened.
}

// Takes standard input if there's no path.
pub fn InputFile.open(path: Path?) -> InputFile {
  InputFile(if path is some(named) { io.open(named) } else { io.open_stdin() })
}

pub fn InputFile.new(take file: io.File?) -> InputFile {
  opened = regular_stat(file)
  InputFile { file, opened }
}

// Standard input has no `file` if it's partly read or is also open for writing, though it may still
// be a regular one. If /dev/stdin can't be followed, it's taken for a pipe.
fn regular_stat(file: read io.File?) -> io.Stat? {
  stat = if file is some(open) {
    open.stat()
  } else {
    try (io.stat("/dev/stdin") catch _ { none })
  }

  if stat.kind is :file { stat } else { none }
}

pub fn InputFile.reader(self) -> io.Reader {
  if @file is some(file) { file.reader() } else { io.stdin() }
}

// Returns none unless the input can be read from any offset.
pub fn InputFile.size(self) -> Int? {
  if @file is none { none } else { @opened?.size }
}

pub fn InputFile.reader_at(self, offset: Size) -> io.Reader {
  @file?.reader(at: offset) else panic("only an input that has a size is divided")
}

// Fills one of this input's readers, as `io.Reader.fill` does.
pub fn InputFile.fill(self, edit reader: io.Reader, wanted: Int) -> Int {
  claim if succeeds { result == reader.buffered().size }
  claim reader.position() == (old reader).position()
    and reader.buffered().size >= (old reader).buffered().size

  // What's read from a regular file is only used if that still had its size and time afterward.
  claim if succeeds and @opened is some(opened) {
    after io.Reader.fill(_, _) returned _ {
      any regular_stat(_) returned some(now) {
        now.size == opened.size and now.modified == opened.modified
      }
    }
  }

  opened = @opened else return reader.fill(wanted)

  // A change that comes after the last byte was read does no harm.
  had = reader.buffered().size
  if opened.size > 0 and reader.position() == opened.size - had { return had }

  // Looking at a file by its name is slow, so then it reads more for each look.
  amount = if @file is none { max(wanted, 1 << 18) } else { wanted }

  // A reader fails with :busy if the file ends too soon.
  count = reader.fill(amount) catch io.Error { reason: :busy, .. } { fail InputChanged {} }
  now = regular_stat(@file) else fail InputChanged {}
  if now.size != opened.size or now.modified != opened.modified { fail InputChanged {} }
  count
}
