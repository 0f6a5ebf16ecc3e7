// Temporary files. They lose their names as soon as they're made, so their space is freed when
// they're dropped, or however the program ends.
import file_changes
import io
import tasks

// A temporary file couldn't be made, written or read.
pub data TempError { reason: io.Error }

pub fn create(folder: Path) -> io.File {
  // A signal may have come during a long sort, and its kill would leave a file that still had a
  // name.
  if not tasks.yield_now() { fail TempError { reason: io.error(folder, :canceled) } }
  file_changes.create_unnamed(folder) catch reason { fail TempError { reason } }
}

pub fn write(file: io.File, offset: Size, bytes: [u8]) {
  file.write_at(offset, bytes) catch reason { fail TempError { reason } }
}

// Fills all of `into`.
pub fn read(file: io.File, offset: Size, edit into: [u8]) {
  size = file.read_at(offset, edit into) catch reason { fail TempError { reason } }
  if size < into.size { fail damaged(file) }
}

// The file doesn't hold what was written to it.
pub fn damaged(file: io.File) -> TempError { TempError { reason: file.error(:changed) } }
