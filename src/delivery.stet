// Chooses how an answer gets to --out or standard output, and when that's opened.
import file_changes
import file_details
import io
import ./output { Found, Totals }

// Either way, `out` is tried before `find` is called, so a mistake in its name doesn't waste a long
// run. But an ordinary file's save only begins after that, for the reason in stopping.stet.
// Anything else, such as a pipe or /dev/stdout, is left to the rules of `io.save_or_print`.
pub fn deliver<E>(out: Path?, find: fn() -> Found fails E) -> Totals? {
  var totals: Totals? = none
  if out is some(path) and can_save(path) {
    var held = some(find())
    file_changes.save_by_writer(path, (edit writer) => {
      found = held.take() else panic("a save is only filled once")
      totals = output.save(found, edit writer)
    })
  } else {
    io.save_or_print(out, add => { totals = output.write(find(), add) })
  }

  totals
}

type Abandoned {}

// Begins a save, and gives it up.
fn can_save(path: Path) -> Bool {
  if (is_link_to_stream(path) catch _ { false }) { return false }
  var has_begun = false
  file_changes.save_by_writer(path, (edit _writer) => {
    has_begun = true
    fail Abandoned {}
  }) catch _ {}

  has_begun
}

// Trying to save to such a link would print a warning.
fn is_link_to_stream(path: Path) -> Bool {
  file_details.metadata(path, follow: false)?.kind == :link
    and (io.is_same_file(path, "/dev/stdout") or io.is_same_file(path, "/dev/stderr"))
}
