// Stops a run at Ctrl-C, SIGTERM or SIGHUP, and leaves no file behind.
//
// A signal cancels the work, which then removes its unfinished files. But work only notices that
// when it next waits, so it's killed if it hasn't ended within a grace period. A kill leaves any
// file that has a name, and only two kinds ever do:
//
// - A temporary file has one for a moment, as it's made. Work that's been canceled makes no more
//   (temporary.stet), so a later kill can't land in that moment.
// - A save's hidden file has one throughout. So the save doesn't begin until the answer has been
//   found (delivery.stet), which is after any long sort, and it has the longest grace.
import sockets
import unix
import ./budget

pub data Stopped { signal: unix.SignalKind }

// A save may have to wait for the disk. A print that nobody reads can't be canceled. Nor can a long
// sort in memory, and that memory then takes a while to free.
pub table Activity | grace: Duration {
  saving           | 10s
  printing         | 1s
  long_sorting     | 500ms
}

// Within this budget, no sort in memory takes long.
const max_quick_bytes = 256 << 20

// Goes around a whole run, which prints its answer if it has no `out`.
pub fn around_run<E>(out: Path?, run: fn() fails E) {
  cancel_on_signal(if out is none { :printing } else { :saving }, run)
}

// Goes around the part of that run that finds the answer, and may shorten its grace.
pub fn around_sorting<T: Owned, E>(bytes: budget.Bytes, work: fn() -> T fails E) -> T {
  if bytes <= max_quick_bytes { work() } else { cancel_on_signal(:long_sorting, work) }
}

// If one call is inside another, the shorter grace counts.
pub fn cancel_on_signal<T: Owned, E>(activity: Activity, work: fn() -> T fails E) -> T {
  var failure: E? = none
  (done, received) = sockets.until_signal([:int, :term, :hup], activity.grace, () => {
    some(work()) catch e {
      failure = e
      none
    }
  })

  // A failure that follows a signal isn't reported. That includes the signal for a closed pipe.
  if received is some(signal) { fail Stopped { signal } }
  if take failure is some(e) { fail e }
  done else panic("work that didn't fail has a result")
}
