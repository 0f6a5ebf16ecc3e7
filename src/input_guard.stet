// Keeps a run's answer and messages out of the file that it reads, whether each is named or
// redirected. A path of none stands for standard input or output.
import io
import system { Stdin }
import ./input_file { InputFile }

pub table OutputIsInput | message: LogLine {
  saved                 | "--out would overwrite the input"
  printed               | "the answer would be written into the input"
}

// Refuses an input that the answer would go to.
pub fn open(source: Path?, out: Path?) -> InputFile {
  if out is some(path) and would_overwrite(source, path) { fail OutputIsInput.saved }
  if out is none and would_overwrite(source, "/dev/stdout") { fail OutputIsInput.printed }
  InputFile.open(source)
}

// Even a refusal would damage such an input. A file that can't be checked stops nothing.
pub fn would_log_into(source: Path?) -> Bool {
  would_overwrite(source, "/dev/stderr") catch _ { false }
}

fn would_overwrite(source: Path?, target: Path) -> Bool {
  io.stat(target) is some(existing)
    and existing.kind is :file
    and input_stat(source) is some(stat)
    and stat.is_same_file(existing)
}

fn input_stat(source: Path?) -> io.Stat? {
  if source is some(path) { return io.stat(path) }
  match Stdin.stat_file() {
    :ok(stat) => stat
    // A file counts as a stream too, if it's partly read or is also open for writing.
    :stream => io.stat("/dev/stdin")
  }
}
