// The command line of `clusters`.
//
// It exits with 1 if a line of the input isn't a link, and with 2 if the command line is wrong, a
// file can't be used, the input changes, or an end of a chain isn't in the input.
import cli
import file_changes
import io
import settings
import system
import ./budget
import ./chains { AbsentEntry }
import ./demo
import ./disputes { Disputes }
import ./input { BadLine }
import ./input_file { InputChanged, InputFile }
import ./input_guard { OutputIsInput }
import ./jobs { Job, Question }
import ./rows { Entry, Link }
import ./stopping { Stopped }
import ./temporary { TempError }

const default_bytes = 64 << 20

// Finds connected families among more links than memory holds.
type Command =
  | find(Options)  // list each entry's cluster, and the links that hold each cluster together
  | demo(Demo)     // do that for made-up entries, and describe each round
  // show the shortest chain of links between two entries
  | chain(from: EntryNumber, to: EntryNumber, Options)
  | make_up(MakeUp)  // print made-up links, as input for find

data Options {
  file: cli.FileOrDash?,  // links, as two entry numbers on each line (default: standard input)
  out: cli.FileOrDash?,  // save the answer here, in place of printing it
  memory: Memory = Memory { bytes: default_bytes },  // how much memory to use for links
  temp: cli.File?,  // where to sort on disk (default: $TMPDIR, or /tmp)
  without: List<EntryPair>,  // leave out every link between entries A and B
  verbose: Bool,  // describe the work on standard error
}

data Demo {
  entries: Size = 30,  // how many entries to make up
  seed: u64 = 1,       // which families to make up
  memory: Memory?,     // how much memory to use for links (default: too little for them all)
}

data MakeUp {
  entries: Size = 30,  // how many entries to make up
  seed: u64 = 1,       // which families to make up
}

Command is cli.Cli
Demo is cli.Cli { entries as "-n --entries", memory as "-m --memory SIZE" }
MakeUp is cli.Cli { entries as "-n --entries" }

Options is cli.Cli {
  file as "FILE"
  out as "-o --out FILE"
  memory as "-m --memory SIZE"
  temp as "--temp FOLDER"
  without as "--without A,B"
  verbose as "-v --verbose"
}

type Memory { bytes: budget.Bytes }

Memory is Shown {
  fn text(self) -> Text {
    if @bytes % (1 << 20) == 0 { "{@bytes >> 20}M" } else { "{@bytes}" }
  }
}

Memory is FromText {
  misfit = "must be a size of at least 1K, such as 64M or 2G"

  fn read(text: Str) -> Memory? {
    Memory { bytes: try budget.Bytes.of(try settings.SizeBase.binary.parse_size(text)) }
  }
}

type EntryNumber { entry: Entry }

EntryNumber is Shown {
  fn text(self) -> Text { "{@entry}" }
}

EntryNumber is FromText {
  misfit = "must be an entry number, from 0 to 18446744073709551615"

  fn read(text: Str) -> EntryNumber? {
    EntryNumber { entry: input.parse_entry(text) catch _ { return none } }
  }
}

type EntryPair { link: Link }

EntryPair is Shown {
  fn text(self) -> Text { "{@link.first},{@link.second}" }
}

const pair_misfit =
  "must be two entry numbers with a comma and no spaces between them, such as 12,30"

EntryPair is FromText {
  misfit = pair_misfit

  fn read(text: Str) -> EntryPair? {
    (before, after) = text.cut(',')
    (first, second) = (try EntryNumber.read(before), try EntryNumber.read(try after))
    EntryPair { link: Link { first: first.entry, second: second.entry } }
  }
}

// A temporary file has a name for a moment, so none is made while Ctrl-C would kill the program.
claim before file_changes.create_unnamed(_) inside stopping.cancel_on_signal { true }

// Every read of the input goes through the function that looks for a change.
claim never uses io.Reader.fill except [InputFile.fill]

fn main() -> u8 {
  command = cli.read<Command>("clusters") catch e { return cli.report(blame_bad_pair(e)) }
  if would_log_into_input(command) { return 2 }

  run(command) catch failure {
    return match failure {
      BadLine(line) => io.report(1, "clusters: line {line.number}: {line.problem.message}")
      AbsentEntry(absent) => io.report(2, "clusters: entry {absent.entry} is not in the input")
      InputChanged(_) => io.report(2, "clusters: the input changed while it was being read")
      OutputIsInput(how) => io.report(2, "clusters: {how.message}")
      TempError(e) => io.report(2, "clusters: can't sort on disk: {e.reason}")
      io.Error(e) => io.report(2, "clusters: {e}")
      Stopped(stopped) => {
        Signals.exit_with_signal(stopped.signal)
        0
      }
    }
  }

  0
}

// `cli` doesn't show a value that it refuses, which leaves a user with many pairs to guess.
//
// Also, the shell splits `--without 12, 30` at its space, and `cli` then complains of the operands.
// The pair is the real mistake, as it is when it's forgotten and an operand is taken in its place.
fn blame_bad_pair(take e: cli.Error) -> cli.Error {
  if e.reason is (:too_many | :too_few | :invalid) and first_bad_pair() is some(pair) {
    return cli.invalid("clusters", "--without {pair}: {system.unquoted_line(pair_misfit)}")
  }

  e
}

fn first_bad_pair() -> Text? {
  var follows_option = false
  for word in Env.args() {
    if word == "--" { break }
    pair = if follows_option { word[..] } else { word.strip_prefix("--without=") }
    if pair is some(text) and EntryPair.read(text) is none { return text }
    follows_option = word == "--without"
  }

  none
}

fn would_log_into_input(command: Command) -> Bool {
  match command {
    :find(options) | :chain(_, _, options) => input_guard.would_log_into(options.source())
    :demo(_) | :make_up(_) => false
  }
}

fn run(command: Command) {
  match command {
    :find(options) => options.job(:clusters).run(options.source())
    :chain(from, to, options) => options.job(:chain(from.entry, to.entry)).run(options.source())
    :demo(options) => demo.run(options.entries, options.seed, options.bytes())
    :make_up(options) => demo.print_links(options.entries, options.seed)
  }
}

fn Options.source(self) -> Path? { @file?.path() }

fn Options.job(self, question: Question) -> Job {
  Job {
    question,
    out: @out?.path(),
    temp_folder: @temp?.path() else io.temp_folder(),
    bytes: @memory.bytes,
    disputes: Disputes(@without.map(pair => pair.link)),
    verbose: @verbose,
  }
}

// By default it has room for about a tenth of the links, so a demo of any size has rounds to show.
fn Demo.bytes(self) -> budget.Bytes {
  @memory?.bytes else (8 * @entries).clamp(budget.min_bytes, default_bytes)
}
