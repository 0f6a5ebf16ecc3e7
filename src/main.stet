// The command line of `clusters`.
//
// It exits with 1 if a line of the input isn't a link, and with 2 if the command line is wrong, a
// file can't be used, the input changes, or an end of a chain isn't in the input.
import cli
import cores
import file_changes
import file_details
import io
import settings
import system
import ./budget
import ./chains { AbsentEntry, Chain }
import ./clusters { Answer }
import ./disputes { Disputes }
import ./input { BadLine, LinkReader }
import ./input_file { InputChanged, InputFile }
import ./input_guard { OutputIsInput }
import ./made_up
import ./output { Totals }
import ./pages
import ./records { Spool }
import ./rows { Entry, Link }
import ./stopping { Stopped }
import ./tapes { Workspace }
import ./temporary { TempError }
import ./wording

const default_bytes = 64 << 20

// Finds connected families among more links than memory holds.
type Command =
  | find(Options)  // list each entry's cluster, and the links that hold each cluster together
  | demo(Demo)     // do that for made-up entries, and describe each round
  // show the shortest chain of links between two entries
  | chain(from: EntryNumber, to: EntryNumber, Options)
  | make_up(MakeUp)  // print made-up links, as input for find

data Options {
  file: cli.FileOrDash?,  // links, as two entry numbers on each line (default: standard input)
  out: cli.FileOrDash?,  // save the answer here, in place of printing it
  memory: Memory = Memory { bytes: default_bytes },  // how much memory to use for links
  temp: cli.File?,  // where to sort on disk (default: $TMPDIR, or /tmp)
  without: List<EntryPair>,  // leave out every link between entries A and B
  verbose: Bool,  // describe the work on standard error
}

data Demo {
  entries: Size = 30,  // how many entries to make up
  seed: u64 = 1,       // which families to make up
  memory: Memory?,     // how much memory to use for links (default: too little for them all)
}

data MakeUp {
  entries: Size = 30,  // how many entries to make up
  seed: u64 = 1,       // which families to make up
}

Command is cli.Cli
Demo is cli.Cli { entries as "-n --entries", memory as "-m --memory SIZE" }
MakeUp is cli.Cli { entries as "-n --entries" }

Options is cli.Cli {
  file as "FILE"
  out as "-o --out FILE"
  memory as "-m --memory SIZE"
  temp as "--temp FOLDER"
  without as "--without A,B"
  verbose as "-v --verbose"
}

type Memory { bytes: budget.Bytes }

Memory is Shown {
  fn text(self) -> Text {
    if @bytes % (1 << 20) == 0 { "{@bytes >> 20}M" } else { "{@bytes}" }
  }
}

Memory is FromText {
  misfit = "must be a size of at least 1K, such as 64M or 2G"

  fn read(text: Str) -> Memory? {
    Memory { bytes: try budget.Bytes.of(try settings.SizeBase.binary.parse_size(text)) }
  }
}

type EntryNumber { entry: Entry }

EntryNumber is Shown {
  fn text(self) -> Text { "{@entry}" }
}

EntryNumber is FromText {
  misfit = "must be an entry number, from 0 to 18446744073709551615"

  fn read(text: Str) -> EntryNumber? {
    EntryNumber { entry: input.parse_entry(text) catch _ { return none } }
  }
}

type EntryPair { link: Link }

EntryPair is Shown {
  fn text(self) -> Text { "{@link.first},{@link.second}" }
}

const pair_misfit =
  "must be two entry numbers with a comma and no spaces between them, such as 12,30"

EntryPair is FromText {
  misfit = pair_misfit

  fn read(text: Str) -> EntryPair? {
    (before, after) = text.cut(',')
    (first, second) = (try EntryNumber.read(before), try EntryNumber.read(try after))
    EntryPair { link: Link { first: first.entry, second: second.entry } }
  }
}

// A temporary file has a name for a moment, so none is made while Ctrl-C would kill the program.
claim before file_changes.create_unnamed(_) inside stopping.cancel_on_signal { true }

// Every read of the input goes through the function that looks for a change.
claim never uses io.Reader.fill except [InputFile.fill]

fn main() -> u8 {
  command = cli.read<Command>("clusters") catch e { return cli.report(blame_bad_pair(e)) }
  if would_log_into_input(command) { return 2 }

  run(command) catch failure {
    return match failure {
      BadLine(line) => io.report(1, "clusters: line {line.number}: {line.problem.message}")
      AbsentEntry(absent) => io.report(2, "clusters: entry {absent.entry} is not in the input")
      InputChanged(_) => io.report(2, "clusters: the input changed while it was being read")
      OutputIsInput(how) => io.report(2, "clusters: {how.message}")
      TempError(e) => io.report(2, "clusters: can't sort on disk: {e.reason}")
      io.Error(e) => io.report(2, "clusters: {e}")
      Stopped(stopped) => {
        Signals.exit_with_signal(stopped.signal)
        0
      }
    }
  }

  0
}

// `cli` doesn't show a value that it refuses, which leaves a user with many pairs to guess.
//
// Also, the shell splits `--without 12, 30` at its space, and `cli` then complains of the operands.
// The pair is the real mistake, as it is when it's forgotten and an operand is taken in its place.
fn blame_bad_pair(take e: cli.Error) -> cli.Error {
  if e.reason is (:too_many | :too_few | :invalid) and first_bad_pair() is some(pair) {
    return cli.invalid("clusters", "--without {pair}: {system.unquoted_line(pair_misfit)}")
  }

  e
}

fn first_bad_pair() -> Text? {
  var follows_option = false
  for word in Env.args() {
    if word == "--" { break }
    pair = if follows_option { word[..] } else { word.strip_prefix("--without=") }
    if pair is some(text) and EntryPair.read(text) is none { return text }
    follows_option = word == "--without"
  }

  none
}

fn run(command: Command) {
  match command {
    :find(options) => stopping.around_run(options.out?.path(), () => find(options))
    :chain(from, to, options) => {
      stopping.around_run(options.out?.path(), () => chain(from.entry, to.entry, options))
    }
    :demo(options) => stopping.around_run(none, () => demo(options))
    :make_up(options) => make_up(options)
  }
}

fn find(options: Options) {
  (from, to) = (options.file?.path(), options.out?.path())
  job = options.job()
  var totals = Totals {}

  if to is some(target) and can_save(target) {
    var held =
      some(stopping.around_sorting(job.bytes, () => answer(input_guard.open(from, to), job)))
    file_changes.save_by_writer(target, (edit out) => {
      found = held.take() else panic("a save is only filled once")
      totals = output.save(found, edit out)
    })
  } else {
    io.save_or_print(to, add => {
      totals = output.write(
        stopping.around_sorting(job.bytes, () => answer(input_guard.open(from, to), job)),
        add,
      )
    })
  }

  if options.verbose { io.print_error(wording.summary(totals)) }
}

fn chain(from: Entry, to: Entry, options: Options) {
  (source, target) = (options.file?.path(), options.out?.path())
  job = options.job()

  if target is some(path) and can_save(path) {
    found = stopping.around_sorting(
      job.bytes,
      () => search(input_guard.open(source, target), from, to, job),
    )
    file_changes.save_by_writer(path, (edit out) => output.save_chain(found, from, to, edit out))
  } else {
    io.save_or_print(target, add => {
      found = stopping.around_sorting(
        job.bytes,
        () => search(input_guard.open(source, target), from, to, job),
      )
      output.write_chain(found, from, to, add)
    })
  }
}

type Abandoned {}

// Begins a save, and gives it up. If that works, the real one can wait until the answer is found.
// Any other output, such as a pipe or /dev/stdout, is left to the rules of `io.save_or_print`. That
// opens it first, so a mistake in its name doesn't waste a long run.
fn can_save(path: Path) -> Bool {
  if (is_link_to_stream(path) catch _ { false }) { return false }
  var has_begun = false
  file_changes.save_by_writer(path, (edit _out) => {
    has_begun = true
    fail Abandoned {}
  }) catch _ {}

  has_begun
}

// Trying to save to such a link would print a warning.
fn is_link_to_stream(path: Path) -> Bool {
  file_details.metadata(path, follow: false)?.kind == :link
    and (io.is_same_file(path, "/dev/stdout") or io.is_same_file(path, "/dev/stderr"))
}

fn would_log_into_input(command: Command) -> Bool {
  match command {
    :find(options) | :chain(_, _, options) => input_guard.would_log_into(options.file?.path())
    :demo(_) | :make_up(_) => false
  }
}

fn demo(options: Demo) {
  folder = io.temp_folder()
  text = temporary.create(folder)
  var spool = Spool(text, 1 << 16)
  made_up.each_link(
    options.entries,
    options.seed,
    link => pages.write_link(link, line => spool.add(line)),
  )
  _ = spool.finish()

  bytes = options.memory?.bytes else demo_budget(options.entries)
  job = Job { folder, bytes, verbose: true }
  file = InputFile(text)
  var totals = Totals {}
  io.with_stdout(add => { totals = output.write(answer(file, job), add) })
  io.print_error(wording.summary(totals))
}

// Has room for about a tenth of the links, so that a demo of any size has rounds to show.
fn demo_budget(entry_count: Size) -> budget.Bytes {
  (8 * entry_count).clamp(budget.min_bytes, default_bytes)
}

fn make_up(options: MakeUp) {
  io.with_stdout(
    add => made_up.each_link(options.entries, options.seed, link => pages.write_link(link, add))
  )
}

type Job { folder: Path, bytes: budget.Bytes, verbose: Bool, disputes: Disputes = Disputes([]) }

fn Options.job(self) -> Job {
  Job {
    folder: @temp?.path() else io.temp_folder(),
    bytes: @memory.bytes,
    verbose: @verbose,
    disputes: Disputes(@without.map(pair => pair.link)),
  }
}

fn Job.workspace(self) -> Workspace { Workspace { folder: @folder, plan: budget.plan(@bytes) } }

fn Job.batching(self) -> budget.Batching? { budget.batching(@bytes, cores.count()) }

// The budget has room for one lane's buffers on each core, and for no more cores than that.
fn Job.limit_cores(self) {
  if @batching() is some(plan) { cores.at_most(plan.lane_count) }
}

fn answer(file: InputFile, job: Job) -> Answer {
  batching = job.batching()
  job.limit_cores()
  clusters.find(file, job.disputes, job.workspace(), batching, progress => {
    if job.verbose { io.print_error(wording.find_progress(progress)) }
  })
}

fn search(file: InputFile, from: Entry, to: Entry, job: Job) -> Chain? {
  job.limit_cores()
  chains.find(file, job.disputes, from, to, job.workspace(), progress => {
    if job.verbose { io.print_error(wording.chain_progress(progress)) }
  })
}
