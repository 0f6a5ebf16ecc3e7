// One run of `find` or `chain`, from opening the input to writing the answer.
import cores
import io
import ./budget
import ./chains
import ./clusters
import ./delivery
import ./disputes { Disputes }
import ./input_file { InputFile }
import ./input_guard
import ./output { Found }
import ./rows { Entry }
import ./stopping
import ./tapes { Workspace }
import ./wording

pub type Question = clusters | chain(from: Entry, to: Entry)

pub data Job {
  question: Question,
  out: Path? = none,  // Without one, the answer is printed.
  temp_folder: Path,
  bytes: budget.Bytes,
  disputes: Disputes = Disputes([]),
  verbose: Bool,
}

// Reads standard input if there's no source.
pub fn Job.run(self, source: Path?) {
  stopping.around_run(@out, () => @answer(() => {
    stopping.around_sorting(@bytes, () => @solve(input_guard.open(source, @out)))
  }))
}

// Writes what `find` returns.
pub fn Job.answer<E>(self, find: fn() -> Found fails E) {
  totals = delivery.deliver(@out, find)
  if totals is some(written) { @report(wording.summary(written)) }
}

pub fn Job.solve(self, file: InputFile) -> Found {
  workspace = Workspace { folder: @temp_folder, plan: budget.plan(@bytes) }
  batching = budget.batching(@bytes, cores.count())

  // The budget has room for one lane's buffers on each core, and for no more cores than that.
  if batching is some(plan) { cores.at_most(plan.lane_count) }

  match @question {
    :clusters => :clusters(clusters.find(file, @disputes, workspace, batching, progress => {
      @report(wording.find_progress(progress))
    }))
    :chain(from, to) => {
      chain = chains.find(file, @disputes, from, to, workspace, progress => {
        @report(wording.chain_progress(progress))
      })

      :chain(from, to, chain)
    }
  }
}

fn Job.report(self, line: Str) {
  if @verbose { io.print_error(line) }
}
