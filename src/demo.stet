// The commands that work on made-up links.
import io
import ./budget
import ./input_file { InputFile }
import ./jobs { Job }
import ./made_up
import ./pages
import ./records { Spool }
import ./stopping
import ./temporary

pub fn print_links(entry_count: Size, seed: u64) {
  io.with_stdout(add => write_links(entry_count, seed, add))
}

// Prints the clusters of those links, and describes each round.
pub fn run(entry_count: Size, seed: u64, bytes: budget.Bytes) {
  stopping.around_run(none, () => {
    job = Job { question: :clusters, temp_folder: io.temp_folder(), bytes, verbose: true }
    text = temporary.create(job.temp_folder)
    var spool = Spool(text, 1 << 16)
    write_links(entry_count, seed, line => spool.add(line))
    _ = spool.finish()

    file = InputFile(text)
    job.answer(() => job.solve(file))
  })
}

fn write_links<E>(entry_count: Size, seed: u64, add: fn([u8]) fails E) {
  made_up.each_link(entry_count, seed, link => pages.write_link(link, add))
}
