// Saves the lines for some bins from all lanes at once, and still in order.
//
// A lane takes the cursor to read a part, which gives that part its turn. It sorts the part and
// makes the text by itself, and then takes the writer when the turn comes. So the text never leaves
// the cache of the core that made it, and each lane holds one part at most.
import file_changes { Writer }
import io
import tasks
import ./balance { Balance }
import ./bins { Bins, Cursor }
import ./budget { Batching }
import ./first_round { Section }
import ./lanes
import ./pages { Page }
import ./syncing
import ./temporary { TempError }

// The cursor and the writer are none while a lane has them.
type Batons { cursor: Cursor?, parts_read: Size = 0, writer: Writer?, parts_written: Size = 0 }

locked port Relay = Batons { take_cursor, return_cursor, take_writer, return_writer, finish }

const returned = tasks.Notify.new()

fn Batons.take_cursor(edit self) -> Cursor? { @cursor.take() }

// Returns the turn of the part that was read with it.
fn Batons.return_cursor(edit self, take cursor: Cursor) -> Size {
  turn = @parts_read
  @cursor = cursor
  @parts_read += 1
  returned.wake_all()
  turn
}

fn Batons.take_writer(edit self, turn: Size) -> Writer? {
  if turn == @parts_written { @writer.take() } else { none }
}

fn Batons.return_writer(edit self, take writer: Writer) {
  @writer = writer
  @parts_written += 1
  returned.wake_all()
}

fn Batons.finish(edit self) -> Writer? { @writer.take() }

// Writing is the slowest step, so one core can be spared for other jobs meanwhile. It returns their
// results. If it fails, the writer is lost.
pub fn save_section<R: Copy + Owned>(
  section: Section,
  bins: Bins,
  plan: Batching,
  edit out: Writer,
  edit balance: Balance,
  job_count: Size,
  job: concurrent fn(Size) -> R fails io.Error | TempError,
) -> List<R> {
  canceled = io.Error { path: out.name, reason: :canceled }
  first_job = plan.lane_count - 1
  with Relay = Batons { cursor: Cursor(0, bins.count()), writer: out.take() } {
    // Each core takes the next of these when it's free, so the last lane starts after the jobs.
    results = lanes.map(plan.lane_count + job_count, i => {
      if first_job <= i < first_job + job_count { return (some(job(i - first_job)), Balance()) }
      no_job: R? = none
      (no_job, run_lane(section, bins, plan, canceled))
    })

    out = Relay.finish() else panic("every lane has returned the writer")
    for (_, written) in results { balance.merge(written) }
    results.filter_map(result => result.0)
  }
}

fn run_lane(section: Section, bins: Bins, plan: Batching, canceled: io.Error) -> Balance {
  var page = Page(plan.page_bytes), part = bins.empty_part()
  loop {
    var cursor = wait_for(() => Relay.take_cursor()) else fail canceled
    has_part = bins.next_part(edit cursor, edit part)
    turn = Relay.return_cursor(cursor)
    if not has_part { return page.balance }
    part.sort()
    on_page = page.fill(section, part, part.order)

    var writer = wait_for(() => Relay.take_writer(turn)) else fail canceled
    start = writer.position()
    page.write_with(section, part, part.order[on_page..], text => writer.add(text))
    syncing.sync_if_due(start, plan.sync_interval, edit writer)
    Relay.return_writer(writer)
  }
}

// Returns none if the lane is canceled, as it is when another fails.
fn wait_for<T: Owned>(pick: nonblocking fn() -> T?) -> T? {
  match take returned.wait_for_item(pick) {
    :ok(baton) => baton
    else => none
  }
}
