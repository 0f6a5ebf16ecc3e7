// Saves the lines for some bins from all lanes at once, and still in order.
//
// A lane takes the cursor to read a part, which gives that part its turn. It sorts the part and
// makes the text by itself, and then takes the writer when the turn comes. So the text never leaves
// the cache of the core that made it, and each lane holds one part at most.
import file_changes { Writer }
import io
import tasks
import ./balance { Balance }
import ./bins { Bins, Cursor }
import ./budget { Batching }
import ./first_round { Dealt, Section, Unwound }
import ./lanes
import ./pages { Page }
import ./syncing

// The cursor and the writer are none while a lane has them.
type Batons { cursor: Cursor?, parts_read: Size = 0, writer: Writer?, parts_written: Size = 0 }

locked port Relay = Batons { take_cursor, return_cursor, take_writer, return_writer, finish }

const returned = tasks.Notify.new()

fn Batons.new(bins: Bins, take writer: Writer) -> Batons {
  Batons { cursor: Cursor(0, bins.count()), writer }
}

fn Batons.take_cursor(edit self) -> Cursor? { @cursor.take() }

// Returns the turn of the part that was read with it.
fn Batons.return_cursor(edit self, take cursor: Cursor) -> Size {
  turn = @parts_read
  @cursor = cursor
  @parts_read += 1
  returned.wake_all()
  turn
}

fn Batons.take_writer(edit self, turn: Size) -> Writer? {
  if turn == @parts_written { @writer.take() } else { none }
}

fn Batons.return_writer(edit self, take writer: Writer) {
  @writer = writer
  @parts_written += 1
  returned.wake_all()
}

fn Batons.finish(edit self) -> Writer? { @writer.take() }

// Returns the balance of the lines. If it fails, the writer is lost.
pub fn save_section(section: Section, bins: Bins, plan: Batching, edit out: Writer) -> Balance {
  canceled = io.Error { path: out.name, reason: :canceled }
  with Relay = Batons(bins, out.take()) {
    balances = lanes.map(plan.lane_count, _ => run_lane(section, bins, plan, canceled))
    collect(balances, edit out)
  }
}

// Does that for the entries. Writing is the slowest step, so one core can be spared to deal the
// links meanwhile.
pub fn save_entries(unwound: Unwound, edit out: Writer) -> (Balance, Dealt) {
  (bins, plan) = (unwound.entries, unwound.plan)
  canceled = io.Error { path: out.name, reason: :canceled }
  with Relay = Batons(bins, out.take()) {
    (balances, dealt) = lanes.map_with_jobs(
      plan.lane_count,
      _ => run_lane(:entries, bins, plan, canceled),
      unwound.lane_count(),
      lane => unwound.deal_links(lane),
    )
    (collect(balances, edit out), dealt)
  }
}

// Takes the writer back from the lanes, and adds up their balances.
fn collect(balances: [Balance], edit out: Writer) -> Balance {
  out = Relay.finish() else panic("every lane has returned the writer")
  var total = Balance()
  for balance in balances { total.merge(balance) }
  total
}

fn run_lane(section: Section, bins: Bins, plan: Batching, canceled: io.Error) -> Balance {
  var page = Page(plan.page_bytes), part = bins.empty_part()
  loop {
    var cursor = wait_for(() => Relay.take_cursor()) else fail canceled
    has_part = bins.next_part(edit cursor, edit part)
    turn = Relay.return_cursor(cursor)
    if not has_part { return page.balance }
    part.sort()
    on_page = page.fill(section, part, part.order)

    var writer = wait_for(() => Relay.take_writer(turn)) else fail canceled
    start = writer.position()
    page.write_with(section, part, part.order[on_page..], text => writer.add(text))
    syncing.sync_if_due(start, plan.sync_interval, edit writer)
    Relay.return_writer(writer)
  }
}

// Returns none if the lane is canceled, as it is when another fails.
fn wait_for<T: Owned>(pick: nonblocking fn() -> T?) -> T? {
  match take returned.wait_for_item(pick) {
    :ok(baton) => baton
    else => none
  }
}
