// Follows attachments to their roots in one pass, however long their chains are.
//
// A child is never lower than its parent. So if parents are taken in rising order, each one's root
// is known by the time that it's reached, and can be sent ahead to its children through a priority
// queue. This is called time-forward processing.
//
// The attachments come a slice at a time, and a slice's last parent is its horizon. Only what's
// sent to a child within the horizon needs a heap. The rest is sorted to disk when the slice is
// done.
import ./rows { Entry, Row }
import ./sorter { Runs }
import ./tapes { Tape, TapeWriter, Workspace }

// Takes attachments, with no more than one for each child. Returns a member for each, in order.
pub fn find_roots(take attachments: Runs, workspace: Workspace) -> Tape {
  // Short slices keep the heap small, but each makes a run, and those are best merged all at once.
  plan = workspace.plan
  slice_rows = min(attachments.row_count().ceil_div(plan.fan_in), plan.sort_rows)

  var sweep = Sweep { members: TapeWriter(workspace) }, far = Runs(workspace), slice = List<Row>()
  attachments.each(attachment => {
    slice.push(attachment)
    if slice.size == slice_rows { sweep.pass_slice(edit slice, edit far) }
  })

  sweep.pass_slice(edit slice, edit far)
  far.each(member => sweep.record(member))
  (take sweep.members).finish()
}

type Sweep {
  members: TapeWriter,
  latest: Row? = none,       // The member that was recorded last.
  near: Heap<Row> = Heap(),  // The members within the horizon that are waiting for their turn.
}

// Empties the slice, and records every member up to its horizon. `far` holds the members that were
// beyond the horizon when they were found.
fn Sweep.pass_slice(edit self, edit slice: List<Row>, edit far: Runs) {
  horizon = slice.last()?.key else return
  var passed = 0
  far.each_up_to(horizon, member => {
    while slice[passed].key < member.key {
      @send_root(edit slice[passed], horizon)
      passed += 1
    }

    @record_near_up_to(member.key)
    @record(member)
  })

  for edit row in slice[passed..] { @send_root(edit row, horizon) }
  @record_near_up_to(horizon)
  slice.retain(member => member.key > horizon)
  far.add(edit slice)
}

// Turns an attachment into its child's member. The far members up to the parent have to have been
// recorded, and none after it.
fn Sweep.send_root(edit self, edit row: Row, horizon: Entry) {
  Row { key: parent, value: child, link } = row
  @record_near_up_to(parent)
  root = if @latest is some(member) and member.key == parent { member.value } else { parent }
  row = Row { key: child, value: root, link }
  if child <= horizon { @near.push(row, has_lower_key) }
}

fn Sweep.record_near_up_to(edit self, limit: Entry) {
  while @near.peek() is some(member) and member.key <= limit {
    @record(member)
    @near.pop(has_lower_key)
  }
}

fn Sweep.record(edit self, member: Row) {
  @members.push(member)
  @latest = member
}

fn has_lower_key(first: Row, second: Row) -> Bool { first.key < second.key }
