// Finds the shortest chain between two entries, by a breadth-first search on disk.
//
// The search starts from TO, and a level is the entries that are equally far from it. A link can't
// skip a level, so the next one is this one's neighbors, apart from those in it or in the one
// before. Levels are sorted, so merging finds those, and nothing has to be kept in memory for each
// entry. That's Munagala and Ranade's method.
//
// Each entry keeps the link to its lowest neighbor in the level before. Following those from FROM
// takes the lowest entry at every step, which is how a tie between chains is to be settled.
import ./disputes { Disputes }
import ./input { LinkReader }
import ./input_file { InputFile }
import ./neighbors { Neighbors }
import ./records { Width }
import ./row_files { RowFile, Window }
import ./rows { Entry, Link, Row }
import ./sorter { Sorter }
import ./tapes { Workspace }
import ./temporary { TempError }

// The entry is in no link.
pub data AbsentEntry { entry: Entry }

pub type Progress = sorted(links: Size) | searched(entries: Size, distance: Size)

// The trail has all the levels, one after another, as the end that each entry kept.
pub type Chain { pub readonly link_count: Size, from: Entry, to: Entry, trail: RowFile }

// Returns none if nothing joins the two.
pub fn find(
  file: InputFile,
  disputes: Disputes,
  from: Entry,
  to: Entry,
  workspace: Workspace,
  report: fn(Progress),
) -> Chain? {
  var neighbors = Neighbors.read(LinkReader(file), disputes, workspace)
  report(:sorted(neighbors.link_count))
  for entry in [from, to] {
    if not neighbors.has(entry) { fail AbsentEntry { entry } }
  }

  var search = Search(to, neighbors.width, workspace), distance: Size = 0
  var is_found = from == to
  while not is_found and search.advance(edit neighbors) {
    is_found = search.has_reached(from)
    distance += 1
  }

  report(:searched(search.trail.count(), distance))
  if is_found {
    Chain { link_count: distance, from, to, trail: take search.trail }
  } else {
    none
  }
}

// Visits the links from FROM to TO, each as the end that's nearer to FROM.
pub inline fn Chain.each_end<E>(self, visit: fn(Row) fails E | TempError) {
  var window = @trail.window(@trail.block_rows), entry = @from, visited = 0
  for position in reverse 1..@trail.count() {
    end = @trail.get(position, edit window)
    if end.key == entry {
      visit(end)
      entry = end.far_end().key
      visited += 1
    }
  }

  if entry != @to or visited != @link_count {
    panic("a chain doesn't take one link for each level")
  }
}

type Search { trail: RowFile, previous: Level, current: Level, reached: Sorter }

fn Search.new(to: Entry, width: Width, workspace: Workspace) -> Search {
  var trail = RowFile(workspace, width)
  trail.push(rows.end(to, Link { first: to, second: to }, 0))  // This link is only a filler.
  previous = Level { start: 0, end: 0, window: trail.window(trail.block_rows) }
  current = Level { start: 0, end: 1, window: trail.window(trail.block_rows) }
  Search { trail, previous, current, reached: Sorter(workspace) }
}

// Adds the next level to the trail. Returns false if it's empty.
fn Search.advance(edit self, edit neighbors: Neighbors) -> Bool {
  for position in @current.start..@current.end {
    entry = @trail.get(position, edit @current.window).key
    neighbors.each_end(entry, end => @reached.push(end.far_end()))
  }

  var kept: Row? = none, in_previous = @previous.start, in_current = @current.start
  @reached.drain(end => {
    if kept is some(best) and best.key == end.key {
      kept = preferred(best, end)
    } else if not @previous.seek(end.key, edit in_previous, @trail)
        and not @current.seek(end.key, edit in_current, @trail) {
      if kept is some(best) { @trail.push(best) }
      kept = end
    }
  })

  @trail.push(kept else return false)
  swap(edit @previous, edit @current)
  @current.start = @previous.end
  @current.end = @trail.count()
  true
}

// Of one entry's ends, it's the one that leads to the lower neighbor, or else has the earlier line.
inline fn preferred(one: Row, other: Row) -> Row {
  if (other.far_end().key, other.value) < (one.far_end().key, one.value) { other } else { one }
}

// Whether the entry is in the latest level.
fn Search.has_reached(edit self, entry: Entry) -> Bool {
  var position = @current.start
  @current.seek(entry, edit position, @trail)
}

// A stretch of the trail, whose entries are in order.
type Level { start: Size, end: Size, window: Window }

// Moves the position past any lower entries, and returns whether this one is there.
inline fn Level.seek(edit self, entry: Entry, edit position: Size, trail: RowFile) -> Bool {
  while position < @end {
    key = trail.get(position, edit @window).key
    if key >= entry { return key == entry }
    position += 1
  }

  false
}
