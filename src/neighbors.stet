// Looks up any entry's links, however many the input has.
//
// Both ends of every link are sorted into one file. Above that is an index, each of whose layers
// has every 32nd row of the one below, up to one that's small enough to keep in memory.
import ./disputes { Disputes }
import ./input { LinkReader }
import ./records { Width }
import ./row_files { RowFile, Window }
import ./rows { Entry, Row }
import ./sorter { Sorter }
import ./tapes { Workspace }
import ./temporary { TempError }

// Reading this many rows costs little more than reading one.
const stride = 32

pub type Neighbors {
  ends: Layer,
  index: List<Layer>,  // The lowest layer comes first.
  top: List<Entry>,
  pub readonly link_count: Size,
  pub readonly width: Width,  // It fits every entry and line number.
}

pub fn Neighbors.read(
  take links: LinkReader,
  disputes: Disputes,
  workspace: Workspace,
) -> Neighbors {
  // The top takes a quarter of what the plan sets aside beside the rows that are being sorted.
  claim if succeeds { result.top.size <= workspace.plan.sort_rows }

  // No two of an entry's links have the same line, so the sorter drops none as a repeat.
  var sorter = Sorter(workspace), all_bits = u64(0), link_count: Size = 0
  links.each_with_line((given, line) => disputes.each_remaining(given, link => {
    sorter.push(rows.end(link.first, link, line))
    sorter.push(rows.end(link.second, link, line))
    all_bits |= link.first | link.second | u64(line)
    link_count += 1
  }))

  width = records.width_of(all_bits)
  var ends = Layer(workspace, width), index = List<Layer>()
  sorter.finish().each(end => ends.rows.push(end))

  loop {
    edit highest = index.last() else ends
    if highest.sample_count() <= workspace.plan.sort_rows {
      top = List.filled_by(highest.sample_count(), i => highest.get(i * stride).key)
      return Neighbors { ends, index, top, link_count, width }
    }

    var above = Layer(workspace, width)
    for i in 0..highest.sample_count() { above.rows.push(highest.get(i * stride)) }
    index.push(above)
  }
}

// Whether the entry is in any link, even one to itself.
pub fn Neighbors.has(edit self, entry: Entry) -> Bool {
  position = @find(entry)
  position < @ends.rows.count() and @ends.get(position).key == entry
}

// Visits the entry's end of each of its links, by line.
pub inline fn Neighbors.each_end<E>(edit self, entry: Entry, visit: fn(Row) fails E | TempError) {
  for position in @find(entry)..@ends.rows.count() {
    end = @ends.get(position)
    if end.key != entry { break }
    visit(end)
  }
}

// Returns how many ends belong to lower entries.
fn Neighbors.find(edit self, entry: Entry) -> Size {
  var lower = @top.partition_point(key => key < entry)
  for edit layer in reverse @index { lower = layer.count_lower(entry, lower) }
  @ends.count_lower(entry, lower)
}

// Its rows are in order.
type Layer { rows: RowFile, window: Window }

fn Layer.new(workspace: Workspace, width: Width) -> Layer {
  file = RowFile(workspace, width)
  Layer { window: file.window(stride), rows: file }
}

inline fn Layer.get(edit self, position: Size) -> Row { @rows.get(position, edit @window) }

// How many rows the layer above has.
fn Layer.sample_count(self) -> Size { @rows.count().ceil_div(stride) }

// Counts the rows whose keys are lower than the entry, given that count for the layer above.
fn Layer.count_lower(edit self, entry: Entry, lower_above: Size) -> Size {
  if lower_above == 0 { return 0 }
  end = min(lower_above * stride, @rows.count())
  var position = (lower_above - 1) * stride
  while position < end and @get(position).key < entry { position += 1 }
  position
}
