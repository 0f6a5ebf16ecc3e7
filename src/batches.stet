// Reads a long input a batch at a time, and keeps each batch's forest on disk.
//
// The text is cut into spans of one size, and no batch crosses from one span to the next. So a file
// can be divided among any number of lanes, each on its own core, and give the same batches as a
// pipe does.
import io
import ./bins { Format }
import ./budget { Batching }
import ./disputes { Disputes }
import ./forest { Builder, Forest }
import ./hashing { golden_multiplier }
import ./input { BadLine, LinkReader }
import ./input_file { InputChanged, InputFile }
import ./lanes
import ./note_keys
import ./overlap { Overlap }
import ./ranges { Ranges }
import ./records { Layout, Spool, Width }
import ./rows { Entry, Link }
import ./samples { Pick, Sample }
import ./temporary { TempError }

// An entry's position is where it is among all the forests, so it has one for each batch that it's
// in.
pub type Batches {
  files: List<io.File>,
  lanes: List<Lane>,
  pub readonly format: Format,    // For an entry and a position.
  pub readonly by_entry: Ranges,  // These divide the positions evenly.
}

// What one lane read.
data Lane {
  file_size: Size = 0,
  line_count: Size = 0,
  link_count: Size = 0,
  position_count: Size = 0,
  width: Width = 1,
  overlap: Overlap = Overlap(),
  bad_line: BadLine? = none,  // Its number counts from the start of the lane.
}

// The input, of which `head` has already been read. It's only divided if it has a size.
pub unique type Source {
  pub readonly head: List<Link>,
  rest: LinkReader,
  file: read InputFile,
  disputes: read Disputes,  // These have yet to be left out, even from the head.
}

pub fn Source.new(file: InputFile, disputes: Disputes, head_links: Size) -> Source {
  var rest = LinkReader(file), head = List.filled(head_links, Link { first: 0, second: 0 })
  head.truncate(rest.read(edit head, Int.max_value()))
  Source { head, rest, file, disputes }
}

// Reads the whole input in order, without batches.
pub fn Source.each_link<E>(take self, visit: fn(Link) fails E | BadLine | InputChanged | io.Error) {
  for link in @head { @disputes.each_remaining(link, visit) }
  @rest.each(link => @disputes.each_remaining(link, visit))
}

pub fn Batches.read(take source: Source, folder: Path, plan: Batching) -> Batches {
  Source { head, rest, file, disputes } = take source
  (start, lines_before, seed) = (rest.position(), rest.line_count, u64(Random.below(1 << 62)))
  size = file.size() else 0
  span_count = max(size - start, 0).ceil_div(plan.span_bytes)
  lane_count = min(plan.lane_count, span_count)

  if lane_count > 1 {
    files = List.filled_by(lane_count, _ => temporary.create(folder))
    results = lanes.map(lane_count, lane => {
      from = start + span_count * lane / lane_count * plan.span_bytes
      to = start + span_count * (lane + 1) / lane_count * plan.span_bytes
      var links = LinkReader.of_lines_from(file, from)
      var shelf = Shelf(files[lane], disputes, plan, seed, from)
      if lane == 0 { shelf.add(head) }
      shelf.read_spans(edit links, from, to)
    })

    return Batches.gather(files, results, lines_before, folder, plan)
  }

  only_file = temporary.create(folder)
  var shelf = Shelf(only_file, disputes, plan, seed, start), links = rest
  shelf.add(head)
  result = shelf.read_spans(edit links, start, Int.max_value())
  Batches.gather([only_file], [result], 0, folder, plan)
}

fn Batches.gather(
  take files: List<io.File>,
  take results: List<(Lane, Sample)>,
  lines_before: Size,
  folder: Path,
  plan: Batching,
) -> Batches {
  var read_lanes = List<Lane>(), line_count = lines_before
  var whole = empty_sample(plan)
  for (lane, sample) in take results {
    if lane.bad_line is some(line) { fail BadLine { ..line, number: line_count + line.number } }
    line_count += lane.line_count
    read_lanes.push(lane)
    whole.append(sample)
  }

  // The notes on shared entries have this layout too.
  position_count = read_lanes.sum(lane => lane.position_count)
  position_width = records.width_of(note_keys.lowest_from(position_count))
  width = max(read_lanes.map(lane => lane.width).max() else 1, position_width)
  format = Format { folder, room: plan.room, layout: Layout { fields: 2, width } }
  stride = offer_stride(plan) << whole.min_rank
  by_entry = format.ranges_for(whole.picks.map(pick => pick.entry), stride)
  Batches { files, lanes: read_lanes, format, by_entry }
}

fn empty_sample(plan: Batching) -> Sample { Sample(plan.room.max_samples() / 2) }

// One in this many positions is offered to the sample.
fn offer_stride(plan: Batching) -> Int { plan.batch_entries.ceil_div(64) }

// The sample decides the order of a cluster's links, so it mustn't depend on the lanes. It can't go
// by positions, which a lane doesn't know yet. Instead each span numbers its own entries, starting
// from a hash of where it is in the input.
fn first_number(span_start: Int) -> Size {
  mixed = u64(span_start) *% golden_multiplier
  Size(((mixed ^ (mixed >> 32)) *% golden_multiplier) >> 16)
}

// Fills one lane's file with forests.
type Shelf {
  disputes: read Disputes,
  plan: Batching,
  builder: Builder,
  spool: Spool,
  lane: Lane = Lane {},
  sample: Sample,
  next_number: Size,
}

fn Shelf.new(
  file: io.File,
  disputes: Disputes,
  plan: Batching,
  seed: u64,
  span_start: Int,
) -> Shelf {
  Shelf {
    disputes,
    plan,
    builder: Builder(plan.batch_entries, seed),
    spool: Spool(file, plan.room.spool_bytes),
    sample: empty_sample(plan),
    next_number: first_number(span_start),
  }
}

// A bad line is returned and not failed with, since a failure would stop the lanes before this one.
fn Shelf.read_spans(take self, edit links: LinkReader, from: Int, to: Int) -> (Lane, Sample) {
  var buffer = [Link { first: 0, second: 0 }; 256], span_start = from
  while span_start < to and span_start <= links.position() {
    count = links.read(edit buffer, span_start + @plan.span_bytes) catch BadLine(line) {
      return (Lane { bad_line: line }, take @sample)
    }

    @add(buffer[..count])
    if count < buffer.size {
      @finish_batch()
      span_start += @plan.span_bytes
      @next_number = first_number(span_start)
    }
  }

  (Lane { ..@lane, file_size: (take @spool).finish(), line_count: links.line_count }, take @sample)
}

fn Shelf.add(edit self, links: [Link]) {
  if @disputes.is_empty() { @add_all(links) } else { @add_all(@disputes.remaining(links)) }
}

fn Shelf.add_all(edit self, links: [Link]) {
  var rest = links
  while not rest.is_empty() {
    if @builder.room() == 0 { @finish_batch() }
    count = min(rest.size, @builder.room())
    @builder.add(rest[..count])
    rest = rest[count..]
  }

  @lane.link_count += links.size
}

fn Shelf.finish_batch(edit self) {
  if @builder.count == 0 { return }
  @lane.overlap.add(@builder.entries_so_far())
  forest = @builder.finish()
  forest.write(edit @spool)

  (start, stride) = (@next_number, offer_stride(@plan))
  ranges.each_sampled(start, start + forest.count, stride, number => {
    entry = forest.at(u16(number - start)).entry
    @sample.offer(Pick { entry, rank: u64(number / stride).trailing_zeros() })
  })

  @next_number += forest.count
  @lane.position_count += forest.count
  @lane.width = max(@lane.width, forest.width)
}

pub fn Batches.lane_count(self) -> Size { @lanes.size }

pub fn Batches.link_count(self) -> Size { @lanes.sum(lane => lane.link_count) }

pub fn Batches.shared_percent(self) -> Int {
  var whole = Overlap()
  for lane in @lanes { whole.merge(lane.overlap) }
  whole.shared_percent()
}

// Visits the links that the forests kept, and a link to itself for an entry that has no other.
pub fn Batches.each_link<E>(take self, visit: fn(Link) fails E | TempError) {
  for lane in 0..@lanes.size {
    var reader = @reader(lane)
    while reader.next() is some((forest, _)) {
      var is_parent = List.filled(forest.count, false)
      for place in 0..forest.count {
        parent = forest.at(place).parent
        if parent != place { is_parent[parent] = true }
      }

      for place in 0..forest.count {
        member = forest.at(place)
        if member.parent != place or not is_parent[place] { visit(forest.link(member)) }
      }
    }
  }
}

// The width that every entry fits.
pub fn Batches.width(self) -> Width { @lanes.map(lane => lane.width).max() else 1 }

// A lane's positions end where the next one's start.
pub fn Batches.first_position(self, lane: Size) -> Size {
  @lanes[..lane].sum(earlier => earlier.position_count)
}

pub fn Batches.position_count(self) -> Size { @first_position(@lanes.size) }

// Reads one lane's forests in order.
pub type ForestReader {
  file: read io.File,
  size: Size,
  offset: Size = 0,
  position: Size,  // The first position of the next forest.
}

pub fn Batches.reader(self, lane: Size) -> ForestReader {
  ForestReader { file: @files[lane], size: @lanes[lane].file_size, position: @first_position(lane) }
}

// Returns a forest and its first position.
pub fn ForestReader.next(edit self) -> (Forest, Size)? {
  if @offset >= @size { return none }
  forest = Forest.read(@file, edit @offset)
  start = @position
  @position += forest.count
  (forest, start)
}
