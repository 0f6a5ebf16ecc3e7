// What the tests of several modules set up and read back.
import io
import random
import sim
import ./batches { Batches, Source }
import ./budget { Batching, Plan, Room }
import ./disputes { Disputes }
import ./input_file { InputFile }
import ./made_up
import ./rows { Entry, Link, Row }
import ./tapes { Tape, Workspace }

// A plan that's so small that a few rows fill every buffer.
pub data TinyPlan {
  sort_rows: Int where 1 <= it <= 8,
  block_rows: Int where 1 <= it <= 4,
  fan_in: Int where 2 <= it <= 4,
}

pub fn TinyPlan.workspace(self) -> Workspace {
  Workspace {
    folder: ".",
    plan: Plan { sort_rows: @sort_rows, block_rows: @block_rows, fan_in: @fan_in },
  }
}

pub const tiniest = TinyPlan { sort_rows: 1, block_rows: 1, fan_in: 2 }

// With this, a block can be partly full.
pub const tiny = TinyPlan { ..tiniest, block_rows: 2 }

// Room for a few records in each buffer.
pub data TinyRoom {
  part_bytes: Int where 1 <= it <= 400,
  slot_bytes: Int where 0 <= it <= 400,
  spool_bytes: Int where 32 <= it <= 100,
}

pub fn TinyRoom.room(self) -> Room {
  Room { part_bytes: @part_bytes, slot_bytes: @slot_bytes, spool_bytes: @spool_bytes }
}

pub data TinyBatching {
  lane_count: Int where 1 <= it <= 3,
  head_links: Int where 1 <= it <= 4,
  span_bytes: Int where 1 <= it <= 300,
  batch_entries: Int where 2 <= it <= 16,
  room: TinyRoom,
  note_room: TinyRoom,
  page_bytes: Int where 0 <= it <= 300,
  sync_interval: Int where 1 <= it <= 300,
  finish_rows: Int where 0 <= it <= 12,
  later: TinyPlan,
}

pub fn TinyBatching.plan(self) -> Batching {
  Batching {
    lane_count: @lane_count,
    head_links: @head_links,
    span_bytes: @span_bytes,
    batch_entries: @batch_entries,
    room: @room.room(),
    note_room: @note_room.room(),
    page_bytes: @page_bytes,
    sync_interval: @sync_interval,
    finish_rows: @finish_rows,
    later: @later.workspace().plan,
  }
}

const small_room = TinyRoom { part_bytes: 100, slot_bytes: 100, spool_bytes: 100 }

// With this, even a few lines are saved by several lanes, and synced several times.
pub const taking_turns = TinyBatching {
  lane_count: 3,
  head_links: 1,
  span_bytes: 1,
  batch_entries: 2,
  room: small_room,
  note_room: small_room,
  page_bytes: 120,
  sync_interval: 50,
  finish_rows: 0,
  later: tiniest,
}

pub fn link(first: Entry, second: Entry) -> Link { Link { first, second } }

pub fn made_up_links(entry_count: Size, seed: u64) -> List<Link> {
  var links = List<Link>()
  made_up.each_link(entry_count, seed, made => links.push(made))
  links
}

pub fn text_of(links: [Link]) -> Text { links.map(link => "{link.first} {link.second}\n").join("") }

// Saves the text as the file "in", and opens it.
pub fn input_with(text: [u8]) -> InputFile {
  io.save("in", text)
  InputFile.open("in")
}

pub fn input_of(links: [Link]) -> InputFile { input_with(text_of(links)) }

pub fn read_batches(file: InputFile, plan: Batching, disputes: Disputes = no_disputes) -> Batches {
  Batches.read(Source(file, disputes, plan.head_links), ".", plan)
}

pub fn rest_of(edit tape: Tape) -> List<Row> {
  var rows = List<Row>()
  tape.each(row => rows.push(row))
  rows
}

// One of so few entries that generated links often meet.
pub type Person = Int where 0 <= it < 24

// The entry numbers have every width, and include both ends of the range.
pub fn entry_of(person: Person) -> Entry {
  if person == 23 {
    Entry.max_value()
  } else if person < 8 {
    u64(person)
  } else {
    u64(1) << (4 * person - 25)
  }
}

pub fn links_between(pairs: [(Person, Person)]) -> List<Link> {
  pairs.map(((first, second)) => Link { first: entry_of(first), second: entry_of(second) })
}

pub const no_disputes = Disputes([])

// Draws pairs for `--without`: some of the links, either way round, and one pair that may be no
// link.
pub fn any_disputed(links: [Link]) -> List<Link> {
  var named = links_between([(Sim.below(24), Sim.below(24))])
  for link in links {
    if Sim.below(6) == 1 { named.push(link) }
    if Sim.below(6) == 1 { named.push(Link { first: link.second, second: link.first }) }
  }

  named
}

// Each bit says whether one of the ten possible links is there, four of which are to the same
// entry.
pub fn graph_on_four(chosen: Int) -> List<Link> {
  var links = List<Link>(), bit = 0
  for first in 0..4 {
    for second in first..4 {
      if (chosen >> bit) & 1 == 1 { links.push(Link { first: u64(first), second: u64(second) }) }
      bit += 1
    }
  }

  links
}

pub type Spread = constant | narrow | full | skewed | at_the_top

pub fn draw(spread: Spread, edit rng: random.Rng) -> u64 {
  match spread {
    :constant => 7
    :narrow => rng.next() % 50
    :full => rng.next()
    :skewed => rng.next() >> rng.below(64)
    :at_the_top => u64.max_value() - rng.next() % 3000
  }
}
