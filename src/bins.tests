import random
import system { FakeDisk }
import ./fixtures { Person, Spread, TinyRoom }

with Fs, Disk, FileInfo, FileControl = FakeDisk.new()

type LaneCount = Int where 1 <= it <= 3

// Each record is a key and its place among the keys.
fn dealt(keys: [u64], sample: [u64], room: Room, lane_count: Int) -> Bins {
  width = records.width_of(max(keys.max() else 0, u64(keys.size)))
  format = Format { folder: ".", room, layout: Layout { fields: 2, width } }
  var bins = Bins(format, format.ranges_for(sample.list(), 1), lane_count)
  for lane in 0..lane_count {
    var dealer = bins.dealer(lane)
    for i in keys.size * lane / lane_count..keys.size * (lane + 1) / lane_count {
      dealer.push([keys[i], u64(i)])
    }

    bins.add_lane(dealer.finish())
  }

  bins
}

fn sorted_records(bins: Bins) -> List<(u64, u64)> {
  var sorted = List<(u64, u64)>()
  bins.each_sorted(0, bins.count(), part => {
    expect 1 <= part.order.size <= bins.format.capacity()
    found = part.order.map(offset => (part.field(offset, 0), part.field(offset, 1)))
    if part.is_common {
      expect found.all(record => record.0 == found[0].0)
    } else {
      expect sorted.last()?.0 != found[0].0
    }

    sorted.extend(found)
  })

  sorted
}

fn check_bins(keys: [u64], sample: [u64], room: Room, lane_count: Int) {
  sorted = sorted_records(dealt(keys, sample, room, lane_count))
  expect sorted.is_sorted_by(record => record.0)
  expect sorted.sorted_by(record => record.1) == List.filled_by(keys.size, i => (keys[i], u64(i)))
  expect sorted == sorted_records(dealt(keys, sample, room, 1))
}

test "every record comes out in order, whatever the sample, and the same for any lanes" (
  people: List<Person>,
  sampled: List<Person>,
  room: TinyRoom,
  lane_count: LaneCount,
) {
  check_bins(people.map(fixtures.entry_of), sampled.map(fixtures.entry_of), room.room(), lane_count)
}

test "far more records than the bins were meant for" {
  set_time_limit(120s)
  spread = each(Spread.all)
  var rng = random.new(1)
  keys = List.filled_by(1500, _ => fixtures.draw(spread, edit rng))
  check_bins(
    keys,
    keys[..each(0, 50)],
    Room { part_bytes: 600, slot_bytes: 300, spool_bytes: 99 },
    3,
  )
}

test "records that come in order make long blocks" {
  keys = List.filled_by(3000, i => u64(i / 2 + i % 3))
  room = Room { part_bytes: 20_000, slot_bytes: 250, spool_bytes: 99 }
  check_bins(keys, keys, room, 2)
  expect dealt(keys, keys, room, 1).files[0].size() < 3000 * 4 * 11 / 10
}

test "a file that was cut short is reported" {
  bins = dealt([3, 1, 2], [], Room { part_bytes: 600, slot_bytes: 300, spool_bytes: 99 }, 1)
  bins.files[0].resize(each(0..16))
  expect sorted_records(bins) fails TempError { reason: io.Error { reason: :changed, .. } }
}

// Arranges sorted keys so that, each time that the last bin is dealt again, its sample has just the
// lowest of them.
fn misleading_order(sorted: [u64], format: Format) -> List<u64> {
  finer = Format { ..format, room: Room { ..format.room, slot_bytes: format.room.part_bytes / 2 } }
  var keys = List<u64?>.filled(sorted.size, none), used = 0
  var left = List.filled_by(sorted.size, place => place)
  while left.size > finer.capacity() {
    left.reverse()
    stride = finer.stride(left.size)
    var sample = List<u64>()
    ranges.each_sampled(0, left.size, stride, i => {
      key = keys[left[i]] else sorted[replace(edit used, used + 1)]
      keys[left[i]] = key
      sample.push(key)
    })

    divided = finer.ranges_for(sample, stride)
    left.retain(place => divided.range_of(keys[place] else u64.max_value()) == divided.count() - 1)
  }

  keys.map(key => key else sorted[replace(edit used, used + 1)])
}

// How many temporary files it has open, each with its own copy of the records that are next.
fn Cursor.file_count(self) -> Int {
  if @finer is some(finer) { 1 + finer.value.1.file_count() } else { 0 }
}

fn most_files(bins: Bins) -> Int {
  var cursor = Cursor(0, bins.count()), part = bins.empty_part(), most = 0
  while bins.next_part(edit cursor, edit part) { most = max(most, cursor.file_count()) }
  most
}

test "keys in an order that misleads every sample aren't copied again and again" {
  set_time_limit(120s)
  room = Room { part_bytes: 8000, slot_bytes: 8000, spool_bytes: 1000 }
  spread = each(Spread.all)
  var rng = random.new(1)
  sorted = List.filled_by(30_000, i => fixtures.draw(spread, edit rng) ^ u64(i)).sorted()
  keys = misleading_order(sorted, dealt(sorted, [], room, 1).format)
  expect most_files(dealt(keys, [], room, 1)) <= (sorted[sorted.size - 1] - sorted[0]).bit_width()
  check_bins(keys, [], room, 2)
}
