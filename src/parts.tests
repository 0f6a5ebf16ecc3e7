import random
import ./fixtures { Spread }

fn check_sort(keys: [u64]) {
  layout = Layout { fields: 1, width: records.width_of(keys.max() else 0) }
  var part = Part(layout, 0)
  part.make_room(keys.size * layout.size() + records.padding)
  for i, key in keys { layout.store(edit part.bytes, i * layout.size(), [key]) }
  part.select(0, keys.size * layout.size())

  expected = part.order.sorted_by(offset => keys[Int(offset) / layout.size()])
  part.sort()
  expect part.order == expected
}

test "agrees with a plain stable sort" (keys: List<u64>) { check_sort(keys) }

test "each way of sorting, on each spread of keys" {
  (size, spread) = (each(max_insertion_count, max_insertion_count + 1, 5000), each(Spread.all))
  var rng = random.new(1)
  keys = List.filled_by(size, _ => fixtures.draw(spread, edit rng))
  check_sort(keys)
  check_sort(keys.sorted())
  check_sort(keys.sorted().reversed())
}
