import random
import ./fixtures { Spread, draw }
import ./plain { row_of }

fn check_sort(take rows: List<Row>) {
  expected = plain.sorted_distinct(rows)
  sort_distinct(edit rows)
  expect rows == expected
}

test "agrees with a plain sort" (pairs: List<(u64, u64)>) {
  check_sort(pairs.map(((key, value)) => row_of(key, value)))
}

test "each way of sorting, on each spread of keys and values" {
  set_time_limit(120s)
  size =
    each(max_insertion_rows, max_insertion_rows + 1, max_cached_rows, max_cached_rows + 1, 40_000)
  (keys, values) = (each(Spread.all), each(Spread.all))
  var rng = random.new(1)
  check_sort(List.filled_by(size, _ => row_of(draw(keys, edit rng), draw(values, edit rng))))
}

test "rows that are already in order, or in reverse" {
  rows = List.filled_by(40_000, i => row_of(u64(i / 3), u64(i)))
  check_sort(rows)
  check_sort(rows.reversed())
}
