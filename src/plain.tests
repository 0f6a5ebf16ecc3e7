// Slow and obvious versions, which the tests compare the real code with.
import ./rows { Entry, Link, Row }

// The row's link repeats its entries, so a test can tell if the two get separated.
pub fn row_of(key: Entry, value: Entry) -> Row {
  Row { key, value, link: Link { first: key, second: value } }
}

pub fn sorted_distinct(rows: [Row]) -> List<Row> {
  var sorted = rows.sorted_by(row => (row.key, row.value))
  sorted.dedup()
  sorted
}
