// What the tests of several modules set up and read back.
import ./budget { Plan }
import ./rows { Row }
import ./tapes { Tape, Workspace }

// A plan that's so small that a few rows fill every buffer.
pub data TinyPlan {
  sort_rows: Int where 1 <= it <= 8,
  block_rows: Int where 1 <= it <= 4,
  fan_in: Int where 2 <= it <= 4,
}

pub fn TinyPlan.workspace(self) -> Workspace {
  Workspace {
    folder: ".",
    plan: Plan { sort_rows: @sort_rows, block_rows: @block_rows, fan_in: @fan_in },
  }
}

pub fn rest_of(edit tape: Tape) -> List<Row> {
  var rows = List<Row>()
  tape.each(row => rows.push(row))
  rows
}
