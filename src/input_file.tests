import sim
import system { FakeDisk }
import tasks
import ./fixtures { input_with }

with Fs, Disk, FileInfo, FileControl = FakeDisk.new()

type Length = Int where 1 <= it <= 30_000
type Change = overwrite | resize(Length) | rename_over

// Returns whether it changed the file that had the name.
fn Change.apply(self, length: Length) -> Bool {
  _ = tasks.sleep(1s)
  match self {
    :overwrite => io.open_to_write("in").write_at(0, "b".repeat(length))
    :resize(size) => io.open_to_write("in").resize(if size == length { size + 1 } else { size })
    :rename_over => io.save("in", "b")
  }

  self is not :rename_over
}

test "a change is refused exactly when it comes before the last byte is read" (
  length: Length,
  change: Change,
) {
  file = input_with("a".repeat(length))
  var reader = file.reader(), count = 0
  for _ in 0..Sim.below(4) { count = file.fill(edit reader, count + 1) }

  if change.apply(length) and count < length {
    expect file.fill(edit reader, count + 1) fails InputChanged {}
  } else {
    expect file.fill(edit reader, length + 1) == length
    expect reader.buffered() == "a".repeat(length).bytes
  }
}

test "a change that comes before the first read, even to or from an empty file" {
  (before, after) = each((0, 4), (4, 0), (4, 8), (8, 4))
  file = input_with("a".repeat(before))
  io.open_to_write("in").resize(after)
  var reader = file.reader()
  expect file.fill(edit reader, 1) fails InputChanged {}
}
