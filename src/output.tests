import system { FakeDisk }
import ./fixtures { TinyBatching, no_disputes }

with Fs, Disk, FileInfo, FileControl = FakeDisk.new()

// These fill any tiny plan's head, and no two of them meet, so the batches are never given up.
fn found_in_batches(tiny: TinyBatching) -> Found {
  file = fixtures.input_with("9 8\n1 2\n7 3\n4 6\n")
  answer = clusters.find(file, no_disputes, tiny.later.workspace(), tiny.plan(), _ => {})
  expect answer is :batched(_)
  :clusters(answer)
}

fn printed(take found: Found) -> List<u8> {
  var text = List<u8>()
  expect write(found, piece => text.extend(piece)) == Totals { entries: 8, links: 4 }
  text
}

fn save_to_out(take found: Found) {
  var held = some(found)
  file_changes.save_by_writer("out", (edit out) => {
    totals = save(held.take() else panic("a save is only filled once"), edit out)
    expect totals == Totals { entries: 8, links: 4 }
  })
}

test "a batched answer is saved as it's printed, whatever the plan" (tiny: TinyBatching) {
  save_to_out(found_in_batches(tiny))
  expect io.read("out") == printed(found_in_batches(tiny))
}

test "however the links are dealt among the turns, a save is whole and durable or it fails" {
  set_time_limit(120s)
  tiny = TinyBatching { ..fixtures.taking_turns, span_bytes: 8, batch_entries: 4 }
  expected = printed(found_in_batches(tiny))
  var held = some(found_in_batches(tiny))
  io.save("out", "old")
  is_saved = simulate(() => {
    save_to_out(held.take() else panic("it's only saved once")) catch _ { return false }
    true
  })

  Disk.restart(0)
  saved = io.read("out")
  expect saved == expected or (saved == "old".bytes and not is_saved)
}
