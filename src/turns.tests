import file_changes
import system { FakeDisk }
import ./bins { Format }
import ./fixtures { Person, TinyBatching }
import ./ranges { Ranges }
import ./records { Layout }

with Fs, Disk, FileInfo, FileControl = FakeDisk.new()

// Each entry is its own cluster.
fn bins_of(entries: [u64], plan: Batching) -> Bins {
  format = Format { folder: ".", room: plan.room, layout: Layout { fields: 2, width: 8 } }
  var bins = Bins(format, Ranges.ending_at([1, 3, 5, 1 << 20, 1 << 40]), 1)
  var dealer = bins.dealer(0)
  for entry in entries { dealer.push([entry, entry]) }
  bins.add_lane(dealer.finish())
  bins
}

fn save(bins: Bins, plan: Batching) {
  file_changes.save_by_writer("out", (edit out) => {
    balance = save_section(:entries, bins, plan, edit out)
    expect balance.is_even()
    syncing.finish(plan.sync_interval, edit out)
  })
}

fn text_of(entries: [u64]) -> Text {
  entries.sorted().map(entry => "entry {entry} cluster {entry}\n").join("")
}

test "the lines are saved in order, whatever the plan" (people: List<Person>, tiny: TinyBatching) {
  entries = people.map(fixtures.entry_of)
  save(bins_of(entries, tiny.plan()), tiny.plan())
  expect io.read_text("out") == text_of(entries)
}

test "however the lanes take turns and the disk fails, a save is whole and durable or it fails" {
  set_time_limit(120s)
  plan = fixtures.taking_turns.plan()
  entries = List.filled_by(12, i => u64(i * 7 % 9))
  bins = bins_of(entries, plan)
  io.save("out", "old")
  is_saved = simulate(() => {
    save(bins, plan) catch _ { return false }
    true
  })

  Disk.restart(0)
  saved = io.read_text("out")
  expect saved == text_of(entries) or (saved == "old" and not is_saved)
}
