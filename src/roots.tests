import system { FakeDisk }
import ./fixtures { TinyPlan }
import ./plain { row_of }
import ./sorter { Sorter }

with Fs, Disk, FileInfo, FileControl = FakeDisk.new()

// `parents[child]` is none for an entry that didn't attach.
fn check_roots(parents: [Int?], plan: TinyPlan) {
  var attachments = Sorter(plan.workspace()), expected = List<Row>()
  for child, attached_to in parents {
    parent = attached_to else continue
    attachment = row_of(u64(parent), u64(child))
    attachments.push(attachment)

    var root = parent
    while parents[root] is some(above) and above != root { root = above }
    expected.push(Row { key: u64(child), value: u64(root), link: attachment.link })
  }

  var members = find_roots(attachments.finish(), plan.workspace())
  expect fixtures.rest_of(edit members) == expected
}

test "agrees with climbing from each child" (steps_down: List<u8?>, plan: TinyPlan) {
  parents = List.filled_by(
    steps_down.size,
    child => steps_down[child].map(step => child - Int(step) % (child + 1)),
  )
  check_roots(parents, plan)
}

type Shape = chain | star | binary_tree | interleaved_chains

test "trees that span many slices" {
  shape = each(Shape.all)
  parents = List<Int?>.filled_by(120, child => match shape {
    :chain => Size.of(child - 1)
    :star => 0
    :binary_tree => child / 2
    :interleaved_chains => Size.of(child - 7)
  })

  check_roots(parents, TinyPlan { sort_rows: each(1, 3, 8), block_rows: 2, fan_in: each(2, 4) })
}
