import system { FakeDisk }

with Fs, Disk, FileInfo, FileControl = FakeDisk.new()

type BufferBytes = Int where 24 <= it <= 100

test "records read back as they were pushed, at the narrowest width that holds them" (
  triples: List<(u64, u64, u64)>,
  shift: u8,
  buffer_bytes: BufferBytes,
) {
  narrow = shift % 64
  pushed = triples.map(((a, b, c)) => [a >> narrow, b >> narrow, c >> narrow])
  highest = pushed.flat_map(fields => fields.list()).max() else 0
  layout = Layout { fields: 3, width: width_of(highest) }

  file = temporary.create(".")
  var spool = Spool(file, buffer_bytes), found = List<[u64; 3]>()
  for fields in pushed { spool.push(layout, fields) }
  each_record<3>(file, spool.finish(), layout, buffer_bytes, fields => found.push(fields))
  expect found == pushed
}

test "pieces of any size are added in order" (pieces: List<List<u8>>, buffer_bytes: BufferBytes) {
  file = temporary.create(".")
  var spool = Spool(file, buffer_bytes)
  for piece in pieces { spool.add(piece) }
  expect spool.position() == pieces.flatten().size
  expect spool.finish() == pieces.flatten().size and file.read_all() == pieces.flatten()
}

expect [0, 255, 256, u64.max_value()].map(width_of) == [1, 1, 2, 8]
