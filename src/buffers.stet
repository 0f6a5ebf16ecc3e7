// Each core's allocator keeps a freed block for another of about the same size. So buffers of many
// sizes add up, and the longer the input, the more sizes turn up. One that's made again and again
// should ask for the same capacity each time, whatever it needs of that.

pub fn zeros(size: Size, capacity: Int) -> List<u8> {
  var bytes = List<u8>()
  bytes.reserve_exact(max(size, capacity))
  bytes.grow_to(size, 0)
  bytes
}

expect zeros(3, 100) == [0, 0, 0] and zeros(2, 0) == [0, 0]
