test encode {
  16, 48               => 32
  48, 16               => 0xffff_ffe0
  16, none             => 0
  0, max_heap_size - 1 => 0x7fff_ffff
  max_heap_size - 1, 0 => 0x8000_0001
}

test "a link leads forward, backward or nowhere, wherever it's put" {
  start = each(0, 1, 4093)
  var buffer = List.filled(start, u8(0xff))
  buffer.put_le32(encode(0, 8))
  buffer.put_le32(encode(4, none))
  buffer.put_le32(encode(8, 0))
  expect follow(buffer, start) == start + 8
  expect follow(buffer, start + 4) is none
  expect follow(buffer, start + 8) == start
}
