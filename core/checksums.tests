// These were worked out from README.md's formula, by a program in another language.
test "the formula never changes" {
  expect of_bytes([]) == 0
  expect of_bytes("rollback") == 0xc17b_c41a_30af_4807
  expect of_bytes(List.filled(1024, u8(0))) == 0xb014_b54d_49f2_bfbf
  expect of_bytes(List.filled_by(1000, at => u8.wrap(at))) == 0xf73b_4c94_f460_b436
}

test "zeros of each length have their own checksum" {
  expect Set.of(List.filled_by(100, size => of_bytes(List.filled(size, u8(0))))).size == 100
}

// This covers swapped values, and changes that would cancel out in a plainer sum.
test "no two ways to set two bits have the same checksum" {
  var bytes = [u8(0); 80], seen = Set<u64>()
  for first in 0..8 * bytes.size {
    for second in 0..=first {
      bytes.fill(0)
      for bit in [first, second] { bytes[bit / 8] |= u8(1) << (bit % 8) }
      seen.add(of_bytes(bytes))
    }
  }

  expect seen.size == 640 * 641 / 2
}

test "bytes, words, pieces or pages that change places change the checksum" {
  size = each(1, 4, 8, piece_size, 1024)
  var seen = Set<u64>()
  for order in 0..4 * 4 * 4 * 4 {
    seen.add(of_bytes(List.filled_by(4 * size, at => u8((order >> (at / size * 2)) % 4))))
  }

  expect seen.size == 256
}
