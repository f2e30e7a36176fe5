// README.md's formula, and why following the pieces that change gives the same answer.
part of checksums

// The checksum of a whole number of pieces.
pub spec fn formula(bytes: [u8]) -> u64 { wrapped(bytes.size + total(bytes, bytes.size / 16)) }

pub spec fn wrapped(n: Int) -> u64 { u64(n.floor_mod(1 << 64)) }

spec fn term_of(piece: Int, low: u64, high: u64) -> u64 {
  opaque

  key = wrapped(piece + 1) *% 0x9e37_79b9_7f4a_7c15
  mix((mix(low ^ key) +% key) ^ high)
}

spec fn term_at(bytes: [u8], piece: Int) -> u64 {
  if not 0 <= piece < bytes.size / 16 { return 0 }
  term_of(piece, bytes.load_le64(16 * piece), bytes.load_le64(16 * piece + 8))
}

// The sum of the first `count` terms.
spec fn total(bytes: [u8], count: Int) -> Int {
  if count <= 0 { 0 } else { total(bytes, count - 1) + term_at(bytes, count - 1) }
}

spec fn lane_total(sums: [u64; lanes]) -> Int {
  Int(sums[0]) + sums[1] + sums[2] + sums[3] + sums[4] + sums[5] + sums[6] + sums[7]
}

// How much the first `count` terms change by, counting only the pieces in `done`.
pub spec fn drift(start: [u8], end: [u8], done: SpecSet<Int>, count: Int) -> Int {
  if count <= 0 { return 0 }
  drift(start, end, done, count - 1)
    + if done.has(count - 1) { Int(term_at(end, count - 1)) - term_at(start, count - 1) } else { 0 }
}

pub proof fn nothing_changed(start: [u8], end: [u8], count: Int) {
  claim drift(start, end, SpecSet<Int>(), count) == 0

  if count > 0 { nothing_changed(start, end, count - 1) }
}

pub proof fn one_more_changed(start: [u8], end: [u8], done: SpecSet<Int>, piece: Int, count: Int) {
  require not done.has(piece)
  claim drift(start, end, done.with_key(piece), count)
    == drift(start, end, done, count)
      + if 0 <= piece < count { Int(term_at(end, piece)) - term_at(start, piece) } else { 0 }

  if count > 0 { one_more_changed(start, end, done, piece, count - 1) }
}

pub proof fn all_changed(start: [u8], end: [u8], done: SpecSet<Int>, count: Int) {
  require start.size == end.size
  require every at in 0..start.size { done.has(at / 16) or start[at] == end[at] }
  claim total(start, count) + drift(start, end, done, count) == total(end, count)

  if count > 0 { all_changed(start, end, done, count - 1) }
}
