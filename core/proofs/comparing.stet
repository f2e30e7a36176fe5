// What `compare` compares, and what it has found partway through.
part of comparing

// The bytes, with the excerpt's pages in place of their own.
pub spec fn overlaid(bytes: [u8], excerpt: Excerpt) -> [u8] {
  claim result.size == bytes.size
  claim every at in 0..bytes.size { result[at] == (excerpted(excerpt, at) else bytes[at]) }

  range_list(0, bytes.size).map(at => excerpted(excerpt, at) else bytes[at])
}

// The delta and the sum cover just the pieces that are done.
spec fn has_found(delta: [Change], added: u64, start: [u8], end: [u8], done: SpecSet<Int>) -> Bool {
  added == wrapped(drift(start, end, done, start.size / piece_size))
    and start.size == end.size
    and every at in 0..start.size {
      if written(delta, at) is some(byte) {
        byte == end[at] and differs(start, end, at / piece_size)
      } else {
        start[at] == end[at] or not done.has(at / piece_size)
      }
    }
}
