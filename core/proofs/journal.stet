// What it means for the journal to be right, and for a difference to have been found.
part of journal

// It's empty, or else has these frames' checksums and deltas.
pub spec fn Journal.is_of(self, frames: [List<u8>]) -> Bool {
  if @checksums.is_empty() { return @deltas.is_empty() }
  @checksums.size == frames.size
    and (every index in 0..frames.size { @checksums.items()[index] == formula(frames[index]) })
    and are_deltas_of(@deltas.items(), frames)
}

// The excerpt's pages are those of `start`, which agrees with `end` everywhere else.
spec fn has_other_side(excerpt: Excerpt, start: [u8], end: [u8]) -> Bool {
  start.size == end.size
    and every at in 0..start.size { (excerpted(excerpt, at) else end[at]) == start[at] }
}

// The delta and the sum cover just the pieces that are done.
spec fn has_found(delta: [Change], added: u64, start: [u8], end: [u8], done: SpecSet<Int>) -> Bool {
  added == wrapped(drift(start, end, done, start.size / piece_size))
    and start.size == end.size
    and every at in 0..start.size {
      if written(delta, at) is some(byte) {
        byte == end[at] and differs(start, end, at / piece_size)
      } else {
        start[at] == end[at] or not done.has(at / piece_size)
      }
    }
}
