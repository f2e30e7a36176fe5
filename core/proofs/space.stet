// Free space is never lost: it's all that the live blocks don't take, and any run of it is one gap.
part of allocator

// The room that's taken by the live blocks whose headers are before `end`.
spec fn used_before(bytes: [u8], end: Int) -> Int {
  if end <= 0 {
    0
  } else {
    used_before(bytes, end - granule) + used_at(bytes, end - granule)
  }
}

spec fn used_at(bytes: [u8], at: Int) -> Int {
  if has_block(bytes, at) { padded(word_at(bytes, at)) } else { 0 }
}

pub spec fn unused_size(bytes: [u8]) -> Int {
  bytes.size - top_size(bytes) - used_before(bytes, bytes.size)
}

spec fn has_right_total(bytes: [u8]) -> Bool {
  opaque

  word_at(bytes, free_bytes_at) == unused_size(bytes)
}

// Neither the bookkeeping nor a live block has any of the bytes in from..to.
spec fn is_unused(bytes: [u8], from: Int, to: Int) -> Bool {
  opaque

  top_size(bytes) <= from
    and to <= bytes.size
    and every at in 0..to { not has_block(bytes, at) or end_of(bytes, at) <= from }
}

// There's nowhere that a block of this size could go.
pub spec fn has_no_room(bytes: [u8], size: Int) -> Bool {
  opaque

  every from in 0..bytes.size { not is_unused(bytes, from, from + padded(size)) }
}

proof fn nothing_is_used(bytes: [u8], from: Int, to: Int) {
  require 0 <= from <= to, from % granule == 0, to % granule == 0
  require every at in from..to { not has_block(bytes, at) }
  decreases to - from
  claim used_before(bytes, to) == used_before(bytes, from)

  if from < to { nothing_is_used(bytes, from, to - granule) }
}

proof fn one_block_changes(before: [u8], after: [u8], changed: Int, end: Int) {
  require same_blocks(before, after, changed), 0 <= changed, changed % granule == 0
  require 0 <= end <= before.size, end % granule == 0
  decreases end
  claim used_before(after, end) - used_before(before, end)
    == if changed < end { used_at(after, changed) - used_at(before, changed) } else { 0 }

  if end > 0 { one_block_changes(before, after, changed, end - granule) }
}

proof fn total_stays_right(before: [u8], after: [u8], changed: Position) {
  require has_right_total(before), is_whole_pages(before)
  require same_blocks(before, after, changed), changed % granule == 0
  require word_at(after, free_bytes_at) + used_at(after, changed)
    == word_at(before, free_bytes_at) + used_at(before, changed)
  claim has_right_total(after)

  one_block_changes(before, after, changed, before.size)
}

// The tiles from `at` on leave room for each of their gaps.
proof fn gap_is_counted(bytes: [u8], gaps: SpecSet<Int>, gap: Position, at: Size) {
  require is_tiled(bytes, gaps), gaps.has(gap), at == bytes.size or has_tile(bytes, gaps, at)
  require is_whole_pages(bytes)
  decreases bytes.size - at
  claim bytes.size - at - (used_before(bytes, bytes.size) - used_before(bytes, at))
    >= if at <= gap { Int(word_at(bytes, gap)) } else { 0 }

  if at < bytes.size {
    nothing_is_used(bytes, at + granule, end_of(bytes, at))
    gap_is_counted(bytes, gaps, gap, end_of(bytes, at))
  }
}

proof fn gaps_are_within_total(bytes: [u8], gaps: SpecSet<Int>, span: Int) {
  require has_layout(bytes, gaps), word_at(bytes, free_bytes_at) < span
  claim are_smaller(bytes, gaps, span)

  nothing_is_used(bytes, 0, top_size(bytes))
  prove every gap: Int {
    if gaps.has(gap) { word_at(bytes, gap) < span }
  } by {
    gap_is_counted(bytes, gaps, gap, top_size(bytes))
  }
}

// The tile that covers `from` is a block, or else a gap that ends too soon.
proof fn run_is_blocked(bytes: [u8], gaps: SpecSet<Int>, at: Size, from: Int, span: Int) {
  require is_tiled(bytes, gaps), is_whole_pages(bytes), are_smaller(bytes, gaps, span)
  require has_tile(bytes, gaps, at), at <= from < bytes.size, span > 0
  decreases bytes.size - at
  claim not is_unused(bytes, from, from + span)

  if end_of(bytes, at) <= from { run_is_blocked(bytes, gaps, end_of(bytes, at), from, span) }
}

proof fn refusal_is_right(bytes: [u8], size: Size) {
  require is_sound(bytes)
  require word_at(bytes, free_bytes_at) < padded(size) or every gaps: SpecSet<Int> {
    if are_listed(bytes, gaps) { are_smaller(bytes, gaps, padded(size)) }
  }

  claim has_no_room(bytes, size)

  prove every gaps: SpecSet<Int> {
    if has_layout(bytes, gaps) { has_no_room(bytes, size) }
  } by {
    if word_at(bytes, free_bytes_at) < padded(size) {
      gaps_are_within_total(bytes, gaps, padded(size))
    }

    prove every from in 0..bytes.size { not is_unused(bytes, from, from + padded(size)) } by {
      run_is_blocked(bytes, gaps, top_size(bytes), from, padded(size))
    }
  }
}
