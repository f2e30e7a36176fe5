// Blocks and gaps lie end to end and never overlap, and allocating and freeing keep them so.
part of allocator

// The bookkeeping is right. This is about the bytes alone, so it's as true of any copy of them.
pub spec fn is_sound(bytes: [u8]) -> Bool {
  opaque

  any gaps: SpecSet<Int> { has_layout(bytes, gaps) }
}

spec fn has_layout(bytes: [u8], gaps: SpecSet<Int>) -> Bool {
  opaque

  are_listed(bytes, gaps) and is_tiled(bytes, gaps) and has_right_total(bytes)
}

// A tile is a live block or a gap.
spec fn has_tile(bytes: [u8], gaps: SpecSet<Int>, at: Int) -> Bool {
  has_block(bytes, at) or gaps.has(at)
}

spec fn padded(size: Int) -> Int { (size + 23) / 16 * 16 }

spec fn end_of(bytes: [u8], at: Int) -> Int {
  at + if has_block(bytes, at) { padded(word_at(bytes, at)) } else { word_at(bytes, at) }
}

spec fn is_tiled(bytes: [u8], gaps: SpecSet<Int>) -> Bool {
  has_tile(bytes, gaps, top_size(bytes)) and are_apart(bytes, gaps) and every at: Int {
    not has_tile(bytes, gaps, at) or meets_neighbors(bytes, gaps, at)
  }
}

spec fn are_apart(bytes: [u8], gaps: SpecSet<Int>) -> Bool {
  (every at: Int { not gaps.has(at) or not has_block(bytes, at) })
    and (every at: Int { not has_tile(bytes, gaps, at) or fits_in_heap(bytes, at) })
    and every at: Int {
      every later: Int {
        not (has_tile(bytes, gaps, at) and has_tile(bytes, gaps, later) and at < later)
          or end_of(bytes, at) <= later
      }
    }
}

spec fn fits_in_heap(bytes: [u8], at: Int) -> Bool {
  is_slot(bytes, at) and at < end_of(bytes, at) <= bytes.size and end_of(bytes, at) % granule == 0
}

// Another tile follows at once. After a gap that's a block, and just such blocks record a gap.
spec fn meets_neighbors(bytes: [u8], gaps: SpecSet<Int>, at: Int) -> Bool {
  opaque

  end = end_of(bytes, at)
  if has_block(bytes, at) {
    span = word_at(bytes, at + gap_before)
    (end == bytes.size or has_tile(bytes, gaps, end))
      and (span == 0 or gaps.has(at - span) and word_at(bytes, at - span) == span)
  } else {
    end == bytes.size
      or has_block(bytes, end) and word_at(bytes, end + gap_before) == word_at(bytes, at)
  }
}

// Where a block's contents end.
pub spec fn contents_end(bytes: [u8], at: Int) -> Int { at + header_size + word_at(bytes, at) }

// The same blocks are live, with the same sizes, apart from any at `changed`.
pub spec fn same_blocks(before: [u8], after: [u8], changed: Int?) -> Bool {
  after.size == before.size and every at in 0..before.size {
    changed == at
      or has_block(after, at) == has_block(before, at)
        and (not has_block(before, at) or word_at(after, at) == word_at(before, at))
  }
}

// The root, and every block but one, are just as they were.
pub spec fn keeps_others(before: [u8], after: [u8], changed: Int) -> Bool {
  same_blocks(before, after, changed)
    and word_at(after, root_at) == word_at(before, root_at)
    and every at in 0..before.size {
      at == changed or not has_block(before, at) or same_contents(before, after, at)
    }
}

spec fn same_contents(before: [u8], after: [u8], block: Int) -> Bool {
  every at in 0..min(before.size, after.size) {
    not block + header_size <= at < contents_end(before, block) or after[at] == before[at]
  }
}

// A block of `size` zeros has appeared, and nothing else that a game can see has changed.
pub spec fn allocates(before: [u8], after: [u8], at: Int, size: Int) -> Bool {
  not has_block(before, at)
    and has_block(after, at)
    and word_at(after, at) == size
    and is_zeroed(after, at + header_size, size)
    and keeps_others(before, after, at)
}

proof fn layout_is_sound(bytes: [u8], gaps: SpecSet<Int>) {
  require are_listed(bytes, gaps), is_tiled(bytes, gaps), has_right_total(bytes)
  claim is_sound(bytes)
}

pub proof fn blocks_are_apart(bytes: [u8], at: Position, other: Position) {
  spec is_apart = top_size(bytes) <= at
    and contents_end(bytes, at) <= bytes.size
    and (other <= at or contents_end(bytes, at) <= other)

  require is_sound(bytes), has_block(bytes, at), has_block(bytes, other)

  claim is_apart

  unfold is_sound(bytes)
}

// A game can write to the contents of a live block, or with no block, to the root.
pub spec fn may_write(bytes: [u8], block: Int?, from: Int, to: Int) -> Bool {
  at = block else return root_at <= from <= to <= root_at + 4
  has_block(bytes, at) and at + header_size <= from <= to <= contents_end(bytes, at)
}

pub proof fn writing_is_harmless(before: [u8], after: [u8], block: Position?, from: Int, to: Int) {
  spec is_harmless = is_sound(after) and same_blocks(before, after, none)

  require is_sound(before),
    may_write(before, block, from, to),
    same_outside(before, after, from, to)

  claim is_harmless

  if from == to { return }

  prove every gaps: SpecSet<Int> {
    if has_layout(before, gaps) { is_harmless }
  } by {
    unfold has_layout(before, gaps)
    rest_is_unchanged(before, after, from, to)
    prove same_live_bits(before, after)
    prove every at: Int {
      if has_tile(before, gaps, at) { to <= at or at + header_size <= from }
    }

    lists_are_untouched(before, after, gaps, from, to)
    prove every at: Int {
      if has_tile(before, gaps, at) { same_header(before, after, at) }
    }

    prove every at: Int { has_block(after, at) == has_block(before, at) }
    prove every at: Int {
      if has_tile(after, gaps, at) { meets_neighbors(after, gaps, at) }
    } by {
      unfold meets_neighbors(before, gaps, at)
      unfold meets_neighbors(after, gaps, at)
    }

    layout_is_sound(after, gaps)
  }
}

spec fn same_header(before: [u8], after: [u8], at: Int) -> Bool {
  word_at(after, at) == word_at(before, at)
    and word_at(after, at + gap_before) == word_at(before, at + gap_before)
}

// Every word is what it is in a new heap of this size, which has one gap and nothing else.
pub spec fn is_new(bytes: [u8]) -> Bool {
  opaque

  is_whole_pages(bytes) and every at in 0..bytes.size {
    at % 4 != 0 or word_at(bytes, at) == new_word(bytes.size, top_size(bytes), at)
  }
}

spec fn new_word(size: Int, gap: Int, at: Int) -> Int {
  bin = bin_for(size - gap)
  if at == 0 { return signature }
  if at == heap_size_at { return size }
  if at == free_bytes_at or at == gap { return size - gap }
  if at == bin_word(bin) { return bin_mask(bin) }
  if at == first_gaps_at + 4 * bin { return gap - at }
  0
}

pub proof fn new_heaps_are_equal(a: [u8], b: [u8]) {
  require is_new(a), is_new(b), a.size == b.size
  claim a == b

  prove every at in 0..a.size { a[at] == b[at] } by {
    prove word_at(a, at - at % 4) == word_at(b, at - at % 4)
  }
}

proof fn formatted_as_new(blank: [u8], titled: [u8], after: [u8]) {
  spec start = top_size(blank)

  require is_whole_pages(blank), every byte in blank { byte == 0 }
  require same_outside(blank, titled, 0, bin_bits_at), after.size == blank.size
  require word_at(titled, 0) == signature, word_at(titled, heap_size_at) == blank.size
  require word_at(titled, root_at) == 0, word_at(titled, free_bytes_at) == blank.size - start
  require lists_alone(titled, after, start, blank.size - start)

  claim is_new(after)

  rest_is_unchanged(blank, titled, 0, bin_bits_at)
  prove every at in 0..blank.size { word_at(blank, at) == 0 }
  prove first_gap(titled, bin_for(blank.size - start)) is none
}

proof fn formatted(blank: [u8], titled: [u8], after: [u8]) {
  spec start = top_size(blank)

  require is_whole_pages(blank), every byte in blank { byte == 0 }
  require same_outside(blank, titled, 0, bin_bits_at),
    lists(titled, after, start, blank.size - start)
  require word_at(titled, free_bytes_at) == blank.size - start

  claim is_sound(after)

  rest_is_unchanged(blank, titled, 0, bin_bits_at)
  prove every at in 0..blank.size { word_at(blank, at) == 0 }
  empty = SpecSet<Int>()

  gap_added(titled, after, empty, start, blank.size - start)
  prove every at: Int { not has_block(after, at) }
  nothing_is_used(after, 0, after.size)
  layout_is_sound(after, empty.with_key(start))
}

// The tiles in from..to have been replaced, and those outside are as they were, except that the
// block at `to` records a gap of `last_gap`.
spec fn same_tiles_outside(
  before: [u8],
  gaps: SpecSet<Int>,
  after: [u8],
  new_gaps: SpecSet<Int>,
  from: Int,
  to: Int,
  last_gap: Int,
) -> Bool {
  after.size == before.size
    and (every at: Int {
      from <= at < to or has_block(after, at) == has_block(before, at)
    })
    and (every at: Int { from <= at < to or new_gaps.has(at) == gaps.has(at) })
    and every at: Int {
      from <= at < to
        or not has_tile(before, gaps, at)
        or word_at(after, at) == word_at(before, at)
          and word_at(after, at + gap_before)
            == if at == to { last_gap } else { word_at(before, at + gap_before) }
    }
}

// Allocating and freeing both replace a run of tiles, which has no gap on either side, with a block
// in from..middle and a gap in middle..to. Either of those may be missing.
proof fn retiled(
  before: [u8],
  gaps: SpecSet<Int>,
  after: [u8],
  new_gaps: SpecSet<Int>,
  from: Position,
  middle: Size,
  to: Size,
) {
  require is_tiled(before, gaps), has_tile(before, gaps, from), from <= middle <= to, from < to
  require is_whole_pages(before), to == before.size or has_block(before, to)
  require every gap: Int {
    if gaps.has(gap) { end_of(before, gap) != from }
  }

  require same_tiles_outside(before, gaps, after, new_gaps, from, to, to - middle)
  require every at in from..to { has_block(after, at) == (at == from and from < middle) }
  require every at in from..to { new_gaps.has(at) == (at == middle) }
  require from == middle or end_of(after, from) == middle and word_at(after, from + gap_before) == 0
  require middle == to or word_at(after, middle) == to - middle
  claim is_tiled(after, new_gaps)

  prove has_tile(after, new_gaps, from) and (middle == to or new_gaps.has(middle))
  prove every at: Int {
    if has_tile(after, new_gaps, at) and not from <= at < to {
      has_tile(before, gaps, at)
        and end_of(after, at) == end_of(before, at)
        and (at >= to or end_of(after, at) <= from)
    }
  }

  prove every at: Int {
    if has_tile(after, new_gaps, at) { fits_in_heap(after, at) }
  }

  prove are_apart(after, new_gaps)
  prove every at: Int {
    if has_tile(after, new_gaps, at) { meets_neighbors(after, new_gaps, at) }
  } by {
    unfold meets_neighbors(before, gaps, at)
    unfold meets_neighbors(after, new_gaps, at)
  }
}

proof fn gap_is_alone(bytes: [u8], gaps: SpecSet<Int>, at: Position) {
  require is_tiled(bytes, gaps),
    gaps.has(at) or has_block(bytes, at) and word_at(bytes, at + gap_before) == 0
  claim every gap: Int {
    if gaps.has(gap) { end_of(bytes, gap) != at }
  }
}

// The arguments are the heap after each of `allocate`'s steps.
proof fn allocated(
  gaps: SpecSet<Int>,
  at: Position,
  size: Size,
  before: [u8],
  counted: [u8],
  unlisted: [u8],
  split: [u8],
  zeroed: [u8],
  after: [u8],
) {
  spec middle = at + padded(size)
  spec end = at + word_at(before, at)

  require are_listed(before, gaps), is_tiled(before, gaps), gaps.has(at), middle <= end
  require changes_only(before, counted, free_bytes_at, bin_bits_at), unlists(counted, unlisted, at)
  require has_right_total(before)
  require word_at(counted, free_bytes_at) == word_at(before, free_bytes_at) - padded(size)
  require if middle < end {
    lists(unlisted, split, middle, end - middle)
  } else {
    changes_only(unlisted, split, end + gap_before, end + header_size)
      and (end >= split.size or word_at(split, end + gap_before) == 0)
  }

  require changes_only(split, zeroed, at, at + header_size + size),
    is_zeroed(zeroed, at + header_size, size)
  require word_at(zeroed, at) == size,
    word_at(zeroed, at + gap_before) == 0,
    flips(zeroed, after, at)

  claim is_sound(after) and allocates(before, after, at, size)

  prove fits_in_heap(before, at) and not has_block(before, at)
  prove end == before.size or has_block(before, end)
  prove every other: Int {
    if has_tile(before, gaps, other) and other != at {
      other + granule <= end_of(before, other) <= at or end <= other
    }
  }

  rest = gaps.without(at)
  new_gaps = if middle < end { rest.with_key(middle) } else { rest }
  gap_removed(counted, unlisted, gaps, at)
  if middle < end {
    gap_added(unlisted, split, rest, middle, end - middle)
  } else {
    lists_are_untouched(unlisted, split, rest, end + gap_before, end + header_size)
  }

  lists_are_untouched(split, zeroed, new_gaps, at, at + header_size + size)
  lists_are_untouched(zeroed, after, new_gaps, live_bits_at, top_size(before))

  prove same_sizes_root_and_bits(counted, zeroed)
  prove every other: Int {
    has_block(after, other) == (other == at or has_block(before, other))
  }

  prove same_tiles_outside(before, gaps, after, new_gaps, at, end, end - middle)

  gap_is_alone(before, gaps, at)
  retiled(before, gaps, after, new_gaps, at, middle, end)
  total_stays_right(before, after, at)
  layout_is_sound(after, new_gaps)
  prove every other in 0..before.size {
    if has_block(before, other) { same_contents(before, after, other) }
  } by {
    contents_have_no_tile(before, gaps, other)
    prove same_contents(before, unlisted, other)
    prove same_contents(before, split, other)
    prove same_contents(before, zeroed, other)
  }
}

proof fn contents_have_no_tile(bytes: [u8], gaps: SpecSet<Int>, block: Position) {
  require are_apart(bytes, gaps), has_block(bytes, block)
  claim fits_in_heap(bytes, block) and contents_end(bytes, block) <= end_of(bytes, block)
  claim every at in block..end_of(bytes, block) { not gaps.has(at) }
}

// The arguments are the heap after each of `free`'s steps.
proof fn freed(
  gaps: SpecSet<Int>,
  at: Position,
  end: Size,
  before: [u8],
  counted: [u8],
  unmarked: [u8],
  left: [u8],
  right: [u8],
  after: [u8],
) {
  spec start = at - word_at(before, at + gap_before)
  spec next = end_of(before, at)

  require are_listed(before, gaps), is_tiled(before, gaps), has_block(before, at)
  require changes_only(before, counted, free_bytes_at, bin_bits_at), flips(counted, unmarked, at)
  require has_right_total(before)
  require word_at(counted, free_bytes_at) == word_at(before, free_bytes_at) + next - at
  require if start < at { unlists(unmarked, left, start) } else { left == unmarked }
  require if next < before.size and not has_block(left, next) {
    unlists(left, right, next) and end == next + word_at(left, next)
  } else {
    right == left and end == next
  }

  require lists(right, after, start, end - start)

  claim is_sound(after) and not has_block(after, at) and keeps_others(before, after, at)

  prove fits_in_heap(before, at) and not gaps.has(at)
  prove (next == before.size or has_tile(before, gaps, next))
    and (start == at or gaps.has(start) and end_of(before, start) == at)

  lists_are_untouched(counted, unmarked, gaps, live_bits_at, top_size(before))
  fewer = if start < at { gaps.without(start) } else { gaps }

  // The gap before the block leaves its list, and then the one after it does.
  if start < at { gap_removed(unmarked, left, gaps, start) }
  prove are_listed(left, fewer) and only_relinks(unmarked, left, gaps)
  prove gaps.has(next) == (next < before.size and not has_block(left, next))
  rest = if gaps.has(next) { fewer.without(next) } else { fewer }
  if gaps.has(next) { gap_removed(left, right, fewer, next) }
  prove are_listed(right, rest) and only_relinks(unmarked, right, gaps)
  prove end == if gaps.has(next) { end_of(before, next) } else { next }
  prove end == before.size or has_block(before, end)

  prove is_slot(before, start) and end % granule == 0 and next <= end
  prove every gap: Int {
    rest.has(gap) == (gaps.has(gap) and gap != start and gap != next)
  }

  gap_added(right, after, rest, start, end - start)

  new_gaps = rest.with_key(start)
  prove every other in start..end {
    if has_tile(before, gaps, other) { other == start or other == at or other == next }
  }

  prove every other: Int {
    has_block(after, other) == (other != at and has_block(before, other))
  }

  gap_is_alone(before, gaps, start)
  retiled(before, gaps, after, new_gaps, start, start, end)
  total_stays_right(before, after, at)
  layout_is_sound(after, new_gaps)
  prove every other in 0..before.size {
    if has_block(before, other) and other != at { same_contents(before, after, other) }
  } by {
    contents_have_no_tile(before, gaps, other)
    prove end_of(before, other) <= start or end <= other

    // The contents are followed a step at a time, which keeps this proof quick.
    prove same_contents(before, unmarked, other)
    prove same_contents(before, right, other)
  }
}
