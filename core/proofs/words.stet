// The bookkeeping as proofs read it, and what each of the allocator's steps does to it.
part of allocator

pub spec fn word_at(bytes: [u8], at: Int) -> u32 {
  opaque

  if 0 <= at <= bytes.size - 4 { bytes.load_le32(at) } else { 0 }
}

spec fn target_of(at: Int, stored: u32) -> Int? {
  opaque

  if stored == 0 { none } else { at + i32.wrap(stored) }
}

spec fn link_at(bytes: [u8], at: Int) -> Int? { target_of(at, word_at(bytes, at)) }

spec fn first_gap(bytes: [u8], bin: Int) -> Int? { link_at(bytes, first_gaps_at + 4 * bin) }

spec fn has_bin_bit(bytes: [u8], bin: Int) -> Bool {
  opaque

  0 <= bin and has_bit32(word_at(bytes, bin_bits_at + bin / 32 * 4), bin % 32)
}

spec fn bin_for(span: Int) -> Int {
  opaque

  claim 0 <= result < bin_count

  if granule <= span <= max_heap_size { bin_of(span) } else { 0 }
}

// A live block has its header here.
pub spec fn has_block(bytes: [u8], at: Int) -> Bool {
  opaque

  claim if result { 0 <= at < bytes.size and at % granule == 0 }

  0 <= at < bytes.size
    and at % granule == 0
    and has_bit32(word_at(bytes, live_bits_at + at / 512 * 4), at / granule % 32)
}

// Where the bookkeeping at the top of the heap ends.
pub spec fn top_size(bytes: [u8]) -> Int { (live_bits_at + bytes.size / 128 + 15) / 16 * 16 }

spec fn is_whole_pages(bytes: [u8]) -> Bool {
  bytes.size % page_size == 0 and page_size <= bytes.size <= max_heap_size
}

// A block or a gap could start here.
spec fn is_slot(bytes: [u8], at: Int) -> Bool {
  at % granule == 0 and top_size(bytes) <= at <= bytes.size - granule
}

spec fn is_slot_or_none(bytes: [u8], at: Int?) -> Bool {
  if at is some(place) { is_slot(bytes, place) } else { true }
}

spec fn same_live_bits(before: [u8], after: [u8]) -> Bool {
  every at in 0..before.size { has_block(after, at) == has_block(before, at) }
}

spec fn same_bin_bits(before: [u8], after: [u8], flipped: Int?) -> Bool {
  every bin in 0..bin_count {
    has_bin_bit(after, bin) == (has_bin_bit(before, bin) != (flipped == bin))
  }
}

// This is `same_outside`, with what follows from it.
spec fn changes_only(before: [u8], after: [u8], from: Int, to: Int) -> Bool {
  same_outside(before, after, from, to)
    and (every at in 0..before.size {
      from - 4 < at < to or word_at(after, at) == word_at(before, at)
    })
    and (live_bits_at < to and from < top_size(before) or same_live_bits(before, after))
    and (bin_bits_at < to and from < first_gaps_at or same_bin_bits(before, after, none))
}

proof fn rest_is_unchanged(before: [u8], after: [u8], from: Int, to: Int) {
  require same_outside(before, after, from, to), is_whole_pages(before), from < to
  claim changes_only(before, after, from, to)
}

spec fn is_zeroed(bytes: [u8], from: Int, size: Int) -> Bool {
  every at in from..from + size { bytes.get(at) == 0 }
}

// What `flip_live_bit` does.
spec fn flips(before: [u8], after: [u8], at: Int) -> Bool {
  changes_only(before, after, live_bits_at, top_size(before)) and every other in 0..before.size {
    has_block(after, other) == (has_block(before, other) != (other == at))
  }
}

proof fn one_block_flips(before: [u8], after: [u8], at: Int) {
  spec place = live_bits_at + at / 512 * 4

  require is_whole_pages(before), 0 <= at < before.size, at % granule == 0
  require same_outside(before, after, place, place + 4)
  require word_at(after, place) == word_at(before, place) ^ (u32(1) <<% (at / granule % 32))

  claim flips(before, after, at)

  rest_is_unchanged(before, after, place, place + 4)
}

spec fn same_sizes_root_and_bits(before: [u8], after: [u8]) -> Bool {
  after.size == before.size
    and word_at(after, root_at) == word_at(before, root_at)
    and word_at(after, free_bytes_at) == word_at(before, free_bytes_at)
    and same_live_bits(before, after)
}

spec fn is_in_granule(at: Int, start: Int?) -> Bool {
  start is some(from) and from <= at < from + granule
}

// What `remove_gap` does.
spec fn unlists(before: [u8], after: [u8], gap: Int) -> Bool {
  opaque

  next = link_at(before, gap + next_gap)
  previous = link_at(before, gap + previous_gap)
  if not is_slot_or_none(before, next) or not is_slot_or_none(before, previous) { return true }

  is_last = next is none and previous is none
  same_sizes_root_and_bits(before, after)
    and same_bin_bits(
      before,
      after,
      if is_last { some(bin_for(word_at(before, gap))) } else { none },
    )
    and (every at in 0..before.size {
      not is_slot(before, at)
        or word_at(after, at) == word_at(before, at)
          and word_at(after, at + gap_before) == word_at(before, at + gap_before)
          and link_at(after, at + next_gap)
            == (if previous == at { next } else { link_at(before, at + next_gap) })
          and link_at(after, at + previous_gap)
            == (if next == at { previous } else { link_at(before, at + previous_gap) })
    })
    and (every bin in 0..bin_count {
      was_first = previous is none and bin == bin_for(word_at(before, gap))
      first_gap(after, bin) == if was_first { next } else { first_gap(before, bin) }
    })
    and every at in top_size(before)..before.size {
      after[at] == before[at] or is_in_granule(at, next) or is_in_granule(at, previous)
    }
}

// What `add_gap` does.
spec fn lists(before: [u8], after: [u8], gap: Int, span: Int) -> Bool {
  opaque

  next = first_gap(before, bin_for(span))
  if not is_slot(before, gap) or span % granule != 0 { return true }
  if not is_slot_or_none(before, next) or next == gap { return true }

  same_sizes_root_and_bits(before, after)
    and same_bin_bits(before, after, if next is none { some(bin_for(span)) } else { none })
    and (every at in 0..before.size {
      not is_slot(before, at)
        or word_at(after, at) == (if at == gap { span } else { word_at(before, at) })
          and word_at(after, at + gap_before)
            == (if at == gap + span { span } else { word_at(before, at + gap_before) })
          and link_at(after, at + next_gap)
            == (if at == gap { next } else { link_at(before, at + next_gap) })
          and link_at(after, at + previous_gap)
            == (if at == gap {
              none
            } else if next == at {
              some(gap)
            } else {
              link_at(before, at + previous_gap)
            })
    })
    and (every bin in 0..bin_count {
      first_gap(after, bin) == if bin == bin_for(span) { some(gap) } else { first_gap(before, bin) }
    })
    and every at in top_size(before)..before.size {
      after[at] == before[at]
        or is_in_granule(at, gap)
        or is_in_granule(at, next)
        or gap + span <= at < gap + span + header_size
    }
}

// Where a bin's bit is.
spec fn bin_word(bin: Int) -> Int { bin_bits_at + bin / 32 * 4 }

spec fn bin_mask(bin: Int) -> u32 { u32(1) <<% (bin % 32) }

// What `add_gap` does to every word, when the gap ends the heap and its bin was empty.
spec fn lists_alone(before: [u8], after: [u8], gap: Int, span: Int) -> Bool {
  opaque

  bin = bin_for(span)
  if not is_slot(before, gap) or gap + span != before.size { return true }
  if first_gap(before, bin) is not none { return true }

  every at in 0..before.size {
    at % 4 != 0
      or word_at(after, at)
        == if at == gap {
          span
        } else if at == gap + next_gap or at == gap + previous_gap {
          0
        } else if at == first_gaps_at + 4 * bin {
          gap - at
        } else if at == bin_word(bin) {
          Int(word_at(before, at) ^ bin_mask(bin))
        } else {
          Int(word_at(before, at))
        }
  }
}

// What `next_bin_in_use` sees in one 64-bit word of the bins' bits.
proof fn bins_are_masked(bytes: [u8], bin: Bin, index: Int, mask: u64, bits: u64) {
  spec place = bin_bits_at + 8 * index

  require bin / 64 <= index < bin_words, place + 8 <= bytes.size
  require mask == if index == bin / 64 { ~u64(1) <<% (bin % 64) } else { u64.max_value() }
  require bits == bytes.load_le64(place) & mask

  claim every other in 64 * index..64 * index + 64 {
    has_bit(bits, other - 64 * index) == (other > bin and has_bin_bit(bytes, other))
  } by {
    bit_of_halves(
      bytes.load_le64(place),
      word_at(bytes, place),
      word_at(bytes, place + 4),
      other - 64 * index,
    )
  }
}
