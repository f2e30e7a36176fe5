// Bytes that pass the checks in validation.stet are a sound heap.
part of allocator

// How many live bits are set for places before `end`.
spec fn marked_before(bytes: [u8], end: Int) -> Int {
  claim result >= 0

  if end <= 0 {
    0
  } else {
    marked_before(bytes, end - granule) + Int(has_block(bytes, end - granule))
  }
}

proof fn marks_add_up(bytes: [u8], from: Int, to: Int) {
  require 0 <= from <= to, from % granule == 0, to % granule == 0
  decreases to - from
  claim marked_before(bytes, from) <= marked_before(bytes, to)
  claim if marked_before(bytes, from) == marked_before(bytes, to) {
    every at in from..to { not has_block(bytes, at) }
  }

  if from < to { marks_add_up(bytes, from, to - granule) }
}

// A page's live bits are one 64-bit word.
proof fn page_is_counted(bytes: [u8], page: Int, count: Int) {
  spec bits = bytes.load_le64(live_bits_at + 8 * page)

  require is_whole_pages(bytes), 0 <= page < bytes.size / page_size, 0 <= count <= 64
  decreases count

  claim marked_before(bytes, page * page_size + count * granule)
    == marked_before(bytes, page * page_size)
      + range_list(0, count).count(bit => has_bit(bits, bit))

  if count > 0 {
    page_is_counted(bytes, page, count - 1)
    place = live_bits_at + 8 * page

    bit_of_halves(bits, word_at(bytes, place), word_at(bytes, place + 4), count - 1)
  }
}

proof fn bit_of_halves(bits: u64, low: u32, high: u32, bit: Int) {
  require 0 <= bit < 64, bits == low + high * (1 << 32)
  claim has_bit(bits, bit)
    == if bit < 32 { has_bit32(low, bit) } else { has_bit32(high, bit - 32) } by bits
}

proof fn ones_are_counted(bytes: [u8], page: Int) {
  require is_whole_pages(bytes), 0 <= page < bytes.size / page_size
  claim marked_before(bytes, (page + 1) * page_size)
    == marked_before(bytes, page * page_size)
      + bytes.load_le64(live_bits_at + 8 * page).count_ones()

  bits = bytes.load_le64(live_bits_at + 8 * page)
  prove bits.count_ones() == range_list(0, 64).count(bit => has_bit(bits, bit))
  page_is_counted(bytes, page, 64)
}

spec fn ends_with_gap(bytes: [u8], gaps: SpecSet<Int>, end: Int, span: Int) -> Bool {
  span == 0 or gaps.has(end - span) and word_at(bytes, end - span) == span
}

// This is `is_tiled`, for the part of the heap before `to`.
spec fn is_tiled_to(bytes: [u8], gaps: SpecSet<Int>, to: Int, last_gap: Int) -> Bool {
  opaque

  (to == top_size(bytes) or has_tile(bytes, gaps, top_size(bytes)))
    and ends_with_gap(bytes, gaps, to, last_gap)
    and (every at: Int {
      not gaps.has(at) or 0 <= at < to and not has_block(bytes, at)
    })
    and (every at in 0..to {
      not has_tile(bytes, gaps, at) or fits_in_heap(bytes, at) and end_of(bytes, at) <= to
    })
    and (every at in 0..to {
      not has_tile(bytes, gaps, at) or was_walked(bytes, gaps, at, to, last_gap)
    })
    and every later in 0..to {
      every at in 0..later {
        not (has_tile(bytes, gaps, at) and has_tile(bytes, gaps, later))
          or end_of(bytes, at) <= later
      }
    }
}

spec fn was_walked(bytes: [u8], gaps: SpecSet<Int>, at: Int, to: Int, last_gap: Int) -> Bool {
  opaque

  end = end_of(bytes, at)
  if has_block(bytes, at) {
    (end == to or has_tile(bytes, gaps, end))
      and ends_with_gap(bytes, gaps, at, word_at(bytes, at + gap_before))
  } else if end == to {
    word_at(bytes, at) == last_gap
  } else {
    has_block(bytes, end) and word_at(bytes, end + gap_before) == word_at(bytes, at)
  }
}

// The walk has passed `live_count` blocks. If those are all that are marked, all is well so far.
spec fn has_walked(
  bytes: [u8],
  gaps: SpecSet<Int>,
  to: Int,
  last_gap: Int,
  live_count: Int,
  gap_total: Int,
) -> Bool {
  opaque

  live_count <= marked_before(bytes, to)
    and (live_count < marked_before(bytes, to)
      or to > bytes.size
      or is_tiled_to(bytes, gaps, to, last_gap)
        and top_size(bytes) + used_before(bytes, to) + gap_total == to)
}

proof fn walk_starts(bytes: [u8]) {
  claim has_walked(bytes, SpecSet<Int>(), top_size(bytes), 0, 0, 0)

  marks_add_up(bytes, 0, top_size(bytes))
  if marked_before(bytes, top_size(bytes)) == 0 { nothing_is_used(bytes, 0, top_size(bytes)) }
}

proof fn walk_goes_on(
  bytes: [u8],
  gaps: SpecSet<Int>,
  at: Position,
  last_gap: Int,
  live_count: Int,
  gap_total: Int,
) {
  spec is_block = has_block(bytes, at)
  spec end = end_of(bytes, at)
  spec more = if is_block { gaps } else { gaps.with_key(at) }
  spec span = if is_block { 0 } else { end - at }

  require has_walked(bytes, gaps, at, last_gap, live_count, gap_total), is_slot(bytes, at)
  require at < end, end % granule == 0
  require last_gap == if is_block { word_at(bytes, at + gap_before) } else { 0 }

  claim has_walked(bytes, more, end, span, live_count + Int(is_block), gap_total + span)

  marks_add_up(bytes, at + granule, end)
  if end <= bytes.size and live_count + Int(is_block) == marked_before(bytes, end) {
    prove is_tiled_to(bytes, gaps, at, last_gap)
    nothing_is_used(bytes, at + granule, end)
    prove every other in 0..end {
      if has_tile(bytes, more, other) { was_walked(bytes, more, other, end, span) }
    }
  }
}

proof fn bin_bit_is_read(bytes: [u8], bin: Int) {
  require is_whole_pages(bytes), 0 <= bin < 64 * bin_words
  claim has_bin_bit(bytes, bin) == ((bytes[bin_bits_at + bin / 8] >> (bin % 8)) % 2 == 1)
}

// The lists of the bins before `bin` have been checked, and have all the gaps that aren't `unseen`.
spec fn has_checked_bins(bytes: [u8], gaps: SpecSet<Int>, unseen: SpecSet<Int>, bin: Int) -> Bool {
  (every done in 0..min(bin, bin_count) { starts_well(bytes, gaps, done) }) and every gap: Int {
    not gaps.has(gap)
      or unseen.has(gap)
      or is_linked(bytes, gaps, gap) and bin_for(word_at(bytes, gap)) < bin
  }
}

// The same, along with this bin's list as far as `last`, which leads to `next`. No gap that's been
// seen links back to `last`, so one that does is new.
spec fn has_checked_list(
  bytes: [u8],
  gaps: SpecSet<Int>,
  unseen: SpecSet<Int>,
  bin: Int,
  last: Int?,
  next: Int?,
) -> Bool {
  opaque

  latest = last
    else return has_checked_bins(bytes, gaps, unseen, bin)
      and next == if bin < bin_count { first_gap(bytes, bin) } else { none }

  gaps.has(latest)
    and not unseen.has(latest)
    and bin_for(word_at(bytes, latest)) == bin
    and next == link_at(bytes, latest + next_gap)
    and (is_linked(bytes, gaps, latest) or not leads_well(bytes, gaps, bin, latest, next))
    and (every done in 0..=bin { starts_well(bytes, gaps, done) })
    and every gap: Int {
      not gaps.has(gap)
        or unseen.has(gap)
        or (gap == latest or is_linked(bytes, gaps, gap))
          and (bin_for(word_at(bytes, gap)) < bin
            or bin_for(word_at(bytes, gap)) == bin
              and not (link_at(bytes, gap + previous_gap) is some(back)
                and (back == latest or unseen.has(back))))
    }
}

proof fn list_goes_on(
  bytes: [u8],
  gaps: SpecSet<Int>,
  unseen: SpecSet<Int>,
  bin: Int,
  last: Int?,
  gap: Position,
) {
  spec next = link_at(bytes, gap + next_gap)

  require has_checked_list(bytes, gaps, unseen, bin, last, gap),
    leads_well(bytes, gaps, bin, last, gap)
  require has_bin_bit(bytes, bin) == (first_gap(bytes, bin) is not none)

  claim unseen.has(gap) and has_checked_list(bytes, gaps, unseen.without(gap), bin, gap, next)
}

// The check comes to each gap from the one that it links back to, so that can't close a cycle.
spec fn has_seen_no_cycle(bytes: [u8], gaps: SpecSet<Int>, unseen: SpecSet<Int>) -> Bool {
  opaque

  every cycle: SpecSet<Int> {
    if is_cycle(bytes, gaps, cycle) {
      every gap: Int { not cycle.has(gap) or unseen.has(gap) }
    }
  }
}

proof fn no_cycle_yet(bytes: [u8], gaps: SpecSet<Int>, unseen: SpecSet<Int>, gap: Position) {
  require has_seen_no_cycle(bytes, gaps, unseen), not links_back_into(bytes, unseen, gap)
  claim has_seen_no_cycle(bytes, gaps, unseen.without(gap))
}

proof fn no_cycle_is_left(bytes: [u8], gaps: SpecSet<Int>, unseen: SpecSet<Int>) {
  require has_seen_no_cycle(bytes, gaps, unseen), unseen.is_empty()
  claim has_no_cycle(bytes, gaps)
}
