// An allocator that keeps all of its bookkeeping in the heap that it manages, so that rewinding or
// copying the bytes rewinds or copies the allocator too. All numbers are little-endian.
//
//     0    signature
//     4    the heap's size
//     8    a link to the root block
//     12   the total size of the gaps
//     16   a bit for each bin, set if it has a gap
//     48   for each bin, a link to its first gap
//     864  a bit for each granule, set if a live block starts there
//     ...  blocks and gaps, end to end, with no two gaps side by side
//
// A live block has its size, the span of the gap just before it or 0, and then its contents. A gap
// has its span, an unused word, and links to the next and the previous gap in its bin.
part validation
part proofs/words
part proofs/lists
part proofs/reach
part proofs/layout
part proofs/space
part proofs/checks

import ./bins { Bin, Span, bin_count, bin_of, granule }
import ./links { Position, max_heap_size }
import ./pages { Pages, page_size, piece_size, same_outside }

const signature: u32 = 0x314b_4252  // "RBK1"
const heap_size_at = 4
pub const root_at = 8
const free_bytes_at = 12
const bin_bits_at = 16
const bin_words = 4
const first_gaps_at = 48
const live_bits_at = 864

// These are offsets from the start of a block or a gap.
const gap_before = 4
pub const header_size = 8
const next_gap = 8
const previous_gap = 12

// How many cache lines of a freed block are fetched, for the allocation that will reuse it.
const lines_fetched = 8
const cache_line = 64

// Lays out an empty heap in bytes that are all 0.
pub fn format(edit pages: Pages) {
  claim pages.can_undo(old pages)
  claim if every byte in old pages.bytes { byte == 0 } {
    is_sound(pages.bytes) and is_new(pages.bytes)
  }

  spec blank = pages.bytes
  size = pages.bytes.size
  start = blocks_start(size)
  set_top_word(edit pages, 0, signature)
  set_top_word(edit pages, heap_size_at, u32(size))
  set_top_word(edit pages, free_bytes_at, u32(size - start))
  spec titled = pages.bytes
  add_gap(edit pages, start, size - start)
  proof if every byte in blank { byte == 0 } {
    formatted(blank, titled, pages.bytes)
    formatted_as_new(blank, titled, pages.bytes)
  }
}

// Returns the position of a new block whose contents are `size` zeros, or none if no gap fits it.
pub fn allocate(edit pages: Pages, size: Size) -> Int? {
  claim if result is none { identical(pages, old pages) }
  claim if is_sound(old pages.bytes) and result is none { has_no_room(old pages.bytes, size) }
  claim pages.can_undo(old pages)
  claim if is_sound(old pages.bytes) and result is some(block) {
    is_sound(pages.bytes) and allocates(old pages.bytes, pages.bytes, block, size)
  }

  spec before = pages.bytes
  span = span_for(size)
  room = free_bytes(pages.bytes)
  found = if span <= room { find_gap(pages.bytes, span) } else { none }
  proof if is_sound(before) and found is none { refusal_is_right(before, size) }
  at: Position = try found
  pages.bytes.prefetch(at + span)
  set_top_word(edit pages, free_bytes_at, u32(room - span))
  spec counted = pages.bytes
  left_over = remove_gap(edit pages, at) - span
  spec unlisted = pages.bytes
  if left_over > 0 {
    add_gap(edit pages, at + span, left_over)
  } else {
    set_gap_before(edit pages, at + span, 0)
  }

  spec split = pages.bytes
  write_block(edit pages, at, size)
  spec zeroed = pages.bytes
  flip_live_bit(edit pages, at)
  prove every gaps: SpecSet<Int> {
    if has_layout(before, gaps) {
      is_sound(pages.bytes) and allocates(before, pages.bytes, at, size)
    }
  } by {
    allocated(gaps, at, size, before, counted, unlisted, split, zeroed, pages.bytes)
  }

  at
}

// Turns a live block into a gap, merged with any gap on either side.
pub fn free(edit pages: Pages, at: Position) {
  require is_live(pages.bytes, at)
  claim pages.can_undo(old pages)
  claim if is_sound(old pages.bytes) {
    is_sound(pages.bytes)
      and not has_block(pages.bytes, at)
      and keeps_others(old pages.bytes, pages.bytes, at)
  }

  spec before = pages.bytes
  span = span_for(block_size(pages.bytes, at))
  start = at - word(pages.bytes, at + gap_before)
  var end = at + span
  pages.bytes.prefetch(end)
  for line in 1..=lines_fetched { pages.bytes.prefetch(min(at + line * cache_line, end)) }

  set_top_word(edit pages, free_bytes_at, u32(free_bytes(pages.bytes) + span))
  spec counted = pages.bytes
  flip_live_bit(edit pages, at)
  spec unmarked = pages.bytes
  if start < at { _ = remove_gap(edit pages, start) }
  spec left = pages.bytes
  if end < pages.bytes.size and not is_live(pages.bytes, end) { end += remove_gap(edit pages, end) }
  spec right = pages.bytes
  add_gap(edit pages, start, end - start)
  prove every gaps: SpecSet<Int> {
    if has_layout(before, gaps) {
      is_sound(pages.bytes)
        and not has_block(pages.bytes, at)
        and keeps_others(before, pages.bytes, at)
    }
  } by {
    freed(gaps, at, end, before, counted, unmarked, left, right, pages.bytes)
  }
}

// Whether a live block starts at `at`. This doesn't look at the header, which the contents of
// another block could imitate.
pub inline fn is_live(bytes: [u8], at: Int) -> Bool {
  require bytes.size >= page_size
  claim result == has_block(bytes, at)

  0 <= at < bytes.size and at % granule == 0 and live_bit(bytes, at) == 1
}

// The size that a live block was allocated with.
pub inline fn block_size(bytes: [u8], at: Int) -> Size { word(bytes, at) }

// The same, or -1 if no live block starts at `at`, so that one comparison can refuse a field for
// either reason.
pub inline fn size_if_live(bytes: [u8], at: Position) -> Int {
  require bytes.size >= page_size, at % granule == 0
  claim result == if has_block(bytes, at) { Int(word_at(bytes, at)) } else { -1 }

  if at >= bytes.size or live_bit(bytes, at) == 0 { return -1 }
  block_size(bytes, at)
}

pub fn free_bytes(bytes: [u8]) -> Size {
  require bytes.size >= page_size

  word(bytes, free_bytes_at)
}

pub inline fn set_link(edit pages: Pages, at: Int, target: Int?) {
  pages.store32(at, links.encode(at, target))
}

inline fn find_gap(bytes: [u8], span: Span) -> Int? {
  claim every gaps: SpecSet<Int> {
    if are_listed(bytes, gaps) and result is some(gap) {
      gaps.has(gap) and word_at(bytes, gap) >= span
    }
  }

  claim every gaps: SpecSet<Int> {
    if are_listed(bytes, gaps) and result is none { are_smaller(bytes, gaps, span) }
  }

  // A block of the same size that was just freed is first in this bin, and its page is likely to be
  // dirty already.
  bin = bin_of(span)
  var candidate = links.follow(bytes, first_gap_at(bin))
  prove every gaps: SpecSet<Int> {
    if are_listed(bytes, gaps) and candidate is some(gap) { gaps.has(gap) }
  }

  if candidate is some(gap) and word(bytes, gap) >= span { return gap }

  if next_bin_in_use(bytes, bin) is some(higher) {
    larger = links.follow(bytes, first_gap_at(higher))
    prove larger == first_gap(bytes, higher)
    prove every gaps: SpecSet<Int> {
      if are_listed(bytes, gaps) and larger is some(gap) {
        gaps.has(gap) and word_at(bytes, gap) >= span
      }
    } by {
      first_gap_is_real(bytes, gaps, higher)
      higher_bin_fits(span, word_at(bytes, larger else 0))
    }

    prove every gaps: SpecSet<Int> {
      if are_listed(bytes, gaps) { larger is not none }
    } by {
      prove starts_well(bytes, gaps, higher)
    }

    return larger
  }

  // Plain TLSF would give up here, though a later gap in this bin may fit.
  spec var seen = SpecSet<Int>()
  while candidate is some(gap) and word(bytes, gap) < span {
    invariant has_passed(bytes, span, seen, candidate)
    invariant every gaps: SpecSet<Int> {
      if are_listed(bytes, gaps) and candidate is some(gap) { gaps.has(gap) }
    }

    candidate = links.follow(bytes, gap + next_gap)
    prove candidate == link_at(bytes, gap + next_gap)
    spec seen = seen.with_key(gap)
  }

  prove every gaps: SpecSet<Int> {
    if are_listed(bytes, gaps) and candidate is none { are_smaller(bytes, gaps, span) }
  } by {
    search_misses_nothing(bytes, gaps, span, seen)
  }

  candidate
}

// Returns the lowest bin above this one that has a gap.
inline fn next_bin_in_use(bytes: [u8], bin: Bin) -> Bin? {
  claim if result is some(higher) {
    higher > bin and has_bin_bit(bytes, higher)
  } else {
    every higher in bin + 1..bin_count { not has_bin_bit(bytes, higher) }
  }

  var mask = ~u64(1) <<% (bin % 64)
  for index in bin / 64..bin_words {
    invariant every higher in bin + 1..64 * index { not has_bin_bit(bytes, higher) }

    bits = bytes.load_le64(bin_bits_at + 8 * index) & mask
    proof bins_are_masked(bytes, bin, index, mask, bits)
    if bits != 0 { return 64 * index + bits.trailing_zeros() }
    mask = u64.max_value()
  }

  none
}

inline fn add_gap(edit pages: Pages, at: Position, span: Span) {
  claim pages.can_undo(old pages) and lists(old pages.bytes, pages.bytes, at, span)
  claim lists_alone(old pages.bytes, pages.bytes, at, span)

  bin = bin_of(span)
  next = links.follow(pages.bytes, first_gap_at(bin))
  prove bin == bin_for(span) and next == first_gap(pages.bytes, bin)
  write_gap(edit pages, at, span, next)
  if next is some(gap) {
    set_gap_link(edit pages, gap, previous_gap, at)
  } else {
    flip_bin_bit(edit pages, bin)
  }

  set_first_gap(edit pages, bin, at)
  set_gap_before(edit pages, at + span, span)
}

// Takes a gap out of its bin, and returns its span.
inline fn remove_gap(edit pages: Pages, at: Position) -> Span {
  require at + granule <= pages.bytes.size
  claim pages.can_undo(old pages) and unlists(old pages.bytes, pages.bytes, at)
  claim result == word_at(old pages.bytes, at)

  span: Span = word(pages.bytes, at)
  next = links.follow(pages.bytes, at + next_gap)
  previous = links.follow(pages.bytes, at + previous_gap)
  prove span == word_at(pages.bytes, at) and bin_of(span) == bin_for(span)
  prove next == link_at(pages.bytes, at + next_gap)
  prove previous == link_at(pages.bytes, at + previous_gap)
  if next is some(gap) { set_gap_link(edit pages, gap, previous_gap, previous) }
  if previous is some(gap) {
    set_gap_link(edit pages, gap, next_gap, next)
  } else {
    bin = bin_of(span)
    set_first_gap(edit pages, bin, next)
    if next is none { flip_bin_bit(edit pages, bin) }
  }

  span
}

inline fn write_block(edit pages: Pages, at: Position, size: Size) {
  claim pages.can_undo(old pages)
  claim changes_only(old pages.bytes, pages.bytes, at, at + header_size + size)
  claim word_at(pages.bytes, at) == size and word_at(pages.bytes, at + gap_before) == 0
  claim is_zeroed(pages.bytes, at + header_size, size)

  spec before = pages.bytes
  edit block = pages.writable(at, header_size + size)
  block.fill(0)
  block.store_le32(0, u32(size))
  proof rest_is_unchanged(before, pages.bytes, at, at + header_size + size)
}

inline fn write_gap(edit pages: Pages, at: Position, span: Span, next: Int?) {
  claim pages.can_undo(old pages)
  claim changes_only(old pages.bytes, pages.bytes, at, at + granule)
  claim word_at(pages.bytes, at) == span
  claim word_at(pages.bytes, at + gap_before) == word_at(old pages.bytes, at + gap_before)
  claim link_at(pages.bytes, at + next_gap) == next
  claim link_at(pages.bytes, at + previous_gap) is none

  spec before = pages.bytes
  edit header = pages.writable_piece(at)
  header.store_le32(0, u32(span))
  header.store_le32(next_gap, links.encode(at + next_gap, next))
  header.store_le32(previous_gap, 0)
  proof rest_is_unchanged(before, pages.bytes, at, at + granule)
}

inline fn set_gap_link(edit pages: Pages, gap: Int, field: Int, target: Int?) {
  claim pages.can_undo(old pages)
  claim changes_only(old pages.bytes, pages.bytes, gap + field, gap + field + 4)
  claim link_at(pages.bytes, gap + field) == target

  spec before = pages.bytes
  pages.writable_piece(gap).store_le32(field, links.encode(gap + field, target))
  proof rest_is_unchanged(before, pages.bytes, gap + field, gap + field + 4)
}

inline fn set_first_gap(edit pages: Pages, bin: Bin, gap: Int?) {
  claim pages.can_undo(old pages)
  claim changes_only(old pages.bytes, pages.bytes, first_gap_at(bin), first_gap_at(bin) + 4)
  claim first_gap(pages.bytes, bin) == gap

  set_top_word(edit pages, first_gap_at(bin), links.encode(first_gap_at(bin), gap))
}

// Tells the block at `at`, unless the heap ends there, how long the gap before it is.
inline fn set_gap_before(edit pages: Pages, at: Int, span: Int) {
  claim pages.can_undo(old pages)
  claim changes_only(old pages.bytes, pages.bytes, at + gap_before, at + header_size)
  claim at >= pages.bytes.size or word_at(pages.bytes, at + gap_before) == span

  spec before = pages.bytes
  if at < pages.bytes.size { pages.writable_piece(at).store_le32(gap_before, u32(span)) }
  proof rest_is_unchanged(before, pages.bytes, at + gap_before, at + header_size)
}

// Sets one of the words that come before the live bits.
inline fn set_top_word(edit pages: Pages, at: Int, value: u32) {
  claim pages.can_undo(old pages)
  claim changes_only(old pages.bytes, pages.bytes, at, at + 4)
  claim word_at(pages.bytes, at) == value

  spec before = pages.bytes
  pages.writable_first_page().store_le32(at, value)
  proof rest_is_unchanged(before, pages.bytes, at, at + 4)
}

inline fn flip_live_bit(edit pages: Pages, at: Position) {
  claim pages.can_undo(old pages)
  claim if is_slot(pages.bytes, at) { flips(old pages.bytes, pages.bytes, at) }

  spec before = pages.bytes
  within = live_word(at) % piece_size
  edit bits = pages.writable_piece(live_word(at) - within)
  bits.store_le32(within, bits.load_le32(within) ^ (u32(1) << (at / granule % 32)))
  proof if is_slot(before, at) { one_block_flips(before, pages.bytes, at) }
}

inline fn flip_bin_bit(edit pages: Pages, bin: Bin) {
  claim pages.can_undo(old pages)
  claim changes_only(old pages.bytes, pages.bytes, bin_bits_at, first_gaps_at)
  claim same_bin_bits(old pages.bytes, pages.bytes, bin)
  claim changes_only(old pages.bytes, pages.bytes, bin_word(bin), bin_word(bin) + 4)
  claim word_at(pages.bytes, bin_word(bin))
    == word_at(old pages.bytes, bin_word(bin)) ^ bin_mask(bin)

  at = bin_bits_at + bin / 32 * 4
  set_top_word(edit pages, at, pages.bytes.load_le32(at) ^ (u32(1) << (bin % 32)))
}

inline fn live_bit(bytes: [u8], at: Size) -> u32 {
  require at < bytes.size, bytes.size >= page_size

  (bytes.load_le32(live_word(at)) >> (at / granule % 32)) % 2
}

inline fn live_word(at: Size) -> Int { live_bits_at + at / (granule * 32) * 4 }

fn live_byte(at: Size) -> Int { live_bits_at + at / granule / 8 }

fn first_gap_at(bin: Bin) -> Int { first_gaps_at + links.link_size * bin }

fn blocks_start(heap_size: Size) -> Int { live_byte(heap_size).round_up(granule) }

fn span_for(size: Size) -> Int { (header_size + size + granule - 1) / granule * granule }

inline fn word(bytes: [u8], at: Int) -> Size {
  claim result == word_at(bytes, at)

  bytes.load_le32(at)
}
