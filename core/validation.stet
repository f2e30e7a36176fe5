// Checks bytes that come from outside, before the allocator trusts the bookkeeping in them.
part of allocator

pub type LoadError = not_a_heap | wrong_size | damaged

LoadError is Shown {
  fn text(self) -> Text {
    match self {
      :not_a_heap => "these bytes don't begin like an arena's heap"
      :wrong_size => "these bytes are longer or shorter than the heap that they begin"
      :damaged => "the heap's bookkeeping is damaged"
    }
  }
}

// The root and the blocks' contents aren't checked, since a link is checked when it's followed.
pub fn validate(bytes: [u8]) fails LoadError {
  claim never panics

  if bytes.le32(0) != signature { fail :not_a_heap }
  if bytes.le32(heap_size_at) is not some(size) or size != bytes.size { fail :wrong_size }
  if bytes.size % page_size != 0 or not page_size <= bytes.size <= max_heap_size { fail :damaged }

  var unlisted = checked_gaps(bytes)
  for bin in 0..64 * bin_words {
    is_marked = (bytes[bin_bits_at + bin / 8] >> (bin % 8)) % 2 == 1
    has_gaps = bin < bin_count and links.follow(bytes, first_gap_at(bin)) is not none
    if is_marked != has_gaps { fail :damaged }
    if has_gaps { check_bin(bytes, bin, edit unlisted) }
  }

  if not unlisted.is_empty() { fail :damaged }
}

// Walks the blocks and gaps from end to end, and returns where the gaps are.
fn checked_gaps(bytes: [u8]) -> Set<Int> fails LoadError {
  require page_size <= bytes.size <= max_heap_size, bytes.size % granule == 0
  claim if succeeds { are_inside(bytes, result) }

  var gaps = Set<Int>(), at = blocks_start(bytes.size), last_gap = 0, gap_total = 0, live_count = 0
  while at < bytes.size {
    invariant at % granule == 0 and are_inside(bytes, gaps)

    var span: Int = word(bytes, at)
    if is_live(bytes, at) {
      if word(bytes, at + gap_before) != last_gap { fail :damaged }
      span = span_for(span)
      last_gap = 0
      live_count += 1
    } else {
      if last_gap != 0 or span % granule != 0 or not granule <= span <= bytes.size - at {
        fail :damaged
      }

      gaps.add(at)
      last_gap = span
      gap_total += span
    }

    at += span
  }

  // A stray bit would let a handle into the middle of a block.
  live_bits = bytes[live_bits_at..live_byte(bytes.size)].sum(byte => byte.count_ones())
  if at != bytes.size or live_bits != live_count or gap_total != free_bytes(bytes) { fail :damaged }
  gaps
}

// Crosses a bin's gaps off as it finds them, so that a list that loops is refused too.
fn check_bin(bytes: [u8], bin: Bin, edit unlisted: Set<Int>) fails LoadError {
  require page_size <= bytes.size <= max_heap_size
  proved require are_inside(bytes, unlisted)
  claim are_inside(bytes, unlisted)

  var previous: Int? = none, current = links.follow(bytes, first_gap_at(bin))
  while current is some(gap) {
    decreases unlisted.size

    if not unlisted.swap_remove(gap) { fail :damaged }
    if bin_of(word(bytes, gap)) != bin { fail :damaged }
    if links.follow(bytes, gap + previous_gap) != previous { fail :damaged }
    previous = gap
    current = links.follow(bytes, gap + next_gap)
  }
}

spec fn are_inside(bytes: [u8], gaps: Set<Int>) -> Bool {
  every gap in gaps {
    0 <= gap <= bytes.size - granule and granule <= bytes.load_le32(gap) <= bytes.size - gap
  }
}
