// Checks bytes that come from outside, before the allocator trusts the bookkeeping in them.
part of allocator

pub type LoadError = not_a_heap | wrong_size | damaged

LoadError is Shown {
  fn text(self) -> Text {
    match self {
      :not_a_heap => "these bytes don't begin like an arena's heap"
      :wrong_size => "these bytes are longer or shorter than the heap that they begin"
      :damaged => "the heap's bookkeeping is damaged"
    }
  }
}

// The heap is copied this far ahead of the check, which then finds its headers in the cache.
const copy_ahead = 16 * 1024

// What a walk from one end of the heap to the other found. `final_span` is that of the gap that
// ends the heap, or 0.
data Gaps { count: Int, final_span: Int, places: ProofOnly<SpecSet<Int>> }

spec fn Gaps.are_those_of(self, bytes: [u8]) -> Bool {
  @count == @places.size()
    and is_tiled(bytes, @places)
    and has_right_total(bytes)
    and ends_with_gap(bytes, @places, bytes.size, @final_span)
}

// Returns a copy of the bytes, if they're a sound heap. The root and the blocks' contents aren't
// checked, since a link is checked when it's followed.
pub fn checked_copy(bytes: [u8]) -> List<u8> fails LoadError {
  claim never panics
  claim if succeeds { result == bytes and is_sound(bytes) }

  check_title(bytes)
  var heap = List<u8>()
  heap.reserve_exact(bytes.size)
  gaps = check_blocks(bytes, true, edit heap)
  heap.extend(bytes[heap.size..])
  check_bins(bytes, gaps)
  heap
}

// Whether `checked_copy` would accept the bytes. This makes no copy.
pub fn would_open(bytes: [u8]) -> Bool {
  claim never panics
  claim terminates
  claim if result { is_sound(bytes) }

  var nothing = List<u8>()
  {
    check_title(bytes)
    check_bins(bytes, check_blocks(bytes, false, edit nothing))
  } catch _ {
    return false
  }

  true
}

fn check_title(bytes: [u8]) fails LoadError {
  if bytes.le32(0) != signature { fail :not_a_heap }
  if bytes.le32(heap_size_at) is not some(size) or size != bytes.size { fail :wrong_size }
  if bytes.size % page_size != 0 or not page_size <= bytes.size <= max_heap_size { fail :damaged }
}

// Walks the blocks and gaps from end to end. It can add the bytes that it passes to `copied`.
fn check_blocks(bytes: [u8], is_copying: Bool, edit copied: List<u8>) -> Gaps fails LoadError {
  require page_size <= bytes.size <= max_heap_size, bytes.size % page_size == 0, copied.is_empty()
  claim copied.size <= bytes.size and copied == bytes[..copied.size]
  claim if succeeds { result.are_those_of(bytes) }

  spec var places = SpecSet<Int>()
  proof walk_starts(bytes)
  var at = blocks_start(bytes.size), last_gap = 0, gap_count = 0, gap_total = 0, live_count = 0
  while at < bytes.size {
    invariant at % granule == 0 and copied.size <= bytes.size and copied == bytes[..copied.size]
    invariant at >= top_size(bytes)
      and has_walked(bytes, places, at, last_gap, live_count, gap_total)
    invariant gap_count == places.size() and every gap: Int { gap < at or not places.has(gap) }

    spec earlier_gap = last_gap
    spec earlier_count = live_count
    spec earlier_total = gap_total
    if at >= copied.size and is_copying {
      copied.extend(bytes[copied.size..min(at + copy_ahead, bytes.size)])
    }

    var span: Int = word(bytes, at)
    if is_live(bytes, at) {
      if word(bytes, at + gap_before) != last_gap { fail :damaged }
      span = span_for(span)
      last_gap = 0
      live_count += 1
    } else {
      if last_gap != 0 or span % granule != 0 or not granule <= span <= bytes.size - at {
        fail :damaged
      }

      last_gap = span
      gap_count += 1
      gap_total += span
    }

    proof walk_goes_on(bytes, places, at, earlier_gap, earlier_count, earlier_total)
    spec places = if has_block(bytes, at) { places } else { places.with_key(at) }
    at += span
  }

  // A stray bit would let a handle into the middle of a block.
  var live_bits = 0
  for page in 0..bytes.size / page_size {
    invariant live_bits == marked_before(bytes, page * page_size)

    live_bits += bytes.load_le64(live_bits_at + 8 * page).count_ones()
    proof ones_are_counted(bytes, page)
  }

  if at != bytes.size or live_bits != live_count or gap_total != free_bytes(bytes) { fail :damaged }
  Gaps { count: gap_count, final_span: last_gap, places: proof_only(places) }
}

// Checks that the bins list each gap once, and nothing else. No gap can come twice, since it names
// only one bin and one gap before it, so it's enough to count them.
fn check_bins(bytes: [u8], gaps: Gaps) fails LoadError {
  require page_size <= bytes.size <= max_heap_size, bytes.size % page_size == 0
  proved require gaps.are_those_of(bytes)
  claim if succeeds { is_sound(bytes) }

  spec var unseen: SpecSet<Int> = gaps.places
  var unlisted = gaps.count
  for bin in 0..64 * bin_words {
    invariant unlisted == unseen.size() and has_checked_bins(bytes, gaps.places, unseen, bin)
    invariant has_seen_no_cycle(bytes, gaps.places, unseen)

    is_marked = (bytes[bin_bits_at + bin / 8] >> (bin % 8)) % 2 == 1
    proof bin_bit_is_read(bytes, bin)
    var current = if bin < bin_count { links.follow(bytes, first_gap_at(bin)) } else { none }
    if is_marked != (current is not none) { fail :damaged }

    var previous: Int? = none
    prove bin >= bin_count or current == first_gap(bytes, bin)
    while current is some(gap) {
      invariant has_checked_list(bytes, gaps.places, unseen, bin, previous, current)

      // Each gap is counted once, as it's reached from its bin.
      invariant unlisted == unseen.size() and has_seen_no_cycle(bytes, gaps.places, unseen)
      decreases unlisted

      if unlisted <= 0 or not 0 <= gap <= bytes.size - granule { fail :damaged }
      span = word(bytes, gap)
      if not granule <= span <= bytes.size - gap or bin_of(span) != bin { fail :damaged }
      if span != gap_ending_at(bytes, gap + span, gaps) { fail :damaged }
      if links.follow(bytes, gap + previous_gap) != previous { fail :damaged }
      prove gaps.places.has(gap)
      prove bin_for(span) == bin
      proof list_goes_on(bytes, gaps.places, unseen, bin, previous, gap)
      proof no_cycle_yet(bytes, gaps.places, unseen, gap)
      spec unseen = unseen.without(gap)
      unlisted -= 1
      previous = gap
      current = links.follow(bytes, gap + next_gap)
      prove current == link_at(bytes, gap + next_gap)
    }
  }

  if unlisted != 0 { fail :damaged }
  proof no_cycle_is_left(bytes, gaps.places, unseen)
  proof layout_is_sound(bytes, gaps.places)
}

// The span of the gap that ends here, or 0 if none does. It goes only by what the walk has checked,
// which a block's contents can't imitate.
inline fn gap_ending_at(bytes: [u8], end: Int, gaps: Gaps) -> Int {
  if end == bytes.size { return gaps.final_span }
  if is_live(bytes, end) { word(bytes, end + gap_before) } else { 0 }
}
