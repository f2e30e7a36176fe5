// Checks bytes that come from outside, before the allocator trusts the bookkeeping in them.
part of allocator

pub type LoadError = not_a_heap | wrong_size | damaged

LoadError is Shown {
  fn text(self) -> Text {
    match self {
      :not_a_heap => "these bytes don't begin like an arena's heap"
      :wrong_size => "these bytes are longer or shorter than the heap that they begin"
      :damaged => "the heap's bookkeeping is damaged"
    }
  }
}

// The heap is copied this far ahead of the check, which then finds its headers in the cache.
const copy_ahead = 16 * 1024

// A walk over the blocks and gaps, which has checked those before `at`. `last_gap` is the span of
// the gap that ends there, or 0.
data Walk {
  at: Int,
  last_gap: Int = 0,
  gap_count: Int = 0,
  gap_total: Int = 0,
  live_count: Int = 0,
  gap_places: ProofOnly<SpecSet<Int>> = proof_only(SpecSet<Int>()),
}

spec fn Walk.is_right_about(self, bytes: [u8]) -> Bool {
  @at % granule == 0
    and @at >= top_size(bytes)
    and 0 <= @gap_count <= @at
    and 0 <= @gap_total <= @at
    and 0 <= @live_count <= @at
    and has_walked(bytes, @gap_places, @at, @last_gap, @live_count, @gap_total)
    and @gap_count == @gap_places.size()
    and every gap: Int { gap < @at or not @gap_places.has(gap) }
}

// What a walk from one end of the heap to the other found. `final_span` is that of the gap that
// ends the heap, or 0.
data Gaps { count: Int, final_span: Int, places: ProofOnly<SpecSet<Int>> }

spec fn Gaps.are_those_of(self, bytes: [u8]) -> Bool {
  @count == @places.size()
    and is_tiled(bytes, @places)
    and has_right_total(bytes)
    and ends_with_gap(bytes, @places, bytes.size, @final_span)
}

// Returns a copy of the bytes, if they're a sound heap. The root and the blocks' contents aren't
// checked, since a link is checked when it's followed.
pub fn checked_copy(bytes: [u8]) -> List<u8> fails LoadError {
  claim never panics
  claim if succeeds { result == bytes and is_sound(bytes) }

  check_title(bytes)
  var walk = Walk(bytes), heap = List<u8>()
  heap.reserve_exact(bytes.size)
  while walk.at < bytes.size {
    // What's been copied is the start of the bytes, and the walk has caught up with it.
    invariant heap.size <= min(walk.at, bytes.size) and heap == bytes[..heap.size]
    decreases bytes.size - walk.at

    heap.extend(bytes[heap.size..min(walk.at + copy_ahead, bytes.size)])
    walk.check_blocks(bytes, heap.size)
  }

  gaps = walk.finish(bytes)
  heap.extend(bytes[heap.size..])
  check_bins(bytes, gaps)
  heap
}

// Whether `checked_copy` would accept the bytes. This makes no copy.
pub fn would_open(bytes: [u8]) -> Bool {
  claim never panics
  claim terminates
  claim if result { is_sound(bytes) }

  {
    check_title(bytes)
    var walk = Walk(bytes)
    walk.check_blocks(bytes, bytes.size)
    check_bins(bytes, walk.finish(bytes))
  } catch _ {
    return false
  }

  true
}

fn check_title(bytes: [u8]) fails LoadError {
  if bytes.le32(0) != signature { fail :not_a_heap }
  if bytes.le32(heap_size_at) is not some(size) or size != bytes.size { fail :wrong_size }
  if bytes.size % page_size != 0 or not page_size <= bytes.size <= max_heap_size { fail :damaged }
}

fn Walk.new(bytes: [u8]) -> Walk {
  require page_size <= bytes.size <= max_heap_size, bytes.size % page_size == 0
  claim result.is_right_about(bytes)

  proof walk_starts(bytes)
  Walk { at: blocks_start(bytes.size) }
}

// Goes on through each block and gap that starts before `end`.
inline fn Walk.check_blocks(edit self, bytes: [u8], end: Int) fails LoadError {
  require page_size <= bytes.size <= max_heap_size, bytes.size % page_size == 0, end <= bytes.size
  proved require @is_right_about(bytes)
  claim if succeeds { @is_right_about(bytes) and @at >= end }

  while @at < end {
    invariant @is_right_about(bytes)

    spec before = self
    var span: Int = word(bytes, @at)
    if is_live(bytes, @at) {
      if word(bytes, @at + gap_before) != @last_gap { fail :damaged }
      span = span_for(span)
      @last_gap = 0
      @live_count += 1
    } else {
      if @last_gap != 0 or span % granule != 0 or not granule <= span <= bytes.size - @at {
        fail :damaged
      }

      @last_gap = span
      @gap_count += 1
      @gap_total += span
      @gap_places = proof_only(@gap_places.with_key(@at))
    }

    proof walk_goes_on(
      bytes, before.gap_places, @at, before.last_gap, before.live_count, before.gap_total,
    )
    @at += span
  }
}

// Checks that the walk ended with the heap, and that its totals are those in the bookkeeping.
fn Walk.finish(self, bytes: [u8]) -> Gaps fails LoadError {
  require page_size <= bytes.size <= max_heap_size, bytes.size % page_size == 0
  proved require @is_right_about(bytes)
  claim if succeeds { result.are_those_of(bytes) }

  // A stray bit would let a handle into the middle of a block.
  var live_bits = 0
  for page in 0..bytes.size / page_size {
    invariant live_bits == marked_before(bytes, page * page_size)

    live_bits += bytes.load_le64(live_bits_at + 8 * page).count_ones()
    proof ones_are_counted(bytes, page)
  }

  if @at != bytes.size or live_bits != @live_count or @gap_total != free_bytes(bytes) {
    fail :damaged
  }

  Gaps { count: @gap_count, final_span: @last_gap, places: @gap_places }
}

// Checks that the bins list each gap once, and nothing else. No gap can come twice, since it names
// only one bin and one gap before it, so it's enough to count them.
fn check_bins(bytes: [u8], gaps: Gaps) fails LoadError {
  require page_size <= bytes.size <= max_heap_size, bytes.size % page_size == 0
  proved require gaps.are_those_of(bytes)
  claim if succeeds { is_sound(bytes) }

  spec var unseen: SpecSet<Int> = gaps.places
  var unlisted = gaps.count
  for bin in 0..64 * bin_words {
    invariant unlisted == unseen.size() and has_checked_bins(bytes, gaps.places, unseen, bin)
    invariant has_seen_no_cycle(bytes, gaps.places, unseen)

    is_marked = (bytes[bin_bits_at + bin / 8] >> (bin % 8)) % 2 == 1
    proof bin_bit_is_read(bytes, bin)
    var current = if bin < bin_count { links.follow(bytes, first_gap_at(bin)) } else { none }
    if is_marked != (current is not none) { fail :damaged }

    var previous: Int? = none
    prove bin >= bin_count or current == first_gap(bytes, bin)
    while current is some(gap) {
      invariant has_checked_list(bytes, gaps.places, unseen, bin, previous, current)

      // Each gap is counted once, as it's reached from its bin.
      invariant unlisted == unseen.size() and has_seen_no_cycle(bytes, gaps.places, unseen)
      decreases unlisted

      if unlisted <= 0 or not 0 <= gap <= bytes.size - granule { fail :damaged }
      span = word(bytes, gap)
      if not granule <= span <= bytes.size - gap or bin_of(span) != bin { fail :damaged }
      if span != gap_ending_at(bytes, gap + span, gaps) { fail :damaged }
      if links.follow(bytes, gap + previous_gap) != previous { fail :damaged }
      prove gaps.places.has(gap)
      prove bin_for(span) == bin
      proof list_goes_on(bytes, gaps.places, unseen, bin, previous, gap)
      proof no_cycle_yet(bytes, gaps.places, unseen, gap)
      spec unseen = unseen.without(gap)
      unlisted -= 1
      previous = gap
      current = links.follow(bytes, gap + next_gap)
      prove current == link_at(bytes, gap + next_gap)
    }
  }

  if unlisted != 0 { fail :damaged }
  proof no_cycle_is_left(bytes, gaps.places, unseen)
  proof layout_is_sound(bytes, gaps.places)
}

// The span of the gap that ends here, or 0 if none does. It goes only by what the walk has checked,
// which a block's contents can't imitate.
inline fn gap_ending_at(bytes: [u8], end: Int, gaps: Gaps) -> Int {
  if end == bytes.size { return gaps.final_span }
  if is_live(bytes, end) { word(bytes, end + gap_before) } else { 0 }
}
