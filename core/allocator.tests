import random

expect bin_count <= 64 * bin_words and bin_bits_at + 8 * bin_words <= first_gaps_at
expect first_gap_at(bin_count - 1) + links.link_size <= live_bits_at

fn empty_heap(size: Size) -> Pages {
  var heap = Pages(List.filled(size, u8(0)), 1, 0)
  format(edit heap)
  heap
}

fn must_allocate(edit heap: Pages, size: Size) -> Int {
  allocate(edit heap, size) else panic("the test's heap is too small")
}

test "freed neighbors merge, in any order" {
  var heap = empty_heap(4096)
  room = free_bytes(heap.bytes)
  blocks = [1000, 1000, room - 2016 - 8].map(size => must_allocate(edit heap, size))
  expect allocate(edit heap, 0) is none

  for index in each([0, 1, 2], [0, 2, 1], [1, 0, 2], [1, 2, 0], [2, 0, 1], [2, 1, 0]) {
    free(edit heap, blocks[index])
  }

  expect allocate(edit heap, room - 7) is none
  expect allocate(edit heap, room - 8) == blocks[0]
}

test "the only gap that fits is found behind a smaller one in its bin" {
  var heap = empty_heap(4096)
  blocks = [264, 0, 248].map(size => must_allocate(edit heap, size))
  _ = must_allocate(edit heap, free_bytes(heap.bytes) - 8)
  free(edit heap, blocks[0])
  free(edit heap, blocks[2])
  expect allocate(edit heap, 264) == blocks[0]
}

// The plain version is a list of the live blocks in order of position. It doesn't choose where a
// block goes, but judges the allocator's choice.
data Live { at: Int, size: Int, filling: u8 }

type Checked { heap: Pages, start: Int, live: List<Live> = [] }

fn Checked.new(size: Size) -> Checked {
  heap = empty_heap(size)
  Checked { start: size - free_bytes(heap.bytes), heap }
}

// A block takes its size and 8 bytes more, rounded up to 16.
fn room_for(size: Int) -> Int { (size + 23) / 16 * 16 }

fn Checked.gaps(self) -> List<(Int, Int)> {
  var gaps = List<(Int, Int)>(), from = @start
  for block in @live {
    gaps.push((from, block.at))
    from = block.at + room_for(block.size)
  }

  gaps + [(from, @heap.bytes.size)]
}

fn Checked.allocate(edit self, size: Size, filling: u8) {
  gaps = @gaps()
  at = allocate(edit @heap, size) else {
    expect gaps.all(((from, to)) => to - from < room_for(size))
    return
  }

  expect gaps.any(((from, to)) => from <= at and at + room_for(size) <= to)
  expect @heap.bytes[at + 8..][..size].all(byte => byte == 0)
  @heap.writable(at + 8, size).fill(filling)
  @live.insert(@live.count(block => block.at < at), Live { at, size, filling })
}

fn Checked.free(edit self, pick: Int) {
  if @live.is_empty() { return }
  block = @live.remove(pick % @live.size)
  expect @heap.bytes[block.at + 8..][..block.size].all(byte => byte == block.filling)
  free(edit @heap, block.at)
  expect not is_live(@heap.bytes, block.at)
}

fn Checked.compare(self) {
  expect checked_copy(@heap.bytes) succeeds
  expect free_bytes(@heap.bytes) == @gaps().sum(((from, to)) => to - from)
  for block in @live {
    expect is_live(@heap.bytes, block.at) and block_size(@heap.bytes, block.at) == block.size
  }
}

fn Checked.free_everything(edit self) {
  while not @live.is_empty() { @free(0) }
  expect allocate(edit @heap, @heap.bytes.size - @start - 8) == @start
}

type Request = Int where 0 <= it <= 3500
type Step = allocate(Request, u8) | free(u8)

test "blocks go only in gaps, and are refused only if none fits" (steps: List<Step>) {
  var checked = Checked(4096)
  for step in steps {
    match step {
      :allocate(size, filling) => checked.allocate(size, filling)
      :free(pick) => checked.free(pick)
    }

    checked.compare()
  }

  checked.free_everything()
}

test "the same holds in a long run on a crowded heap" (seed: u32) {
  var rng = random.new(seed), checked = Checked(32 * 1024)
  for _ in 0..1500 {
    if rng.below(5) < 3 {
      checked.allocate(rng.below(1 << rng.below(13)), u8(rng.below(256)))
    } else {
      checked.free(rng.below(1000))
    }

    checked.compare()
  }

  checked.free_everything()
}

// It has gaps at both ends, and three that share a bin.
fn fragmented_heap() -> Pages {
  var heap = empty_heap(2048)
  blocks = [40, 3, 20, 8, 20, 0, 1, 20, 50, 300, 9].map(size => must_allocate(edit heap, size))
  for index in [0, 2, 4, 7, 9] { free(edit heap, blocks[index]) }
  heap
}

// Takes over a heap that passed validation, with whatever blocks it says are live.
fn Checked.adopt(bytes: [u8]) -> Checked {
  var checked = Checked { heap: Pages(bytes, 1, 0), start: blocks_start(bytes.size) }
  for at in 0..bytes.size by granule {
    if not is_live(bytes, at) { continue }
    size = block_size(bytes, at)
    checked.heap.writable(at + 8, size).fill(0xee)
    checked.live.push(Live { at, size, filling: 0xee })
  }

  checked
}

test "a heap with any one bit flipped is refused, or else still works" {
  set_time_limit(120s)
  var bytes = fragmented_heap().bytes
  for at in 0..bytes.size {
    for bit in 0..8 {
      bytes[at] ^= u8(1) << bit
      use_if_valid(bytes)
      bytes[at] ^= u8(1) << bit
    }
  }
}

fn use_if_valid(bytes: [u8]) {
  _ = checked_copy(bytes) catch _ { return }
  var checked = Checked.adopt(bytes)
  for size in [20, 20, 20, 30, 200, 400] { checked.allocate(size, 1) }
  checked.compare()
  checked.free_everything()
}

test "a free list that loops, or that leaves out a gap, is refused" {
  var heap = fragmented_heap()
  first = links.follow(heap.bytes, first_gap_at(bin_of(32))) else panic("that bin has three gaps")
  set_link(edit heap, first + next_gap, each(some(first), none))
  expect checked_copy(heap.bytes) fails :damaged
}

test "a free list that leads to a block's imitation of a gap is refused" {
  var heap = empty_heap(2048)
  (cover, real) = (must_allocate(edit heap, 88), must_allocate(edit heap, 24))
  _ = must_allocate(edit heap, 0)
  free(edit heap, real)

  // The imitation takes the real gap's place in its bin, and is followed by a header that agrees.
  fake = cover + 16
  heap.store32(fake, 32)
  heap.store32(fake + 32 + gap_before, 32)
  set_link(edit heap, first_gap_at(bin_of(32)), fake)
  expect checked_copy(heap.bytes) fails :damaged
}

test "a heap that isn't whole pages is refused, even if it gives its own size" {
  var bytes = copy empty_heap(2048).bytes[..each(8, 1040)]
  bytes.store_le32(heap_size_at, u32(bytes.size))
  expect checked_copy(bytes) fails :damaged
}
