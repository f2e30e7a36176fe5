import random

expect bin_count <= 64 * bin_words and bin_bits_at + 8 * bin_words <= first_gaps_at
expect first_gap_at(bin_count - 1) + links.link_size <= live_bits_at

fn empty_heap(size: Size) -> Pages {
  var heap = Pages(List.filled(size, u8(0)), 1, 0)
  format(edit heap)
  heap
}

fn must_allocate(edit heap: Pages, size: Size) -> Int {
  allocate(edit heap, size) else panic("the test's heap is too small")
}

test "freed neighbors merge, in any order" {
  var heap = empty_heap(4096)
  room = free_bytes(heap.bytes)
  blocks = [1000, 1000, room - 2016 - 8].map(size => must_allocate(edit heap, size))
  expect allocate(edit heap, 0) is none

  for index in each([0, 1, 2], [0, 2, 1], [1, 0, 2], [1, 2, 0], [2, 0, 1], [2, 1, 0]) {
    free(edit heap, blocks[index])
  }

  expect allocate(edit heap, room - 7) is none
  expect allocate(edit heap, room - 8) == blocks[0]
}

test "the only gap that fits is found behind a smaller one in its bin" {
  var heap = empty_heap(4096)
  blocks = [264, 0, 248].map(size => must_allocate(edit heap, size))
  _ = must_allocate(edit heap, free_bytes(heap.bytes) - 8)
  free(edit heap, blocks[0])
  free(edit heap, blocks[2])
  expect allocate(edit heap, 264) == blocks[0]
}

// The plain version is a list of the live blocks in order of position. It doesn't choose where a
// block goes, but judges the allocator's choice.
data Live { at: Int, size: Int, filling: u8 }

type Checked { heap: Pages, start: Int, live: List<Live> = [] }

fn Checked.new(size: Size) -> Checked {
  heap = empty_heap(size)
  Checked { start: size - free_bytes(heap.bytes), heap }
}

// A block takes its size and 8 bytes more, rounded up to 16.
fn room_for(size: Int) -> Int { (size + 23) / 16 * 16 }

fn Checked.gaps(self) -> List<(Int, Int)> {
  var gaps = List<(Int, Int)>(), from = @start
  for block in @live {
    gaps.push((from, block.at))
    from = block.at + room_for(block.size)
  }

  gaps + [(from, @heap.bytes.size)]
}

fn Checked.allocate(edit self, size: Size, filling: u8) {
  gaps = @gaps()
  at = allocate(edit @heap, size) else {
    expect gaps.all(((from, to)) => to - from < room_for(size))
    return
  }

  expect gaps.any(((from, to)) => from <= at and at + room_for(size) <= to)
  expect @heap.bytes[at + 8..][..size].all(byte => byte == 0)
  @heap.writable(at + 8, size).fill(filling)
  @live.insert(@live.count(block => block.at < at), Live { at, size, filling })
}

fn Checked.free(edit self, pick: Int) {
  if @live.is_empty() { return }
  block = @live.remove(pick % @live.size)
  expect @heap.bytes[block.at + 8..][..block.size].all(byte => byte == block.filling)
  free(edit @heap, block.at)
  expect not is_live(@heap.bytes, block.at)
}

fn Checked.compare(self) {
  expect free_bytes(@heap.bytes) == @gaps().sum(((from, to)) => to - from)
  for block in @live {
    expect is_live(@heap.bytes, block.at) and block_size(@heap.bytes, block.at) == block.size
  }
}

fn Checked.free_everything(edit self) {
  while not @live.is_empty() { @free(0) }
  expect allocate(edit @heap, @heap.bytes.size - @start - 8) == @start
}

type Request = Int where 0 <= it <= 3500
type Step = allocate(Request, u8) | free(u8)

test "blocks go only in gaps, and are refused only if none fits" (steps: List<Step>) {
  var checked = Checked(4096)
  for step in steps {
    match step {
      :allocate(size, filling) => checked.allocate(size, filling)
      :free(pick) => checked.free(pick)
    }

    checked.compare()
  }

  checked.free_everything()
}

test "the same holds in a long run on a crowded heap" (seed: u32) {
  var rng = random.new(seed), checked = Checked(32 * 1024)
  for _ in 0..1500 {
    if rng.below(5) < 3 {
      checked.allocate(rng.below(1 << rng.below(13)), u8(rng.below(256)))
    } else {
      checked.free(rng.below(1000))
    }

    checked.compare()
  }

  checked.free_everything()
}
