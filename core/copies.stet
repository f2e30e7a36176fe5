// A queue of copies of pieces of the heap, each `size` bytes long. Copies are added at the back,
// and leave from the front when their frame is forgotten, or from the back when it's undone.
//
// It's one circular buffer for all frames, so a busy frame doesn't enlarge a buffer for each in
// turn. Unlike a Deque, it drops any number of items at once, and doesn't double when it's full.

pub type Copies<size> {
  contents: List<[u8; size]> = [],

  // Which piece of the heap each copy is of, counting in pieces of `size` bytes.
  origins: List<u32> = [],

  // The slots from `end_slot` up to `free_until` can be filled without looking any further.
  end_slot: Size = 0,
  free_until: Size = 0,

  // Copies are numbered as they're added, and those in first..end() are held. The newest are just
  // before `end_slot`, and any that don't fit there are at the end of the buffer.
  first: Int = 0,
  number_of_slot_0: Int = 0,
} where contents.size == origins.size and end_slot <= free_until <= origins.size

pub fn Copies.new<size>() -> Copies<size> { Copies {} }

// How many copies there's room for.
pub fn Copies.capacity<size>(self) -> Size { @origins.size }

// The number that the next copy will get.
pub fn Copies.end<size>(self) -> Int { @number_of_slot_0 + @end_slot }

pub inline fn Copies.push<size>(edit self, heap: [u8], piece: u32) {
  while @end_slot == @free_until { @make_room() }
  @contents[@end_slot].copy_from(heap.chunk(piece, size))
  @origins[@end_slot] = piece
  @end_slot += 1
}

// Adds a copy of each piece in from..to.
pub inline fn Copies.push_run<size>(edit self, heap: [u8], from: u32, to: u32) {
  require from <= to, to * size <= heap.size

  if to - from > @free_until - @end_slot {
    for piece in from..to { @push(heap, piece) }
    return
  }

  count = Int(to - from)
  edit contents = @contents[@end_slot..@end_slot + count]
  edit origins = @origins[@end_slot..@end_slot + count]
  for index in 0..count {
    contents[index].copy_from(heap.chunk(from + index, size))
    origins[index] = u32(from + index)
  }

  @end_slot += count
}

// This is seldom needed, and `simd` keeps it from being inlined into every `push`.
simd fn Copies.make_room<size>(edit self) {
  if @end() - @first == @origins.size {
    // The new slots go between the newest copy and the oldest.
    wrapped = @origins.size - @end_slot
    more = @origins.size / 8 + 1
    @contents.grow_by(more, [0; size])
    @origins.grow_by(more, 0)
    @contents.copy_items(@end_slot, @end_slot + more, wrapped)
    @origins.copy_items(@end_slot, @end_slot + more, wrapped)
  } else if @end_slot == @origins.size {
    @number_of_slot_0 += @origins.size
    @end_slot = 0
  }

  @free_until = @origins.size - max(@number_of_slot_0 - @first, 0)
}

pub fn Copies.drop_before<size>(edit self, number: Int) { @first = number }

// Shows `visit` the origin of each copy from `number` on, oldest first.
pub inline fn Copies.each_origin_from<size>(edit self, number: Int, visit: fn(edit u32)) {
  slot = number - @number_of_slot_0
  if slot < 0 {
    for edit origin in @origins[@origins.size + slot..] { visit(edit origin) }
  }

  for edit origin in @origins[max(slot, 0)..@end_slot] { visit(edit origin) }
}

// Takes off the copies from `number` on, newest first, and shows each to `visit` with its origin.
pub inline fn Copies.pop_from<size>(edit self, number: Int, visit: fn(u32, [u8])) {
  loop {
    slot = number - @number_of_slot_0
    stop: Size = max(slot, 0)
    for index in reverse stop..@end_slot { visit(@origins[index], @contents[index]) }
    if slot >= 0 {
      @end_slot = slot
      return
    }

    @number_of_slot_0 -= @origins.size
    (@end_slot, @free_until) = (@origins.size, @origins.size)
  }
}
