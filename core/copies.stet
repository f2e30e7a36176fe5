// A queue of copies of pieces of the heap, each `size` bytes long. Copies are added at the back,
// and leave from the front when their frame is forgotten, or from the back when it's undone.
//
// It's one circular buffer for all frames, so a busy frame doesn't enlarge a buffer for each in
// turn. Unlike a Deque, it drops any number of items at once, and doesn't double when it's full.
part proofs/copies

import ./links { max_heap_size }

// Stands in for the origin of a copy that a rollback has no use for.
const unneeded = u32.max_value()

pub type Copies<size> {
  contents: List<[u8; size]> = [],

  // Which piece of the heap each copy is of, counting in pieces of `size` bytes.
  origins: List<u32> = [],

  // The slots from `end_slot` up to `free_until` can be filled without looking any further.
  end_slot: Size = 0,
  free_until: Size = 0,

  // Copies are numbered as they're added, and those in first..end() are held. The newest are just
  // before `end_slot`, and any that don't fit there are at the end of the buffer.
  pub readonly first: Int = 0,
  number_of_slot_0: Int = 0,
} where contents.size == origins.size and end_slot <= free_until <= origins.size
  // No slot that counts as free has a copy in it.
  claim 0 <= @first <= @number_of_slot_0 + @end_slot
  claim @number_of_slot_0 + @free_until - @first <= @origins.size

pub fn Copies.new<size>() -> Copies<size> { Copies {} }

// How many copies there's room for.
pub fn Copies.capacity<size>(self) -> Size { @origins.size }

// The number that the next copy will get.
pub fn Copies.end<size>(self) -> Int { @number_of_slot_0 + @end_slot }

inline fn Copies.slot_of<size>(self, number: Int) -> Int {
  slot = number - @number_of_slot_0
  if slot < 0 { slot + @origins.size } else { slot }
}

// Where in the heap a copy came from.
pub inline fn Copies.position_of<size>(self, number: Int) -> Int {
  Int(@origins[@slot_of(number)]) * size
}

pub inline fn Copies.contents_of<size>(self, number: Int) -> [u8] { @contents[@slot_of(number)] }

pub inline fn Copies.push<size>(edit self, heap: [u8], piece: u32) {
  require (Int(piece) + 1) * size <= heap.size
  claim @adds(old self, heap, piece, piece + 1)

  spec before = self
  while @end_slot == @free_until {
    invariant @next() == before.next() and @keeps(before)

    @make_room()
  }

  @contents[@end_slot].copy_from(heap.chunk(piece, size))
  @origins[@end_slot] = piece
  @end_slot += 1
}

// Adds a copy of each piece in from..to.
pub inline fn Copies.push_run<size>(edit self, heap: [u8], from: u32, to: u32) {
  require from <= to, to * size <= heap.size
  claim @adds(old self, heap, from, to)

  if to - from > @free_until - @end_slot {
    for piece in from..to { @push(heap, piece) }

    return
  }

  count = Int(to - from)
  edit contents = @contents[@end_slot..@end_slot + count]
  edit origins = @origins[@end_slot..@end_slot + count]
  for index in 0..count {
    contents[index].copy_from(heap.chunk(from + index, size))
    origins[index] = u32(from + index)
  }

  @end_slot += count
}

// This is seldom needed, and `simd` keeps it from being inlined into every `push`.
simd fn Copies.make_room<size>(edit self) {
  claim @next() == (old self).next() and @keeps(old self)

  if @end() - @first == @origins.size {
    // The new slots go between the newest copy and the oldest.
    wrapped = @origins.size - @end_slot
    more = @origins.size / 8 + 1
    @contents.grow_by(more, [0; size])
    @origins.grow_by(more, 0)
    @contents.copy_items(@end_slot, @end_slot + more, wrapped)
    @origins.copy_items(@end_slot, @end_slot + more, wrapped)
  } else if @end_slot == @origins.size {
    @number_of_slot_0 += @origins.size
    @end_slot = 0
  }

  @free_until = @origins.size - max(@number_of_slot_0 - @first, 0)
}

pub fn Copies.drop_before<size>(edit self, number: Int) {
  require @first <= number <= @end()
  claim @is_end_of(old self, number)

  @first = number
}

// Gives back the room that no copy is in, unless that's no more than growing would have left.
pub fn Copies.shrink<size>(edit self) {
  claim @is_end_of(old self, old @first)

  (first, count) = (@first, @end() - @first)
  if @origins.size - count <= count / 8 { return }
  self = Copies {
    contents: List.filled_by(count, index => @contents[@slot_of(first + index)]),
    origins: List.filled_by(count, index => @origins[@slot_of(first + index)]),
    end_slot: count,
    free_until: count,
    first,
    number_of_slot_0: first,
  }
}

// Of the copies from `number` on, keeps just the earliest of each piece, so that a piece which
// every frame wrote is restored once. `seen` is scratch space, with a 0 for each piece of the heap.
pub fn Copies.cancel_repeats<size>(edit self, number: Int, edit seen: [u8]) {
  require @first <= number <= @end()
  proved require every flag in seen { flag == 0 }
  claim every flag in seen { flag == 0 }
  claim @first == old @first and @next() == (old self).next() and @has_earliest_of(old self, number)
  claim @agrees_with(old self, @first, number)

  spec before = self
  end = @end()
  for each_copy in number..end {
    // A copy is canceled only if there's an earlier one of the same piece.
    invariant every n in number..each_copy {
      @origin(n) == before.origin(n)
        or @origin(n) == unneeded and before.has(number, n, before.origin(n))
    }

    slot = @slot_of(each_copy)
    if replace(edit seen[@origins[slot]], 1) != 0 { @origins[slot] = unneeded }
  }

  for each_copy in number..end {
    invariant every piece in 0..seen.size { seen[piece] == 0 or @has(each_copy, end, piece) }

    piece = @origins[@slot_of(each_copy)]
    if piece < seen.size { seen[piece] = 0 }
  }

  proof same_copies_agree(self, before, @first, number)
  proof only_repeats_canceled(self, before, number)
}

// Takes off the copies from `number` on, and puts each back in the heap, newest first.
pub inline fn Copies.restore_from<size>(edit self, number: Int, edit heap: [u8]) {
  require @first <= number <= @end()
  proved require heap.size <= max_heap_size
  claim every at in 0..heap.size {
    heap[at] == ((old self).earliest(number, (old self).next(), at) else (old heap)[at])
  }

  claim @is_start_of(old self, number)

  @restore_run(number, @end(), edit heap)
  if number < @number_of_slot_0 {
    @number_of_slot_0 -= @origins.size
    @free_until = @origins.size
  }

  @end_slot = number - @number_of_slot_0
}

// Puts the copies in from..to back in the heap, newest first, and keeps them.
pub inline fn Copies.restore_run<size>(self, from: Int, to: Int, edit heap: [u8]) {
  proved require heap.size <= max_heap_size
  claim every at in 0..heap.size { heap[at] == (@earliest(from, to, at) else (old heap)[at]) }

  for each_copy in reverse from..to { @restore(each_copy, edit heap) }
}

inline fn Copies.restore<size>(self, number: Int, edit heap: [u8]) {
  proved require heap.size <= max_heap_size
  claim every at in 0..heap.size { heap[at] == (@byte(number, at) else (old heap)[at]) }

  slot = @slot_of(number)
  piece = @origins[slot]
  if piece != unneeded { heap.chunk(piece, size).copy_from(@contents[slot]) }
}
