// A queue of copies of pieces of the heap, each `size` bytes long. Copies are added at the back,
// and leave from the front when their frame is forgotten, or from the back when it's undone.
//
// They're held in segments, which end where a frame does. Quiet frames share a segment, and a busy
// frame is the last in its own. So its room can be given back without moving any other frame's.
part proofs/copies

import ./links { max_heap_size }

// Stands in for the origin of a copy that a rollback has no use for.
const unneeded = u32.max_value()

// A segment is ended once it has this many bytes, or an eighth of a small heap.
const segment_size = 64 << 10

// This many emptied segments are kept for reuse, which is enough for a usual rollback. Freeing the
// rest at once leaves `shrink` no more to do in a long history than in a short one.
const max_spares = 8

// Holds the copies in first..end(), in its first `count` slots.
type Segment<size> {
  contents: List<[u8; size]> = [],

  // Which piece of the heap each copy is of, counting in pieces of `size` bytes.
  origins: List<u32> = [],
  first: Int = 0,
  count: Size = 0,
} where contents.size == origins.size and count <= origins.size

fn Segment.end<size>(self) -> Int { @first + @count }

fn Segment.grow_by<size>(edit self, slots: Size) {
  @contents.reserve_exact(slots)
  @origins.reserve_exact(slots)
  @contents.grow_by(slots, [0; size])
  @origins.grow_by(slots, 0)
}

// The copies from `number` on, with no room to spare.
fn Segment.rest<size>(self, number: Int) -> Segment<size> {
  require @first <= number <= @end()

  slot = number - @first
  Segment {
    contents: copy @contents[slot..@count],
    origins: copy @origins[slot..@count],
    first: number,
    count: @count - slot,
  }
}

pub type Copies<size> {
  // Each segment starts where the one before ends, and new copies go in the open one.
  ended: Deque<Segment<size>> = Deque(),
  open: Segment<size> = Segment {},
  spares: List<Segment<size>> = [],

  // Copies are numbered as they're added, and those in first..end() are held.
  pub readonly first: Int = 0,
}
  claim are_in_order(@ended.items(), @open.first)
  claim 0 <= @first <= @open.first + @open.count
  // The first copy is in the oldest segment, or just after it.
  claim if @ended.first() is some(oldest) {
    oldest.first <= @first <= oldest.first + oldest.count
  } else {
    @open.first <= @first
  }

pub fn Copies.new<size>() -> Copies<size> { Copies {} }

// How many copies there's room for.
pub fn Copies.capacity<size>(self) -> Size {
  held = @ended.map(segment => segment.origins.size).sum()
  held + @open.origins.size + @spares.sum(segment => segment.origins.size)
}

// The number that the next copy will get.
pub fn Copies.end<size>(self) -> Int { @open.end() }

// The segment that has a copy.
inline fn Copies.segment_of<size>(self, number: Int) -> edit Segment<size> {
  if number >= @open.first { @open } else { @ended[@find(number)] }
}

fn Copies.find<size>(self, number: Int) -> Int {
  require @first <= number < @open.first
  claim result == index_in(@ended.items(), number) and 0 <= result < @ended.size
  claim @ended[result].first <= number < @ended[result].first + @ended[result].count

  // Most searches are for a recent copy.
  var high = @ended.size - 1
  var low = if @ended[high].first <= number { high } else { 0 }
  while low < high {
    invariant @ended[low].first <= number < @ended[high].first + @ended[high].count

    middle = (low + high + 1) / 2
    if @ended[middle].first <= number { low = middle } else { high = middle - 1 }
  }

  low
}

inline fn Copies.origin_of<size>(self, number: Int) -> u32 {
  claim result == @origin(number)

  segment = @segment_of(number)
  segment.origins[number - segment.first]
}

// Where in the heap a copy came from.
pub inline fn Copies.position_of<size>(self, number: Int) -> Int { Int(@origin_of(number)) * size }

pub inline fn Copies.contents_of<size>(self, number: Int) -> [u8] {
  segment = @segment_of(number)
  segment.contents[number - segment.first]
}

pub inline fn Copies.push<size>(edit self, heap: [u8], piece: u32) {
  require (Int(piece) + 1) * size <= heap.size
  claim @adds(old self, heap, piece, piece + 1)

  if @open.count == @open.origins.size { @make_room() }
  @open.contents[@open.count].copy_from(heap.chunk(piece, size))
  @open.origins[@open.count] = piece
  @open.count += 1
}

// Adds a copy of each piece in from..to.
pub inline fn Copies.push_run<size>(edit self, heap: [u8], from: u32, to: u32) {
  require from <= to, to * size <= heap.size
  claim @adds(old self, heap, from, to)

  if to - from > @open.origins.size - @open.count {
    for piece in from..to { @push(heap, piece) }

    return
  }

  count = Int(to - from)
  edit contents = @open.contents[@open.count..@open.count + count]
  edit origins = @open.origins[@open.count..@open.count + count]
  for index in 0..count {
    contents[index].copy_from(heap.chunk(from + index, size))
    origins[index] = u32(from + index)
  }

  @open.count += count
}

// This is seldom needed, and `simd` keeps it from being inlined into every `push`.
simd fn Copies.make_room<size>(edit self) {
  claim @next() == (old self).next() and @keeps(old self)

  room = @open.origins.size
  if room == 0 and @spares.pop() is some(spare) {
    @open = Segment { ..spare, first: @open.first, count: 0 }
    return
  }

  // A segment is likely to need as much room as the one before, unless that ended in a burst.
  likely = min(@ended.last()?.count else 0, 2 * segment_size / size)
  @open.grow_by(max(room / 8 + 1, likely - room))
}

// Marks the end of a frame's copies, which ends their segment if it's large enough.
pub inline fn Copies.end_frame<size>(edit self, heap_size: Size) {
  claim @is_end_of(old self, old @first)

  spec before = self
  if @open.count * size > min(segment_size, heap_size / 8) { @end_segment() }
  proof same_copies_agree(self, before, @first, before.next())
}

fn Copies.end_segment<size>(edit self) {
  claim @next() == (old self).next() and @keeps(old self)

  end = @end()
  if @open.origins.size - @open.count > @open.count / 4 {
    // This room was taken by a busier frame, and mustn't be held for as long as these ones are.
    @ended.push_back(@open.rest(@open.first))
    @open.first = end
    @open.count = 0
  } else {
    @ended.push_back(replace(edit @open, Segment { first: end }))
  }
}

fn keep_spare<size>(edit spares: List<Segment<size>>, take segment: Segment<size>) {
  if spares.size < max_spares and not segment.origins.is_empty() { spares.push(segment) }
}

pub inline fn Copies.drop_before<size>(edit self, number: Int) {
  require @first <= number <= @end()
  claim @is_end_of(old self, number)

  spec before = self
  @first = number
  while @ended.first() is some(oldest) and oldest.end() <= number {
    invariant @first == number
      and @next() == before.next()
      and @same_copies(before, number, before.next())

    keep_spare(edit @spares, @ended.remove(0))
  }

  proof same_copies_agree(self, before, number, before.next())
}

// Gives back the spare room. Between frames, that moves only the few copies in the open segment.
pub fn Copies.shrink<size>(edit self) {
  claim @is_end_of(old self, old @first)

  spec before = self
  @spares.clear()
  @open = @open.rest(max(@first, @open.first))
  proof same_copies_agree(self, before, @first, before.next())
}

// Of the copies from `number` on, keeps just the earliest of each piece, so that a piece which
// every frame wrote is restored once. `seen` is scratch space, with a 0 for each piece of the heap.
pub fn Copies.cancel_repeats<size>(edit self, number: Int, edit seen: [u8]) {
  require @first <= number <= @end()
  proved require every flag in seen { flag == 0 }
  claim every flag in seen { flag == 0 }
  claim @first == old @first and @next() == (old self).next() and @has_earliest_of(old self, number)
  claim @agrees_with(old self, @first, number)

  spec before = self
  end = @end()
  for each_copy in number..end {
    invariant @first == before.first and @next() == end
    invariant every n in @first..end { @saved(n) == before.saved(n) }
    invariant every n in @first..end { number <= n < each_copy or @origin(n) == before.origin(n) }
    invariant every piece in 0..seen.size {
      seen[piece] == 0 or @has(number, each_copy, piece) and before.has(number, each_copy, piece)
    }

    // A copy is canceled only if there's an earlier one of the same piece.
    invariant every n in number..each_copy {
      @origin(n) == before.origin(n)
        or @origin(n) == unneeded and before.has(number, n, before.origin(n))
    }

    if replace(edit seen[@origin_of(each_copy)], 1) != 0 { @cancel(each_copy) }
  }

  for each_copy in number..end {
    invariant every piece in 0..seen.size { seen[piece] == 0 or @has(each_copy, end, piece) }

    piece = @origin_of(each_copy)
    if piece < seen.size { seen[piece] = 0 }
  }

  proof only_repeats_canceled(self, before, number)
}

inline fn Copies.cancel<size>(edit self, number: Int) {
  require @first <= number < @end()
  claim @first == old @first and @next() == (old self).next()
  claim every n in @first..@next() { @saved(n) == (old self).saved(n) }
  claim every n in @first..@next() {
    @origin(n) == if n == number { unneeded } else { (old self).origin(n) }
  }

  edit segment = @segment_of(number)
  segment.origins[number - segment.first] = unneeded
}

// Takes off the copies from `number` on, and puts each back in the heap, newest first.
pub inline fn Copies.restore_from<size>(edit self, number: Int, edit heap: [u8]) {
  require @first <= number <= @end()
  proved require heap.size <= max_heap_size
  claim every at in 0..heap.size {
    heap[at] == ((old self).earliest(number, (old self).next(), at) else (old heap)[at])
  }

  claim @is_start_of(old self, number)

  spec before = self
  @restore_run(number, @end(), edit heap)
  while number < @open.first {
    invariant @first == before.first and number <= @next() and @same_copies(before, @first, number)

    keep_spare(edit @spares, replace(edit @open, @ended.remove(@ended.size - 1)))
  }

  @open.count = number - @open.first
  proof same_copies_agree(self, before, @first, number)
}

// Puts the copies in from..to back in the heap, newest first, and keeps them.
pub inline fn Copies.restore_run<size>(self, from: Int, to: Int, edit heap: [u8]) {
  require @first <= from <= to <= @end()
  proved require heap.size <= max_heap_size
  claim every at in 0..heap.size { heap[at] == (@earliest(from, to, at) else (old heap)[at]) }

  spec before = heap
  var end = to
  while from < end {
    invariant from <= end <= to and heap.size == before.size

    segment = @segment_of(end - 1)
    start = max(from, segment.first)
    for number in reverse start..end {
      invariant every at in 0..heap.size { heap[at] == (@earliest(number, to, at) else before[at]) }

      piece = segment.origins[number - segment.first]
      prove piece == @origin(number) and segment.contents[number - segment.first] == @saved(number)
      if piece != unneeded {
        heap.chunk(piece, size).copy_from(segment.contents[number - segment.first])
      }
    }

    end = start
  }
}
