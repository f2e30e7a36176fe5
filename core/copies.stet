// A queue of copies of pieces of the heap, each `size` bytes long. Copies are added at the back,
// and leave from the front when their frame is forgotten, or from the back when it's undone.
//
// It's one circular buffer for all frames, so a busy frame doesn't enlarge a buffer for each in
// turn. Unlike a Deque, it drops any number of items at once, and doesn't double when it's full.
import hint

pub type Copies<size> {
  contents: List<[u8; size]> = [],

  // Where in the heap each copy is from.
  origins: List<u32> = [],

  // Copies are numbered as they're added, and those in first..end are held. They're in the slots
  // before `end_slot`, and wrap around from the start of the buffer to its end.
  pub readonly first: Int = 0,
  pub readonly end: Int = 0,
  end_slot: Size = 0,
}
  where contents.size == origins.size
    and end_slot <= origins.size
    and 0 <= first <= end <= first + origins.size

pub fn Copies.new<size>() -> Copies<size> { Copies {} }

// How many copies there's room for.
pub fn Copies.capacity<size>(self) -> Size { @origins.size }

pub inline fn Copies.push<size>(edit self, heap: [u8], at: Size) {
  if @end - @first == @origins.size { @grow() }
  slot = if @end_slot == @origins.size { 0 } else { @end_slot }
  @contents[slot].copy_from(heap[at..at + size])
  @origins[slot] = u32(at)
  @end_slot = slot + 1
  @end += 1
}

// Opens some empty slots between the newest copy and the oldest.
fn Copies.grow<size>(edit self) {
  hint.no_inline()

  wrapped = @origins.size - @end_slot
  more = @origins.size / 8 + 1
  @contents.grow_by(more, [0; size])
  @origins.grow_by(more, 0)
  @contents.copy_items(@end_slot, @end_slot + more, wrapped)
  @origins.copy_items(@end_slot, @end_slot + more, wrapped)
}

pub fn Copies.drop_before<size>(edit self, number: Int) {
  require @first <= number <= @end

  @first = number
}

pub fn Copies.drop_from<size>(edit self, number: Int) {
  require @first <= number <= @end

  @end_slot = @slot(number)
  @end = number
}

pub inline fn Copies.origin<size>(self, number: Int) -> edit u32 { @origins[@slot(number)] }

pub inline fn Copies.restore<size>(self, number: Int, edit heap: [u8]) {
  slot = @slot(number)
  at = Int(@origins[slot])
  heap[at..at + size].copy_from(@contents[slot])
}

inline fn Copies.slot<size>(self, number: Int) -> Int {
  slot = @end_slot - (@end - number)
  if slot < 0 { slot + @origins.size } else { slot }
}
