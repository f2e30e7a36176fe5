// A link is four bytes: the signed distance from the link itself to its target, little-endian.
// Neither end needs to know where the heap begins, so copying the bytes needs no fixing up.
//
// A distance of 0 means no link, so zeroed memory holds only empty links. Links lead to a block's
// header, where no link is ever stored, so even a block that links to itself is never at 0.

pub const link_size = 4

// Any two places in a heap of this size are near enough for a link.
pub const max_heap_size = 1 << 31

pub type Position = Int where 0 <= it < max_heap_size

// Returns the word to store at `at`, for a link to `target`.
pub fn encode(at: Position, target: Position?) -> u32 {
  require target != at

  u32.wrap((target else at) - at)
}

// Returns where the link that's stored at `at` leads. The bytes can be any buffer that has a heap
// somewhere in it.
pub inline fn follow(bytes: [u8], at: Int) -> Int? {
  require 0 <= at <= bytes.size - link_size

  distance = i32.wrap(bytes.load_le32(at))
  if distance == 0 { none } else { at + distance }
}

// A link that was written in a heap leads to the same place in a copy of it, wherever in a buffer
// that copy begins.
pub proof fn survives_relocation(
  heap: [u8],
  at: Position,
  target: Position?,
  buffer: [u8],
  start: Size,
) {
  require at + link_size <= heap.size, target != at
  require heap.load_le32(at) == encode(at, target)
  require start + heap.size <= buffer.size, buffer[start..start + heap.size] == heap

  claim if target is some(place) {
    follow(buffer, start + at) == start + place
  } else {
    follow(buffer, start + at) is none
  }
}
