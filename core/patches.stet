// A patch lists the pieces in which two frames differ. README.md gives the format, which must never
// change.
part proofs/patches

import ./allocator
import ./checksums
import ./journal { Journal }
import ./pages { Change, Delta, Pages, add_change, are_inside, piece_size, written }

const signature: u32 = 0x3150_4252  // "RBP1"
const heap_size_at = 4
const start_at = 8
const end_at = 16
const count_at = 24
const changes_at = 28
const seal_size = 8

// A change is a piece's number, and then its new contents.
const change_size = 4 + piece_size

pub type PatchError = damaged | does_not_fit

PatchError is Shown {
  fn text(self) -> Text {
    match self {
      :damaged => "that patch is damaged"
      :does_not_fit => "the heap isn't the one that the patch starts from"
    }
  }
}

data Patch { heap_size: u32, start: u64, end: u64, delta: Delta }

// The patch between two frames, in either order.
pub fn between(pages: Pages, edit journal: Journal, from: Int, to: Int) -> List<u8> {
  claim if pages.is_valid() and (old journal).is_of(pages.frames) {
    journal.is_of(pages.frames) and turns(result, pages.bytes_in(from), pages.bytes_in(to))
  }

  (start, end) = (journal.checksum_of(pages, from), journal.checksum_of(pages, to))
  delta = journal.delta_between(pages, from, to)
  patch = Patch { heap_size: u32(pages.bytes.size), start, end, delta }
  bytes = patch.encode()
  proof listing_is_exact(bytes, patch.delta)
  bytes
}

fn Patch.encode(self) -> List<u8> {
  claim lists(result, @delta) and count_in(result) == @delta.size

  var bytes = List<u8>()
  bytes.reserve_exact(changes_at + @delta.size * change_size + seal_size)
  bytes.put_le32(signature)
  bytes.put_le32(@heap_size)
  bytes.put_le64(@start)
  bytes.put_le64(@end)
  bytes.put_le32(u32(@delta.size))
  for done, change in @delta {
    invariant bytes.size == changes_at + done * change_size and lists(bytes, @delta[..done])

    bytes.put_le32(change.piece)
    bytes.extend(change.contents)
  }

  bytes.put_le64(checksums.of_bytes(bytes))
  bytes
}

// Refuses a patch for the first of these: its own damage, that it doesn't fit the heap, and what it
// would leave there.
pub fn apply(edit pages: Pages, bytes: [u8]) fails PatchError {
  claim if fails { identical(pages, old pages) }
  claim if succeeds { allocator.is_sound(pages.bytes) and pages.has_no_window() }
  claim if succeeds { turns(bytes, old pages.bytes, pages.bytes) }
  claim pages.can_undo(old pages)

  patch = decode(bytes)
  proof listing_is_exact(bytes, patch.delta)
  if not patch.starts_from(pages.bytes) { fail :does_not_fit }
  if not patch.write_if_end_is_right(edit pages) { fail :damaged }
}

// Finds all the damage that shows without a heap.
fn decode(bytes: [u8]) -> Patch fails PatchError {
  claim never panics
  claim terminates
  claim if succeeds { are_inside(result.delta, result.heap_size) }
  claim if succeeds {
    lists(bytes, result.delta) and count_in(bytes) == result.delta.size
  }

  if bytes.size < changes_at + seal_size or bytes.load_le32(0) != signature { fail :damaged }
  count = Int(bytes.load_le32(count_at))
  seal_at = changes_at + count * change_size
  if bytes.size != seal_at + seal_size { fail :damaged }
  if bytes.load_le64(seal_at) != checksums.of_bytes(bytes[..seal_at]) { fail :damaged }

  heap_size = bytes.load_le32(heap_size_at)
  var delta = Delta()
  delta.reserve_exact(count)
  for index in 0..count {
    at = changes_at + index * change_size
    piece = bytes.load_le32(at)
    if piece >= heap_size / piece_size { fail :damaged }
    if delta.last() is some(last) and piece <= last.piece { fail :damaged }
    add_change(edit delta, piece, bytes[at + 4..at + change_size])
  }

  Patch { heap_size, start: bytes.load_le64(start_at), end: bytes.load_le64(end_at), delta }
}

fn Patch.starts_from(self, heap: [u8]) -> Bool {
  claim never panics
  claim terminates
  claim if result { heap.size == @heap_size }

  heap.size == @heap_size and checksums.of_bytes(heap) == @start
}

// Writes the patch to a heap that it starts from, if what that leaves has the end's checksum and
// can be opened. Returns whether it did.
fn Patch.write_if_end_is_right(self, edit pages: Pages) -> Bool {
  proved require are_inside(@delta, pages.bytes.size)

  // With this many changes, it's quicker to sum the whole heap that they leave than to follow each.
  if @delta.size > @heap_size / piece_size / 8 {
    pages.write_if(@delta, heap => allocator.would_open(heap) and checksums.of_bytes(heap) == @end)
  } else {
    @checksum_after(pages.bytes) == @end and pages.write_if(@delta, allocator.would_open)
  }
}

// The checksum that the changes would leave, in a heap that the patch starts from.
fn Patch.checksum_after(self, heap: [u8]) -> u64 {
  proved require are_inside(@delta, heap.size)
  claim never panics
  claim terminates

  var sum = @start
  for change in @delta {
    before = heap.chunk(change.piece, piece_size)
    sum = sum +% checksums.change(change.piece, before, change.contents)
  }

  sum
}
