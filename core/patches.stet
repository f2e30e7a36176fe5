// A patch lists the pieces in which two frames differ. README.md gives the format, which must never
// change.
import ./allocator
import ./checksums
import ./pages { Change, Comparison, Pages, are_inside, piece_size, pieces_per_page }

const signature: u32 = 0x3150_4252  // "RBP1"
const heap_size_at = 4
const start_at = 8
const end_at = 16
const count_at = 24
const changes_at = 28
const seal_size = 8

// A change is a piece's number, and then its new contents.
const change_size = 4 + piece_size

pub type PatchError = damaged | does_not_fit

PatchError is Shown {
  fn text(self) -> Text {
    match self {
      :damaged => "that patch is damaged"
      :does_not_fit => "the heap isn't the one that the patch starts from"
    }
  }
}

pub fn encode(heap_size: Size, start: u64, end: u64, comparison: Comparison) -> List<u8> {
  var patch = List<u8>()
  patch.put_le32(signature)
  patch.put_le32(u32(heap_size))
  patch.put_le64(start)
  patch.put_le64(end)
  patch.put_le32(0)
  for page in comparison.from.keys().sorted() {
    (from, to) = (comparison.from[page][..], comparison.to[page][..])
    for index in 0..pieces_per_page {
      if from.chunk(index, piece_size) == to.chunk(index, piece_size) { continue }
      patch.put_le32(u32(page * pieces_per_page + index))
      patch.extend(to.chunk(index, piece_size))
    }
  }

  patch.store_le32(count_at, u32((patch.size - changes_at) / change_size))
  patch.put_le64(checksums.of_bytes(patch))
  patch
}

pub fn apply(edit pages: Pages, bytes: [u8]) fails PatchError {
  claim if fails { identical(pages, old pages) }
  claim if succeeds { allocator.is_sound(pages.bytes) and pages.has_no_window() }
  claim pages.can_undo(old pages)

  patch = decode(bytes)
  patch.check_ends(pages.bytes)
  if not pages.write_if(patch.changes, allocator.would_open) { fail :damaged }
}

data Patch { heap_size: u32, start: u64, end: u64, changes: List<Change> }

// Finds all the damage that shows without a heap.
fn decode(bytes: [u8]) -> Patch fails PatchError {
  claim never panics
  claim terminates
  claim if succeeds { are_inside(result.changes, result.heap_size) }

  if bytes.size < changes_at + seal_size or bytes.load_le32(0) != signature { fail :damaged }
  count = Int(bytes.load_le32(count_at))
  seal_at = changes_at + count * change_size
  if bytes.size != seal_at + seal_size { fail :damaged }
  if bytes.load_le64(seal_at) != checksums.of_bytes(bytes[..seal_at]) { fail :damaged }

  heap_size = bytes.load_le32(heap_size_at)
  var changes = List<Change>()
  for at in changes_at..seal_at by change_size {
    var change = Change { piece: bytes.load_le32(at), contents: [0; piece_size] }
    if change.piece >= heap_size / piece_size { fail :damaged }
    if changes.last() is some(last) and change.piece <= last.piece { fail :damaged }
    change.contents.copy_from(bytes[at + 4..at + change_size])
    changes.push(change)
  }

  Patch { heap_size, start: bytes.load_le64(start_at), end: bytes.load_le64(end_at), changes }
}

// Checks that the patch starts from this heap, and that it leads where it says.
fn Patch.check_ends(self, heap: [u8]) fails PatchError {
  proved require are_inside(@changes, @heap_size)
  claim never panics
  claim terminates
  claim if succeeds { heap.size == @heap_size }

  if heap.size != @heap_size or checksums.of_bytes(heap) != @start { fail :does_not_fit }

  var sum = @start
  for change in @changes {
    before = heap.chunk(change.piece, piece_size)
    sum = sum +% checksums.change(change.piece, before, change.contents)
  }

  if sum != @end { fail :damaged }
}
