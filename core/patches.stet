// A patch lists the pieces in which two frames differ. README.md gives the format, which must never
// change.
part proofs/patches

import ./allocator
import ./checksums
import ./journal { Journal }
import ./pages {
  Change, Pages, add_change, are_deltas_of, are_inside, excerpted, leads_to, piece_size,
  pieces_per_page, written,
}

const signature: u32 = 0x3150_4252  // "RBP1"
const heap_size_at = 4
const start_at = 8
const end_at = 16
const count_at = 24
const changes_at = 28
const seal_size = 8

// A change is a piece's number, and then its new contents.
const change_size = 4 + piece_size

pub type PatchError = damaged | does_not_fit

PatchError is Shown {
  fn text(self) -> Text {
    match self {
      :damaged => "that patch is damaged"
      :does_not_fit => "the heap isn't the one that the patch starts from"
    }
  }
}

data Patch { heap_size: u32, start: u64, end: u64, changes: List<Change> }

// The patch between two frames, in either order.
pub fn between(pages: Pages, edit journal: Journal, from: Int, to: Int) -> List<u8> {
  claim if pages.is_valid() and (old journal).is_of(pages.frames) {
    journal.is_of(pages.frames) and turns(result, pages.bytes_in(from), pages.bytes_in(to))
  }

  (start, end) = (journal.checksum_of(pages, from), journal.checksum_of(pages, to))
  changes = changes_between(pages, journal, from, to)
  patch = Patch { heap_size: u32(pages.bytes.size), start, end, changes }
  bytes = patch.encode()
  proof listing_is_exact(bytes, patch.changes)
  bytes
}

// The pieces that differ, in ascending order.
fn changes_between(pages: Pages, journal: Journal, from: Int, to: Int) -> List<Change> {
  spec start = pages.bytes_in(from)
  spec end = pages.bytes_in(to)
  spec is_right = pages.is_valid() and are_deltas_of(journal.deltas.items(), pages.frames)

  require pages.oldest_frame <= from < pages.next_frame, pages.oldest_frame <= to < pages.next_frame
  claim if is_right { leads_to(result, start, end) }

  if to == from + 1 { return journal.deltas[from - pages.oldest_frame] }
  comparison = pages.compare(from, to, journal.deltas)
  numbers = comparison.from.keys().sorted()
  var changes = List<Change>()
  for done, page in numbers {
    invariant if is_right { covers(changes, start, end, numbers[..done], 0, 0) }

    (before, after) = (comparison.from[page][..], comparison.to[page][..])
    for index in 0..pieces_per_page {
      invariant if is_right { covers(changes, start, end, numbers[..done], page, index) }

      if before.chunk(index, piece_size) == after.chunk(index, piece_size) { continue }
      piece = page * pieces_per_page + index
      prove if is_right {
        every offset in 0..piece_size {
          excerpted(comparison.from, piece * piece_size + offset)
              == before.chunk(index, piece_size)[offset]
            and excerpted(comparison.to, piece * piece_size + offset)
              == after.chunk(index, piece_size)[offset]
        }
      }

      prove if is_right { comparison.written.has(piece) }
      prove if is_right {
        after.chunk(index, piece_size) == end.chunk(piece, piece_size)
      }

      add_change(edit changes, u32(piece), after.chunk(index, piece_size))
    }
  }

  changes
}

fn Patch.encode(self) -> List<u8> {
  claim lists(result, @changes) and count_in(result) == @changes.size

  var bytes = List<u8>()
  bytes.reserve_exact(changes_at + @changes.size * change_size + seal_size)
  bytes.put_le32(signature)
  bytes.put_le32(@heap_size)
  bytes.put_le64(@start)
  bytes.put_le64(@end)
  bytes.put_le32(u32(@changes.size))
  for done, change in @changes {
    invariant bytes.size == changes_at + done * change_size and lists(bytes, @changes[..done])

    bytes.put_le32(change.piece)
    bytes.extend(change.contents)
  }

  bytes.put_le64(checksums.of_bytes(bytes))
  bytes
}

pub fn apply(edit pages: Pages, bytes: [u8]) fails PatchError {
  claim if fails { identical(pages, old pages) }
  claim if succeeds { allocator.is_sound(pages.bytes) and pages.has_no_window() }
  claim if succeeds { turns(bytes, old pages.bytes, pages.bytes) }
  claim pages.can_undo(old pages)

  patch = decode(bytes)
  proof listing_is_exact(bytes, patch.changes)
  patch.check_ends(pages.bytes)
  if not pages.write_if(patch.changes, heap => patch.may_leave(heap)) { fail :damaged }
}

// Finds all the damage that shows without a heap.
fn decode(bytes: [u8]) -> Patch fails PatchError {
  claim never panics
  claim terminates
  claim if succeeds { are_inside(result.changes, result.heap_size) }
  claim if succeeds {
    lists(bytes, result.changes) and count_in(bytes) == result.changes.size
  }

  if bytes.size < changes_at + seal_size or bytes.load_le32(0) != signature { fail :damaged }
  count = Int(bytes.load_le32(count_at))
  seal_at = changes_at + count * change_size
  if bytes.size != seal_at + seal_size { fail :damaged }
  if bytes.load_le64(seal_at) != checksums.of_bytes(bytes[..seal_at]) { fail :damaged }

  heap_size = bytes.load_le32(heap_size_at)
  var changes = List<Change>()
  changes.reserve_exact(count)
  for index in 0..count {
    at = changes_at + index * change_size
    piece = bytes.load_le32(at)
    if piece >= heap_size / piece_size { fail :damaged }
    if changes.last() is some(last) and piece <= last.piece { fail :damaged }
    add_change(edit changes, piece, bytes[at + 4..at + change_size])
  }

  Patch { heap_size, start: bytes.load_le64(start_at), end: bytes.load_le64(end_at), changes }
}

// With this many changes, it's quicker to sum the whole heap that they leave than to follow each.
fn Patch.is_large(self) -> Bool { @changes.size > @heap_size / piece_size / 8 }

// Checks that the patch starts from this heap, and that a small one leads where it says.
fn Patch.check_ends(self, heap: [u8]) fails PatchError {
  proved require are_inside(@changes, @heap_size)
  claim never panics
  claim terminates
  claim if succeeds { heap.size == @heap_size }

  if heap.size != @heap_size or checksums.of_bytes(heap) != @start { fail :does_not_fit }
  if @is_large() { return }

  var sum = @start
  for change in @changes {
    before = heap.chunk(change.piece, piece_size)
    sum = sum +% checksums.change(change.piece, before, change.contents)
  }

  if sum != @end { fail :damaged }
}

// Whether the heap that the patch leaves can be opened, and is the one that a large patch says.
fn Patch.may_leave(self, heap: [u8]) -> Bool {
  claim never panics
  claim terminates
  claim if result { allocator.is_sound(heap) }

  allocator.would_open(heap) and (not @is_large() or checksums.of_bytes(heap) == @end)
}
