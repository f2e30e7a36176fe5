// A patch lists the pieces in which two frames differ. README.md gives the format, which must never
// change.
import ./checksums
import ./pages { Comparison, piece_size, pieces_per_page }

const signature: u32 = 0x3150_4252  // "RBP1"
const count_at = 24
const changes_at = 28

// A change is a piece's number, and then its new contents.
const change_size = 4 + piece_size

pub fn encode(heap_size: Size, start: u64, end: u64, comparison: Comparison) -> List<u8> {
  var patch = List<u8>()
  patch.put_le32(signature)
  patch.put_le32(u32(heap_size))
  patch.put_le64(start)
  patch.put_le64(end)
  patch.put_le32(0)
  for page in comparison.from.keys().sorted() {
    (from, to) = (comparison.from[page][..], comparison.to[page][..])
    for index in 0..pieces_per_page {
      if from.chunk(index, piece_size) == to.chunk(index, piece_size) { continue }
      patch.put_le32(u32(page * pieces_per_page + index))
      patch.extend(to.chunk(index, piece_size))
    }
  }

  patch.store_le32(count_at, u32((patch.size - changes_at) / change_size))
  patch.put_le64(checksums.of_bytes(patch))
  patch
}
