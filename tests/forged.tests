// Takes a real patch apart, so that a test can change a field and seal it again.
import cursor
import ./plain

pub data Piece { number: u32, contents: List<u8> }

// The fields of README.md's format, in order.
pub data Forgery {
  signature: List<u8>,
  heap_size: u32,
  start: u64,
  end: u64,
  count: u32,
  pieces: List<Piece>,
}

pub fn Forgery.new(patch: [u8]) -> Forgery {
  var reader = cursor.new(patch)
  signature = copy reader.bytes(4)
  (heap_size, start, end, count) = (reader.le32(), reader.le64(), reader.le64(), reader.le32())
  pieces = List.filled_by(count, _ => Piece { number: reader.le32(), contents: reader.bytes(16) })
  forgery = Forgery { signature, heap_size, start, end, count, pieces }

  // Otherwise a forgery could be refused for a slip here, and not for what its test changed.
  expect forgery.sealed() == patch
  forgery
}

pub fn Forgery.sealed(self) -> List<u8> {
  plain.sealed(concat([
    @signature,
    @heap_size.le_bytes(),
    @start.le_bytes(),
    @end.le_bytes(),
    @count.le_bytes(),
    @pieces.flat_map(piece => concat([piece.number.le_bytes(), piece.contents])),
  ]))
}
