// A checksum is a sum with a term for each piece of the bytes, so it can follow a change to a few
// pieces without reading the rest. README.md gives the formula, which must never change.
import splitmix { mix }
import ./pages { piece_size }

// The checksum of any bytes. The last piece is padded with zeros.
pub fn of_bytes(bytes: [u8]) -> u64 {
  whole = bytes.size / piece_size
  var sum = u64(bytes.size)
  for piece in 0..whole { sum = sum +% term(piece, bytes.chunk(piece, piece_size)) }

  rest = bytes[whole * piece_size..]
  if rest.is_empty() { return sum }
  var padded = [u8(0); piece_size]
  padded[..rest.size].copy_from(rest)
  sum +% term(whole, padded)
}

// Each step can be reversed, so a change to either half alone always changes the term. The key goes
// in twice, so that no simple change to the contents makes up for a change of place.
inline fn term(piece: Size, contents: [u8]) -> u64 {
  require contents.size == piece_size

  key = u64(piece + 1) *% splitmix.increment
  mix((mix(contents.load_le64(0) ^ key) +% key) ^ contents.load_le64(8))
}
