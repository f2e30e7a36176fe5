// A checksum is a sum with a term for each piece of the bytes, so it can follow a change to a few
// pieces without reading the rest. README.md gives the formula, which must never change.
part proofs/checksums

import splitmix { mix }
import ./pages { piece_size }

// With AVX-512, summing this many pieces side by side takes half the time.
const lanes = 8

// The checksum of any bytes. The last piece is padded with zeros.
pub simd fn of_bytes(bytes: [u8]) -> u64 {
  claim if bytes.size % piece_size == 0 { result == formula(bytes) }

  whole = bytes.size / piece_size
  var sums = [u64(0); lanes]
  for row in 0..whole / lanes {
    invariant wrapped(lane_total(sums)) == wrapped(total(bytes, row * lanes))

    spec earlier = sums
    pieces = bytes.chunk(row, lanes * piece_size)
    for lane in 0..lanes {
      invariant every each_lane in 0..lanes {
        sums[each_lane]
          == if each_lane < lane {
            earlier[each_lane] +% term_at(bytes, row * lanes + each_lane)
          } else {
            earlier[each_lane]
          }
      }

      sums[lane] = sums[lane] +% term(row * lanes + lane, pieces.chunk(lane, piece_size))
    }
  }

  var sum = u64(bytes.size)
  for part in sums { sum = sum +% part }
  for piece in whole - whole % lanes..whole {
    invariant sum == wrapped(bytes.size + total(bytes, piece))

    sum = sum +% term(piece, bytes.chunk(piece, piece_size))
  }

  rest = bytes[whole * piece_size..]
  if rest.is_empty() { return sum }
  var padded = [u8(0); piece_size]
  padded[..rest.size].copy_from(rest)
  sum +% term(whole, padded)
}

// Each step can be reversed, so a change to either half alone always changes the term. The key goes
// in twice, so that no simple change to the contents makes up for a change of place.
inline fn term(piece: Size, contents: [u8]) -> u64 {
  require contents.size == piece_size
  claim result == term_of(piece, contents.load_le64(0), contents.load_le64(8))

  key = u64(piece + 1) *% splitmix.increment
  mix((mix(contents.load_le64(0) ^ key) +% key) ^ contents.load_le64(8))
}

// What has to be added to a checksum when one piece changes.
pub inline fn change(piece: Size, before: [u8], after: [u8]) -> u64 {
  require before.size == piece_size, after.size == piece_size

  term(piece, after) -% term(piece, before)
}
