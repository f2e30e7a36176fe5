// A checksum is a sum with a term for each piece of the bytes, so it can follow a change to a few
// pieces without reading the rest. README.md gives the formula, which must never change.
part proofs/checksums

import splitmix { mix }
import ./pages { Comparison, Pages, piece_size, pieces_per_page }

// With AVX-512, summing this many pieces side by side takes half the time.
const lanes = 8

// The checksum of any bytes. The last piece is padded with zeros.
pub simd fn of_bytes(bytes: [u8]) -> u64 {
  claim if bytes.size % piece_size == 0 { result == formula(bytes) }

  whole = bytes.size / piece_size
  var sums = [u64(0); lanes]
  for row in 0..whole / lanes {
    invariant wrapped(lane_total(sums)) == wrapped(total(bytes, row * lanes))

    spec earlier = sums
    pieces = bytes.chunk(row, lanes * piece_size)
    for lane in 0..lanes {
      invariant every each_lane in 0..lanes {
        sums[each_lane]
          == if each_lane < lane {
            earlier[each_lane] +% term_at(bytes, row * lanes + each_lane)
          } else {
            earlier[each_lane]
          }
      }

      sums[lane] = sums[lane] +% term(row * lanes + lane, pieces.chunk(lane, piece_size))
    }
  }

  var sum = u64(bytes.size)
  for part in sums { sum = sum +% part }
  for piece in whole - whole % lanes..whole {
    invariant sum == wrapped(bytes.size + total(bytes, piece))

    sum = sum +% term(piece, bytes.chunk(piece, piece_size))
  }

  rest = bytes[whole * piece_size..]
  if rest.is_empty() { return sum }
  var padded = [u8(0); piece_size]
  padded[..rest.size].copy_from(rest)
  sum +% term(whole, padded)
}

// Each step can be reversed, so a change to either half alone always changes the term. The key goes
// in twice, so that no simple change to the contents makes up for a change of place.
inline fn term(piece: Size, contents: [u8]) -> u64 {
  require contents.size == piece_size
  claim result == term_of(piece, contents.load_le64(0), contents.load_le64(8))

  key = u64(piece + 1) *% splitmix.increment
  mix((mix(contents.load_le64(0) ^ key) +% key) ^ contents.load_le64(8))
}

// What has to be added to a checksum when one piece changes.
pub inline fn change(piece: Size, before: [u8], after: [u8]) -> u64 {
  require before.size == piece_size, after.size == piece_size

  term(piece, after) -% term(piece, before)
}

// What has to be added to one frame's checksum to get the other's.
fn difference(pages: Pages, from: Int, to: Int) -> u64 {
  spec start = pages.bytes_in(from)
  spec end = pages.bytes_in(to)

  claim if pages.is_valid() { formula(start) +% result == formula(end) }

  comparison = pages.compare(from, to)
  spec count = start.size / piece_size
  spec var done = SpecSet<Int>()
  var sum: u64 = 0
  proof nothing_changed(start, end, count)
  for page, contents in comparison.from {
    invariant every piece: Int {
      done.has(piece)
        == (piece >= 0
          and comparison.from.has(piece / pieces_per_page)
          and not _rest.has(piece / pieces_per_page))
    }

    invariant if pages.is_valid() { sum == wrapped(drift(start, end, done, count)) }

    spec earlier = done
    other = comparison.to[page]
    for index in 0..pieces_per_page {
      invariant every piece: Int {
        done.has(piece)
          == (earlier.has(piece)
            or 0 <= page * pieces_per_page <= piece < page * pieces_per_page + index)
      }

      invariant if pages.is_valid() { sum == wrapped(drift(start, end, done, count)) }

      (before, after) = (contents.chunk(index, piece_size), other.chunk(index, piece_size))
      piece = page * pieces_per_page + index
      if before != after { sum = sum +% change(piece, before, after) }
      prove if pages.is_valid() {
        before == start.chunk(piece, piece_size) and after == end.chunk(piece, piece_size)
      }

      proof one_more_changed(start, end, done, piece, count)
      spec done = done.with_key(piece)
    }
  }

  proof if pages.is_valid() { all_changed(start, end, done, count) }
  sum
}

// The checksums of the last few frames, ending with the newest. It's empty until one is asked for,
// so a game that never asks pays nothing. From then on it always has the newest frame's, so the
// whole heap is never read again.
pub type Checksums { known: Deque<u64> = Deque() }

pub fn Checksums.new() -> Checksums { Checksums {} }

pub fn Checksums.of_frame(edit self, pages: Pages, frame: Int) -> u64 {
  require pages.oldest_frame <= frame < pages.next_frame
  claim if pages.is_valid() and (old self).are_of(pages.frames) {
    @are_of(pages.frames) and result == formula(pages.bytes_in(frame))
  }

  if @known.is_empty() {
    to_newest = difference(pages, pages.next_frame, pages.next_frame - 1)
    @known.push_back(of_bytes(pages.bytes) +% to_newest)
  }

  first = pages.next_frame - @known.size
  if frame >= first { return @known[frame - first] }
  @known[0] +% difference(pages, first, frame)
}

pub inline fn Checksums.before_snapshot(edit self, pages: Pages) {
  claim if pages.is_valid() and (old self).are_of(pages.frames) {
    @are_of(pages.frames[max(pages.frames.size + 1 - pages.history, 0)..] + [pages.bytes])
  }

  newest = @known.last() else return
  present = newest +% difference(pages, pages.next_frame - 1, pages.next_frame)
  if @known.size == pages.history { @known.pop_front() }
  @known.push_back(present)
}

pub inline fn Checksums.before_rollback(edit self, pages: Pages, frame: Int) {
  require pages.oldest_frame <= frame < pages.next_frame
  claim if pages.is_valid() and (old self).are_of(pages.frames) {
    @are_of(pages.frames[..=frame - pages.oldest_frame])
  }

  if @known.is_empty() { return }
  restored = @of_frame(pages, frame)
  spec before = @known.items()
  for undone in 0..min(pages.next_frame - frame, @known.size) {
    invariant @known.items() == before[..before.size - undone]

    @known.pop_back()
  }

  @known.push_back(restored)
}
