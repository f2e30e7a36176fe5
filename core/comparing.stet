// Finds the delta between two frames, given the few pages in which they may differ.
part proofs/comparing

import ./checksums { drift, formula, wrapped }
import ./pages {
  Change, Delta, Excerpt, Pages, add_change, differs, excerpted, is_delta, page_size, piece_size,
  pieces_per_page, written,
}

// Returns the delta, and what it adds to the checksum. The frame that it leads to is the present,
// but for the pages in `after`. The one that it leads from is that, but for the pages in `before`.
//
// This is inlined so that a caller who wants only the delta doesn't pay for the sum.
pub inline fn compare(pages: Pages, before: Excerpt, after: Excerpt) -> (Delta, u64) {
  spec end = overlaid(pages.bytes, after)
  spec start = overlaid(end, before)

  claim is_delta(result.0, start, end) and formula(start) +% result.1 == formula(end)

  var delta = Delta(), added: u64 = 0
  delta.reserve_exact(room_for(before))
  numbers = before.keys().sorted()
  spec count = start.size / piece_size
  spec var done = SpecSet<Int>()
  proof checksums.nothing_changed(start, end, count)
  for pages_done, page in numbers {
    invariant every piece: Int {
      done.has(piece) == (piece >= 0 and numbers[..pages_done].has(piece / pieces_per_page))
    }

    invariant has_found(delta, added, start, end, done)

    spec earlier = done
    prove not numbers[..pages_done].has(page)
    (old_page, new_page) = (pages.page_in(before, page), pages.page_in(after, page))
    for place in 0..pieces_per_page {
      invariant every piece: Int {
        done.has(piece)
          == (earlier.has(piece)
            or 0 <= page * pieces_per_page <= piece < page * pieces_per_page + place)
      }

      invariant has_found(delta, added, start, end, done)

      piece = page * pieces_per_page + place
      (old_piece, new_piece) =
        (old_page.chunk(place, piece_size), new_page.chunk(place, piece_size))
      prove old_piece == start.chunk(piece, piece_size)
        and new_piece == end.chunk(piece, piece_size)
      if old_piece != new_piece {
        add_change(edit delta, u32(piece), new_piece)
        added = added +% checksums.change(piece, old_piece, new_piece)
      }

      proof checksums.one_more_changed(start, end, done, piece, count)
      spec done = done.with_key(piece)
    }
  }

  proof checksums.all_changed(start, end, done, count)
  (delta, added)
}

// How many changes `compare` leaves room for, which is enough for every piece of these pages.
pub fn room_for(before: Excerpt) -> Int { before.size * pieces_per_page }
