// Each frame's checksum, and the delta from each frame to the next. The snapshots only say how to
// go back from the present, so without these a frame would cost more to ask about as it got older.
//
// The journal is empty until a checksum or a patch is asked for, so a game that never asks pays
// nothing. From then on it has every frame that can be restored.
part proofs/journal

import ./checksums { drift, formula, wrapped }
import ./pages {
  Change, Delta, Excerpt, Pages, add_change, are_deltas_of, differs, excerpted, is_delta, is_inside,
  page_size, piece_size, pieces_per_page, written,
}

pub type Journal { checksums: Deque<u64> = Deque(), pub readonly deltas: Deque<Delta> = Deque() }

pub fn Journal.new() -> Journal { Journal {} }

pub fn Journal.checksum_of(edit self, pages: Pages, frame: Int) -> u64 {
  require pages.oldest_frame <= frame < pages.next_frame
  claim if pages.is_valid() and (old self).is_of(pages.frames) {
    @is_of(pages.frames)
      and are_deltas_of(@deltas.items(), pages.frames)
      and result == formula(pages.bytes_in(frame))
  }

  if @checksums.is_empty() { self = journal_of(pages) }
  @checksums[frame - pages.oldest_frame]
}

// Goes back through the whole history, from the present.
fn journal_of(pages: Pages) -> Journal {
  claim if pages.is_valid() { result.is_of(pages.frames) }
  claim result.checksums.size == pages.frames.size

  var journal = Journal(), sum = checksums.of_bytes(pages.bytes), rewound = Excerpt()
  count = pages.next_frame - pages.oldest_frame
  for index in reverse 0..count {
    invariant journal.checksums.size == count - index
    invariant if pages.is_valid() {
      journal.is_of(pages.frames[index..])
        and pages.shows(rewound, index)
        and sum == formula(pages.bytes_in(pages.oldest_frame + index))
    }

    Difference { delta, added, before } = difference(pages, index, rewound)
    sum = sum -% added
    journal.checksums.push_front(sum)
    if index < count - 1 { journal.deltas.push_front(delta) }
    put_pages(edit rewound, before)
  }

  journal
}

fn put_pages(edit excerpt: Excerpt, others: Excerpt) {
  claim every page: Int {
    excerpt.get(page) == (others.get(page) else (old excerpt).get(page))
  }

  for page, contents in others { excerpt[page] = contents }
}

// How a frame led to the next: the delta, what that added to the checksum, and the pages that were
// written, as they were before.
data Difference { delta: Delta, added: u64, before: Excerpt }

// `index` counts from the oldest frame. The one after it is the present, but for `rewound`'s pages.
fn difference(pages: Pages, index: Int, rewound: Excerpt) -> Difference {
  spec start = pages.bytes_in(pages.oldest_frame + index)
  spec end = pages.bytes_in(pages.oldest_frame + index + 1)
  spec is_right = pages.is_valid() and pages.shows(rewound, index + 1)

  require 0 <= index < pages.next_frame - pages.oldest_frame
  claim if is_right {
    is_delta(result.delta, start, end) and formula(start) +% result.added == formula(end)
  }

  claim if is_right { has_other_side(result.before, start, end) }

  before = pages.undone(index, index + 1, rewound)
  var delta = Delta(), added: u64 = 0
  room = before.size * pieces_per_page
  delta.reserve_exact(room)
  numbers = before.keys().sorted()
  spec count = start.size / piece_size
  spec var done = SpecSet<Int>()
  proof checksums.nothing_changed(start, end, count)
  prove if is_right { start.size == end.size == pages.bytes.size }
  prove if is_right { has_other_side(before, start, end) }
  prove if is_right {
    every at in 0..end.size { pages.seen_in(rewound, at) == end[at] }
  }

  for pages_done, page in numbers {
    invariant every piece: Int {
      done.has(piece) == (piece >= 0 and numbers[..pages_done].has(piece / pieces_per_page))
    }

    invariant if is_right { has_found(delta, added, start, end, done) }

    spec earlier = done
    prove not numbers[..pages_done].has(page)
    (page_before, page_after) = (before[page][..], pages.page_in(rewound, page))
    for place in 0..pieces_per_page {
      invariant every piece: Int {
        done.has(piece)
          == (earlier.has(piece)
            or 0 <= page * pieces_per_page <= piece < page * pieces_per_page + place)
      }

      invariant if is_right { has_found(delta, added, start, end, done) }

      (from, to) = (page_before.chunk(place, piece_size), page_after.chunk(place, piece_size))
      piece = page * pieces_per_page + place
      prove if is_right {
        from == start.chunk(piece, piece_size) and to == end.chunk(piece, piece_size)
      }

      if from != to {
        add_change(edit delta, u32(piece), to)
        added = added +% checksums.change(piece, from, to)
      }

      proof checksums.one_more_changed(start, end, done, piece, count)
      spec done = done.with_key(piece)
    }
  }

  proof if is_right { checksums.all_changed(start, end, done, count) }

  // Deltas are kept, so their spare room would add up. One that's nearly full isn't worth moving.
  if delta.size < room - room / 8 { delta.shrink_to_fit() }
  Difference { delta, added, before }
}

pub inline fn Journal.before_snapshot(edit self, pages: Pages) {
  claim if pages.is_valid() and (old self).is_of(pages.frames) {
    @is_of(pages.frames[max(pages.frames.size + 1 - pages.history, 0)..] + [pages.bytes])
  }

  newest = @checksums.last() else return
  Difference { delta, added, .. } =
    difference(pages, pages.next_frame - 1 - pages.oldest_frame, Excerpt())
  @checksums.push_back(newest +% added)
  @deltas.push_back(delta)
  if @checksums.size > pages.history {
    @checksums.pop_front()
    @deltas.pop_front()
  }
}

pub inline fn Journal.before_rollback(edit self, pages: Pages, frame: Int) {
  require pages.oldest_frame <= frame < pages.next_frame
  claim if pages.is_valid() and (old self).is_of(pages.frames) {
    @is_of(pages.frames[..=frame - pages.oldest_frame])
  }

  while @deltas.size > frame - pages.oldest_frame {
    @checksums.pop_back()
    @deltas.pop_back()
  }
}
