// Each frame's checksum, and the delta from each frame to the next. The snapshots only say how to
// go back from the present, so without these a frame would cost more to ask about as it got older.
//
// The journal is empty until a checksum or a patch is asked for, so a game that never asks pays
// nothing. From then on it has every frame that can be restored.
import ./checksums { formula }
import ./pages { Delta, Excerpt, Pages, add_change, leads_to, piece_size, pieces_per_page }

pub type Journal { checksums: Deque<u64> = Deque(), pub readonly deltas: Deque<Delta> = Deque() }

pub spec fn Journal.is_of(self, frames: [List<u8>]) -> Bool {
  if @checksums.is_empty() { return @deltas.is_empty() }
  @checksums.size == frames.size == @deltas.size + 1
    and (every index in 0..frames.size { @checksums.items()[index] == formula(frames[index]) })
    and every index in 0..@deltas.size {
      leads_to(@deltas.items()[index], frames[index], frames[index + 1])
    }
}

pub fn Journal.new() -> Journal { Journal {} }

pub fn Journal.checksum_of(edit self, pages: Pages, frame: Int) -> u64 {
  require pages.oldest_frame <= frame < pages.next_frame
  claim if pages.is_valid() and (old self).is_of(pages.frames) {
    @is_of(pages.frames) and result == formula(pages.bytes_in(frame))
  }

  if @checksums.is_empty() { self = journal_of(pages) }
  @checksums[frame - pages.oldest_frame]
}

// Goes back through the whole history, from the present.
fn journal_of(pages: Pages) -> Journal {
  claim if pages.is_valid() { result.is_of(pages.frames) }

  var journal = Journal(), sum = checksums.of_bytes(pages.bytes), rewound = Excerpt()
  count = pages.next_frame - pages.oldest_frame
  for index in reverse 0..count {
    before = pages.undone(index, index + 1, rewound)
    (delta, change) = difference(pages, before, rewound)
    sum = sum -% change
    journal.checksums.push_front(sum)
    if index < count - 1 { journal.deltas.push_front(delta) }
    for page, contents in before { rewound[page] = contents }
  }

  journal
}

// The delta from a frame to the next, and what it adds to the checksum. `before` has the pages that
// were written between them, and the later frame is the present but for the pages in `rewound`.
fn difference(pages: Pages, before: Excerpt, rewound: Excerpt) -> (Delta, u64) {
  var delta = Delta(), sum: u64 = 0
  room = before.size * pieces_per_page
  delta.reserve_exact(room)
  for page in before.keys().sorted() {
    (earlier, later) = (before[page][..], pages.page_in(rewound, page))
    for index in 0..pieces_per_page {
      (from, to) = (earlier.chunk(index, piece_size), later.chunk(index, piece_size))
      if from == to { continue }
      piece = page * pieces_per_page + index
      add_change(edit delta, u32(piece), to)
      sum = sum +% checksums.change(piece, from, to)
    }
  }

  // Deltas are kept, so their spare room would add up. One that's nearly full isn't worth moving.
  if delta.size < room - room / 8 { delta.shrink_to_fit() }
  (delta, sum)
}

pub inline fn Journal.before_snapshot(edit self, pages: Pages) {
  claim if pages.is_valid() and (old self).is_of(pages.frames) {
    @is_of(pages.frames[max(pages.frames.size + 1 - pages.history, 0)..] + [pages.bytes])
  }

  newest = @checksums.last() else return
  count = pages.next_frame - pages.oldest_frame
  (delta, change) = difference(pages, pages.undone(count - 1, count, Excerpt()), Excerpt())
  @checksums.push_back(newest +% change)
  @deltas.push_back(delta)
  if @checksums.size > pages.history {
    @checksums.pop_front()
    @deltas.pop_front()
  }
}

pub inline fn Journal.before_rollback(edit self, pages: Pages, frame: Int) {
  require pages.oldest_frame <= frame < pages.next_frame
  claim if pages.is_valid() and (old self).is_of(pages.frames) {
    @is_of(pages.frames[..=frame - pages.oldest_frame])
  }

  while @deltas.size > frame - pages.oldest_frame {
    @checksums.pop_back()
    @deltas.pop_back()
  }
}
