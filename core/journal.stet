// Each frame's checksum, and the delta from each frame to the next. The snapshots only say how to
// go back from the present, so without these a frame would cost more to ask about as it got older.
//
// The journal is empty until a checksum or a patch is asked for, so a game that never asks pays
// nothing. From then on it has every frame that can be restored.
part proofs/journal

import ./checksums { formula }
import ./comparing { compare, overlaid, room_for }
import ./pages { Delta, Excerpt, Pages, are_deltas_of, is_delta, leads_to }

// Both of these start at the oldest frame.
pub type Journal { checksums: Deque<u64> = Deque(), deltas: Deque<Delta> = Deque() }

pub fn Journal.new() -> Journal { Journal {} }

pub fn Journal.checksum_of(edit self, pages: Pages, frame: Int) -> u64 {
  require pages.oldest_frame <= frame < pages.next_frame
  claim if pages.is_valid() and (old self).is_of(pages.frames) {
    @is_of(pages.frames) and result == formula(pages.bytes_in(frame))
  }

  @fill_if_empty(pages)
  @checksums[frame - pages.oldest_frame]
}

// The delta from one frame to another, which may be later, earlier or the same.
pub fn Journal.delta_between(edit self, pages: Pages, from: Int, to: Int) -> Delta {
  require pages.oldest_frame <= from < pages.next_frame, pages.oldest_frame <= to < pages.next_frame
  claim if pages.is_valid() and (old self).is_of(pages.frames) {
    @is_of(pages.frames) and leads_to(result, pages.bytes_in(from), pages.bytes_in(to))
  }

  @fill_if_empty(pages)

  // Spectators and replays ask for this one at every frame. It's already recorded, so there's no
  // need to copy its pages and compare them again.
  if to == from + 1 { return @deltas[from - pages.oldest_frame] }

  (before, after) = pages.excerpts_of(from, to, @deltas)
  (delta, _) = compare(pages, before, after)
  delta
}

inline fn Journal.fill_if_empty(edit self, pages: Pages) {
  if @checksums.is_empty() { self = journal_of(pages) }
}

// Goes back through the whole history, from the present.
fn journal_of(pages: Pages) -> Journal {
  claim if pages.is_valid() { result.is_of(pages.frames) }
  claim result.checksums.size == pages.frames.size

  var journal = Journal(), sum = checksums.of_bytes(pages.bytes), rewound = Excerpt()
  for frame in reverse pages.oldest_frame..pages.next_frame {
    invariant journal.checksums.size == pages.next_frame - frame
    invariant if pages.is_valid() {
      journal.is_of(pages.frames[frame - pages.oldest_frame..])
        and pages.shows(rewound, frame)
        and sum == formula(pages.bytes_in(frame))
    }

    before = pages.undone(frame, frame + 1, rewound)
    prove if pages.is_valid() { overlaid(pages.bytes, rewound) == pages.bytes_in(frame + 1) }
    prove if pages.is_valid() {
      overlaid(overlaid(pages.bytes, rewound), before) == pages.bytes_in(frame)
    }

    (delta, added) = compare_to_keep(pages, before, rewound)
    sum = sum -% added
    journal.checksums.push_front(sum)

    // The newest frame's delta leads only to the present, which is still being written.
    if frame < pages.next_frame - 1 { journal.deltas.push_front(delta) }
    put_pages(edit rewound, before)
  }

  journal
}

fn put_pages(edit excerpt: Excerpt, others: Excerpt) {
  claim every page: Int {
    excerpt.get(page) == (others.get(page) else (old excerpt).get(page))
  }

  for page, contents in others { excerpt[page] = contents }
}

// The same as `compare`, for a delta that the journal will keep, where spare room would add up.
fn compare_to_keep(pages: Pages, before: Excerpt, after: Excerpt) -> (Delta, u64) {
  spec end = overlaid(pages.bytes, after)
  spec start = overlaid(end, before)

  claim is_delta(result.0, start, end) and formula(start) +% result.1 == formula(end)

  var (delta, added) = compare(pages, before, after)

  // One that's nearly full isn't worth moving.
  room = room_for(before)
  if delta.size < room - room / 8 { delta.shrink_to_fit() }
  (delta, added)
}

pub inline fn Journal.before_snapshot(edit self, pages: Pages) {
  claim if pages.is_valid() and (old self).is_of(pages.frames) {
    @is_of(pages.frames[max(pages.frames.size + 1 - pages.history, 0)..] + [pages.bytes])
  }

  newest = @checksums.last() else return
  before = pages.undone(pages.next_frame - 1, pages.next_frame, Excerpt())
  prove if pages.is_valid() { overlaid(pages.bytes, Excerpt()) == pages.bytes }
  prove if pages.is_valid() and @is_of(pages.frames) {
    overlaid(pages.bytes, before) == pages.bytes_in(pages.next_frame - 1)
  }

  (delta, added) = compare_to_keep(pages, before, Excerpt())
  @checksums.push_back(newest +% added)
  @deltas.push_back(delta)
  if @checksums.size > pages.history {
    @checksums.pop_front()
    @deltas.pop_front()
  }
}

pub inline fn Journal.before_rollback(edit self, pages: Pages, frame: Int) {
  require pages.oldest_frame <= frame < pages.next_frame
  claim if pages.is_valid() and (old self).is_of(pages.frames) {
    @is_of(pages.frames[..=frame - pages.oldest_frame])
  }

  while @deltas.size > frame - pages.oldest_frame {
    @checksums.pop_back()
    @deltas.pop_back()
  }
}
