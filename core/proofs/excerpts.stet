// Why two frames' excerpts have every piece in which they differ, and have both sides of it right.
part of pages

// A frame's bytes. `next_frame` stands for the present.
pub spec fn Pages.bytes_in(self, frame: Int) -> [u8] {
  @frames.get(frame - @oldest_frame) else @bytes
}

pub spec fn differs(start: [u8], end: [u8], piece: Int) -> Bool {
  any offset in 0..piece_size {
    start.get(piece * piece_size + offset) != end.get(piece * piece_size + offset)
  }
}

// It leads from `start` to `end`, and has only pieces in which they differ.
pub spec fn is_delta(delta: [Change], start: [u8], end: [u8]) -> Bool {
  leads_to(delta, start, end) and every at in 0..start.size {
    written(delta, at) is none or differs(start, end, at / piece_size)
  }
}

pub spec fn are_deltas_of(deltas: [Delta], frames: [List<u8>]) -> Bool {
  deltas.size + 1 == frames.size
    and every index in 0..deltas.size { is_delta(deltas[index], frames[index], frames[index + 1]) }
}

// The excerpts have both sides of each piece in which the frames differ, and agree on any other.
pub spec fn show_differences(before: Excerpt, after: Excerpt, start: [u8], end: [u8]) -> Bool {
  start.size == end.size and every at in 0..start.size {
    if differs(start, end, at / piece_size) {
      excerpted(before, at) == start[at] and excerpted(after, at) == end[at]
    } else {
      excerpted(before, at) == excerpted(after, at)
    }
  }
}

// What an excerpt has for the heap's byte `at`, if it has that page.
pub spec fn excerpted(excerpt: Excerpt, at: Int) -> u8? {
  if at >= 0 and excerpt.get(at / page_size) is some(page) { page[at % page_size] } else { none }
}

pub spec fn Pages.seen_in(self, excerpt: Excerpt, at: Int) -> u8 {
  excerpted(excerpt, at) else @bytes.get(at) else 0
}

pub spec fn is_inside(excerpt: Excerpt, size: Int) -> Bool {
  every page: Int { not excerpt.has(page) or 0 <= page < size / page_size }
}

// The present, with the excerpt's pages in place of its own, is this frame.
pub spec fn Pages.shows(self, excerpt: Excerpt, frame: Int) -> Bool {
  every at in 0..@bytes.size { @seen_in(excerpt, at) == @byte_in(frame, at) }
}

// One of the frames in earlier..later saved this byte.
spec fn Pages.was_saved(self, earlier: Int, later: Int, at: Int) -> Bool {
  any index in earlier - @oldest_frame..later - @oldest_frame {
    @ring().saved(index, at) is not none
  }
}

// The excerpt has each byte that was saved between two frames, as it was in the earlier. They agree
// on any other, and the excerpt has that from `rewound` or the present, if at all.
pub spec fn Pages.has_undone(
  self,
  rewound: Excerpt,
  excerpt: Excerpt,
  earlier: Int,
  later: Int,
) -> Bool {
  every at in 0..@bytes.size {
    if @was_saved(earlier, later, at) {
      excerpted(excerpt, at) == @byte_in(earlier, at)
    } else {
      @byte_in(earlier, at) == @byte_in(later, at)
        and (excerpted(excerpt, at) is none or excerpted(excerpt, at) == @seen_in(rewound, at))
    }
  }
}

// The bytes that were saved between two frames have been brought forward to `frame`.
spec fn Pages.has_redone(
  self,
  before: Excerpt,
  after: Excerpt,
  earlier: Int,
  later: Int,
  frame: Int,
) -> Bool {
  every at in 0..@bytes.size {
    excerpted(after, at)
      == if @was_saved(earlier, later, at) {
        some(@byte_in(frame, at))
      } else {
        excerpted(before, at)
      }
  }
}

// It has the pages that it had before, and any others are from `rewound` or the present.
spec fn Pages.has_added(self, rewound: Excerpt, before: Excerpt, after: Excerpt) -> Bool {
  (is_inside(after, @bytes.size) or not is_inside(before, @bytes.size))
    and every at in 0..@bytes.size {
      excerpted(after, at) == excerpted(before, at)
        or excerpted(before, at) is none and excerpted(after, at) == @seen_in(rewound, at)
    }
}

spec fn same_pages(a: Excerpt, b: Excerpt) -> Bool {
  every page: Int { a.has(page) == b.has(page) }
}

spec fn has_pages_of<size>(
  excerpt: Excerpt,
  saved: Copies<size>,
  first_copy: Int,
  end_copy: Int,
) -> Bool {
  every at in 0..max_heap_size {
    saved.earliest(first_copy, end_copy, at) is none or excerpt.has(at / page_size)
  }
}

spec fn restores<size>(
  saved: Copies<size>,
  first_copy: Int,
  end_copy: Int,
  before: Excerpt,
  after: Excerpt,
) -> Bool {
  every at in 0..max_heap_size {
    excerpted(before, at) is none
      or excerpted(after, at)
        == (saved.earliest(first_copy, end_copy, at) else excerpted(before, at))
  }
}

spec fn redoes(delta: [Change], before: Excerpt, after: Excerpt) -> Bool {
  every at in 0..max_heap_size {
    excerpted(before, at) is none
      or excerpted(after, at) == (written(delta, at) else excerpted(before, at))
  }
}

// A frame saves all of a piece or none of it.
proof fn saved_by_piece(pages: Pages, index: Int, at: Int, other: Int) {
  spec ring = pages.ring()

  require 0 <= at < max_heap_size, 0 <= other < max_heap_size, at / piece_size == other / piece_size

  claim (ring.saved(index, at) is none) == (ring.saved(index, other) is none)

  copies.covers_both(pages.pieces, ring.first_piece(index), ring.first_piece(index + 1), at, other)
  copies.covers_both(
    pages.whole_pages,
    ring.first_page(index),
    ring.first_page(index + 1),
    at,
    other,
  )
}

proof fn delta_was_saved(pages: Pages, delta: [Change], index: Int) {
  require pages.is_valid(), 0 <= index, index + 1 < pages.frames.size
  require is_delta(delta, pages.frames[index], pages.frames[index + 1])
  claim every at in 0..pages.bytes.size {
    written(delta, at) is none or pages.ring().saved(index, at) is not none
  } by {
    undoing(pages, pages.oldest_frame + index)
    prove every offset in 0..piece_size {
      (pages.ring().saved(index, at) is none)
        == (pages.ring().saved(index, at / piece_size * piece_size + offset) is none)
    } by {
      saved_by_piece(pages, index, at, at / piece_size * piece_size + offset)
    }
  }
}

proof fn pieces_are_whole(pages: Pages, earlier: Int, later: Int) {
  claim every at in 0..pages.bytes.size {
    pages.was_saved(earlier, later, at)
      == pages.was_saved(earlier, later, at / piece_size * piece_size)
  } by {
    prove every index in earlier - pages.oldest_frame..later - pages.oldest_frame {
      (pages.ring().saved(index, at) is none)
        == (pages.ring().saved(index, at / piece_size * piece_size) is none)
    } by {
      saved_by_piece(pages, index, at, at / piece_size * piece_size)
    }
  }
}
