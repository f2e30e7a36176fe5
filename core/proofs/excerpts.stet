// Why a comparison finds every difference between two frames, and has both sides of it right.
part of pages

// A frame's bytes. `next_frame` stands for the present.
pub spec fn Pages.bytes_in(self, frame: Int) -> [u8] {
  @frames.get(frame - @oldest_frame) else @bytes
}

pub spec fn Comparison.is_of(self, from: [u8], to: [u8]) -> Bool {
  from.size == to.size
    and same_pages(@from, @to)
    and is_excerpt(@from, from)
    and is_excerpt(@to, to)
    and every at in 0..from.size { @from.has(at / page_size) or from[at] == to[at] }
}

// What an excerpt has for the heap's byte `at`, if it has that page.
spec fn excerpted(excerpt: Excerpt, at: Int) -> u8? {
  if at >= 0 and excerpt.get(at / page_size) is some(page) { page[at % page_size] } else { none }
}

spec fn is_excerpt(excerpt: Excerpt, bytes: [u8]) -> Bool {
  (every page: Int { not excerpt.has(page) or 0 <= page < bytes.size / page_size })
    and every at in 0..bytes.size { (excerpted(excerpt, at) else bytes[at]) == bytes[at] }
}

// The excerpt's pages are those of the frame that has this mark.
spec fn Pages.shows(self, excerpt: Excerpt, index: Int) -> Bool {
  every at in 0..@bytes.size {
    excerpted(excerpt, at) is none or excerpted(excerpt, at) == @byte_in(index, at)
  }
}

spec fn same_pages(a: Excerpt, b: Excerpt) -> Bool {
  every page: Int { a.has(page) == b.has(page) }
}

spec fn has_pages_of<size>(excerpt: Excerpt, saved: Copies<size>, from: Int, to: Int) -> Bool {
  every at in 0..max_heap_size {
    saved.earliest(from, to, at) is none or excerpt.has(at / page_size)
  }
}

spec fn restores<size>(
  saved: Copies<size>,
  from: Int,
  to: Int,
  before: Excerpt,
  after: Excerpt,
) -> Bool {
  every at in 0..max_heap_size {
    excerpted(before, at) is none
      or excerpted(after, at) == (saved.earliest(from, to, at) else excerpted(before, at))
  }
}

proof fn unwritten_pages_agree(pages: Pages, written: Excerpt, from: Int, to: Int) {
  spec ring = pages.ring()

  require pages.is_valid(), 0 <= from <= to <= pages.marks.size
  require has_pages_of(written, pages.whole_pages, ring.first_page(from), ring.first_page(to))
  require has_pages_of(written, pages.pieces, ring.first_piece(from), ring.first_piece(to))

  claim every at in 0..pages.bytes.size {
    written.has(at / page_size) or pages.byte_in(from, at) == pages.byte_in(to, at)
  } by {
    unsaved_byte_agrees(pages, from, to, at)
  }
}

proof fn unsaved_byte_agrees(pages: Pages, from: Int, to: Int, at: Int) {
  spec ring = pages.ring()

  require pages.is_valid(), 0 <= from <= to <= pages.marks.size, 0 <= at < pages.bytes.size
  decreases to - from

  claim pages.byte_in(from, at) == pages.byte_in(to, at)
    or pages.whole_pages.earliest(ring.first_page(from), ring.first_page(to), at) is not none
    or pages.pieces.earliest(ring.first_piece(from), ring.first_piece(to), at) is not none

  if from < to {
    unsaved_byte_agrees(pages, from + 1, to, at)
    copies.runs_join(
      pages.whole_pages,
      ring.first_page(from),
      ring.first_page(from + 1),
      ring.first_page(to),
      at,
    )
    copies.runs_join(
      pages.pieces,
      ring.first_piece(from),
      ring.first_piece(from + 1),
      ring.first_piece(to),
      at,
    )
  }
}
