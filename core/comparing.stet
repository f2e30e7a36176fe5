// Finds how two frames differ without rolling back, by undoing frames in copies of a few pages.
part of pages

pub const pieces_per_page = page_size / piece_size

// Some of the heap's pages, by their numbers.
pub type Excerpt = Map<Int, [u8; page_size]>

// The pieces in which a frame differs from the one before, in ascending order.
pub type Delta = List<Change>

// Some pages of two frames, which agree everywhere else. A piece that wasn't written between the
// frames may be wrong here, but it's the same on both sides.
pub data Comparison { from: Excerpt, to: Excerpt, written: ProofOnly<SpecSet<Int>> }

// Compares two frames, in either order. `deltas` leads from each frame to the next, so only what
// was written between these two is looked at.
pub fn Pages.compare(self, from: Int, to: Int, deltas: Deque<Delta>) -> Comparison {
  require @oldest_frame <= from < @next_frame, @oldest_frame <= to < @next_frame
  claim if @is_valid() and are_deltas_of(deltas.items(), @frames) {
    result.is_of(@bytes_in(from), @bytes_in(to))
  }

  (earlier, later) = (min(from, to) - @oldest_frame, max(from, to) - @oldest_frame)
  before = @undone(earlier, later, Excerpt())
  var after = copy before
  spec is_right = @is_valid() and are_deltas_of(deltas.items(), @frames)
  for index in earlier..later {
    invariant same_pages(after, before)
    invariant if is_right { @has_redone(before, after, earlier, later, index) }

    proof if is_right { delta_was_saved(self, deltas.items()[index], index) }
    redo_in(edit after, deltas[index])
  }

  proof pieces_are_whole(self, earlier, later)
  spec saved = @pieces_saved(earlier, later, @bytes.size / piece_size)
  if from < to {
    Comparison { from: before, to: after, written: proof_only(saved) }
  } else {
    Comparison { from: after, to: before, written: proof_only(saved) }
  }
}

// A page from the excerpt, or else as it is at present.
pub inline fn Pages.page_in(self, excerpt: Excerpt, page: Int) -> [u8] {
  require 0 <= page < @bytes.size / page_size
  claim result.size == page_size
  claim every at in 0..page_size { result[at] == @seen_in(excerpt, page * page_size + at) }

  if excerpt.get(page) is some(contents) { contents[..] } else { @bytes.chunk(page, page_size) }
}

// Copies the pages that were written between two marks, and undoes those writes in the copies. A
// page is taken from `rewound` if that has it.
pub fn Pages.undone(self, from: Int, to: Int, rewound: Excerpt) -> Excerpt {
  proved require 0 <= from <= to <= @next_frame - @oldest_frame
  claim is_inside(result, @bytes.size)
  claim if @is_valid() { @has_undone(rewound, result, from, to) }

  var excerpt = Excerpt()
  excerpt.reserve(min(@mark(to).dirtied - @mark(from).dirtied, @wear.size))
  for index in reverse from..to {
    invariant is_inside(excerpt, @bytes.size)
    invariant if @is_valid() { @has_undone(rewound, excerpt, index, to) }

    proof if @is_valid() { undoing(self, index) }
    (start, end) = (@mark(index), @mark(index + 1))
    @add_pages(edit excerpt, rewound, @whole_pages, start.whole_pages, end.whole_pages)
    @add_pages(edit excerpt, rewound, @pieces, start.pieces, end.pieces)
    restore_in(edit excerpt, @whole_pages, start.whole_pages, end.whole_pages)
    restore_in(edit excerpt, @pieces, start.pieces, end.pieces)
  }

  excerpt
}

fn Pages.add_pages<size>(
  self,
  edit excerpt: Excerpt,
  rewound: Excerpt,
  saved: Copies<size>,
  from: Int,
  to: Int,
) {
  claim @has_added(rewound, old excerpt, excerpt) and has_pages_of(excerpt, saved, from, to)

  spec before = excerpt
  for number in from..to {
    invariant @has_added(rewound, before, excerpt) and has_pages_of(excerpt, saved, from, number)

    prove every at in 0..max_heap_size {
      saved.earliest(from, number + 1, at)
        == (saved.earliest(from, number, at) else saved.earliest(number, number + 1, at))
    } by {
      copies.runs_join(saved, from, number, number + 1, at)
    }

    page = saved.position_of(number) / page_size
    if not excerpt.has(page) {
      excerpt.get_or_insert(page, [0; page_size]).copy_from(@page_in(rewound, page))
    }
  }
}

fn restore_in<size>(edit excerpt: Excerpt, saved: Copies<size>, from: Int, to: Int) {
  claim same_pages(excerpt, old excerpt) and restores(saved, from, to, old excerpt, excerpt)

  spec before = excerpt
  for number in reverse from..to {
    invariant same_pages(excerpt, before) and restores(saved, number, to, before, excerpt)

    at = saved.position_of(number)
    if edit excerpt.get(at / page_size) is some(page) {
      page[at % page_size..][..size].copy_from(saved.contents_of(number))
    }
  }
}

fn redo_in(edit excerpt: Excerpt, delta: Delta) {
  claim same_pages(excerpt, old excerpt) and redoes(delta, old excerpt, excerpt)

  spec before = excerpt
  for done, change in delta {
    invariant same_pages(excerpt, before) and redoes(delta[..done], before, excerpt)

    edit page = excerpt[change.piece / pieces_per_page]
    page.chunk(change.piece % pieces_per_page, piece_size).copy_from(change.contents)
  }
}
