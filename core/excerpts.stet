// Looks at past frames without rolling back, by undoing and redoing writes in copies of a few
// pages.
part of pages

// Some of the heap's pages, by their numbers.
pub type Excerpt = Map<Int, [u8; page_size]>

// The pages that were written between two frames, which may be in either order, as each frame had
// them. A piece that wasn't written between them may be wrong, but it's the same in both excerpts.
// `deltas` leads from each frame to the next, so no frame outside these two is looked at.
pub fn Pages.excerpts_of(self, from: Int, to: Int, deltas: Deque<Delta>) -> (Excerpt, Excerpt) {
  spec is_right = @is_valid() and are_deltas_of(deltas.items(), @frames)

  require @oldest_frame <= from < @next_frame, @oldest_frame <= to < @next_frame
  claim if is_right {
    show_differences(result.0, result.1, @bytes_in(from), @bytes_in(to))
  }

  (earlier, later) = (min(from, to), max(from, to))
  before = @undone(earlier, later, Excerpt())
  var after = copy before
  for frame in earlier..later {
    invariant if is_right { @has_redone(before, after, earlier, later, frame) }

    proof if is_right {
      delta_was_saved(self, deltas.items()[frame - @oldest_frame], frame - @oldest_frame)
    }

    redo_in(edit after, deltas[frame - @oldest_frame])
  }

  proof pieces_are_whole(self, earlier, later)
  if from < to { (before, after) } else { (after, before) }
}

// A page from the excerpt, or else as it is at present.
pub inline fn Pages.page_in(self, excerpt: Excerpt, page: Int) -> [u8] {
  require 0 <= page < @bytes.size / page_size
  claim result.size == page_size
  claim every at in 0..page_size { result[at] == @seen_in(excerpt, page * page_size + at) }

  if excerpt.get(page) is some(contents) { contents[..] } else { @bytes.chunk(page, page_size) }
}

// Copies the pages that were written between two frames, and undoes those writes in the copies.
// `later` may be `next_frame`, for the present. A page is copied from `rewound` if that has it, and
// otherwise from the present.
pub fn Pages.undone(self, earlier: Int, later: Int, rewound: Excerpt) -> Excerpt {
  require @oldest_frame <= earlier <= later <= @next_frame
  claim is_inside(result, @bytes.size)
  claim if @is_valid() { @has_undone(rewound, result, earlier, later) }

  var excerpt = Excerpt(), end = @mark_of(later)
  excerpt.reserve(min(end.dirtied - @mark_of(earlier).dirtied, @wear.size))
  for frame in reverse earlier..later {
    invariant is_inside(excerpt, @bytes.size) and end == @mark_of(frame)
    invariant if @is_valid() { @has_undone(rewound, excerpt, frame, later) }

    proof if @is_valid() { undoing(self, frame) }
    start = @mark_of(frame)
    @add_pages(edit excerpt, rewound, @whole_pages, start.whole_pages, end.whole_pages)
    @add_pages(edit excerpt, rewound, @pieces, start.pieces, end.pieces)
    restore_in(edit excerpt, @whole_pages, start.whole_pages, end.whole_pages)
    restore_in(edit excerpt, @pieces, start.pieces, end.pieces)
    end = start
  }

  excerpt
}

// Adds the page of each copy in first_copy..end_copy, unless the excerpt has it already.
fn Pages.add_pages<size>(
  self,
  edit excerpt: Excerpt,
  rewound: Excerpt,
  saved: Copies<size>,
  first_copy: Int,
  end_copy: Int,
) {
  claim @has_added(rewound, old excerpt, excerpt)
  claim has_pages_of(excerpt, saved, first_copy, end_copy)

  spec before = excerpt
  for number in first_copy..end_copy {
    invariant @has_added(rewound, before, excerpt)
    invariant has_pages_of(excerpt, saved, first_copy, number)

    prove every at in 0..max_heap_size {
      saved.earliest(first_copy, number + 1, at)
        == (saved.earliest(first_copy, number, at) else saved.earliest(number, number + 1, at))
    } by {
      copies.runs_join(saved, first_copy, number, number + 1, at)
    }

    page = saved.position_of(number) / page_size
    if not excerpt.has(page) {
      excerpt.get_or_insert(page, [0; page_size]).copy_from(@page_in(rewound, page))
    }
  }
}

// Puts the copies in first_copy..end_copy back in the excerpt's pages, newest first.
fn restore_in<size>(edit excerpt: Excerpt, saved: Copies<size>, first_copy: Int, end_copy: Int) {
  claim same_pages(excerpt, old excerpt)
  claim restores(saved, first_copy, end_copy, old excerpt, excerpt)

  spec before = excerpt
  for number in reverse first_copy..end_copy {
    invariant same_pages(excerpt, before) and restores(saved, number, end_copy, before, excerpt)

    at = saved.position_of(number)
    if edit excerpt.get(at / page_size) is some(page) {
      page[at % page_size..][..size].copy_from(saved.contents_of(number))
    }
  }
}

fn redo_in(edit excerpt: Excerpt, delta: Delta) {
  claim same_pages(excerpt, old excerpt) and redoes(delta, old excerpt, excerpt)

  spec before = excerpt
  for done, change in delta {
    invariant same_pages(excerpt, before) and redoes(delta[..done], before, excerpt)

    edit page = excerpt[change.piece / pieces_per_page]
    page.chunk(change.piece % pieces_per_page, piece_size).copy_from(change.contents)
  }
}
