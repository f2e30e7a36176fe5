// Finds how two frames differ without rolling back, by undoing frames in copies of a few pages.
part of pages

pub const pieces_per_page = page_size / piece_size

// Some of the heap's pages, by their numbers.
pub type Excerpt = Map<Int, [u8; page_size]>

// The same pages in two frames, which agree everywhere else.
pub data Comparison { from: Excerpt, to: Excerpt }

// Compares two frames, in either order, by the pages that were written between them. Here
// `next_frame` stands for the present bytes.
pub fn Pages.compare(self, from: Int, to: Int) -> Comparison {
  require @oldest_frame <= from <= @next_frame, @oldest_frame <= to <= @next_frame
  claim if @is_valid() { result.is_of(@bytes_in(from), @bytes_in(to)) }

  (earlier, later) = (min(from, to) - @oldest_frame, max(from, to) - @oldest_frame)
  var excerpt = @pages_written(@mark(earlier), @mark(later))
  spec written = excerpt
  proof if @is_valid() { unwritten_pages_agree(self, written, earlier, later) }
  if excerpt.is_empty() { return Comparison { from: Map(), to: Map() } }

  @undo_in(edit excerpt, later, @marks.size)
  after = copy excerpt
  @undo_in(edit excerpt, earlier, later)
  if from < to {
    Comparison { from: excerpt, to: after }
  } else {
    Comparison { from: after, to: excerpt }
  }
}

// The pages that were written between two marks, as they are at present.
fn Pages.pages_written(self, start: Mark, end: Mark) -> Excerpt {
  claim is_excerpt(result, @bytes)
  claim has_pages_of(result, @whole_pages, start.whole_pages, end.whole_pages)
  claim has_pages_of(result, @pieces, start.pieces, end.pieces)

  var excerpt = Excerpt()
  excerpt.reserve(min(end.dirtied - start.dirtied, @wear.size))
  add_pages(edit excerpt, @bytes, @whole_pages, start.whole_pages, end.whole_pages)
  add_pages(edit excerpt, @bytes, @pieces, start.pieces, end.pieces)
  excerpt
}

fn add_pages<size>(edit excerpt: Excerpt, bytes: [u8], saved: Copies<size>, from: Int, to: Int) {
  proved require is_excerpt(excerpt, bytes)
  claim is_excerpt(excerpt, bytes) and has_pages_of(excerpt, saved, from, to)
  claim every page: Int { excerpt.has(page) or not (old excerpt).has(page) }

  for number in from..to {
    invariant is_excerpt(excerpt, bytes) and has_pages_of(excerpt, saved, from, number)

    prove every at in 0..max_heap_size {
      saved.earliest(from, number + 1, at)
        == (saved.earliest(from, number, at) else saved.earliest(number, number + 1, at))
    } by {
      copies.runs_join(saved, from, number, number + 1, at)
    }

    page = saved.position_of(number) / page_size
    if not excerpt.has(page) {
      excerpt.get_or_insert(page, [0; page_size]).copy_from(bytes.chunk(page, page_size))
    }
  }
}

// Undoes the frames whose marks are in from..to, in just the pages that the excerpt has.
fn Pages.undo_in(self, edit excerpt: Excerpt, from: Int, to: Int) {
  proved require 0 <= from <= to <= @marks.size
  claim same_pages(excerpt, old excerpt)
  claim if @is_valid() and @shows(old excerpt, to) { @shows(excerpt, from) }

  spec before = excerpt
  for index in reverse from..to {
    invariant if @is_valid() and @shows(before, to) { @shows(excerpt, index) }

    proof if @is_valid() { undoing(self, index) }
    (start, end) = (@mark(index), @mark(index + 1))
    restore_in(edit excerpt, @whole_pages, start.whole_pages, end.whole_pages)
    restore_in(edit excerpt, @pieces, start.pieces, end.pieces)
  }
}

fn restore_in<size>(edit excerpt: Excerpt, saved: Copies<size>, from: Int, to: Int) {
  claim same_pages(excerpt, old excerpt) and restores(saved, from, to, old excerpt, excerpt)

  spec before = excerpt
  for number in reverse from..to {
    invariant same_pages(excerpt, before) and restores(saved, number, to, before, excerpt)

    at = saved.position_of(number)
    if edit excerpt.get(at / page_size) is some(page) {
      page[at % page_size..][..size].copy_from(saved.contents_of(number))
    }
  }
}
