// Why a rollback restores every byte: each frame differs from the next only where a copy was saved
// between their marks, and the earliest such copy has the frame's own bytes.
part of pages

// What's been saved, and the frames that it stands for.
spec data Ring {
  pieces: Copies<piece_size>,
  whole_pages: Copies<page_size>,
  marks: List<Mark>,
  frames: List<List<u8>>,
}

spec fn ring_of(
  pieces: Copies<piece_size>,
  whole_pages: Copies<page_size>,
  marks: Deque<Mark>,
  frames: List<List<u8>>,
) -> Ring {
  Ring { pieces, whole_pages, marks: marks.items(), frames }
}

spec fn Pages.ring(self) -> Ring { ring_of(@pieces, @whole_pages, @marks, @frames) }

// A frame's copies run from its own first ones to the next frame's.
spec fn Ring.first_piece(self, index: Int) -> Int {
  if 0 <= index < @marks.size { @marks[index].pieces } else { @pieces.next() }
}

spec fn Ring.first_page(self, index: Int) -> Int {
  if 0 <= index < @marks.size { @marks[index].whole_pages } else { @whole_pages.next() }
}

spec fn Ring.in_piece(self, index: Int, at: Int) -> u8? {
  @pieces.earliest(@first_piece(index), @first_piece(index + 1), at)
}

spec fn Ring.in_page(self, index: Int, at: Int) -> u8? {
  @whole_pages.earliest(@first_page(index), @first_page(index + 1), at)
}

// What undoing a frame puts at a byte, if anything.
spec fn Ring.saved(self, index: Int, at: Int) -> u8? {
  @in_piece(index, at) else @in_page(index, at)
}

spec fn Ring.newest(self) -> Int { @marks.size - 1 }

spec fn Ring.byte(self, index: Int, at: Int) -> u8 {
  if 0 <= index < @frames.size and 0 <= at < @frames[index].size { @frames[index][at] } else { 0 }
}

spec fn Ring.is_in_order(self, size: Int) -> Bool {
  0 < @marks.size == @frames.size
    and size <= max_heap_size
    and (every index in 0..@frames.size { @frames[index].size == size })
    and (every index in 0..@marks.size {
      @pieces.first <= @marks[index].pieces <= @pieces.next()
        and @whole_pages.first <= @marks[index].whole_pages <= @whole_pages.next()
    })
    and every later in 0..@marks.size {
      every index in 0..later {
        @marks[index].pieces <= @marks[later].pieces
          and @marks[index].whole_pages <= @marks[later].whole_pages
      }
    }
}

// Undoing a frame's copies turns the frame after it into that frame.
spec fn Ring.undoes(self, index: Int, size: Int) -> Bool {
  every at in 0..size {
    @byte(index, at) == (@saved(index, at) else @byte(index + 1, at))
  }
}

spec fn Ring.is_valid(self, wear: [u8]) -> Bool {
  opaque

  size = wear.size * page_size
  @is_in_order(size)
    and (every index in 0..@newest() { @undoes(index, size) })
    and (every at in 0..size {
      @saved(@newest(), at) is none or @saved(@newest(), at) == @byte(@newest(), at)
    })
    and every at in 0..size {
      (wear[at / page_size] == saved_whole) == (@in_page(@newest(), at) is not none)
    }
}

// Each byte that differs from the newest frame has been saved.
spec fn Ring.covers_changes_in(self, bytes: [u8]) -> Bool {
  every at in 0..bytes.size {
    bytes[at] == @byte(@newest(), at) or @saved(@newest(), at) is not none
  }
}

spec fn Pages.is_saved(self, at: Int) -> Bool {
  @marks.is_empty() or @ring().saved(@ring().newest(), at) is not none
}

// The bytes in from..to can be written, and so can all that could before.
spec fn Pages.has_saved(self, before: Pages, from: Int, to: Int) -> Bool {
  not before.is_valid()
    or @is_valid() and every at in 0..@bytes.size {
      @is_saved(at) or not (from <= at < to or before.is_saved(at))
    }
}

pub spec fn Pages.has_no_window(self) -> Bool { @window == closed }

pub spec fn Pages.window_region(self) -> Int { @window.key / (1 << 32) }

pub spec fn Pages.window_end(self) -> Int { @window.start + @window.word_starts + 3 }

spec fn Window.is_in_saved_page(self, wear: [u8]) -> Bool {
  wear.get(@start / page_size) == saved_whole and @start % page_size + @word_starts + 3 <= page_size
}

spec fn DirtyList.has_all(self, wear: [u8]) -> Bool {
  @count <= @pages.size
    and wear.size <= max_heap_size
    and every page in 0..wear.size { wear[page] == 0 or @pages[..@count].has(u32(page)) }
}

// Partway through a rollback from `now` to the frame `target`, the bytes are those of the frame
// `index`, apart from pages that an earlier copy is still to restore.
spec fn Ring.is_undone_to(self, index: Int, target: Int, now: [u8], bytes: [u8]) -> Bool {
  bytes.size == now.size and every at in 0..bytes.size {
    bytes[at] == (if index < @marks.size { @byte(index, at) } else { now[at] })
      or @whole_pages.earliest(@first_page(target), @first_page(index), at) is not none
  }
}

proof fn marks_are_in_order(ring: Ring, wear: [u8]) {
  require ring.is_valid(wear)
  claim ring.is_in_order(wear.size * page_size)
}

proof fn pieces_added(
  ring: Ring,
  wear: [u8],
  after: Ring,
  worn: [u8],
  bytes: [u8],
  from: Int,
  to: Int,
) {
  require after.marks == ring.marks,
    after.frames == ring.frames,
    identical(after.whole_pages, ring.whole_pages)
  require after.pieces.adds(ring.pieces, bytes, from, to)
  require bytes.size == wear.size * page_size <= max_heap_size, worn.size == wear.size
  require every page in 0..wear.size { (worn[page] == saved_whole) == (wear[page] == saved_whole) }
  require every at in 0..bytes.size {
    if from <= at / piece_size < to { wear[at / page_size] != saved_whole }
  }

  claim if ring.is_valid(wear) and ring.covers_changes_in(bytes) {
    after.is_valid(worn)
      and after.covers_changes_in(bytes)
      and after.saves_more(ring, bytes.size, from * piece_size, to * piece_size)
  } by {
    copies.adding(after.pieces, ring.pieces, bytes, from, to)
  }
}

proof fn page_added(ring: Ring, wear: [u8], after: Ring, worn: [u8], bytes: [u8], page: Int) {
  require after.marks == ring.marks,
    after.frames == ring.frames,
    identical(after.pieces, ring.pieces)
  require after.whole_pages.adds(ring.whole_pages, bytes, page, page + 1)
  require bytes.size == wear.size * page_size <= max_heap_size
  require 0 <= page < wear.size, worn == wear.with_item_at(page, saved_whole)
  claim if ring.is_valid(wear) and ring.covers_changes_in(bytes) {
    after.is_valid(worn)
      and after.covers_changes_in(bytes)
      and after.saves_more(ring, bytes.size, page * page_size, (page + 1) * page_size)
  } by {
    copies.adding(after.whole_pages, ring.whole_pages, bytes, page, page + 1)
  }
}

proof fn copies_moved(ring: Ring, wear: [u8], after: Ring, bytes: [u8]) {
  require after.marks == ring.marks, after.frames == ring.frames
  require after.pieces.is_end_of(ring.pieces, ring.pieces.first)
  require after.whole_pages.is_end_of(ring.whole_pages, ring.whole_pages.first)
  require bytes.size == wear.size * page_size
  claim if ring.is_valid(wear) and ring.covers_changes_in(bytes) {
    after.is_valid(wear) and after.covers_changes_in(bytes)
  }
}

// The newest frame has saved the bytes in from..to, and all that it had before.
spec fn Ring.saves_more(self, before: Ring, size: Int, from: Int, to: Int) -> Bool {
  every at in 0..size {
    @saved(@newest(), at) is not none
      or not (from <= at < to) and before.saved(@newest(), at) is none
  }
}

proof fn frame_added(
  ring: Ring,
  wear: [u8],
  after: Ring,
  clean: [u8],
  bytes: [u8],
  forgotten: Int,
) {
  require ring.marks.is_empty() or ring.is_valid(wear) and ring.covers_changes_in(bytes)
  require 0 <= forgotten <= ring.marks.size == ring.frames.size
  require bytes.size == wear.size * page_size <= max_heap_size
  require clean.size == wear.size, every level in clean { level == 0 }
  require after.frames == ring.frames[forgotten..] + [bytes], after.marks.size == after.frames.size
  require every index in 0..after.marks.size {
    after.marks[index].pieces == ring.first_piece(index + forgotten)
      and after.marks[index].whole_pages == ring.first_page(index + forgotten)
  }

  require after.pieces.is_end_of(ring.pieces, after.first_piece(0))
  require after.whole_pages.is_end_of(ring.whole_pages, after.first_page(0))
  claim after.is_valid(clean) and after.covers_changes_in(bytes)

  prove every index in 0..after.newest() { after.undoes(index, bytes.size) }
}

proof fn frame_undone(
  ring: Ring,
  wear: [u8],
  now: [u8],
  thinned: Copies<page_size>,
  target: Int,
  index: Int,
  later: [u8],
  bytes: [u8],
) {
  require ring.is_valid(wear), ring.covers_changes_in(now), 0 <= target <= index < ring.marks.size
  require bytes.size == later.size == wear.size * page_size
  require thinned.has_earliest_of(ring.whole_pages, ring.first_page(target)),
    thinned.next() == ring.whole_pages.next()
  require ring.is_undone_to(index + 1, target, now, later)
  require every at in 0..bytes.size {
    bytes[at]
      == (ring.in_piece(index, at)
        else thinned.earliest(ring.first_page(index), ring.first_page(index + 1), at)
        else later[at])
  }

  claim ring.is_undone_to(index, target, now, bytes)

  prove every at in 0..bytes.size {
    bytes[at] == ring.byte(index, at)
      or ring.whole_pages.earliest(ring.first_page(target), ring.first_page(index), at) is not none
  } by {
    copies.runs_join(
      ring.whole_pages,
      ring.first_page(target),
      ring.first_page(index),
      ring.first_page(index + 1),
      at,
    )
  }
}

proof fn frames_dropped(ring: Ring, wear: [u8], after: Ring, clean: [u8], target: Int) {
  require ring.is_valid(wear), 0 <= target < ring.marks.size == ring.frames.size
  require clean.size == wear.size, every level in clean { level == 0 }
  require after.marks == ring.marks[..=target], after.frames == ring.frames[..=target]
  require after.pieces.is_start_of(ring.pieces, ring.first_piece(target))
  require after.whole_pages.is_start_of(ring.whole_pages, ring.first_page(target))
  claim after.is_valid(clean)
}

// A byte of a frame. `next_frame` stands for the present.
pub spec fn Pages.byte_in(self, frame: Int, at: Int) -> u8 {
  if frame < @next_frame { @ring().byte(frame - @oldest_frame, at) } else { @bytes.get(at) else 0 }
}

proof fn undoing(pages: Pages, frame: Int) {
  spec index = frame - pages.oldest_frame

  require pages.is_valid(), pages.oldest_frame <= frame < pages.next_frame

  claim every at in 0..pages.bytes.size {
    pages.byte_in(frame, at) == (pages.ring().saved(index, at) else pages.byte_in(frame + 1, at))
  }
}
