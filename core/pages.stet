// A fixed run of bytes that can be rewound to any of its last few snapshots.
//
// A write after a snapshot first copies the old contents to that snapshot. So a snapshot holds just
// what's needed to undo the frame that followed it. No other module can write to the bytes, so no
// write can go unrecorded.
//
// This file takes the snapshots, goes back to them, and gives back their spare room when
// releases.stet says to. The parts have the rest:
// - writing.stet saves what's about to be written, by the piece or by the page.
// - window.stet lets a run of fields in one block skip those checks.
// - changes.stet writes a patch's pieces.
// - excerpts.stet looks at past frames without rolling back.
part writing
part window
part changes
part excerpts
part proofs/pages
part proofs/excerpts

import ./copies { Copies }
import ./links { Position, max_heap_size }
import ./releases { Schedule }

pub const page_size = 1024
pub const piece_size = 16
pub const pieces_per_page = page_size / piece_size

// How many snapshots are kept.
pub type History = Int where it >= 1

pub type RollbackError = too_old | not_saved

RollbackError is Shown {
  fn text(self) -> Text {
    match self {
      :too_old => "that frame is older than the arena's history"
      :not_saved => "that frame hasn't been saved yet"
    }
  }
}

// How far each count had got when a snapshot was taken. What came after undoes the later frames.
data Mark { pieces: Int, whole_pages: Int, dirtied: Int }

pub type Pages {
  pub readonly bytes: List<u8>,
  window: Window = closed,
  wear: List<u8>,

  // Within a frame, a page's pieces are always saved before the whole page is.
  pieces: Copies<piece_size> = Copies(),
  whole_pages: Copies<page_size> = Copies(),

  // When the spare room in those two is given back.
  releases: Schedule = Schedule(),

  dirty: DirtyList,

  // The sum of its count over all the frames before.
  dirtied: Int = 0,

  // There's a mark for each frame that can be restored.
  marks: Deque<Mark> = Deque(),
  pub readonly history: History,
  pub readonly oldest_frame: Int,
  pub readonly next_frame: Int,

  // For proofs: all the bytes, as they were when each mark was made.
  pub readonly frames: ProofOnly<List<List<u8>>> = proof_only([]),
}
  where page_size <= bytes.size <= max_heap_size
    and bytes.size == wear.size * page_size
    and window.start + window.word_starts + 3 <= bytes.size
  claim 0 <= @oldest_frame and @next_frame - @oldest_frame == @marks.size <= @history
  claim @frames.size == @marks.size
  // Writing in the window needs nothing more to be saved.
  claim @window == closed or @window.is_in_saved_page(@wear)
  claim @window.start == @window.key / (1 << 32) + @window.key % (1 << 32)
  claim @dirty.has_all(@wear)

// Every byte of every frame can be restored. This isn't a claim on the type, since each program
// that edits lent bytes would then have to prove it.
pub spec fn Pages.is_valid(self) -> Bool {
  opaque

  @marks.is_empty() or @ring().is_valid(@wear) and @ring().covers_changes_in(@bytes)
}

// All that was written since `before` can be undone.
pub spec fn Pages.can_undo(self, before: Pages) -> Bool {
  @frames == before.frames and (@is_valid() or not before.is_valid())
}

pub fn Pages.new(take bytes: List<u8>, history: History, first_frame: Size) -> Pages {
  require bytes.size % page_size == 0
  claim result.bytes == bytes
    and result.frames.is_empty()
    and result.has_no_window()
    and result.is_valid()
  claim result.history == history
  claim result.oldest_frame == first_frame and result.next_frame == first_frame

  wear = List.filled(bytes.size / page_size, u8(0))
  dirty = DirtyList { pages: List.filled(wear.size + 1, u32(0)) }
  Pages { bytes, wear, dirty, history, oldest_frame: first_frame, next_frame: first_frame }
}

// The number of pages that the snapshots hold, in whole or in part, between them.
pub fn Pages.saved_pages(self) -> Int {
  oldest = @marks.first() else return 0
  @dirty.count + @dirtied - oldest.dirtied
}

// Saves the bytes as they are now, and returns the frame's number. If the history is full, the
// oldest frame is forgotten.
pub fn Pages.snapshot(edit self) -> Int {
  claim result == old @next_frame and @next_frame == result + 1
  claim @oldest_frame == max(old @oldest_frame, @next_frame - @history)
  claim @bytes == old @bytes and @history == old @history
  claim @frames == (old @frames)[@oldest_frame - old @oldest_frame..] + [@bytes]
  claim @has_no_window() and if (old self).is_valid() { @is_valid() }

  @close_window()
  spec before = self
  @dirtied += @dirty.clean(edit @wear[..])
  if @marks.size == @history {
    @marks.pop_front()
    @oldest_frame += 1
  }

  @marks.push_back(Mark {
    pieces: @pieces.end(),
    whole_pages: @whole_pages.end(),
    dirtied: @dirtied,
  })

  @next_frame += 1
  spec forgotten = @oldest_frame - before.oldest_frame
  @frames = proof_only(@frames[forgotten..] + [@bytes])
  @pieces.end_frame(@bytes.size)
  @whole_pages.end_frame(@bytes.size)
  @pieces.drop_before(@marks[0].pieces)
  @whole_pages.drop_before(@marks[0].whole_pages)
  spec after = ring_of(@pieces, @whole_pages, @marks, @frames)
  proof if before.is_valid() {
    frame_added(before.ring(), before.wear, after, @wear, @bytes, forgotten)
  }

  if @releases.note_snapshot(@oldest_frame) { @release() }
  @next_frame - 1
}

// Puts the bytes back as they were at a frame's snapshot, and forgets all later frames.
pub fn Pages.roll_back(edit self, frame: Int) fails RollbackError {
  claim fails == not (old @oldest_frame <= frame < old @next_frame)
  claim if fails { identical(self, old self) } else { @next_frame == frame + 1 }
  claim @oldest_frame == old @oldest_frame and @history == old @history
  claim if succeeds {
    @frames == (old @frames)[..=frame - @oldest_frame] and @has_no_window()
  }

  claim if succeeds and (old self).is_valid() {
    @is_valid() and @bytes == (old @frames)[frame - @oldest_frame]
  }

  @check_frame(frame)
  @close_window()
  spec before = self
  spec ring = @ring()
  _ = @dirty.clean(edit @wear[..])
  target = frame - @oldest_frame
  @whole_pages.cancel_repeats(@marks[target].whole_pages, edit @wear[..])
  spec thinned = @whole_pages
  for index in reverse target..@marks.size {
    invariant @pieces.is_start_of(ring.pieces, ring.first_piece(index))
    invariant @whole_pages.is_start_of(thinned, ring.first_page(index))

    // The bytes are those of the last frame undone, but for pages whose kept copy is still to come.
    invariant if before.is_valid() { ring.is_undone_to(index, target, before.bytes, @bytes) }

    spec later = @bytes
    mark = @marks[index]
    @whole_pages.restore_from(mark.whole_pages, edit @bytes[..])
    @pieces.restore_from(mark.pieces, edit @bytes[..])
    proof if before.is_valid() {
      frame_undone(ring, before.wear, before.bytes, thinned, target, index, later, @bytes)
    }
  }

  @dirtied = @marks[target].dirtied
  while @marks.size > target + 1 {
    invariant target < @marks.size <= ring.marks.size
      and @marks.items() == ring.marks[..@marks.size]

    @marks.pop_back()
  }

  @next_frame = frame + 1
  @frames = proof_only(@frames[..=target])
  spec after = ring_of(@pieces, @whole_pages, @marks, @frames)
  proof if before.is_valid() {
    marks_are_in_order(ring, before.wear)
    frames_dropped(ring, before.wear, after, @wear, target)
    prove @bytes == ring.frames[target]
  }

  if @releases.note_rollback(frame) { @release() }
}

// Gives back the room that no frame is using.
fn Pages.release(edit self) {
  claim @can_undo(old self)

  spec before = self
  @pieces.shrink()
  @whole_pages.shrink()
  spec after = Ring { ..before.ring(), pieces: @pieces, whole_pages: @whole_pages }
  proof copies_moved(before.ring(), @wear, after, @bytes)
}

// Refuses a frame that can't be restored.
pub fn Pages.check_frame(self, frame: Int) fails RollbackError {
  if frame < @oldest_frame { fail :too_old }
  if frame >= @next_frame { fail :not_saved }
}

// The bytes as they were at a frame's snapshot.
pub fn Pages.copy_of(self, frame: Int) -> List<u8> fails RollbackError {
  claim if succeeds and @is_valid() { result == @frames[frame - @oldest_frame] }

  @check_frame(frame)
  var bytes = copy @bytes
  for later in reverse frame..@next_frame {
    invariant if @is_valid() {
      every at in 0..bytes.size { bytes[at] == @byte_in(later, at) }
    }

    (start, end) = (@mark_of(later), @mark_of(later + 1))
    @whole_pages.restore_run(start.whole_pages, end.whole_pages, edit bytes[..])
    @pieces.restore_run(start.pieces, end.pieces, edit bytes[..])
  }

  bytes
}

// `next_frame` stands for the present.
fn Pages.mark_of(self, frame: Int) -> Mark {
  if frame < @next_frame { return @marks[frame - @oldest_frame] }
  Mark { pieces: @pieces.end(), whole_pages: @whole_pages.end(), dirtied: @dirtied + @dirty.count }
}
