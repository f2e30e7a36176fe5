// A fixed run of bytes that can be rewound to any of its last few snapshots.
//
// The first write to a page after a snapshot marks the page dirty, and copies its old contents to
// that snapshot. So a snapshot holds just what's needed to undo the frame that followed it. No
// other module can write to the bytes, so no write can go unrecorded.

pub const page_size = 1024

// How many snapshots are kept.
pub type History = Int where it >= 1

pub type RollbackError = too_old | not_saved

RollbackError is Shown {
  fn text(self) -> Text {
    match self {
      :too_old => "that frame is older than the arena's history"
      :not_saved => "that frame hasn't been saved yet"
    }
  }
}

// A page's contents as they were at a snapshot. They are at `copy_at` in `Pages.copies`.
data SavedPage { page: Size, copy_at: Size }

pub type Pages {
  pub readonly bytes: List<u8>,

  // Whether each page may be written without saving it first.
  is_dirty: List<Bool>,

  // The frames in oldest_frame..next_frame can be restored. Frame n's pages are at n % ring.size.
  ring: List<List<SavedPage>>,
  pub readonly oldest_frame: Int,
  pub readonly next_frame: Int,

  // All snapshots share one pool of copies, so that a busy frame doesn't enlarge every slot of the
  // ring in turn. The copy that was released last is reused first, while it's still in the cache.
  copies: List<u8> = [],
  spare_copies: List<Size> = [],
}
  claim 0 <= @oldest_frame <= @next_frame <= @oldest_frame + @ring.size

pub fn Pages.new(take bytes: List<u8>, history: History, first_frame: Size) -> Pages {
  require bytes.size % page_size == 0
  claim result.history() == history
  claim result.oldest_frame == first_frame and result.next_frame == first_frame

  // Until the first snapshot there's nothing to go back to, so no page needs saving.
  is_dirty = List.filled(bytes.size / page_size, true)
  ring = List.filled(history, List<SavedPage>())
  Pages { bytes, is_dirty, ring, oldest_frame: first_frame, next_frame: first_frame }
}

pub fn Pages.history(self) -> Int { @ring.size }

// The number of page copies that all the snapshots hold between them.
pub fn Pages.saved_pages(self) -> Int { @copies.size / page_size - @spare_copies.size }

// Lends `size` bytes for writing, once their pages have been saved.
pub inline fn Pages.writable(edit self, at: Int, size: Int) -> edit [u8] {
  require 0 <= at, 0 <= size <= @bytes.size - at

  if size > 0 {
    first = at / page_size
    last = (at + size - 1) / page_size
    if first != last or not @is_dirty[first] { @save_pages(first, last) }
  }

  @bytes[at..at + size]
}

pub inline fn Pages.store32(edit self, at: Int, value: u32) {
  @writable(at, 4).store_le32(0, value)
}

fn Pages.save_pages(edit self, first: Size, last: Size) {
  for page in first..=last {
    if @is_dirty[page] { continue }
    @is_dirty[page] = true
    copy_at = @spare_copies.pop() else {
      @copies.grow_by(page_size, 0)
      @copies.size - page_size
    }

    @copies[copy_at..copy_at + page_size].copy_from(@bytes.chunk(page, page_size))
    @ring[@slot(@next_frame - 1)].push(SavedPage { page, copy_at })
  }
}

// Saves the bytes as they are now, and returns the frame's number. If the ring is full, the oldest
// frame is forgotten.
pub fn Pages.snapshot(edit self) -> Int {
  claim result == old @next_frame and @next_frame == result + 1
  claim @oldest_frame == max(old @oldest_frame, @next_frame - @history())
  claim @bytes == old @bytes and @history() == (old self).history()

  if @oldest_frame == @next_frame { @is_dirty.fill(false) } else { @mark_clean(@next_frame - 1) }
  if @next_frame - @oldest_frame == @ring.size {
    @release(@oldest_frame)
    @oldest_frame += 1
  }

  @next_frame += 1
  @next_frame - 1
}

// Puts the bytes back as they were at a frame's snapshot, and forgets all later frames.
pub fn Pages.roll_back(edit self, frame: Int) fails RollbackError {
  claim fails == not (old @oldest_frame <= frame < old @next_frame)
  claim if fails { identical(self, old self) } else { @next_frame == frame + 1 }
  claim @oldest_frame == old @oldest_frame and @history() == (old self).history()

  if frame < @oldest_frame { fail :too_old }
  if frame >= @next_frame { fail :not_saved }

  // The earliest copy of a page is the one that's wanted. Going forward and skipping the pages that
  // are done restores each page once, however many frames wrote to it. The dirty flags are borrowed
  // to say which are done.
  @mark_clean(@next_frame - 1)
  for undone in frame..@next_frame {
    for saved in @ring[@slot(undone)] {
      if @is_dirty[saved.page] { continue }
      @is_dirty[saved.page] = true
      @bytes.chunk(saved.page, page_size).copy_from(@copies[saved.copy_at..][..page_size])
    }
  }

  for undone in frame..@next_frame {
    @mark_clean(undone)
    @release(undone)
  }

  @next_frame = frame + 1
}

fn Pages.slot(self, frame: Int) -> Int { frame % @ring.size }

fn Pages.mark_clean(edit self, frame: Int) {
  for saved in @ring[@slot(frame)] { @is_dirty[saved.page] = false }
}

// Returns a frame's copies to the pool.
fn Pages.release(edit self, frame: Int) {
  slot = @slot(frame)
  for saved in @ring[slot] { @spare_copies.push(saved.copy_at) }
  @ring[slot].clear()
}
