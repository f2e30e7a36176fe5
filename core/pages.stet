// A fixed run of bytes that can be rewound to any of its last few snapshots.
//
// The first write to a page after a snapshot marks the page dirty, and copies the old contents to
// that snapshot. So a snapshot holds just what's needed to undo the frame that followed it. No
// other module can write to the bytes, so no write can go unrecorded.
//
// Most dirty pages have only a few bytes written, so a page is saved a line at a time until it
// turns out to be busy.
import hint
import ./copies { Copies }

pub const page_size = 1024
const line_size = 64

// A set of a page's lines, with a bit for each.
type Lines = u16

const all_lines = Lines.max_value()

// How many snapshots are kept.
pub type History = Int where it >= 1

pub type RollbackError = too_old | not_saved

RollbackError is Shown {
  fn text(self) -> Text {
    match self {
      :too_old => "that frame is older than the arena's history"
      :not_saved => "that frame hasn't been saved yet"
    }
  }
}

// How far each count had got when a snapshot was taken. What came after undoes the later frames.
data Mark { lines: Int, whole_pages: Int, dirtied: Int }

// Stands in for the origin of a copy that a rollback has no use for.
const unneeded = u32.max_value()

pub type Pages {
  pub readonly bytes: List<u8>,

  // For each page, the lines that may be written without saving them first.
  dirty_lines: List<Lines>,

  // Within a frame, a page's lines are always saved before the whole page is.
  lines: Copies<line_size> = Copies(),
  whole_pages: Copies<page_size> = Copies(),

  // How many times a clean page has become dirty.
  dirtied: Int = 0,

  // There's a mark for each frame that can be restored.
  marks: Deque<Mark> = Deque(),
  pub readonly history: History,
  pub readonly oldest_frame: Int,
  pub readonly next_frame: Int,
}
  tested claim 0 <= @oldest_frame and @next_frame - @oldest_frame == @marks.size <= @history

pub fn Pages.new(take bytes: List<u8>, history: History, first_frame: Size) -> Pages {
  require bytes.size % page_size == 0
  tested claim result.history == history
  tested claim result.oldest_frame == first_frame and result.next_frame == first_frame

  // Until the first snapshot there's nothing to go back to, so no page needs saving.
  dirty_lines = List.filled(bytes.size / page_size, all_lines)
  Pages { bytes, dirty_lines, history, oldest_frame: first_frame, next_frame: first_frame }
}

// The number of pages that the snapshots hold, in whole or in part, between them.
pub fn Pages.saved_pages(self) -> Int { @dirtied - (@marks.first()?.dirtied else @dirtied) }

// Lends `size` bytes for writing, once they have been saved.
pub inline fn Pages.writable(edit self, at: Int, size: Int) -> edit [u8] {
  require 0 <= at, 0 <= size <= @bytes.size - at

  if size > 0 {
    if at % line_size + size > line_size {
      @save_range(at, at + size)
    } else if not @is_dirty(at) {
      @save_line(at)
    }
  }

  @bytes[at..at + size]
}

pub inline fn Pages.store32(edit self, at: Int, value: u32) {
  @writable(at, 4).store_le32(0, value)
}

inline fn Pages.is_dirty(self, at: Size) -> Bool {
  (@dirty_lines[at / page_size] & line_of(at)) != 0
}

fn line_of(at: Size) -> Lines { Lines(1) << (at % page_size / line_size) }

fn Pages.save_line(edit self, at: Size) {
  hint.no_inline()

  edit dirty = @dirty_lines[at / page_size]
  @dirtied += Int(dirty == 0)
  dirty |= line_of(at)
  @lines.push(@bytes, at - at % line_size)
}

fn Pages.save_range(edit self, from: Size, to: Size) {
  hint.no_inline()

  var at = from - from % line_size
  while at < to {
    page = at / page_size
    end = min(to, (page + 1) * page_size)
    if end - at > page_size / 2 {
      @save_page(page)
    } else {
      for line in at..end by line_size {
        if not @is_dirty(line) { @save_line(line) }
      }
    }

    at = end
  }
}

fn Pages.save_page(edit self, page: Size) {
  edit dirty = @dirty_lines[page]
  if dirty == all_lines { return }
  @dirtied += Int(dirty == 0)
  dirty = all_lines
  @whole_pages.push(@bytes, page * page_size)
}

// Saves the bytes as they are now, and returns the frame's number. If the ring is full, the oldest
// frame is forgotten.
pub fn Pages.snapshot(edit self) -> Int {
  tested claim result == old @next_frame and @next_frame == result + 1
  tested claim @oldest_frame == max(old @oldest_frame, @next_frame - @history)
  tested claim @bytes == old @bytes and @history == old @history

  if @marks.is_empty() { @dirty_lines.fill(0) } else { @mark_clean() }
  if @marks.size == @history {
    @marks.pop_front()
    @oldest_frame += 1
  }

  @marks.push_back(Mark { lines: @lines.end, whole_pages: @whole_pages.end, dirtied: @dirtied })
  @next_frame += 1
  @lines.drop_before(@marks[0].lines)
  @whole_pages.drop_before(@marks[0].whole_pages)
  @next_frame - 1
}

// Puts the bytes back as they were at a frame's snapshot, and forgets all later frames.
pub fn Pages.roll_back(edit self, frame: Int) fails RollbackError {
  tested claim fails == not (old @oldest_frame <= frame < old @next_frame)
  tested claim if fails { identical(self, old self) } else { @next_frame == frame + 1 }
  tested claim @oldest_frame == old @oldest_frame and @history == old @history

  if frame < @oldest_frame { fail :too_old }
  if frame >= @next_frame { fail :not_saved }

  @mark_clean()
  kept = frame - @oldest_frame + 1
  @cancel_later_copies(@marks[kept - 1].whole_pages)
  for index in reverse kept - 1..@marks.size { @undo_to(@marks[index]) }
  while @marks.size > kept { @marks.pop_back() }
  @next_frame = frame + 1
}

// Only the earliest copy of a page matters, so a page that every frame wrote is restored once. The
// pages that have a copy are left dirty, until `undo_to` reaches it.
fn Pages.cancel_later_copies(edit self, first: Int) {
  for number in first..@whole_pages.end {
    edit origin = @whole_pages.origin(number)
    edit dirty = @dirty_lines[origin / page_size]
    if dirty != 0 { origin = unneeded }
    dirty = all_lines
  }
}

// Undoes the one frame that followed a mark.
fn Pages.undo_to(edit self, mark: Mark) {
  for number in mark.whole_pages..@whole_pages.end {
    origin = @whole_pages.origin(number)
    if origin == unneeded { continue }
    @whole_pages.restore(number, edit @bytes)
    @dirty_lines[origin / page_size] = 0
  }

  for number in mark.lines..@lines.end { @lines.restore(number, edit @bytes) }
  @whole_pages.drop_from(mark.whole_pages)
  @lines.drop_from(mark.lines)
  @dirtied = mark.dirtied
}

// Cleans the pages that were written since the newest snapshot.
fn Pages.mark_clean(edit self) {
  mark = @marks[@marks.size - 1]
  for number in mark.lines..@lines.end { @dirty_lines[@lines.origin(number) / page_size] = 0 }
  for number in mark.whole_pages..@whole_pages.end {
    @dirty_lines[@whole_pages.origin(number) / page_size] = 0
  }
}
