// A fixed run of bytes that can be rewound to any of its last few snapshots.
//
// A write to a page after a snapshot marks the page dirty, and copies the old contents to that
// snapshot. So a snapshot holds just what's needed to undo the frame that followed it. No other
// module can write to the bytes, so no write can go unrecorded.
//
// Most dirty pages have only a few bytes written, so a write saves just the pieces that it covers.
// Each also adds to its page's wear, and a page that's worn out is saved whole, once for the frame.
//
// Until the first snapshot there's nothing to go back to, so a page that's written counts as saved
// whole, and nothing is copied.
part changes
part excerpts
part proofs/pages
part proofs/excerpts

import ./copies { Copies }
import ./links { Position, max_heap_size }

pub const page_size = 1024
pub const piece_size = 16
pub const pieces_per_page = page_size / piece_size

const blank_page = [u8(0); page_size]

// A clean page has no wear. A piece adds 1, so a page is saved whole before its pieces take more
// room than that would. Fields tend to be written in runs, so one of those adds more.
const max_wear = 48
const field_wear = 20
const saved_whole = u8.max_value()

// Spare room is given back once in this many snapshots, which has to be at most 300. Until then,
// a burst of writes can reuse the room of the one before.
const snapshots_between_releases = 256

// How many snapshots are kept.
pub type History = Int where it >= 1

pub type RollbackError = too_old | not_saved

RollbackError is Shown {
  fn text(self) -> Text {
    match self {
      :too_old => "that frame is older than the arena's history"
      :not_saved => "that frame hasn't been saved yet"
    }
  }
}

// How far each count had got when a snapshot was taken. What came after undoes the later frames.
data Mark { pieces: Int, whole_pages: Int, dirtied: Int }

// Where a run of bytes ends.
type End = Int where 0 <= it <= max_heap_size

// A field is a number in a region, and a region is a run of bytes that's known by where it starts.
pub type FieldSize = Int where 1 <= it <= 8
type Region = Int where 1 <= it < max_heap_size

// The part of the last region written that's in a page which is saved whole. Its fields need no
// more checks. It has at least 8 bytes, so that a field of any size fits, and it's measured by the
// places where 4 bytes can start, since that's the commonest size.
data Window { key: u64, start: Position, word_starts: WordStarts }

type WordStarts = Int where 5 <= it <= page_size

// No region starts at 0, so nothing is found in this.
const closed = Window { key: 0, start: 0, word_starts: 5 }

// The keys of two regions are far apart, so one comparison tests both the region and the offset.
inline fn key_of(region: Region, offset: Position) -> u64 { u64((region << 32) + offset) }

// The first `count` of these are the pages that were written since the newest snapshot.
data DirtyList { pages: List<u32>, count: Size = 0 }

pub type Pages {
  pub readonly bytes: List<u8>,
  window: Window = closed,
  wear: List<u8>,

  // Within a frame, a page's pieces are always saved before the whole page is.
  pieces: Copies<piece_size> = Copies(),
  whole_pages: Copies<page_size> = Copies(),

  // For each wipe that can still be undone, the frame that came before it. A wipe can save as much
  // as the whole heap, which is too much room to keep for later frames.
  wipes: Deque<Int> = Deque(),

  // Frame numbers wouldn't do for this, since rollbacks can keep them from advancing.
  snapshots_since_release: Size = 0,

  dirty: DirtyList,

  // The sum of its count over all the frames before.
  dirtied: Int = 0,

  // There's a mark for each frame that can be restored.
  marks: Deque<Mark> = Deque(),
  pub readonly history: History,
  pub readonly oldest_frame: Int,
  pub readonly next_frame: Int,

  // For proofs: all the bytes, as they were when each mark was made.
  pub readonly frames: ProofOnly<List<List<u8>>> = proof_only([]),
}
  where page_size <= bytes.size <= max_heap_size
    and bytes.size == wear.size * page_size
    and window.start + window.word_starts + 3 <= bytes.size
  claim 0 <= @oldest_frame and @next_frame - @oldest_frame == @marks.size <= @history
  claim @frames.size == @marks.size
  // Writing in the window needs nothing more to be saved.
  claim @window == closed or @window.is_in_saved_page(@wear)
  claim @window.start == @window.key / (1 << 32) + @window.key % (1 << 32)
  claim @dirty.has_all(@wear)

// Every byte of every frame can be restored. This isn't a claim on the type, since each program
// that edits lent bytes would then have to prove it.
pub spec fn Pages.is_valid(self) -> Bool {
  opaque

  @marks.is_empty() or @ring().is_valid(@wear) and @ring().covers_changes_in(@bytes)
}

// All that was written since `before` can be undone.
pub spec fn Pages.can_undo(self, before: Pages) -> Bool {
  @frames == before.frames and (@is_valid() or not before.is_valid())
}

pub fn Pages.new(take bytes: List<u8>, history: History, first_frame: Size) -> Pages {
  require bytes.size % page_size == 0
  claim result.bytes == bytes
    and result.frames.is_empty()
    and result.has_no_window()
    and result.is_valid()
  claim result.history == history
  claim result.oldest_frame == first_frame and result.next_frame == first_frame

  wear = List.filled(bytes.size / page_size, u8(0))
  dirty = DirtyList { pages: List.filled(wear.size + 1, u32(0)) }
  Pages { bytes, wear, dirty, history, oldest_frame: first_frame, next_frame: first_frame }
}

// The number of pages that the snapshots hold, in whole or in part, between them.
pub fn Pages.saved_pages(self) -> Int {
  oldest = @marks.first() else return 0
  @dirty.count + @dirtied - oldest.dirtied
}

// No byte has changed, apart from any in from..to.
pub spec fn same_outside(before: [u8], after: [u8], from: Int, to: Int) -> Bool {
  after.size == before.size
    and every at in 0..after.size { from <= at < to or after[at] == before[at] }
}

// Lends `size` bytes for writing, once they have been saved.
pub inline fn Pages.writable(edit self, at: Size, size: Size) -> edit [u8] {
  require at + size <= @bytes.size

  if size > 0 {
    if at % piece_size + size > piece_size {
      @save_range(at, at + size, 0)
    } else {
      @save_piece(at, 1)
    }
  }

  @bytes[at..at + size]
}

pub inline fn Pages.store32(edit self, at: Size, value: u32) {
  claim @bytes.le32(at) == value and same_outside(old @bytes, @bytes, at, at + 4)
  claim @can_undo(old self)

  @writable(at, 4).store_le32(0, value)
}

// Lends the piece that starts at `at`, which takes fewer tests than `writable` does.
pub inline fn Pages.writable_piece(edit self, at: Int) -> edit [u8] {
  require 0 <= at < @bytes.size and at % piece_size == 0

  @save_piece(at, 1)
  @bytes[at..at + piece_size]
}

// The first page is for what's written often, so it's always saved whole.
pub inline fn Pages.writable_first_page(edit self) -> edit [u8] {
  if @wear[0] != saved_whole { @save_page(0) }
  @bytes[..page_size]
}

// Sets every byte to 0. A page that's all zeros already isn't written, so it isn't saved.
pub fn Pages.wipe(edit self) {
  claim @bytes.size == (old @bytes).size and every byte in @bytes { byte == 0 }
  claim @can_undo(old self) and @has_no_window()

  @close_window()
  newest = @next_frame - 1
  if not @marks.is_empty() and @wipes.last() != newest { @wipes.push_back(newest) }
  for page in 0..@wear.size {
    if @bytes.chunk(page, page_size) == blank_page { continue }
    @writable(page * page_size, page_size).fill(0)
  }
}

// Stops keeping track of any wipe that was just forgotten or undone, and returns whether there was
// one. After a snapshot or a rollback, nothing has been written since the newest frame.
fn Pages.drop_wipes(edit self) -> Bool {
  count = @wipes.size
  while @wipes.first() is some(frame) and frame < @oldest_frame { @wipes.pop_front() }
  while @wipes.last() is some(frame) and frame >= @next_frame - 1 { @wipes.pop_back() }
  @wipes.size < count
}

// Gives back the room that no frame is using.
fn Pages.release(edit self) {
  claim @can_undo(old self)

  spec before = self
  @snapshots_since_release = 0
  @pieces.shrink()
  @whole_pages.shrink()
  spec after = Ring { ..before.ring(), pieces: @pieces, whole_pages: @whole_pages }
  proof copies_moved(before.ring(), @wear, after, @bytes)
}

// Returns a field's position, if it's in the window.
pub inline fn Pages.find_in_window(self, region: Region, offset: Int, size: FieldSize) -> Int? {
  claim if result is some(at) {
    @window_region() == region
      and at == region + offset
      and 0 <= offset
      and @window.start <= at
      and at + size <= @window_end()
  }

  if not 0 <= offset < max_heap_size { return none }
  distance = key_of(region, offset) -% @window.key
  if distance < u64(@window.word_starts + (4 - size)) {
    @window.start + Int(distance)
  } else {
    none
  }
}

// Writes a field if it's in the window, and returns whether it was.
pub inline fn Pages.write_in_window(
  edit self,
  region: Region,
  offset: Int,
  size: FieldSize,
  store: fn(edit [u8]),
) -> Bool {
  at = @find_in_window(region, offset, size) else return false
  store(edit @bytes[at..at + size])
  true
}

// Lends a field for writing, and moves the window there if its page is saved whole. The caller has
// to close the window if the region ceases to be one.
pub inline fn Pages.writable_field(
  edit self,
  region: Region,
  region_end: End,
  at: Position,
  size: FieldSize,
) -> edit [u8] {
  require region <= at and at + size <= region_end <= @bytes.size

  page_start = at & ~(page_size - 1)
  page_end = page_start + page_size
  if @wear[at / page_size] == saved_whole and at + size <= page_end {
    start = max(page_start, region)
    word_starts = min(page_end, region_end) - start - 3
    if word_starts >= 5 {
      @window = Window { key: key_of(region, start - region), start, word_starts }
    }
  } else {
    @save_field(at, size)
  }

  @bytes[at..at + size]
}

pub fn Pages.close_window(edit self) { @window = closed }

// A simd function is never inlined. That keeps each `set_i32` small enough that a game's own
// helpers around it still are, without which a match takes 1.5 times as long.
simd fn Pages.save_field(edit self, at: Position, size: FieldSize) {
  require at + size <= @bytes.size
  claim @has_saved(old self, at, at + size)

  page = at / page_size
  if at % piece_size + size > piece_size {
    @save_range(at, at + size, field_wear)
  } else if page > 0 and @wear[page - 1] == saved_whole {
    // The writes have most likely run on from that page, and will go on through this one.
    @save_page(page)
  } else {
    @save_piece(at, field_wear)
  }
}

inline fn Pages.save_piece(edit self, at: Position, extra_wear: u8) {
  require at < @bytes.size, extra_wear <= max_wear
  claim @has_saved(old self, at - at % piece_size, at - at % piece_size + piece_size)

  page = at / page_size
  wear = @wear[page]
  if wear <= max_wear - extra_wear and not @marks.is_empty() {
    spec before = self
    @dirty.set_wear(edit @wear[..], page, wear, wear + extra_wear)
    piece = u32(at / piece_size)
    @pieces.push(@bytes, piece)
    spec after = Ring { ..before.ring(), pieces: @pieces }
    proof pieces_added(before.ring(), before.wear, after, @wear, @bytes, piece, piece + 1)
  } else if wear != saved_whole {
    @save_page(page)
  }
}

fn Pages.save_range(edit self, from: Position, to: End, extra_wear: u8) {
  require from < to <= @bytes.size
  claim @has_saved(old self, from, to)

  spec before = self
  for page in from / page_size..(to - 1) / page_size + 1 {
    invariant @has_saved(before, from, min(to, page * page_size))

    wear = @wear[page]
    if wear == saved_whole { continue }
    first = max(from, page * page_size) / piece_size
    end = (min(to, (page + 1) * page_size) + piece_size - 1) / piece_size
    worn = Int(wear) + end - first + extra_wear
    if worn > max_wear or @marks.is_empty() {
      @save_page(page)
    } else {
      @save_run(page, u32(first), u32(end), u8(worn))
    }
  }
}

// Saves the pieces in first..end, which are all in one page.
inline fn Pages.save_run(edit self, page: Size, first: u32, end: u32, worn: u8) {
  require page < @wear.size
  proved require @wear[page] != saved_whole, worn != saved_whole
  proved require page * page_size <= first * piece_size, end * piece_size <= (page + 1) * page_size
  claim @has_saved(old self, first * piece_size, end * piece_size)

  spec before = self
  @dirty.set_wear(edit @wear[..], page, @wear[page], worn)
  @pieces.push_run(@bytes, first, end)
  spec after = Ring { ..before.ring(), pieces: @pieces }
  proof pieces_added(before.ring(), before.wear, after, @wear, @bytes, first, end)
}

fn Pages.save_page(edit self, page: Size) {
  require page < @wear.size
  claim @has_saved(old self, page * page_size, (page + 1) * page_size)

  spec before = self
  @dirty.set_wear(edit @wear[..], page, @wear[page], saved_whole)
  if @marks.is_empty() { return }
  @whole_pages.push(@bytes, u32(page))
  spec after = Ring { ..before.ring(), whole_pages: @whole_pages }
  proof page_added(before.ring(), before.wear, after, @wear, @bytes, page)
}

// Saves the bytes as they are now, and returns the frame's number. If the ring is full, the oldest
// frame is forgotten.
pub fn Pages.snapshot(edit self) -> Int {
  claim result == old @next_frame and @next_frame == result + 1
  claim @oldest_frame == max(old @oldest_frame, @next_frame - @history)
  claim @bytes == old @bytes and @history == old @history
  claim @frames == (old @frames)[@oldest_frame - old @oldest_frame..] + [@bytes]
  claim @has_no_window() and if (old self).is_valid() { @is_valid() }

  @close_window()
  spec before = self
  @dirtied += @dirty.clean(edit @wear[..])
  if @marks.size == @history {
    @marks.pop_front()
    @oldest_frame += 1
  }

  @marks.push_back(Mark {
    pieces: @pieces.end(),
    whole_pages: @whole_pages.end(),
    dirtied: @dirtied,
  })

  @next_frame += 1
  spec forgotten = @oldest_frame - before.oldest_frame
  @frames = proof_only(@frames[forgotten..] + [@bytes])
  @pieces.end_frame(@bytes.size)
  @whole_pages.end_frame(@bytes.size)
  @pieces.drop_before(@marks[0].pieces)
  @whole_pages.drop_before(@marks[0].whole_pages)
  spec after = ring_of(@pieces, @whole_pages, @marks, @frames)
  proof if before.is_valid() {
    frame_added(before.ring(), before.wear, after, @wear, @bytes, forgotten)
  }

  @snapshots_since_release += 1
  is_wipe_gone = not @wipes.is_empty() and @drop_wipes()
  if is_wipe_gone or @snapshots_since_release == snapshots_between_releases { @release() }
  @next_frame - 1
}

// Puts the bytes back as they were at a frame's snapshot, and forgets all later frames.
pub fn Pages.roll_back(edit self, frame: Int) fails RollbackError {
  claim fails == not (old @oldest_frame <= frame < old @next_frame)
  claim if fails { identical(self, old self) } else { @next_frame == frame + 1 }
  claim @oldest_frame == old @oldest_frame and @history == old @history
  claim if succeeds {
    @frames == (old @frames)[..=frame - @oldest_frame] and @has_no_window()
  }

  claim if succeeds and (old self).is_valid() {
    @is_valid() and @bytes == (old @frames)[frame - @oldest_frame]
  }

  @check_frame(frame)
  @close_window()
  spec before = self
  spec ring = @ring()
  _ = @dirty.clean(edit @wear[..])
  target = frame - @oldest_frame
  @whole_pages.cancel_repeats(@marks[target].whole_pages, edit @wear[..])
  spec thinned = @whole_pages
  for index in reverse target..@marks.size {
    invariant @pieces.is_start_of(ring.pieces, ring.first_piece(index))
    invariant @whole_pages.is_start_of(thinned, ring.first_page(index))

    // The bytes are those of the last frame undone, but for pages whose kept copy is still to come.
    invariant if before.is_valid() { ring.is_undone_to(index, target, before.bytes, @bytes) }

    spec later = @bytes
    mark = @marks[index]
    @whole_pages.restore_from(mark.whole_pages, edit @bytes[..])
    @pieces.restore_from(mark.pieces, edit @bytes[..])
    proof if before.is_valid() {
      frame_undone(ring, before.wear, before.bytes, thinned, target, index, later, @bytes)
    }
  }

  @dirtied = @marks[target].dirtied
  while @marks.size > target + 1 {
    invariant target < @marks.size <= ring.marks.size
      and @marks.items() == ring.marks[..@marks.size]

    @marks.pop_back()
  }

  @next_frame = frame + 1
  @frames = proof_only(@frames[..=target])
  spec after = ring_of(@pieces, @whole_pages, @marks, @frames)
  proof if before.is_valid() {
    marks_are_in_order(ring, before.wear)
    frames_dropped(ring, before.wear, after, @wear, target)
    prove @bytes == ring.frames[target]
  }

  if not @wipes.is_empty() and @drop_wipes() { @release() }
}

// Refuses a frame that can't be restored.
pub fn Pages.check_frame(self, frame: Int) fails RollbackError {
  if frame < @oldest_frame { fail :too_old }
  if frame >= @next_frame { fail :not_saved }
}

// The bytes as they were at a frame's snapshot.
pub fn Pages.copy_of(self, frame: Int) -> List<u8> fails RollbackError {
  claim if succeeds and @is_valid() { result == @frames[frame - @oldest_frame] }

  @check_frame(frame)
  var bytes = copy @bytes
  for later in reverse frame..@next_frame {
    invariant if @is_valid() {
      every at in 0..bytes.size { bytes[at] == @byte_in(later, at) }
    }

    (start, end) = (@mark_of(later), @mark_of(later + 1))
    @whole_pages.restore_run(start.whole_pages, end.whole_pages, edit bytes[..])
    @pieces.restore_run(start.pieces, end.pieces, edit bytes[..])
  }

  bytes
}

// `next_frame` stands for the present.
fn Pages.mark_of(self, frame: Int) -> Mark {
  if frame < @next_frame { return @marks[frame - @oldest_frame] }
  Mark { pieces: @pieces.end(), whole_pages: @whole_pages.end(), dirtied: @dirtied + @dirty.count }
}

// Whether a page was clean is hard to predict, so it's always put in the list's next place, and
// then counted or not.
inline fn DirtyList.set_wear(edit self, edit wear: [u8], page: Size, before: u8, after: u8) {
  require page < wear.size
  proved require before == wear[page]
  claim wear == (old wear).with_item_at(page, after)
  claim if (old self).has_all(old wear) { @has_all(wear) }

  @pages[@count] = u32(page)
  @count += Int(before == 0)
  wear[page] = after
}

// Cleans the pages in the list, and returns how many there were.
fn DirtyList.clean(edit self, edit wear: [u8]) -> Size {
  claim if (old self).has_all(old wear) {
    @has_all(wear) and every level in wear { level == 0 }
  }

  for page in @pages[..@count] { wear[page] = 0 }

  replace(edit @count, 0)
}
