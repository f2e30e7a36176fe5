// Lends bytes for writing, once the newest snapshot has their old contents.
//
// Most dirty pages have only a few bytes written, so a write saves just the pieces that it covers.
// Each also adds to its page's wear, and a page that's worn out is saved whole, once for the frame.
//
// Until the first snapshot there's nothing to go back to, so a page that's written counts as saved
// whole, and nothing is copied.
part of pages

const blank_page = [u8(0); page_size]

// A clean page has no wear. A piece adds 1, so a page is saved whole before its pieces take more
// room than that would. Fields tend to be written in runs, so one of those adds more.
const max_wear = 48
const field_wear = 20
const saved_whole = u8.max_value()

// Where a run of bytes ends.
type End = Int where 0 <= it <= max_heap_size

// The first `count` of these are the pages that were written since the newest snapshot.
data DirtyList { pages: List<u32>, count: Size = 0 }

// No byte has changed, apart from any in from..to.
pub spec fn same_outside(before: [u8], after: [u8], from: Int, to: Int) -> Bool {
  after.size == before.size
    and every at in 0..after.size { from <= at < to or after[at] == before[at] }
}

// Lends `size` bytes for writing, once they have been saved.
pub inline fn Pages.writable(edit self, at: Size, size: Size) -> edit [u8] {
  require at + size <= @bytes.size

  if size > 0 {
    if at % piece_size + size > piece_size {
      @save_range(at, at + size, 0)
    } else {
      @save_piece(at, 1)
    }
  }

  @bytes[at..at + size]
}

pub inline fn Pages.store32(edit self, at: Size, value: u32) {
  claim @bytes.le32(at) == value and same_outside(old @bytes, @bytes, at, at + 4)
  claim @can_undo(old self)

  @writable(at, 4).store_le32(0, value)
}

// Lends the piece that starts at `at`, which takes fewer tests than `writable` does.
pub inline fn Pages.writable_piece(edit self, at: Int) -> edit [u8] {
  require 0 <= at < @bytes.size and at % piece_size == 0

  @save_piece(at, 1)
  @bytes[at..at + piece_size]
}

// The first page is for what's written often, so it's always saved whole.
pub inline fn Pages.writable_first_page(edit self) -> edit [u8] {
  if @wear[0] != saved_whole { @save_page(0) }
  @bytes[..page_size]
}

// Sets every byte to 0. A page that's all zeros already isn't written, so it isn't saved.
pub fn Pages.wipe(edit self) {
  claim @bytes.size == (old @bytes).size and every byte in @bytes { byte == 0 }
  claim @can_undo(old self) and @has_no_window()

  @close_window()
  if not @marks.is_empty() { @releases.note_wipe(@next_frame - 1) }
  for page in 0..@wear.size {
    if @bytes.chunk(page, page_size) == blank_page { continue }
    @writable(page * page_size, page_size).fill(0)
  }
}

// A simd function is never inlined. That keeps each `set_i32` small enough that a game's own
// helpers around it still are, without which a match takes 1.5 times as long.
simd fn Pages.save_field(edit self, at: Position, size: FieldSize) {
  require at + size <= @bytes.size
  claim @has_saved(old self, at, at + size)

  page = at / page_size
  if at % piece_size + size > piece_size {
    @save_range(at, at + size, field_wear)
  } else if page > 0 and @wear[page - 1] == saved_whole {
    // The writes have most likely run on from that page, and will go on through this one.
    @save_page(page)
  } else {
    @save_piece(at, field_wear)
  }
}

inline fn Pages.save_piece(edit self, at: Position, extra_wear: u8) {
  require at < @bytes.size, extra_wear <= max_wear
  claim @has_saved(old self, at - at % piece_size, at - at % piece_size + piece_size)

  page = at / page_size
  wear = @wear[page]
  if wear <= max_wear - extra_wear and not @marks.is_empty() {
    spec before = self
    @dirty.set_wear(edit @wear[..], page, wear, wear + extra_wear)
    piece = u32(at / piece_size)
    @pieces.push(@bytes, piece)
    spec after = Ring { ..before.ring(), pieces: @pieces }
    proof pieces_added(before.ring(), before.wear, after, @wear, @bytes, piece, piece + 1)
  } else if wear != saved_whole {
    @save_page(page)
  }
}

fn Pages.save_range(edit self, from: Position, to: End, extra_wear: u8) {
  require from < to <= @bytes.size
  claim @has_saved(old self, from, to)

  spec before = self
  for page in from / page_size..(to - 1) / page_size + 1 {
    invariant @has_saved(before, from, min(to, page * page_size))

    wear = @wear[page]
    if wear == saved_whole { continue }
    first = max(from, page * page_size) / piece_size
    end = (min(to, (page + 1) * page_size) + piece_size - 1) / piece_size
    worn = Int(wear) + end - first + extra_wear
    if worn > max_wear or @marks.is_empty() {
      @save_page(page)
    } else {
      @save_run(page, u32(first), u32(end), u8(worn))
    }
  }
}

// Saves the pieces in first..end, which are all in one page.
inline fn Pages.save_run(edit self, page: Size, first: u32, end: u32, worn: u8) {
  require page < @wear.size
  proved require @wear[page] != saved_whole, worn != saved_whole
  proved require page * page_size <= first * piece_size, end * piece_size <= (page + 1) * page_size
  claim @has_saved(old self, first * piece_size, end * piece_size)

  spec before = self
  @dirty.set_wear(edit @wear[..], page, @wear[page], worn)
  @pieces.push_run(@bytes, first, end)
  spec after = Ring { ..before.ring(), pieces: @pieces }
  proof pieces_added(before.ring(), before.wear, after, @wear, @bytes, first, end)
}

fn Pages.save_page(edit self, page: Size) {
  require page < @wear.size
  claim @has_saved(old self, page * page_size, (page + 1) * page_size)

  spec before = self
  @dirty.set_wear(edit @wear[..], page, @wear[page], saved_whole)
  if @marks.is_empty() { return }
  @whole_pages.push(@bytes, u32(page))
  spec after = Ring { ..before.ring(), whole_pages: @whole_pages }
  proof page_added(before.ring(), before.wear, after, @wear, @bytes, page)
}

// Whether a page was clean is hard to predict, so it's always put in the list's next place, and
// then counted or not.
inline fn DirtyList.set_wear(edit self, edit wear: [u8], page: Size, before: u8, after: u8) {
  require page < wear.size
  proved require before == wear[page]
  claim wear == (old wear).with_item_at(page, after)
  claim if (old self).has_all(old wear) { @has_all(wear) }

  @pages[@count] = u32(page)
  @count += Int(before == 0)
  wear[page] = after
}

// Cleans the pages in the list, and returns how many there were.
fn DirtyList.clean(edit self, edit wear: [u8]) -> Size {
  claim if (old self).has_all(old wear) {
    @has_all(wear) and every level in wear { level == 0 }
  }

  for page in @pages[..@count] { wear[page] = 0 }

  replace(edit @count, 0)
}
