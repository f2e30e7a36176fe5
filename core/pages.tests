fn blank(page_count: Size, history: History) -> Pages {
  Pages(List.filled(page_count * page_size, u8(0)), history, 0)
}

test "a write that straddles two pages is undone in both" {
  var pages = blank(2, 1)
  frame = pages.snapshot()
  pages.store32(0, 7)  // The first page is already dirty when the second is reached.
  pages.store32(page_size - 2, 0xffff_ffff)
  pages.roll_back(frame)
  expect pages.bytes.all(byte => byte == 0)
}

test "only the last few frames can be restored" {
  var pages = blank(1, 3)
  expect pages.roll_back(0) fails :not_saved
  for frame in 0..5 {
    pages.store32(0, u32(frame))
    expect pages.snapshot() == frame
  }

  expect pages.roll_back(each(Int.min_value(), -1, 1)) fails :too_old
  expect pages.roll_back(each(5, Int.max_value())) fails :not_saved
  pages.roll_back(2)
  expect pages.bytes.load_le32(0) == 2

  // Going back neither revives a forgotten frame nor keeps an undone one.
  expect pages.roll_back(1) fails :too_old
  expect pages.roll_back(3) fails :not_saved
}

test "a busy frame reuses the room of the last one that was forgotten" {
  var pages = blank(16, 4)
  for frame in 0..1000 {
    _ = pages.snapshot()
    pages.writable(0, if frame % 5 == 0 { 16 * page_size } else { 1 }).fill(1)

    // One busy frame's 16 pages are held at a time. The quiet frames' pieces are in one segment or
    // two, each of which is ended at its 129th, and has grown by an eighth at a time.
    expect pages.whole_pages.capacity() == 16 and pages.pieces.capacity() <= 2 * (129 + 129 / 8)
  }
}

fn fill_and_wipe(edit pages: Pages) {
  pages.writable(0, pages.bytes.size).fill(1)
  pages.wipe()
}

test "a wipe takes no room before the first snapshot" {
  var pages = blank(64, 4)
  fill_and_wipe(edit pages)
  expect pages.whole_pages.capacity() == 0 and pages.pieces.capacity() == 0
}

test "a wipe's room is given back when its frame is forgotten, even if smaller wipes follow" {
  history = each(1, 4)
  var pages = Pages(List.filled(64 * page_size, u8(1)), history, 0)
  _ = pages.snapshot()
  pages.wipe()
  wipes_again = each(false, true)
  for _ in 0..history {
    expect pages.copy_of(0).all(byte => byte == 1)
    _ = pages.snapshot()
    pages.writable(0, page_size).fill(2)
    if wipes_again { pages.wipe() }
  }

  expect pages.whole_pages.capacity() == history and pages.pieces.capacity() == 0
}

test "each of two wipes gives its room back in turn" {
  var pages = blank(64, 2)
  for _ in 0..2 {
    _ = pages.snapshot()
    fill_and_wipe(edit pages)
  }

  for pages_left in [64, 0] {
    _ = pages.snapshot()
    expect pages.whole_pages.capacity() == pages_left
  }
}

test "a wipe's room is given back when it's undone" {
  var pages = Pages(List.filled(64 * page_size, u8(1)), 9, 0)
  _ = pages.snapshot()
  pages.writable(0, page_size).fill(2)
  _ = pages.snapshot()
  pages.wipe()
  for _ in 0..each(0, 1, 3) { _ = pages.snapshot() }
  frame = each(0, 1)
  pages.roll_back(frame)
  expect pages.whole_pages.capacity() == frame
  pages.roll_back(0)
  expect pages.bytes.all(byte => byte == 1)
}

test "once a wipe is gone, a busy frame's room is kept for the next one again, but not for long" {
  var pages = blank(16, 2)
  _ = pages.snapshot()
  fill_and_wipe(edit pages)
  for _ in 0..2 { _ = pages.snapshot() }
  pages.writable(0, 16 * page_size).fill(1)
  for _ in 0..5 { _ = pages.snapshot() }
  expect pages.whole_pages.capacity() == 16
  for _ in 5..300 { _ = pages.snapshot() }
  expect pages.whole_pages.capacity() == 0
}

// What the snapshots really hold. `saved_pages()` is only a count that's kept beside it.
fn Pages.held_bytes(self) -> Int {
  (@pieces.end() - @pieces.first) * piece_size
    + (@whole_pages.end() - @whole_pages.first) * page_size
}

test "however often a page is written, it takes at most twice its size, and none before a snapshot" {
  var pages = blank(3, 1)
  frames = each(0, 1)
  for _ in 0..frames { _ = pages.snapshot() }
  (at, way) = (page_size + each(0, 15), each(0..3))
  for _ in 0..1000 {
    match way {
      0 => pages.store32(at, 1)
      1 => pages.writable(at, 100).fill(1)
      else => pages.writable_field(page_size, 2 * page_size, at, 4).fill(1)
    }
  }

  expect pages.saved_pages() == frames and pages.held_bytes() <= frames * 2 * page_size
}

test "a page that's saved by the piece in some frames and whole in others is undone to any of them" {
  var pages = blank(1, 4), kept = List<List<u8>>()
  for frame in 0..4 {
    _ = pages.snapshot()
    kept.push(pages.bytes)
    pages.store32(frame % 2 * piece_size, u32(frame + 1))
    if each(false, true) { pages.writable(0, page_size).fill(u8(frame + 10)) }
  }

  frame = each(0..4)
  pages.roll_back(frame)
  expect pages.bytes == kept[frame] and pages.wear == [0]
}

// The plain version copies every byte at every snapshot.
data FullCopy { frame: Int, bytes: List<u8>, written_since: Set<Int> = Set() }

type PageNumber = Int where 0 <= it <= 4
type SmallHistory = Int where 1 <= it <= 4
type Distance = Int where -1 <= it <= 5

// The ends of a write are given as a page boundary and a nudge, since mistakes gather there.
type Step = write(PageNumber, i8, PageNumber, i8, u8) | snapshot | back(Distance)

fn near_boundary(page: PageNumber, nudge: i8) -> Int {
  (page * page_size + nudge).clamp(0, 4 * page_size)
}

test "it agrees with a full copy of every frame" (
  history: SmallHistory,
  first_frame: u8,
  steps: List<Step>,
) {
  var bytes = List.filled_by(4 * page_size, at => u8(at % 251))
  var pages = Pages(bytes, history, first_frame), kept = List<FullCopy>(), next = Int(first_frame)
  for step in steps {
    match step {
      :write(page_a, nudge_a, page_b, nudge_b, value) => {
        (a, b) = (near_boundary(page_a, nudge_a), near_boundary(page_b, nudge_b))
        pages.writable(min(a, b), (a - b).abs()).fill(value)
        for at in min(a, b)..max(a, b) {
          bytes[at] = value
          if edit kept.last() is some(newest) { newest.written_since.add(at / page_size) }
        }
      }
      :snapshot => {
        expect pages.snapshot() == next
        kept.push(FullCopy { frame: next, bytes })
        if kept.size > history { kept.remove(0) }
        next += 1
      }
      :back(distance) => {
        frame = next - 1 - distance
        if kept.find_where(full => full.frame == frame) is some(index) {
          pages.roll_back(frame)
          kept.truncate(index + 1)
          kept[index].written_since = Set()
          bytes = kept[index].bytes
          next = frame + 1
        } else if frame >= next {
          expect pages.roll_back(frame) fails :not_saved
        } else {
          expect pages.roll_back(frame) fails :too_old
        }
      }
    }

    expect pages.bytes == bytes
    expect pages.saved_pages() == kept.sum(full => full.written_since.size)
    expect pages.held_bytes() <= pages.saved_pages() * 2 * page_size
  }
}
