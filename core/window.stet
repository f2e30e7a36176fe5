// A game mostly writes several fields of one block in a row. The window remembers where the last
// one was, so that the rest take one comparison each, and skip both the saving and the caller's own
// checks.
part of pages

// A field is a number in a region, and a region is a run of bytes that's known by where it starts.
pub type FieldSize = Int where 1 <= it <= 8
type Region = Int where 1 <= it < max_heap_size

// The part of the last region written that's in a page which is saved whole. Its fields need no
// more checks. It has at least 8 bytes, so that a field of any size fits, and it's measured by the
// places where 4 bytes can start, since that's the commonest size.
data Window { key: u64, start: Position, word_starts: WordStarts }

type WordStarts = Int where 5 <= it <= page_size

// No region starts at 0, so nothing is found in this.
const closed = Window { key: 0, start: 0, word_starts: 5 }

// The keys of two regions are far apart, so one comparison tests both the region and the offset.
inline fn key_of(region: Region, offset: Position) -> u64 { u64((region << 32) + offset) }

// Returns a field's position, if it's in the window.
pub inline fn Pages.find_in_window(self, region: Region, offset: Int, size: FieldSize) -> Int? {
  claim if result is some(at) {
    @window_region() == region
      and at == region + offset
      and 0 <= offset
      and @window.start <= at
      and at + size <= @window_end()
  }

  if not 0 <= offset < max_heap_size { return none }
  distance = key_of(region, offset) -% @window.key
  if distance < u64(@window.word_starts + (4 - size)) {
    @window.start + Int(distance)
  } else {
    none
  }
}

// Writes a field if it's in the window, and returns whether it was.
pub inline fn Pages.write_in_window(
  edit self,
  region: Region,
  offset: Int,
  size: FieldSize,
  store: fn(edit [u8]),
) -> Bool {
  at = @find_in_window(region, offset, size) else return false
  store(edit @bytes[at..at + size])
  true
}

// Lends a field for writing, and moves the window there if its page is saved whole. The caller has
// to close the window if the region ceases to be one.
pub inline fn Pages.writable_field(
  edit self,
  region: Region,
  region_end: End,
  at: Position,
  size: FieldSize,
) -> edit [u8] {
  require region <= at and at + size <= region_end <= @bytes.size

  page_start = at & ~(page_size - 1)
  page_end = page_start + page_size
  if @wear[at / page_size] == saved_whole and at + size <= page_end {
    start = max(page_start, region)
    word_starts = min(page_end, region_end) - start - 3
    if word_starts >= 5 {
      @window = Window { key: key_of(region, start - region), start, word_starts }
    }
  } else {
    @save_field(at, size)
  }

  @bytes[at..at + size]
}

pub fn Pages.close_window(edit self) { @window = closed }
