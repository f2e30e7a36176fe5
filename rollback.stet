// An arena that holds all of a game's state, snapshots it every frame, and rewinds it when an input
// arrives late.
//
// The state is blocks of bytes that link to each other. Everything, down to the allocator's free
// lists, is in one run of bytes, so a rollback or a copy of those bytes leaves nothing behind. A
// call that fails changes nothing.

pub module

import ./core/allocator { header_size, root_at }
import ./core/bins { granule }
import ./core/checksums
import ./core/journal { Journal }
import ./core/links
import ./core/pages { FieldSize, Pages, same_outside }
import ./core/patches

// Changes are tracked in pages of this many bytes.
pub const page_size = pages.page_size

// A link takes this many bytes of its block.
pub const link_size = links.link_size

// A link is a 32-bit distance, which limits a heap to 2 GiB.
pub type HeapSize = Int where 1 <= it <= links.max_heap_size

// How many snapshots are kept. To go back n frames from the newest snapshot, keep n + 1.
pub type History = pages.History

pub type RollbackError = pages.RollbackError
pub type LoadError = allocator.LoadError
pub type PatchError = patches.PatchError

// No gap in the heap is large enough for a block of this size.
pub data OutOfSpace { size: Size }

OutOfSpace is Shown {
  fn text(self) -> Text { "the arena has no room for a block of {@size} bytes" }
}

pub type AccessError = not_live | out_of_bounds | broken_link

AccessError is Shown {
  fn text(self) -> Text {
    match self {
      :not_live => "that block isn't live in this arena"
      :out_of_bounds => "that field doesn't fit inside its block"
      :broken_link => "that link doesn't lead to a live block"
    }
  }
}

// Refers to a block, by where its contents start in `Arena.bytes()`. Like a pointer, it's good
// until the block is freed or its allocation is rolled back. After that it's refused, until another
// block is allocated at the same place.
pub type Block { pub readonly position: Size }
  where position < links.max_heap_size and position % granule == header_size

pub Block is Equal

fn Block.header(self) -> Int { @position - header_size }

inline fn block_with_header(at: Int) -> Block { Block { position: at + header_size } }

pub type Arena { pages: Pages, journal: Journal = Journal() }
  // proved.stet says the same of `edit_bytes`, whatever is written to the bytes that it lends.
  claim every pub method except [edit_bytes] {
    if (old self).is_valid() { @is_valid() }
  }
  claim every pub method except [edit_bytes, snapshot, roll_back] { @has_frames_of(old self) }

// For proofs. This is true of a new arena, and no call makes it false.
pub spec fn Arena.is_valid(self) -> Bool {
  region = @pages.window_region()
  @pages.is_valid()
    and @journal.is_of(@pages.frames)
    and allocator.is_sound(@pages.bytes)
    and (every frame in @pages.frames { allocator.is_sound(frame) })
    and (@pages.has_no_window()
      or allocator.may_write(@pages.bytes, region - header_size, region, @pages.window_end()))
}

// For proofs: the block is live, and this field lies inside it.
pub spec fn Arena.has_field(self, block: Block, offset: Int, size: Int) -> Bool {
  header = block.position - header_size
  allocator.has_block(@pages.bytes, header)
    and 0 <= offset
    and offset + size <= allocator.word_at(@pages.bytes, header)
}

// For proofs: no byte outside this field has changed, and nor has any block's place or size.
pub spec fn Arena.only_wrote(self, before: Arena, block: Block, offset: Int, size: Int) -> Bool {
  at = block.position + offset
  same_outside(before.pages.bytes, @pages.bytes, at, at + size)
    and (not before.is_valid() or allocator.same_blocks(before.pages.bytes, @pages.bytes, none))
}

// For proofs: what `bytes()` was at the snapshot of a frame that can be restored.
pub spec fn Arena.bytes_at(self, frame: Int) -> [u8] {
  @pages.frames.get(frame - @pages.oldest_frame) else []
}

pub spec fn Arena.can_restore(self, frame: Int) -> Bool {
  @pages.oldest_frame <= frame < @pages.next_frame
}

pub spec fn Arena.has_frames_of(self, other: Arena) -> Bool {
  @pages.frames == other.pages.frames
    and @pages.oldest_frame == other.pages.oldest_frame
    and @pages.history == other.pages.history
}

// Makes an empty arena with no snapshots. Its size is rounded up to whole pages, and never changes.
pub fn Arena.new(size: HeapSize, history: History) -> Arena {
  claim result.is_valid() and result.oldest_frame() == 0 and result.next_frame() == 0
  claim result.history() == history and size <= result.bytes().size < size + page_size
  claim allocator.is_new(result.bytes())

  var heap = Pages(List.filled(size.round_up(page_size), u8(0)), history, 0)
  allocator.format(edit heap)
  Arena { pages: heap }
}

// Opens a copy of another arena's `bytes()`, without changing any of them. Its Blocks and links are
// good here too, but its snapshots aren't copied. The first snapshot here is `next_frame`.
pub fn Arena.from_bytes(bytes: [u8], history: History, next_frame: Size = 0) -> Arena
    fails LoadError {
  claim never panics
  claim terminates
  claim if succeeds {
    result.is_valid() and result.bytes() == bytes and result.history() == history
  }

  claim if succeeds {
    result.oldest_frame() == next_frame and result.next_frame() == next_frame
  }

  Arena { pages: Pages(allocator.checked_copy(bytes), history, next_frame) }
}

// The whole heap: blocks, free space and bookkeeping.
pub fn Arena.bytes(self) -> [u8] { @pages.bytes }

// The checksum of a heap's plain bytes, or of any others. It catches accidents, but not forgery.
pub fn checksum(bytes: [u8]) -> u64 {
  claim if bytes.size % page_size == 0 { result == checksums.formula(bytes) }

  checksums.of_bytes(bytes)
}

// Frames

// Saves the heap as it is now, and returns the frame's number, which is `next_frame()`. If the
// history is full, its oldest frame is forgotten.
pub fn Arena.snapshot(edit self) -> Int {
  claim result == (old self).next_frame() and @next_frame() == result + 1
  claim @oldest_frame() == max((old self).oldest_frame(), @next_frame() - @history())
  claim @bytes() == (old self).bytes() and @history() == (old self).history()
  claim @bytes_at(result) == @bytes()
  claim every frame in @oldest_frame()..result { @bytes_at(frame) == (old self).bytes_at(frame) }

  @journal.before_snapshot(@pages)
  @pages.snapshot()
}

// Puts the heap back as it was at a frame's snapshot. That frame is kept, so it can be restored
// again, and the later ones are forgotten, so the next snapshot is `frame + 1`.
pub fn Arena.roll_back(edit self, frame: Int) fails RollbackError {
  claim succeeds == ((old self).oldest_frame() <= frame < (old self).next_frame())
  claim if frame < (old self).oldest_frame() { fails :too_old }
  claim if frame >= (old self).next_frame() { fails :not_saved }
  claim if fails { identical(self, old self) } else { @next_frame() == frame + 1 }
  claim @oldest_frame() == (old self).oldest_frame() and @history() == (old self).history()
  claim if succeeds and (old self).is_valid() { @bytes() == (old self).bytes_at(frame) }
  claim every kept in @oldest_frame()..@next_frame() {
    @bytes_at(kept) == (old self).bytes_at(kept)
  }

  @pages.check_frame(frame)
  @journal.before_rollback(@pages, frame)
  @pages.roll_back(frame)
}

// The frames in `oldest_frame()..next_frame()` can be restored.
pub fn Arena.oldest_frame(self) -> Int { @pages.oldest_frame }

pub fn Arena.next_frame(self) -> Int { @pages.next_frame }

pub fn Arena.history(self) -> Int { @pages.history }

// The number of pages that the snapshots hold, in whole or in part, between them.
pub fn Arena.saved_pages(self) -> Int { @pages.saved_pages() }

// Past frames. These take any frame that can be restored, and refuse others as `roll_back` does.
// They change no byte or frame.

// The heap's bytes as they were at a frame's snapshot, which `from_bytes` opens.
pub fn Arena.copy_of(self, frame: Int) -> List<u8> fails RollbackError {
  claim succeeds == @can_restore(frame)
  claim if frame < @oldest_frame() { fails :too_old }
  claim if frame >= @next_frame() { fails :not_saved }
  claim if succeeds and @is_valid() { result == @bytes_at(frame) }

  @pages.copy_of(frame)
}

// The `checksum` of a frame's bytes. An arena's first checksum or patch reads the whole heap and
// its history. After that, each snapshot records its checksum and the pieces that changed.
pub fn Arena.checksum_of(edit self, frame: Int) -> u64 fails RollbackError {
  claim succeeds == @can_restore(frame)
  claim if frame < @oldest_frame() { fails :too_old }
  claim if frame >= @next_frame() { fails :not_saved }
  claim identical(@pages, old @pages) and (succeeds or identical(self, old self))
  claim if succeeds and (old self).is_valid() { result == checksums.formula(@bytes_at(frame)) }

  @pages.check_frame(frame)
  @journal.checksum_of(@pages, frame)
}

// The bytes that turn one frame into another, which may be later, earlier or the same. They take 36
// bytes, plus 20 for each aligned 16 in which the frames differ.
pub fn Arena.patch(edit self, from: Int, to: Int) -> List<u8> fails RollbackError {
  spec first_bad = if (old self).can_restore(from) { to } else { from }

  claim succeeds == (@can_restore(from) and @can_restore(to))
  claim if first_bad < @oldest_frame() { fails :too_old }
  claim if first_bad >= @next_frame() { fails :not_saved }
  claim identical(@pages, old @pages) and (succeeds or identical(self, old self))
  claim if succeeds and (old self).is_valid() {
    patches.turns(result, @bytes_at(from), @bytes_at(to))
  }

  @pages.check_frame(from)
  @pages.check_frame(to)
  patches.between(@pages, edit @journal, from, to)
}

// Turns the present heap from a patch's start into its end. That's a write like any other, so it
// takes no snapshot, and can be rolled back. It reads the whole heap, as `from_bytes` does.
pub fn Arena.apply_patch(edit self, patch: [u8]) fails PatchError {
  claim if fails { identical(self, old self) } else { allocator.is_sound(@bytes()) }
  claim if succeeds { patches.turns(patch, (old self).bytes(), @bytes()) }

  patches.apply(edit @pages, patch)
}

// Blocks

// Returns a new block of `size` zeros. It takes 8 bytes more than that, rounded up to 16.
pub fn Arena.allocate(edit self, size: Size) -> Block fails OutOfSpace {
  claim if fails { identical(self, old self) }
  claim if fails and (old self).is_valid() { allocator.has_no_room(@bytes(), size) }
  claim if succeeds and (old self).is_valid() {
    allocator.allocates((old self).bytes(), @bytes(), result.header(), size)
  }

  block_with_header(allocator.allocate(edit @pages, size) else fail OutOfSpace { size })
}

// Frees a block. Any links to it are left as they are.
pub fn Arena.free(edit self, block: Block) fails AccessError {
  claim succeeds == (old self).is_live(block)
  claim if fails { identical(self, old self) }
  claim if succeeds and (old self).is_valid() {
    not @is_live(block) and allocator.keeps_others((old self).bytes(), @bytes(), block.header())
  }

  if not @is_live(block) { fail :not_live }
  @pages.close_window()
  allocator.free(edit @pages, block.header())
}

// Empties the heap, which leaves the bytes of a new arena. That's a write like any other, so it
// takes no snapshot, and can be rolled back. It reads the whole heap once.
pub fn Arena.clear(edit self) {
  claim allocator.is_new(@bytes()) and @bytes().size == (old self).bytes().size
  claim @next_frame() == (old self).next_frame()

  @pages.wipe()
  allocator.format(edit @pages)
}

pub inline fn Arena.is_live(self, block: Block) -> Bool {
  allocator.is_live(@pages.bytes, block.header())
}

// The size that the block was allocated with.
pub inline fn Arena.size_of(self, block: Block) -> Size fails AccessError {
  claim succeeds == @is_live(block)
  claim if succeeds {
    @has_field(block, 0, result) and not @has_field(block, result, 1)
  }

  if not @is_live(block) { fail :not_live }
  allocator.block_size(@pages.bytes, block.header())
}

// The total size of the gaps between blocks.
pub fn Arena.free_bytes(self) -> Size {
  claim if @is_valid() { result == allocator.unused_size(@bytes()) }

  allocator.free_bytes(@pages.bytes)
}

// Fields. An offset counts bytes from the start of the block, and needn't be aligned. Numbers are
// little-endian on every machine.

pub inline fn Arena.get_u8(self, block: Block, offset: Int) -> u8 fails AccessError {
  claim if @is_valid() { succeeds == @has_field(block, offset, 1) }
  claim if succeeds { result == @bytes()[block.position + offset] }

  @read_number(block, offset, 1, field => field[0])
}

pub inline fn Arena.set_u8(edit self, block: Block, offset: Int, value: u8) fails AccessError {
  claim if (old self).is_valid() { succeeds == (old self).has_field(block, offset, 1) }
  claim if fails { identical(self, old self) } else { @only_wrote(old self, block, offset, 1) }
  claim if succeeds { @bytes()[block.position + offset] == value }

  @write_number(block, offset, 1, (edit field) => { field[0] = value })
}

pub inline fn Arena.get_i32(self, block: Block, offset: Int) -> i32 fails AccessError {
  claim if @is_valid() { succeeds == @has_field(block, offset, 4) }
  claim if succeeds {
    result == i32.wrap(@bytes().load_le32(block.position + offset))
  }

  @read_number(block, offset, 4, field => i32.wrap(field.load_le32(0)))
}

pub inline fn Arena.set_i32(edit self, block: Block, offset: Int, value: i32) fails AccessError {
  claim if (old self).is_valid() { succeeds == (old self).has_field(block, offset, 4) }
  claim if fails { identical(self, old self) } else { @only_wrote(old self, block, offset, 4) }
  claim if succeeds {
    i32.wrap(@bytes().load_le32(block.position + offset)) == value
  }

  @write_number(block, offset, 4, (edit field) => field.store_le32(0, u32.wrap(value)))
}

pub inline fn Arena.get_u64(self, block: Block, offset: Int) -> u64 fails AccessError {
  claim if @is_valid() { succeeds == @has_field(block, offset, 8) }
  claim if succeeds { result == @bytes().load_le64(block.position + offset) }

  @read_number(block, offset, 8, field => field.load_le64(0))
}

pub inline fn Arena.set_u64(edit self, block: Block, offset: Int, value: u64) fails AccessError {
  claim if (old self).is_valid() { succeeds == (old self).has_field(block, offset, 8) }
  claim if fails { identical(self, old self) } else { @only_wrote(old self, block, offset, 8) }
  claim if succeeds { @bytes().load_le64(block.position + offset) == value }

  @write_number(block, offset, 8, (edit field) => field.store_le64(0, value))
}

// Lends part of a block for reading.
pub inline fn Arena.get_bytes(self, block: Block, offset: Int, size: Size) -> [u8]
    fails AccessError {
  claim succeeds == @has_field(block, offset, size)
  claim if succeeds { result == @bytes()[block.position + offset..][..size] }

  at = @locate(block, offset, size).at
  @pages.bytes[at..at + size]
}

// Lends part of a block for changing in place. All of its pages count as written.
pub inline fn Arena.edit_bytes(edit self, block: Block, offset: Int, size: Size) -> edit [u8]
    fails AccessError {
  at = @locate(block, offset, size).at
  @pages.writable(at, size)
}

// A game mostly writes several fields of one block in a row, so the pages keep a window on the last
// block that was written, and a number in it isn't checked again. The load or store is passed in
// so that each path gets a copy, which lets a read and a write of one field share a single test.
inline fn Arena.read_number<T: Plain>(
  self,
  block: Block,
  offset: Int,
  size: FieldSize,
  load: fn([u8]) -> T,
) -> T fails AccessError {
  at = @pages.find_in_window(block.position, offset, size)
    else return load(@get_bytes(block, offset, size))

  load(@pages.bytes[at..at + size])
}

inline fn Arena.write_number(
  edit self,
  block: Block,
  offset: Int,
  size: FieldSize,
  store: fn(edit [u8]),
) fails AccessError {
  spec before = self
  if not @pages.write_in_window(block.position, offset, size, store) {
    place = @locate(block, offset, size)
    store(edit @pages.writable_field(block.position, place.block_end, place.at, size))
  }

  spec at = block.position + offset
  prove same_outside(before.pages.bytes, @pages.bytes, at, at + size)
  prove @pages.can_undo(before.pages)
  proof if before.is_valid() {
    allocator.writing_is_harmless(before.pages.bytes, @pages.bytes, block.header(), at, at + size)
  }
}

data Place { at: Int, block_end: Int }

// Returns a field's position in the heap. Every read and write of a block goes through here, or
// through a window that was opened from here, which keeps a game's mistakes away from other blocks
// and from the bookkeeping.
inline fn Arena.locate(self, block: Block, offset: Int, size: Size) -> Place fails AccessError {
  spec room = allocator.word_at(@pages.bytes, block.header())

  claim succeeds == (@is_live(block) and 0 <= offset and offset + size <= room)
  claim if succeeds {
    result.at == block.position + offset and result.block_end == block.position + room
  }

  room_in_block = allocator.size_if_live(@pages.bytes, block.header())
  if offset < 0 or offset > room_in_block - size {
    fail if room_in_block < 0 { :not_live } else { :out_of_bounds }
  }

  block_end = block.position + room_in_block
  if block_end > @pages.bytes.size { panic("a live block is inside the heap") }
  Place { at: block.position + offset, block_end }
}

// Links. A link is stored as its distance from its target, so copying one's bytes to another field
// changes where it leads. Use `get_link` and `set_link` for that. A new block's links are all none.

pub inline fn Arena.get_link(self, block: Block, offset: Int) -> Block? fails AccessError {
  claim if succeeds and result is some(target) { @is_live(target) }
  claim succeeds == (@has_field(block, offset, link_size) and @can_follow(block.position + offset))
  claim if succeeds {
    follow_link(@bytes(), block.position + offset) == result?.position
  }

  @link_at(@locate(block, offset, link_size).at)
}

pub inline fn Arena.set_link(edit self, block: Block, offset: Int, target: Block?)
    fails AccessError {
  claim succeeds
    == ((old self).has_field(block, offset, link_size) and (old self).can_link_to(target))
  claim if fails {
    identical(self, old self)
  } else {
    @only_wrote(old self, block, offset, link_size)
  }

  claim if succeeds {
    follow_link(@bytes(), block.position + offset) == target?.position
  }

  spec before = self
  at = @locate(block, offset, link_size).at
  @set_link_at(at, target)
  proof if before.is_valid() {
    allocator.writing_is_harmless(before.pages.bytes, @pages.bytes, block.header(), at, at + 4)
  }
}

// The root is the link that a game finds the rest of its state from, after a rollback or a copy.
pub fn Arena.root(self) -> Block? fails AccessError {
  claim succeeds == @can_follow(root_at)
  claim if succeeds { follow_link(@bytes(), root_at) == result?.position }

  @link_at(root_at)
}

pub fn Arena.set_root(edit self, target: Block?) fails AccessError {
  claim succeeds == (old self).can_link_to(target)
  claim if fails {
    identical(self, old self)
  } else {
    follow_link(@bytes(), root_at) == target?.position
  }

  claim same_outside((old self).bytes(), @bytes(), root_at, root_at + link_size)

  spec before = self
  @set_link_at(root_at, target)
  proof if before.is_valid() {
    allocator.writing_is_harmless(before.pages.bytes, @pages.bytes, none, root_at, root_at + 4)
  }
}

// Follows a link in place, in any buffer that a heap was copied into, and returns where its
// target's contents start in that buffer. It needn't know where the heap begins, and so can't check
// that the target is live.
pub fn follow_link(buffer: [u8], at: Int) -> Int? {
  require 0 <= at <= buffer.size - link_size

  (try links.follow(buffer, at)) + header_size
}

pub spec fn Arena.can_link_to(self, target: Block?) -> Bool {
  if target is some(block) { @is_live(block) } else { true }
}

// The link that's stored here is none, or leads to a live block.
pub spec fn Arena.can_follow(self, at: Int) -> Bool {
  if not 0 <= at <= @pages.bytes.size - link_size { return false }
  header = links.follow(@pages.bytes, at) else return true
  allocator.has_block(@pages.bytes, header)
}

inline fn Arena.link_at(self, at: Int) -> Block? fails AccessError {
  header = try links.follow(@pages.bytes, at)
  @pages.bytes.prefetch(header)  // Whoever follows a link is about to use its target.
  if not allocator.is_live(@pages.bytes, header) { fail :broken_link }
  block_with_header(header)
}

inline fn Arena.set_link_at(edit self, at: Int, target: Block?) fails AccessError {
  if target is some(block) and not @is_live(block) { fail :not_live }
  allocator.set_link(edit @pages, at, target?.header())
}
