test "numbers read back, and lie little-endian in the block" {
  var arena = Arena(4096, 1)
  block = arena.allocate(13)
  arena.set_u8(block, 0, 0xaa)
  arena.set_i32(block, 1, -2)
  arena.set_u64(block, 5, 0x0807_0605_0403_0201)
  expect arena.get_u8(block, 0) == 0xaa and arena.get_i32(block, 1) == -2
  expect arena.get_u64(block, 5) == 0x0807_0605_0403_0201
  expect arena.get_bytes(block, 0, 13) == [0xaa, 0xfe, 0xff, 0xff, 0xff, 1, 2, 3, 4, 5, 6, 7, 8]
}

test "a size is rounded up to whole pages, and the smallest arena works" {
  var arena = Arena(1, 1)
  expect arena.bytes().size == page_size
  expect arena.allocate(each(page_size, 1 << 32, 1 << 56)) fails OutOfSpace { .. }
  expect arena.size_of(arena.allocate(0)) == 0
}

test "a field outside its block is refused, even in the block's padding" {
  var arena = Arena(4096, 1)
  block = arena.allocate(10)
  _ = arena.allocate(10)
  before = copy arena.bytes()
  offset = each(Int.min_value(), -8, -1, 7, 24, Int.max_value())
  expect arena.set_i32(block, offset, -1) fails :out_of_bounds
  expect arena.get_i32(block, offset) fails :out_of_bounds
  expect arena.bytes() == before
}

test "a freed block is refused, even when another block's contents imitate its header" {
  var arena = Arena(4096, 1)
  first = arena.allocate(8)
  stale = arena.allocate(8)
  header = copy arena.bytes()[stale.header()..stale.position]
  arena.free(first)
  arena.free(stale)
  cover = arena.allocate(100)
  arena.edit_bytes(cover, stale.header() - cover.position, 8).copy_from(header)
  expect arena.free(stale) fails :not_live
  expect arena.set_u8(stale, 0, 1) fails :not_live
}

// Writes a block often enough that its fields are no longer checked one by one.
fn open_window(edit arena: Arena, block: Block) {
  for _ in 0..5 { arena.set_i32(block, 0, 1) }
  expect arena.pages.find_in_window(block.position, 0, 4) == block.position
}

test "a block that was just written is refused once it's freed or rolled back" {
  var arena = Arena(4096, 2)
  frame = arena.snapshot()
  block = arena.allocate(16)
  open_window(edit arena, block)
  if each(false, true) { arena.free(block) } else { arena.roll_back(frame) }
  expect arena.get_i32(block, 0) fails :not_live
  expect arena.set_i32(block, 0, 2) fails :not_live
}

test "a block that was just written is saved again after a snapshot or a rollback" {
  var arena = Arena(4096, 2)
  block = arena.allocate(16)
  open_window(edit arena, block)
  frame = arena.snapshot()
  for _ in 0..2 {
    for _ in 0..5 { arena.set_i32(block, 0, 2) }
    arena.roll_back(frame)
    expect arena.get_i32(block, 0) == 1
  }
}

test "a block that was just written can't be overrun, or reached from another block" {
  var arena = Arena(4096, 1)
  before = arena.allocate(16)
  block = arena.allocate(each(8, 16))
  after = arena.allocate(16)
  open_window(edit arena, block)
  size = arena.size_of(block)
  expect arena.set_u8(block, each(-1, size), 1) fails :out_of_bounds
  expect arena.set_i32(block, size - 3, 1) fails :out_of_bounds
  expect arena.set_u64(block, size - 7, 1) fails :out_of_bounds
  for other in [before, after] {
    distance = block.position - other.position
    expect arena.set_i32(other, distance, 1) fails :out_of_bounds
    expect arena.set_i32(other, distance << 32, 1) fails :out_of_bounds
  }
}

test "a field on or over the edge of the page that was just written is rolled back" {
  var arena = Arena(4096, 1)
  block = arena.allocate(3000)
  frame = arena.snapshot()
  before = copy arena.bytes()
  for _ in 0..5 { arena.set_i32(block, 1500, 1) }
  expect arena.pages.find_in_window(block.position, 1500, 4) is not none

  offset = each(2, 3) * page_size - block.position + each(-9..=1)
  match each(1, 4, 8) {
    1 => arena.set_u8(block, offset, 9)
    4 => arena.set_i32(block, offset, -1)
    else => arena.set_u64(block, offset, u64.max_value())
  }

  arena.roll_back(frame)
  expect arena.bytes() == before
}

test "a call that fails changes nothing" {
  var arena = Arena(4096, 1)
  block = arena.allocate(8)
  freed = arena.allocate(8)
  arena.free(freed)
  arena.set_root(block)
  arena.set_link(block, 0, block)
  frame = arena.snapshot()

  before = copy arena.bytes()
  expect arena.set_root(freed) fails :not_live
  expect arena.set_link(block, 0, freed) fails :not_live
  expect arena.set_link(block, 5, none) fails :out_of_bounds
  expect arena.set_u8(freed, 0, 1) fails :not_live
  expect arena.set_i32(block, 5, 1) fails :out_of_bounds
  expect arena.set_u64(block, 1, 1) fails :out_of_bounds
  expect arena.edit_bytes(block, 0, 9) fails :out_of_bounds
  expect arena.allocate(4000) fails OutOfSpace { size: 4000 }
  expect arena.free(freed) fails :not_live
  expect arena.roll_back(frame - 1) fails :too_old
  expect arena.roll_back(frame + 1) fails :not_saved
  expect arena.bytes() == before and arena.root() == block and arena.saved_pages() == 0
  expect arena.oldest_frame() == frame and arena.next_frame() == frame + 1
}

test "a block from a larger arena is refused" {
  var large = Arena(1 << 20, 1)
  expect Arena(4096, 1).get_u8(large.allocate(1), 0) fails :not_live
}

test "a rollback undoes an allocation and a free" {
  var arena = Arena(4096, 2)
  kept = arena.allocate(4)
  arena.set_i32(kept, 0, 42)
  frame = arena.snapshot()
  undone = arena.allocate(4)
  arena.free(kept)
  arena.roll_back(frame)
  expect arena.get_i32(kept, 0) == 42 and not arena.is_live(undone)
  expect arena.allocate(4) == undone
}

test "a snapshot of a large heap holds only the pages that were written" {
  var arena = Arena(8 << 20, 8)
  block = arena.allocate(4 << 20)
  _ = arena.snapshot()
  expect arena.saved_pages() == 0
  for offset in [0, 1, 2 << 20, 3 << 20] { arena.set_u8(block, offset, 1) }
  expect arena.saved_pages() == 3
}

test "a block's first field can link to the block itself" {
  var arena = Arena(4096, 1)
  block = arena.allocate(link_size)
  expect arena.get_link(block, 0) is none
  arena.set_link(block, 0, block)
  expect arena.get_link(block, 0) == block
  arena.set_link(block, 0, none)
  expect arena.get_link(block, 0) is none
}

test "a link to a freed block can be neither followed nor made" {
  var arena = Arena(4096, 1)
  holder = arena.allocate(link_size)
  target = arena.allocate(1)
  arena.set_link(holder, 0, target)
  arena.set_root(target)
  arena.free(target)
  expect arena.get_link(holder, 0) fails :broken_link
  expect arena.root() fails :broken_link
  expect arena.set_link(holder, 0, target) fails :not_live
  expect arena.set_root(target) fails :not_live
}

test "a number that's read as a link is refused" {
  var arena = Arena(4096, 1)
  block = arena.allocate(link_size)
  arena.set_i32(block, 0, each(i32.min_value(), -i32(block.position), 1, 8, i32.max_value()))
  expect arena.get_link(block, 0) fails :broken_link
}

test "a copy has the same objects, and numbers its frames from where it's told" {
  var arena = Arena(4096, 2)
  block = arena.allocate(4)
  arena.set_i32(block, 0, 42)
  arena.set_root(block)

  var moved = Arena.from_bytes(arena.bytes(), 2, 900)
  expect moved.root() == block and moved.get_i32(block, 0) == 42
  expect moved.roll_back(899) fails :too_old
  expect moved.snapshot() == 900
}

test "a heap of any size opens as a copy, whether it's empty, full or in between" {
  var arena = Arena(each(1..=40) * page_size, 1)
  expect Arena.from_bytes(arena.bytes(), 1).bytes() == arena.bytes()
  blocks = [arena.allocate(0), arena.allocate(arena.free_bytes() - 24), arena.allocate(0)]
  expect arena.free_bytes() == 0
  for block in blocks {
    if each(false, true) { arena.free(block) }
  }

  expect Arena.from_bytes(arena.bytes(), 1).bytes() == arena.bytes()
}

test "bytes that aren't exactly one heap are refused" {
  bytes = copy Arena(4096, 1).bytes()
  expect Arena.from_bytes(bytes[each(1, 4096)..], 1) fails :not_a_heap
  expect Arena.from_bytes(bytes[..each(4, 2048, 4095)], 1) fails :wrong_size
  expect Arena.from_bytes(bytes + bytes, 1) fails :wrong_size
}
