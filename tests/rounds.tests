// Emptying the heap for a new round.
import rollback { Arena, OutOfSpace, checksum, page_size }
import ./fight { add_fighters, health, the_fight }

test "an emptied heap is as new, and its old blocks are refused" {
  var (fight, _, bo) = the_fight()

  // A block that's written often is no longer checked field by field.
  for _ in 0..each(0, 5) { fight.set_i32(bo, health, 1) }
  fight.clear()
  expect fight.bytes() == Arena(64 << 10, 9).bytes()
  expect fight.root() is none and fight.free_bytes() == 64_160
  expect fight.get_i32(bo, health) fails :not_live
  expect fight.set_i32(bo, health, 1) fails :not_live
  expect fight.free(bo) fails :not_live
}

test "all of an emptied heap's space is one gap" {
  var (fight, ana, _) = the_fight()
  fight.clear()
  expect fight.allocate(64_153) fails OutOfSpace { size: 64_153 }
  expect fight.allocate(64_152) == ana
  expect fight.get_bytes(ana, 0, 64_152).all(byte => byte == 0)
}

test "nothing is left of a full heap, live or freed, and emptying it again changes no byte" {
  var arena = Arena(64 << 10, 9)
  blocks = List.filled_by(4010, _ => arena.allocate(8))
  for block in blocks { arena.edit_bytes(block, 0, 8).fill(255) }
  for index in 0..blocks.size by 2 { arena.free(blocks[index]) }
  for _ in 0..2 {
    arena.clear()
    expect arena.bytes() == Arena(64 << 10, 9).bytes()
  }
}

test "a heap of any size is emptied to its last byte" {
  size = each(1, 2, 19, 20, 21, 148) * page_size
  var arena = Arena(size, 1)
  block = arena.allocate(arena.free_bytes() - 8)
  arena.set_u8(block, arena.size_of(block) - 1, 1)
  arena.clear()
  expect arena.bytes() == Arena(size, 1).bytes()
}

test "frame numbers go on, and a round's checksums and patches don't depend on the round before" {
  var (fight, _, _) = the_fight()
  first_frame = fight.copy_of(0)
  if each(false, true) { _ = fight.checksum_of(2) }
  fight.clear()
  expect fight.history() == 9 and fight.snapshot() == 3
  expect fight.checksum_of(3) == 0x250c_6bc2_4883_352b
  expect checksum(Arena(64 << 10, 9).bytes()) == 0x250c_6bc2_4883_352b

  (_, bo) = add_fighters(edit fight)
  fight.set_i32(bo, health, 100)
  expect fight.snapshot() == 4
  fight.set_i32(bo, health, 50)
  expect fight.snapshot() == 5
  fight.roll_back(4)
  expect fight.bytes() == first_frame

  var spectator = Arena(64 << 10, 9)
  spectator.apply_patch(fight.patch(3, 4))
  expect spectator.bytes() == first_frame
}

test "a knockout that was a wrong guess can be rolled back" {
  var (fight, _, bo) = the_fight()
  frame = each(0..3)
  before = fight.copy_of(frame)
  fight.clear()
  for _ in 0..each(0, 1, 6) { _ = fight.snapshot() }
  expect fight.copy_of(frame) == before
  fight.roll_back(frame)
  expect fight.bytes() == before and fight.get_i32(bo, health) == [100, 91, 99][frame]
}

test "emptying a large heap saves only the pages that were in use" {
  var (fight, _, _) = the_fight(512 << 20)
  fight.clear()
  expect fight.snapshot() == 3 and fight.saved_pages() <= 16
  is_as_new = fight.bytes() == Arena(512 << 20, 9).bytes()  // A failure shouldn't print them.
  expect is_as_new
}
