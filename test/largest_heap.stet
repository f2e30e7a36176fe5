// Runs a 2 GiB heap, the largest that a link can span, through links, a rollback, a copy, a
// patch and a new round.
import rollback { Arena, checksum, link_size }
import ./checks { confirm }

fn main() {
  var arena = Arena(1 << 31, 2)
  room = arena.free_bytes()
  first = arena.allocate(link_size)
  middle = arena.allocate(room - 2 * 16 - 8)
  last = arena.allocate(8)
  confirm(arena.free_bytes() == 0 and last.position + 8 == 1 << 31, "the heap is full to its end")

  arena.set_root(last)
  arena.set_link(last, 4, first)
  arena.set_link(first, 0, last)
  frame = arena.snapshot()
  for block in [first, last, middle] { arena.free(block) }
  confirm(arena.free_bytes() == room, "all the space is free again")
  arena.roll_back(frame)

  var moved = Arena.from_bytes(arena.bytes(), 1)
  confirm(moved.root() == last and moved.is_live(middle), "the blocks are back")
  confirm(moved.get_link(last, 4) == first, "a link leads from the end to the start")
  confirm(moved.get_link(first, 0) == last, "a link leads from the start to the end")

  arena.set_i32(last, 0, 7)
  arena.free(first)
  later = arena.snapshot()
  moved.apply_patch(arena.patch(frame, later))
  confirm(moved.bytes() == arena.bytes(), "a patch reaches both ends")
  confirm(checksum(arena.copy_of(frame)) == arena.checksum_of(frame), "a copy has its checksum")

  arena.clear()
  confirm(arena.bytes() == Arena(1 << 31, 1).bytes(), "an emptied heap is as new")
  confirm(arena.saved_pages() <= 16, "only the pages that were in use are saved")
  arena.roll_back(later)
  confirm(arena.bytes() == moved.bytes(), "emptying is rolled back")
}
