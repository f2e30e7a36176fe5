// Rules that take several calls to state. Nothing runs these functions: they're here to be proved.
import ./core/allocator { header_size }
import ./rollback { AccessError, Arena, Block, History, checksum, follow_link }

// Whatever a game writes to the bytes that it's lent, the arena stays valid and keeps its frames.
pub fn overwrite(edit arena: Arena, block: Block, offset: Int, data: [u8]) fails AccessError {
  claim if (old arena).is_valid() { arena.is_valid() }
  claim arena.has_frames_of(old arena)
  claim succeeds == (old arena).has_field(block, offset, data.size)
  claim if fails {
    identical(arena, old arena)
  } else {
    arena.only_wrote(old arena, block, offset, data.size)
  }

  claim if succeeds {
    arena.bytes()[block.position + offset..][..data.size] == data
  }

  spec before = arena
  spec at = block.position + offset
  arena.edit_bytes(block, offset, data.size).copy_from(data)
  proof if before.is_valid() {
    header = block.position - header_size
    allocator.writing_is_harmless(before.bytes(), arena.bytes(), header, at, at + data.size)
  }
}

// A wrong guess leaves no trace, even if some of its calls fail. Unlike the claims on `roll_back`,
// this compares real bytes, and not the ones that proofs remember.
pub fn guess_and_rewind(edit arena: Arena, block: Block, offset: Int, data: [u8]) {
  require arena.history() >= 2
  claim succeeds and if (old arena).is_valid() { arena.bytes() == (old arena).bytes() }

  frame = arena.snapshot()
  overwrite(edit arena, block, offset, data) catch _ {}
  _ = arena.allocate(data.size) catch _ {}
  _ = arena.snapshot()
  arena.set_i32(block, offset, -1) catch _ {}
  arena.free(block) catch _ {}
  arena.roll_back(frame)
}

// A frame's copy and checksum are those of the bytes that a rollback gives, and a spectator who
// accepts a patch to that frame has those bytes too.
pub fn confirm_and_follow(
  edit arena: Arena,
  edit spectator: Arena,
  from: Int,
  to: Int,
) -> (List<u8>, u64) {
  claim if succeeds and (old arena).is_valid() {
    result.0 == arena.bytes() and result.1 == checksum(arena.bytes())
  }

  claim if succeeds
      and (old arena).is_valid()
      and (old spectator).bytes() == (old arena).bytes_at(from) {
    spectator.bytes() == arena.bytes()
  }

  answers = (arena.copy_of(to), arena.checksum_of(to))
  spectator.apply_patch(arena.patch(from, to))
  arena.roll_back(to)
  answers
}

// Whatever was in it, an emptied heap has the bytes of a new one of its size, so nothing is left of
// the old round.
pub fn empty_and_compare(edit arena: Arena, history: History) -> Arena {
  claim arena.bytes() == result.bytes() and arena.bytes().size == (old arena).bytes().size
  claim every block: Block { not arena.is_live(block) }
  claim arena.root() returns root and root is none

  new = Arena(arena.bytes().size, history)
  arena.clear()
  proof allocator.new_heaps_are_equal(arena.bytes(), new.bytes())
  new
}

// A live block lies between the bookkeeping and the heap's end, and ends before any later header.
pub proof fn live_blocks_never_overlap(arena: Arena, block: Block, other: Block) {
  spec end = block.position + arena.size_of(block)

  require arena.is_valid(), arena.is_live(block), arena.is_live(other)

  claim allocator.top_size(arena.bytes()) < block.position and end <= arena.bytes().size
  claim if block.position < other.position { end <= other.position - header_size }

  allocator.blocks_are_apart(
    arena.bytes(),
    block.position - header_size,
    other.position - header_size,
  )
}

// A link leads to the same block in an arena that's opened from a copy of the bytes, and in any
// buffer that they're copied into.
pub proof fn links_survive_a_move(
  arena: Arena,
  block: Block,
  offset: Int,
  moved: Arena,
  buffer: [u8],
  start: Size,
) {
  require moved.bytes() == arena.bytes(), start + arena.bytes().size <= buffer.size
  require buffer[start..start + arena.bytes().size] == arena.bytes()
  claim if arena.root() returns root { moved.root() == root }
  claim if arena.get_link(block, offset) returns target {
    moved.get_link(block, offset) == target
      and follow_link(buffer, start + block.position + offset)
        == if target is some(other) { some(start + other.position) } else { none }
  }
}
