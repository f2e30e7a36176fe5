// Rules that take several calls to state. Nothing runs these functions: they're here to be proved.
import ./rollback { AccessError, Arena, Block }

// Whatever a game writes to the bytes that it's lent, the arena stays valid and keeps its frames.
pub fn overwrite(edit arena: Arena, block: Block, offset: Int, data: [u8]) fails AccessError {
  claim if (old arena).is_valid() { arena.is_valid() }
  claim arena.has_frames_of(old arena)

  arena.edit_bytes(block, offset, data.size).copy_from(data)
}

// A wrong guess leaves no trace, even if some of its calls fail. Unlike the claims on `roll_back`,
// this compares real bytes, and not the ones that proofs remember.
pub fn guess_and_rewind(edit arena: Arena, block: Block, offset: Int, data: [u8]) {
  require arena.history() >= 2
  claim succeeds and if (old arena).is_valid() { arena.bytes() == (old arena).bytes() }

  frame = arena.snapshot()
  overwrite(edit arena, block, offset, data) catch _ {}
  _ = arena.allocate(data.size) catch _ {}
  _ = arena.snapshot()
  arena.set_i32(block, offset, -1) catch _ {}
  arena.free(block) catch _ {}
  arena.roll_back(frame)
}
