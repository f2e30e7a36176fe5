// The ways in which a game writes a lot at once. tests/room.tests uses these too.
import rollback { Arena, Block }

pub type Burst = fill | scatter | reallocate | clear

// The block has to be the arena's only one, so that a new one of its size takes its place. Filling
// and scattering write `value` to its first `size` bytes, and the others zero all of it.
pub fn write_burst(edit arena: Arena, block: Block, burst: Burst, size: Size, value: u8) {
  block_size = arena.size_of(block)
  match burst {
    :fill => arena.edit_bytes(block, 0, size).fill(value)
    :scatter => for at in 0..size by 32 { arena.edit_bytes(block, at, 1).fill(value) }
    :reallocate => {
      arena.free(block)
      _ = arena.allocate(block_size)
    }
    :clear => {
      arena.clear()
      _ = arena.allocate(block_size)
    }
  }
}
