// The fight between Ana and Bo that several tests start from.
import rollback { Arena, Block }

pub const health = 0
pub const opponent = 4

// Bo's health is 100 in frame 0, 91 in frame 1 and 99 in frame 2.
pub fn the_fight(heap_size: Size = 64 << 10) -> (Arena, Block, Block) {
  var arena = Arena(heap_size, 9)
  (ana, bo) = add_fighters(edit arena)
  for level in [i32(100), 91, 99] {
    arena.set_i32(bo, health, level)
    _ = arena.snapshot()
  }

  (arena, ana, bo)
}

// Returns Ana, who is the root, and her opponent Bo.
pub fn add_fighters(edit arena: Arena) -> (Block, Block) {
  (ana, bo) = (arena.allocate(8), arena.allocate(8))
  arena.set_root(ana)
  arena.set_link(ana, opponent, bo)
  (ana, bo)
}
