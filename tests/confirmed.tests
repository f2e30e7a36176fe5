// Copies, checksums and patches of past frames, in a fight between Ana and Bo.
import rollback { Arena, Block }

const health = 0
const opponent = 4

// Bo's health is 100 in frame 0, 91 in frame 1 and 99 in frame 2.
fn the_fight() -> (Arena, Block, Block) {
  var arena = Arena(64 << 10, 9)
  (ana, bo) = (arena.allocate(8), arena.allocate(8))
  arena.set_root(ana)
  arena.set_link(ana, opponent, bo)
  for level in [i32(100), 91, 99] {
    arena.set_i32(bo, health, level)
    _ = arena.snapshot()
  }

  (arena, ana, bo)
}

fn health_of_opponent(arena: Arena) -> i32 {
  ana = arena.root() else panic("Ana is the root")
  arena.get_i32(arena.get_link(ana, opponent) else panic("Ana has an opponent"), health)
}

test "asking about past frames keeps them, and the writes since the last snapshot" {
  var (fight, _, bo) = the_fight()
  fight.set_i32(bo, health, 50)
  pages = fight.saved_pages()
  expect health_of_opponent(Arena.from_bytes(fight.copy_of(1), 1)) == 91

  expect fight.get_i32(bo, health) == 50 and fight.saved_pages() == pages
  frame = each(0..3)
  fight.roll_back(frame)
  expect fight.get_i32(bo, health) == [100, 91, 99][frame]
}

test "frames are refused as a rollback refuses them" {
  var arena = Arena(4096, 3)
  expect arena.copy_of(0) fails :not_saved
  for _ in 0..5 { _ = arena.snapshot() }
  for frame in 2..=4 { expect arena.copy_of(frame) == arena.bytes() }
  for frame in [Int.min_value(), 1] { expect arena.copy_of(frame) fails :too_old }
  for frame in [5, Int.max_value()] { expect arena.copy_of(frame) fails :not_saved }

  arena.roll_back(3)
  expect arena.copy_of(4) fails :not_saved
}
