// Copies, checksums and patches of past frames, in a fight between Ana and Bo.
import rollback { Arena, Block, checksum }

const health = 0
const opponent = 4

// Bo's health is 100 in frame 0, 91 in frame 1 and 99 in frame 2.
fn the_fight() -> (Arena, Block, Block) {
  var arena = Arena(64 << 10, 9)
  (ana, bo) = (arena.allocate(8), arena.allocate(8))
  arena.set_root(ana)
  arena.set_link(ana, opponent, bo)
  for level in [i32(100), 91, 99] {
    arena.set_i32(bo, health, level)
    _ = arena.snapshot()
  }

  (arena, ana, bo)
}

fn health_of_opponent(arena: Arena) -> i32 {
  ana = arena.root() else panic("Ana is the root")
  arena.get_i32(arena.get_link(ana, opponent) else panic("Ana has an opponent"), health)
}

test "asking about past frames keeps them, and the writes since the last snapshot" {
  var (fight, _, bo) = the_fight()
  fight.set_i32(bo, health, 50)
  pages = fight.saved_pages()
  expect health_of_opponent(Arena.from_bytes(fight.copy_of(1), 1)) == 91
  sums = [0, 1, 2].map(frame => fight.checksum_of(frame))
  expect Set.of(sums).size == 3 and sums == [0, 1, 2].map(frame => checksum(fight.copy_of(frame)))
  _ = fight.patch(0, 2)

  expect fight.get_i32(bo, health) == 50 and fight.saved_pages() == pages
  frame = each(0..3)
  fight.roll_back(frame)
  expect fight.get_i32(bo, health) == [100, 91, 99][frame]
}

test "checksums and patches don't depend on the history or on guesses that were undone" {
  var (fight, _, bo) = the_fight()
  var first = Arena.from_bytes(fight.copy_of(0), 2), second = Arena.from_bytes(fight.copy_of(0), 9)
  expect first.snapshot() == 0 and second.snapshot() == 0
  first.set_i32(bo, health, 91)
  _ = first.allocate(3000)
  _ = first.checksum_of(first.snapshot())
  first.roll_back(0)

  first.set_i32(bo, health, 99)
  second.set_i32(bo, health, 99)
  expect first.snapshot() == 1 and second.snapshot() == 1
  expect first.checksum_of(1) == fight.checksum_of(2)
  expect second.checksum_of(1) == fight.checksum_of(2)
  expect first.patch(0, 1) == second.patch(0, 1) and first.patch(0, 1).size <= 88
}

test "frames are refused as a rollback refuses them" {
  var arena = Arena(4096, 3)
  expect arena.copy_of(0) fails :not_saved
  expect arena.checksum_of(0) fails :not_saved
  for _ in 0..5 { _ = arena.snapshot() }
  for frame in 2..=4 {
    expect arena.copy_of(frame) == arena.bytes()
    expect arena.checksum_of(frame) == checksum(arena.bytes())
  }

  for frame in [Int.min_value(), 1] {
    expect arena.copy_of(frame) fails :too_old
    expect arena.checksum_of(frame) fails :too_old
  }

  for frame in [5, Int.max_value()] {
    expect arena.copy_of(frame) fails :not_saved
    expect arena.checksum_of(frame) fails :not_saved
  }

  expect arena.patch(1, 5) fails :too_old
  expect arena.patch(5, 1) fails :not_saved
  expect arena.patch(3, 1) fails :too_old
  expect arena.patch(3, 5) fails :not_saved

  arena.roll_back(3)
  expect arena.patch(3, 4) fails :not_saved
  expect arena.copy_of(4) fails :not_saved
  expect arena.checksum_of(4) fails :not_saved
}

test "a write that's put back changes nothing, but values that change places do" {
  var (fight, ana, bo) = the_fight()
  fight.set_i32(bo, health, 5)
  fight.set_i32(bo, health, 99)
  expect fight.snapshot() == 3 and fight.checksum_of(3) == fight.checksum_of(2)
  expect fight.patch(2, 3).size <= 64

  fight.set_i32(bo, health, fight.get_i32(ana, health))
  fight.set_i32(ana, health, 99)
  expect fight.snapshot() == 4 and fight.checksum_of(4) != fight.checksum_of(3)
}

test "checksums stay right after a rollback to before the first that was asked for" {
  var (fight, ana, _) = the_fight()
  fight.set_i32(ana, health, 7)
  _ = fight.checksum_of(each(0..3))
  for _ in 0..each(0, 1, 12) { fight.set_i32(ana, health, i32(fight.snapshot())) }
  fight.roll_back(fight.oldest_frame() + each(0..3))
  fight.set_i32(ana, health, 8)
  _ = fight.snapshot()
  for frame in fight.oldest_frame()..fight.next_frame() {
    expect fight.checksum_of(frame) == checksum(fight.copy_of(frame))
  }
}
