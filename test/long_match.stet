// Times a match of the size that SPEC.md speaks of, and checks that all of its rollbacks leave the
// same bytes as a match that never guessed wrong.
import random
import rollback { Arena, Block, link_size }

const heap_size = 8 << 20
const object_count = 20_000
const frames = 50_000
const max_delay = 8

// SPEC.md asks for "seconds". This is loose enough for a slow, busy machine.
const time_limit = 20s

// The root is a table of links to objects of mixed sizes, which fill three quarters of the heap.
fn new_world() -> Arena {
  var arena = Arena(heap_size, max_delay + 1), rng = random.new(0)
  table = arena.allocate(object_count * link_size)
  arena.set_root(table)
  for index in 0..object_count { spawn(edit arena, table, index, edit rng) }
  _ = arena.snapshot()
  arena
}

fn spawn(edit arena: Arena, table: Block, index: Int, edit rng: random.Rng) {
  arena.set_link(table, index * link_size, arena.allocate(rng.between(8, 600)))
}

fn object_at(arena: Arena, table: Block, index: Int) -> Block {
  arena.get_link(table, index * link_size) else panic("every entry has an object")
}

// Changes 20 objects and replaces 4, all over the heap. The input decides which.
fn play_frame(edit arena: Arena, input: Int) {
  table = arena.root() else panic("the world has a root")
  var rng = random.new(input)
  for _ in 0..20 {
    object = object_at(arena, table, rng.below(object_count))
    arena.set_u64(object, 0, arena.get_u64(object, 0) *% 31 +% rng.next())
  }

  for _ in 0..4 {
    index = rng.below(object_count)
    arena.free(object_at(arena, table, index))
    spawn(edit arena, table, index, edit rng)
  }

  _ = arena.snapshot()
}

data Counts { rollbacks: Int = 0, played: Int = 0, pages: Int = 0 }

// Every frame is played on a wrong guess first, and then rolled back and played again.
fn play_with_rollbacks(edit arena: Arena) -> Counts {
  var counts = Counts {}, rng = random.new(1), confirmed = 0
  while confirmed < frames {
    present = min(confirmed + 1 + rng.below(max_delay), frames)
    for frame in confirmed..present { play_frame(edit arena, -1 - frame) }

    held = arena.saved_pages()
    arena.roll_back(confirmed)
    counts.pages += held - arena.saved_pages()
    counts.rollbacks += 1

    for frame in confirmed..present { play_frame(edit arena, frame) }
    counts.played += 2 * (present - confirmed)
    confirmed = present
  }

  counts
}

fn main() -> u8 {
  var arena = new_world()
  start = Clock.monotonic()
  counts = play_with_rollbacks(edit arena)
  elapsed = Clock.monotonic() - start
  Console.print("{frames} frames and {counts.rollbacks} rollbacks in {elapsed}")
  nanoseconds = elapsed.micros() * 1000 / counts.played
  Console.print("{counts.pages / frames} pages and {nanoseconds} ns for each frame played")

  var straight = new_world()
  for frame in 0..frames { play_frame(edit straight, frame) }
  if Arena.from_bytes(arena.bytes(), 1).bytes() != straight.bytes() {
    Log.line("the heap differs from one that was never rolled back")
    return 1
  }

  if elapsed > time_limit {
    Log.line("that took over {time_limit}")
    return 1
  }

  0
}
