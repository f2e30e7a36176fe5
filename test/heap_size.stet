// Checks that snapshots and rollbacks take no longer on a huge heap than on a small one.
import rollback { Arena, page_size }

const small_heap = 64 << 10
const huge_heap = 512 << 20

// The two should be level. Touching even one bit for each page would take many times as long.
const max_ratio = 3

// Each frame saves a piece of one page, and the whole of another.
fn time_frames(edit arena: Arena) -> Duration {
  block = arena.allocate(8 * page_size)
  start = Clock.monotonic()
  for round in 0..5000 {
    frame = arena.snapshot()
    arena.set_i32(block, 0, i32(round))
    for _ in 0..5 { arena.set_i32(block, 4 * page_size, i32(round)) }
    if round % 2 == 1 { arena.roll_back(frame) }
  }

  elapsed = Clock.monotonic() - start
  arena.free(block)
  elapsed
}

fn main() -> u8 {
  var small = Arena(small_heap, 9), huge = Arena(huge_heap, 9)

  // A busy machine slows some of these short turns, but not the best of them.
  var best_small = 1h, best_huge = 1h
  for _ in 0..100 {
    best_small = min(best_small, time_frames(edit small))
    best_huge = min(best_huge, time_frames(edit huge))
  }

  Console.print("{best_small} on the small heap, and {best_huge} on the huge one")
  if best_huge > best_small * max_ratio {
    Log.line("the cost of a frame grows with the heap")
    return 1
  }

  0
}
