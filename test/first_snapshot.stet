// Checks that an arena's first snapshot takes no longer on the largest heap than on a small one.
import rollback { Arena, HeapSize }

// Each call is timed alone, with a cold cache. Clearing a byte for each page takes far longer.
const allowance = 20us

// A busy machine slows some of these turns, but not the best of them.
fn best_time(size: HeapSize) -> Duration {
  var best = 1h
  for _ in 0..5 {
    var arena = Arena(size, 9)
    start = Clock.monotonic()
    frame = arena.snapshot()
    best = min(best, Clock.monotonic() - start)
    arena.roll_back(frame)  // This keeps the heap from being freed while the clock runs.
  }

  best
}

fn main() -> u8 {
  (small, largest) = (best_time(64 << 10), best_time(1 << 31))
  Console.print("{small} on the small heap, and {largest} on the largest")
  if largest > small + allowance {
    Log.line("the cost of the first snapshot grows with the heap")
    return 1
  }

  0
}
