// Checks that an arena's first snapshot takes no longer on the largest heap than on a small one.
import rollback { Arena, HeapSize }
import ./checks { confirm }
import ./timing { best_times, timed }

// Each call is timed alone, with a cold cache. Clearing a byte for each page takes far longer.
const allowance = 20us

fn time_first_snapshot(size: HeapSize) -> Duration {
  var arena = Arena(size, 9)
  (frame, elapsed) = timed(() => arena.snapshot())
  arena.roll_back(frame)  // This keeps the heap from being freed while the clock runs.
  elapsed
}

fn main() {
  small = best_times(5, () => [time_first_snapshot(64 << 10)])[0]
  largest = best_times(5, () => [time_first_snapshot(1 << 31)])[0]
  Console.print("{small} on the small heap, and {largest} on the largest")
  confirm(
    largest <= small + allowance,
    "the first snapshot is as quick: {largest}, against {small}",
  )
}
