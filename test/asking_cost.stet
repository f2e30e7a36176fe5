// Checks that checksums and patches after the first take no longer on a huge heap than on a small
// one, however seldom they're asked for.
import rollback { Arena, page_size }

const small_heap = 64 << 10
const huge_heap = 512 << 20
const max_delay = 8
const max_ratio = 2

// Each frame saves a piece of one page, and the whole of another. Every third is played twice.
fn time_frames(edit arena: Arena, frames_between_requests: Int) -> Duration {
  block = arena.allocate(8 * page_size)
  start = Clock.monotonic()
  for round in 1..=1000 {
    for guess in 0..if round % 3 == 0 { 2 } else { 1 } {
      if guess > 0 { arena.roll_back(arena.next_frame() - 2) }
      arena.set_i32(block, 0, i32(round + guess))
      for _ in 0..5 { arena.set_i32(block, 4 * page_size, i32(round)) }
      _ = arena.snapshot()
    }

    if round % frames_between_requests == 0 { ask(edit arena) }
  }

  elapsed = Clock.monotonic() - start
  arena.free(block)
  elapsed
}

fn ask(edit arena: Arena) {
  confirmed = arena.next_frame() - 1 - max_delay
  sum = arena.checksum_of(confirmed)
  patch = arena.patch(confirmed, confirmed + 1)
  if patch.load_le64(8) != sum { panic("a patch has its start's checksum") }
}

// The first request has been made, and then the frames since the oldest have been played again.
fn started(size: Size) -> Arena {
  var arena = Arena(size, max_delay + 1)
  for _ in 0..=max_delay { _ = arena.snapshot() }
  ask(edit arena)
  arena.roll_back(0)
  for _ in 0..max_delay { _ = arena.snapshot() }
  arena
}

fn main() -> u8 {
  var small = started(small_heap), huge = started(huge_heap)

  // The turns below wouldn't notice the whole heap being read just once more.
  start = Clock.monotonic()
  ask(edit huge)
  second_request = Clock.monotonic() - start
  if rollback.checksum(huge.bytes()) != huge.checksum_of(0) { panic("the checksums agree") }
  whole_heap = Clock.monotonic() - start - second_request
  if second_request * 2 > whole_heap {
    Log.line("the second request took {second_request}, and reading the heap took {whole_heap}")
    return 1
  }

  for frames_between_requests in [1, 100] {
    // A busy machine slows some of these short turns, but not the best of them.
    var best_small = 1h, best_huge = 1h
    for _ in 0..100 {
      best_small = min(best_small, time_frames(edit small, frames_between_requests))
      best_huge = min(best_huge, time_frames(edit huge, frames_between_requests))
    }

    Console.print("{best_small} on the small heap, and {best_huge} on the huge one")
    if best_huge > best_small * max_ratio {
      Log.line("asking every {frames_between_requests} frames costs more on a larger heap")
      return 1
    }
  }

  0
}
