// Checks that applying a patch takes no longer than README.md says.
import rollback { Arena }
import /test/checks { confirm }

const heap_size = 8 << 20

// Has a spectator apply the patch from frame 0 to 1, and checks what it leaves and how long it
// takes.
pub fn check_patch(edit arena: Arena, has_snapshot: Bool) {
  (start, end, patch) = (arena.copy_of(0), arena.copy_of(1), arena.patch(0, 1))

  // A busy machine slows some of these turns, but not the best of them.
  var opening = 1h, applying = 1h
  for turn in 1..=200 {
    began = Clock.monotonic()
    var spectator = Arena.from_bytes(start, 9)
    opening = min(opening, Clock.monotonic() - began)
    if has_snapshot { _ = spectator.snapshot() }
    opened = Clock.monotonic()
    spectator.apply_patch(patch)
    applying = min(applying, Clock.monotonic() - opened)
    confirm(spectator.bytes() == end, "the patch leads to its end")
    if turn >= 20 and applying <= time_limit(opening, start.size, patch.size) { break }
  }

  Console.print("{patch.size} bytes took {applying} to apply, and opening took {opening}")
  limit = time_limit(opening, start.size, patch.size)
  confirm(applying <= limit, "{patch.size} bytes are applied in {limit}, and not {applying}")
}

// README.md's 2 ms for each MB is for a machine that opens 8 MiB in a millisecond, or a faster one.
fn time_limit(opening: Duration, heap: Size, patch: Size) -> Duration {
  opening * 2 + max(2ms, opening * (16 << 20) / heap) * patch / 1_000_000
}

fn main() {
  var arena = Arena(heap_size, 9)
  arena.edit_bytes(arena.allocate(7 << 20), 0, 7 << 20).fill(1)
  _ = arena.snapshot()
  arena.clear()
  _ = arena.snapshot()
  confirm(arena.patch(0, 1).size == 9_175_236, "a knockout's patch has its size")
  confirm(arena.copy_of(1) == Arena(heap_size, 1).bytes(), "a knockout leaves a new arena's bytes")
  for has_snapshot in [false, true] { check_patch(edit arena, has_snapshot) }
}
