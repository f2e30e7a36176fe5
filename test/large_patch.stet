// Checks that applying a patch takes no longer than README.md says.
import rollback { Arena }
import ./checks { confirm }

const heap_size = 8 << 20

// Has a spectator apply the patch from frame 0 to 1, and checks what it leaves and how long it
// takes.
pub fn check_patch(edit arena: Arena, has_snapshot: Bool) {
  (start, end, patch) = (arena.copy_of(0), arena.copy_of(1), arena.patch(0, 1))

  // A busy machine slows some of these turns, but not the best of them.
  var opening = 1h, applying = 1h
  for _ in 0..20 {
    began = Clock.monotonic()
    var spectator = Arena.from_bytes(start, 9)
    opening = min(opening, Clock.monotonic() - began)
    if has_snapshot { _ = spectator.snapshot() }
    opened = Clock.monotonic()
    spectator.apply_patch(patch)
    applying = min(applying, Clock.monotonic() - opened)
    confirm(spectator.bytes() == end, "the patch leads to its end")
  }

  Console.print("{patch.size} bytes took {applying} to apply, and opening took {opening}")
  confirm(applying <= opening * 2, "{patch.size} bytes are applied in time, in {applying}")
}

fn main() {
  var arena = Arena(heap_size, 9)
  arena.edit_bytes(arena.allocate(7 << 20), 0, 7 << 20).fill(1)
  _ = arena.snapshot()
  arena.clear()
  _ = arena.snapshot()
  confirm(arena.patch(0, 1).size == 9_175_236, "a knockout's patch has its size")
  confirm(arena.copy_of(1) == Arena(heap_size, 1).bytes(), "a knockout leaves a new arena's bytes")
  for has_snapshot in [false, true] { check_patch(edit arena, has_snapshot) }
}
