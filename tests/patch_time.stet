// Checks that applying a patch takes no longer than README.md says. test/patch_time.sh runs it.
import random
import rollback { Arena }
import /test/checks { confirm }
import /test/timing { best_times_until, time, timed }

const heap_size = 8 << 20

// Has a spectator apply the patch from frame 0 to 1, and checks what it leaves and how long it
// takes.
fn check_patch(edit arena: Arena, has_snapshot: Bool) {
  (start, end, patch) = (arena.copy_of(0), arena.copy_of(1), arena.patch(0, 1))
  best = best_times_until(
    (turns, times) => turns == 200
      or turns >= 20 and times[1] <= time_limit(times[0], start.size, patch.size),
    () => time_patch(start, patch, end, has_snapshot),
  )

  (opening, applying) = (best[0], best[1])
  Console.print("{patch.size} bytes took {applying} to apply, and opening took {opening}")
  limit = time_limit(opening, start.size, patch.size)
  confirm(applying <= limit, "{patch.size} bytes are applied in {limit}, and not {applying}")
}

// Returns how long it takes to open the start, and then to apply the patch.
fn time_patch(start: [u8], patch: [u8], end: [u8], has_snapshot: Bool) -> List<Duration> {
  var (spectator, opening) = timed(() => Arena.from_bytes(start, 9))
  if has_snapshot { _ = spectator.snapshot() }
  applying = time(() => spectator.apply_patch(patch))
  confirm(spectator.bytes() == end, "the patch leads to its end")
  [opening, applying]
}

// README.md's 2 ms for each MB is for a machine that opens 8 MiB in a millisecond, or a faster one.
fn time_limit(opening: Duration, heap: Size, patch: Size) -> Duration {
  opening * 2 + max(2ms, opening * (16 << 20) / heap) * patch / 1_000_000
}

fn check_knockout_patch() {
  var arena = Arena(heap_size, 9)
  arena.edit_bytes(arena.allocate(7 << 20), 0, 7 << 20).fill(1)
  _ = arena.snapshot()
  arena.clear()
  _ = arena.snapshot()
  confirm(arena.patch(0, 1).size == 9_175_236, "a knockout's patch has its size")
  confirm(arena.copy_of(1) == Arena(heap_size, 1).bytes(), "a knockout leaves a new arena's bytes")
  for has_snapshot in [false, true] { check_patch(edit arena, has_snapshot) }
}

fn check_patches_of_any_size_and_density() {
  var rng = random.new(1)
  for _ in 0..16 {
    var arena = Arena(rng.between(8, 16) << 20, 2)
    block = arena.allocate(arena.bytes().size / 8 * 7)
    arena.edit_bytes(block, 0, arena.size_of(block)).fill(1)
    _ = arena.snapshot()

    // It writes runs of some length, some distance apart, in some of the block.
    (run, gap) = (16 << rng.below(8), 16 << rng.below(10))
    for at in 0..(arena.size_of(block) >> rng.below(3)) - run by run + gap {
      arena.edit_bytes(block, at, run).fill(2)
    }

    _ = arena.snapshot()
    check_patch(edit arena, has_snapshot: rng.below(2) == 0)
  }
}

fn main() {
  check_knockout_patch()
  check_patches_of_any_size_and_density()
}
