// Checks that using checksums takes memory for the pieces that changed, and not for their pages.
import rollback { Arena }
import ./checks { confirm }
import ./memory

const frames = 1000
const max_extra_kib = 4_000_000 / 1024

// Each frame changes one piece in each of 100 pages. Returns how many KiB the process grew by.
fn play(edit arena: Arena, uses_checksums: Bool) -> Int {
  at_first = memory.held_kib()
  block = arena.allocate(200 << 10)
  _ = arena.snapshot()
  if uses_checksums { _ = arena.checksum_of(0) }
  for frame in 1..=frames {
    for place in 0..100 { arena.set_i32(block, place * 2048, i32(frame)) }
    _ = arena.snapshot()
  }

  memory.held_kib() - at_first
}

fn main() {
  if memory.skip_if_unknown() { return }

  // Both arenas last to the end, so that the second game can't reuse the first one's memory.
  var unasked = Arena(1 << 20, frames + 1), asked = Arena(1 << 20, frames + 1)
  without = play(edit unasked, uses_checksums: false)
  extra = play(edit asked, uses_checksums: true) - without
  Console.print("the game took {without} KiB, and {extra} more with checksums")
  confirm(extra <= max_extra_kib, "checksums take at most {max_extra_kib} KiB, and not {extra}")

  patch = asked.patch(499, 500)
  confirm(patch.size == 2036 and patch == unasked.patch(499, 500), "a patch has a frame's pieces")
}
