// Checks that a full 256 MiB heap is back to its old size soon after a knockout.
import rollback { Arena, checksum }
import ./checks { confirm }
import ./memory

const round_size = 224 << 20

// Plays up to frame `last`, and returns the process's size at frame 0.
fn play_two_rounds(edit arena: Arena, last: Int, uses_checksums: Bool) -> Int {
  arena.edit_bytes(arena.allocate(round_size), 0, round_size).fill(1)
  _ = arena.snapshot()
  if uses_checksums { _ = arena.checksum_of(0) }
  at_first = memory.held_kib()

  arena.clear()
  _ = arena.snapshot()
  block = arena.allocate(round_size)
  arena.edit_bytes(block, 0, round_size).fill(2)
  _ = arena.snapshot()
  for frame in 3..=last {
    arena.set_i32(block, 0, i32(frame))
    _ = arena.snapshot()
  }

  arena.set_root(block)
  at_first
}

// The runtime keeps memory that a process has needed before, so this can only be run once in each.
pub fn check_knockout(uses_checksums: Bool) {
  if memory.skip_if_unknown() { return }

  var arena = Arena(256 << 20, 9)
  at_first = play_two_rounds(edit arena, 600, uses_checksums)
  (at_last, peak) = (memory.held_kib(), memory.peak_kib())
  Console.print("{at_first} KiB at first, {peak} at the peak, and {at_last} at frame 600")
  confirm(at_last <= at_first + at_first / 10, "{at_last} KiB is within a tenth of {at_first}")

  block = arena.root() else panic("the round has a root")
  for frame in reverse 592..=600 {
    arena.roll_back(frame)
    confirm(arena.get_i32(block, 0) == frame, "frame {frame} is restored")
  }

  var first = Arena(256 << 20, 9)
  first.edit_bytes(first.allocate(round_size), 0, round_size).fill(1)
  arena = Arena(256 << 20, 9)
  _ = play_two_rounds(edit arena, 8, uses_checksums)
  arena.roll_back(0)
  confirm(arena.bytes() == first.bytes(), "frame 0 is restored from frame 8")
  confirm(arena.checksum_of(0) == checksum(first.bytes()), "frame 0 has its checksum")
}

fn main() { check_knockout(uses_checksums: false) }
