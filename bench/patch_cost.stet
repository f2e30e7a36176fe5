// Checks README.md's limit on applying a patch, with patches of every size and density.
import random
import rollback { Arena }
import ./large_patch { check_patch }

fn main() {
  var rng = random.new(1)
  for _ in 0..16 {
    var arena = Arena(rng.between(8, 16) << 20, 2)
    block = arena.allocate(arena.bytes().size / 8 * 7)
    arena.edit_bytes(block, 0, arena.size_of(block)).fill(1)
    _ = arena.snapshot()

    // It writes runs of some length, some distance apart, in some of the block.
    (run, gap) = (16 << rng.below(8), 16 << rng.below(10))
    for at in 0..(arena.size_of(block) >> rng.below(3)) - run by run + gap {
      arena.edit_bytes(block, at, run).fill(2)
    }

    _ = arena.snapshot()
    check_patch(edit arena, has_snapshot: rng.below(2) == 0)
  }
}
