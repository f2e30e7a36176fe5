// Times a match of the size that SPEC.md speaks of, and checks that all of its rollbacks leave the
// same bytes as a match that never guessed wrong.
import random
import rollback { Arena }
import ./checks { confirm }
import ./timing { timed }
import ./world { new_world, play_frame }

const frames = 50_000
const max_delay = 8

// SPEC.md asks for "seconds". This is loose enough for a slow, busy machine.
const time_limit = 20s

data Counts { rollbacks: Int = 0, played: Int = 0, pages: Int = 0 }

// Every frame is played on a wrong guess first, and then rolled back and played again.
fn play_with_rollbacks(edit arena: Arena) -> Counts {
  var counts = Counts {}, rng = random.new(1), confirmed = 0
  while confirmed < frames {
    present = min(confirmed + 1 + rng.below(max_delay), frames)
    for frame in confirmed..present { play_frame(edit arena, i32(-1 - frame)) }

    held = arena.saved_pages()
    arena.roll_back(confirmed)
    counts.pages += held - arena.saved_pages()
    counts.rollbacks += 1

    for frame in confirmed..present { play_frame(edit arena, i32(frame)) }
    counts.played += 2 * (present - confirmed)
    confirmed = present
  }

  counts
}

fn main() {
  var arena = new_world(max_delay + 1)
  (counts, elapsed) = timed(() => play_with_rollbacks(edit arena))
  Console.print("{frames} frames and {counts.rollbacks} rollbacks in {elapsed}")
  nanoseconds = elapsed.micros() * 1000 / counts.played
  Console.print("{counts.pages / frames} pages and {nanoseconds} ns for each frame played")

  var straight = new_world(max_delay + 1)
  for frame in 0..frames { play_frame(edit straight, i32(frame)) }
  moved = Arena.from_bytes(arena.bytes(), 1)
  confirm(moved.bytes() == straight.bytes(), "the heap is as if it had never been rolled back")
  confirm(elapsed <= time_limit, "the match takes at most {time_limit}")
}
