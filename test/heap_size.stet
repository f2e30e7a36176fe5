// Checks that frames take no longer on a huge heap than on a small one, and that nor do checksums
// and patches after the first, however seldom they're asked for.
import rollback { Arena, Block, checksum, page_size }
import ./checks { confirm }
import ./timing { best_times, time, timed }

const small_heap = 64 << 10
const huge_heap = 512 << 20
const max_delay = 8

// Saves a piece of one page, and the whole of another.
fn write_frame(edit arena: Arena, block: Block, round: Int, guess: Int = 0) {
  arena.set_i32(block, 0, i32(round + guess))
  for _ in 0..5 { arena.set_i32(block, 4 * page_size, i32(round)) }
}

// Every other frame is undone before its snapshot.
fn play_without_asking(edit arena: Arena, block: Block) {
  for round in 0..5000 {
    frame = arena.snapshot()
    write_frame(edit arena, block, round)
    if round % 2 == 1 { arena.roll_back(frame) }
  }
}

// Every third frame is played twice.
fn play_and_ask(edit arena: Arena, block: Block, frames_between_requests: Int) {
  for round in 1..=1000 {
    for guess in 0..if round % 3 == 0 { 2 } else { 1 } {
      if guess > 0 { arena.roll_back(arena.next_frame() - 2) }
      write_frame(edit arena, block, round, guess)
      _ = arena.snapshot()
    }

    if round % frames_between_requests == 0 { ask(edit arena) }
  }
}

fn ask(edit arena: Arena) {
  confirmed = arena.next_frame() - 1 - max_delay
  sum = arena.checksum_of(confirmed)
  patch = arena.patch(confirmed, confirmed + 1)
  confirm(patch.load_le64(8) == sum, "a patch has its start's checksum")
}

// The two should be level. Touching even one bit for each page would take many times as long.
fn check_level<E>(
  what: Str,
  max_ratio: Int,
  edit arenas: [Arena; 2],
  play: fn(edit Arena, Block) fails E,
) {
  best = best_times(100, () => List.filled_by(2, index => {
    edit arena = arenas[index]
    block = arena.allocate(8 * page_size)
    elapsed = time(() => play(edit arena, block))
    arena.free(block)
    elapsed
  }))

  (small, huge) = (best[0], best[1])
  Console.print("{what}: {small} on the small heap, and {huge} on the huge one")
  confirm(huge <= small * max_ratio, "{what} is as quick on a huge heap: {huge}, against {small}")
}

// The first request has been made, and then the frames since the oldest have been played again.
fn already_asked(size: Size) -> Arena {
  var arena = Arena(size, max_delay + 1)
  for _ in 0..=max_delay { _ = arena.snapshot() }
  ask(edit arena)
  arena.roll_back(0)
  for _ in 0..max_delay { _ = arena.snapshot() }
  arena
}

// The best of many turns wouldn't show the whole heap being read just once more.
fn check_second_request(edit arena: Arena) {
  asking = time(() => ask(edit arena))
  (sum, reading) = timed(() => checksum(arena.bytes()))
  confirm(sum == arena.checksum_of(0), "the checksums agree")
  confirm(asking * 2 <= reading, "a second request takes under half of {reading}, and not {asking}")
}

fn main() {
  var arenas = [Arena(small_heap, max_delay + 1), Arena(huge_heap, max_delay + 1)]
  check_level("a frame", max_ratio: 3, edit arenas, play_without_asking)

  arenas = [already_asked(small_heap), already_asked(huge_heap)]
  check_second_request(edit arenas[1])
  for frames in [1, 100] {
    check_level("asking every {frames} frames", max_ratio: 2, edit arenas, (edit arena, block) => {
      play_and_ask(edit arena, block, frames)
    })
  }
}
