// Checks that a long history doesn't slow any snapshot or rollback that gives back a burst's room.
// The burst, what becomes of it and the use of checksums are drawn at random.
import random
import rollback { Arena, Block, History }
import ./bursts { Burst, write_burst }
import ./timing { takes_no_longer, time }

const games = 8
const long_history = 2000
const block_size = 4 << 20
const frame_size = 40 << 10

// Each frame saves whole pages and single pieces.
fn write_frame(edit arena: Arena, block: Block, frame: Int) {
  arena.edit_bytes(block, 0, frame_size).fill(u8.wrap(frame / 100))
  for at in frame_size..10 * frame_size by 1024 { arena.edit_bytes(block, at, 256).fill(5) }
}

// Times each call from the burst on, until its room must have been given back.
fn time_game(history: History, seed: Int) -> List<Duration> {
  var rng = random.new(seed), arena = Arena(8 << 20, history), times = List<Duration>()
  block = arena.allocate(block_size)
  arena.edit_bytes(block, 0, block_size).fill(1)
  _ = arena.snapshot()
  if rng.below(4) == 0 { _ = arena.checksum_of(0) }
  for frame in 0..history {
    write_frame(edit arena, block, frame)
    _ = arena.snapshot()
  }

  burst = Burst.all[seed % Burst.all.size]
  write_burst(edit arena, block, burst, block_size, 3)
  for _ in 0..rng.below(3) { _ = arena.snapshot() }
  is_undone = rng.below(2) == 0
  if is_undone { times.push(time(() => arena.roll_back(history))) }

  for frame in 0..if is_undone { 300 } else { history + 300 } {
    write_frame(edit arena, block, frame)
    times.push(time(() => { _ = arena.snapshot() }))
  }

  times
}

fn main() {
  for seed in 0..games {
    takes_no_longer("game {seed}", long_history, history => time_game(history, seed))
  }
}
