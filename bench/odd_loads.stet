// Times loads that are unlike a match, so that tuning for a match doesn't slow them unnoticed.
import random
import rollback { Arena, Block }

fn time<E>(name: Str, load: fn() -> Int fails E) {
  start = Clock.monotonic()
  answer = load()
  elapsed = (Clock.monotonic() - start).ms()
  Console.print("{name.pad_end(44)}{"{elapsed}".pad_start(5)} ms  (answer {answer})")
}

fn tiny_arenas() -> Int {
  var total = 0
  for round in 0..500_000 {
    var arena = Arena(1024, 2)
    block = arena.allocate(8)
    frame = arena.snapshot()
    arena.set_i32(block, 0, i32(round))
    total += Arena.from_bytes(arena.bytes(), 2).get_i32(block, 0)
    arena.roll_back(frame)
  }

  total
}

// Plays frames with a history of 9, and takes two of them back after every fourth.
fn play<E>(edit arena: Arena, frames: Int, play_frame: fn(edit Arena, Int) fails E) -> Int {
  _ = arena.snapshot()
  for frame in 0..frames {
    play_frame(edit arena, frame)
    newest = arena.snapshot()
    if frame % 4 == 3 { arena.roll_back(newest - 2) }
  }

  arena.bytes().sum(byte => Int(byte)) + arena.saved_pages()
}

fn one_field() -> Int {
  var arena = Arena(4096, 9)
  block = arena.allocate(4)
  play(edit arena, 5_000_000, (edit world, frame) => world.set_i32(block, 0, i32(frame)))
}

fn blocks_in_turn(count: Size, size: Size, frames: Int) -> Int {
  var arena = Arena(1 << 20, 9)
  blocks = List.filled_by(count, _ => arena.allocate(size))
  play(edit arena, frames, (edit world, frame) => {
    for offset in 0..size by 4 {
      for block in blocks {
        world.set_i32(block, offset, world.get_i32(block, offset) ^ i32(frame))
      }
    }
  })
}

fn large_block<E>(frames: Int, write: fn(edit Arena, Block, Int) fails E) -> Int {
  var arena = Arena(8 << 20, 9)
  block = arena.allocate(4 << 20)
  play(edit arena, frames, (edit world, frame) => write(edit world, block, frame))
}

fn scattered_bytes(per_frame: Int, frames: Int) -> Int {
  var rng = random.new(1)
  large_block(frames, (edit arena, block, frame) => {
    for _ in 0..per_frame { arena.set_u8(block, rng.below(4 << 20), u8.wrap(frame)) }
  })
}

fn only_reads() -> Int {
  var arena = Arena(1 << 20, 9), total = 0
  blocks = List.filled_by(500, index => arena.allocate(64 + index % 2))
  for index, block in blocks { arena.set_i32(block, 4 * (index % 16), i32(index)) }
  for _ in 0..10_000 {
    for block in blocks {
      for offset in 0..64 by 4 { total += arena.get_i32(block, offset) }
    }
  }

  total
}

fn churn() -> Int {
  var arena = Arena(1 << 20, 9), rng = random.new(2)
  var blocks = List.filled_by(2000, _ => arena.allocate(rng.below(200)))
  for _ in 0..5000 {
    _ = arena.snapshot()
    for _ in 0..500 {
      edit block = blocks[rng.below(blocks.size)]
      arena.free(block)
      block = arena.allocate(rng.below(200))
    }
  }

  arena.free_bytes() + arena.saved_pages()
}

// Each allocation looks at all 15,000 gaps, which share its bin but are 16 bytes too small.
fn near_misses() -> Int {
  var arena = Arena(8 << 20, 9), blocks = List<Block>(), refused = 0
  for _ in 0..30_000 { blocks.push(arena.allocate(248)) }
  _ = arena.allocate(arena.free_bytes() - 8)
  for index in 0..blocks.size by 2 { arena.free(blocks[index]) }
  for _ in 0..1000 {
    _ = arena.allocate(264) catch _ { refused += 1 }
  }

  refused
}

fn deep_history() -> Int {
  var arena = Arena(1 << 20, 20_000), total = 0
  block = arena.allocate(1 << 19)
  for frame in 0..1_000_000 {
    _ = arena.snapshot()
    arena.set_i32(block, frame % 1000 * 500, i32(frame))
    total += arena.saved_pages()
    if frame % 100_000 == 99_999 { arena.roll_back(arena.oldest_frame()) }
  }

  total
}

fn copies(block_count: Size) -> Int {
  var arena = Arena(8 << 20, 9), total = 0
  blocks = List.filled_by(block_count, _ => arena.allocate(8))
  for index in 0..block_count by 2 { arena.free(blocks[index]) }
  for _ in 0..30 { total += Arena.from_bytes(arena.bytes(), 9).free_bytes() }
  total
}

// These are the heaps of `copies`, which should take about as long.
fn patches(block_count: Size) -> Int {
  var arena = Arena(8 << 20, 9)
  blocks = List.filled_by(block_count, _ => arena.allocate(8))
  for index in 0..block_count by 2 { arena.free(blocks[index]) }
  start = arena.snapshot()
  _ = arena.allocate(8)
  end = arena.snapshot()
  both_ways = [arena.patch(end, start), arena.patch(start, end)]
  for round in 0..30 { arena.apply_patch(both_ways[round % 2]) }
  arena.free_bytes()
}

fn main() {
  time("tiny arenas, made and copied", tiny_arenas)
  time("one field in each frame", one_field)
  time("two blocks, written in turn", () => blocks_in_turn(2, 2000, 50_000))
  time("500 blocks, written in turn", () => blocks_in_turn(500, 64, 5000))
  time("4 MiB written at once", () => large_block(200, (edit arena, block, frame) => {
    arena.edit_bytes(block, 0, 4 << 20).fill(u8.wrap(frame))
  }))

  time("4 MiB written field by field", () => large_block(100, (edit arena, block, frame) => {
    for offset in 0..4 << 20 by 8 { arena.set_u64(block, offset, u64(frame)) }
  }))

  time("100 scattered bytes in each frame", () => scattered_bytes(100, 20_000))
  time("100,000 scattered bytes in each frame", () => scattered_bytes(100_000, 100))
  time("reads alone", only_reads)
  time("allocating and freeing alone", churn)
  time("1,000 allocations that nearly fit", near_misses)
  time("a history of 20,000", deep_history)
  time("copies of an empty heap", () => copies(0))
  time("copies of a heap with 250,000 gaps", () => copies(500_000))
  time("patches to an empty heap", () => patches(0))
  time("patches to a heap with 250,000 gaps", () => patches(500_000))
}
