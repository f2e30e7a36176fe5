// Room that a burst of writes took is given back, whatever made the writes and however their frames
// went away.
import rollback { Arena, Block }
import sim
import /test/bursts { write_burst }

const heap_size = 256 << 10
const block_size = 240 << 10
const max_snapshots = 300

type History = Int where 1 <= it <= 12
type Amount = Int where 1 <= it <= 8

// An amount is in eighths of the block.
type Step =
  | fill(Amount)
  | scatter(Amount)
  | fields(Amount)
  | reallocate
  | clear
  | follow(Amount)
  | ask
  | snapshot(Amount)
  | back(u8)

type Steps = List<Step> where it.size <= 12

// A copy has to allocate all that the arena holds, wherever that is.
fn held_by(arena: Arena) -> Int {
  var copies = List<Arena>()
  sim.bytes_allocated(() => copies.push(arena))
}

fn eighths(amount: Amount) -> Size { block_size / 8 * amount }

fn take_step(edit arena: Arena, block: Block, step: Step, value: u8) {
  match step {
    :fill(amount) => write_burst(edit arena, block, :fill, eighths(amount), value)
    :scatter(amount) => write_burst(edit arena, block, :scatter, eighths(amount), value)
    :reallocate => write_burst(edit arena, block, :reallocate, block_size, 0)
    :clear => write_burst(edit arena, block, :clear, block_size, 0)
    :fields(amount) => for at in 0..eighths(amount) by 128 { arena.set_u8(block, at, value) }
    :follow(amount) => {
      var player = Arena.from_bytes(arena.bytes(), 2)
      start = player.snapshot()
      write_burst(edit player, block, :fill, eighths(amount), value)
      arena.apply_patch(player.patch(start, player.snapshot()))
    }
    :ask => _ = arena.checksum_of(arena.oldest_frame())
    :snapshot(count) => for _ in 0..count { _ = arena.snapshot() }
    :back(frames) =>
      arena.roll_back(max(arena.oldest_frame(), arena.next_frame() - 1 - frames % 12))
  }
}

fn play_quietly(edit arena: Arena, block: Block, frames: Int, is_replaying: Bool) {
  for frame in 0..frames {
    arena.set_i32(block, 0, i32(frame))
    newest = arena.snapshot()
    if is_replaying { arena.roll_back(max(arena.oldest_frame(), newest - 1)) }
  }
}

test "a burst's room is given back within 300 snapshots of its last frame" (
  history: History,
  steps: Steps,
  lead: u8,
  is_replaying: Bool,
) {
  var arena = Arena(heap_size, history)
  block = arena.allocate(block_size)
  play_quietly(edit arena, block, history + lead, false)
  at_first = held_by(arena)
  expect at_first >= heap_size

  for index, step in steps + [Step.fill(8)] { take_step(edit arena, block, step, u8(index + 1)) }
  play_quietly(edit arena, block, history, false)
  play_quietly(edit arena, block, max_snapshots, is_replaying)
  expect held_by(arena) <= at_first + at_first / 10
}

test "so is that of a burst that's rolled back, while a long history is kept" (
  steps: Steps,
  lead: u8,
) {
  var arena = Arena(heap_size, 1000)
  block = arena.allocate(block_size)
  play_quietly(edit arena, block, 1 + lead, false)
  _ = arena.checksum_of(0)
  var calm = copy arena

  for index, step in steps + [Step.fill(8)] {
    if step is not :back(_) { take_step(edit arena, block, step, u8(index + 1)) }
  }

  arena.roll_back(lead)
  play_quietly(edit arena, block, max_snapshots, false)
  play_quietly(edit calm, block, max_snapshots, false)
  expect held_by(arena) <= held_by(calm) + heap_size / 10
  expect arena.copy_of(0) == calm.copy_of(0)
}
