// Saves a replay of a minute's match, with every frame's checksum and patch, in several orders.
import random
import rollback { Arena, checksum }
import ./checks { confirm }
import ./world { new_world, play_frame }

const frames = 3600
const time_limit = 2s

// A frame's checksum, and the patch to it from the frame before.
data Record { checksum: u64, patch: List<u8> }

fn record_of(edit arena: Arena, frame: Int) -> Record {
  Record { checksum: arena.checksum_of(frame), patch: arena.patch(frame - 1, frame) }
}

fn save_replay(edit arena: Arena, order: [Int], expected: [Record]) {
  start = Clock.monotonic()
  for done, frame in order {
    confirm(record_of(edit arena, frame) == expected[frame - 1], "frame {frame} is as in play")
    confirm(Clock.monotonic() - start < time_limit, "{done + 1} frames take under {time_limit}")
  }

  Console.print("{order.size} frames were saved in {Clock.monotonic() - start}")
}

fn play_another_ending(edit arena: Arena) {
  arena.roll_back(1800)
  for frame in 1801..=4000 { play_frame(edit arena, i32(-frame)) }

  var is_too_old = false
  _ = arena.checksum_of(399) catch :too_old { is_too_old = true }
  confirm(is_too_old, "frame 399 is too old")

  var spectator = Arena.from_bytes(arena.copy_of(400), 1), watched = 400
  for frame in [400, 1800, 1801, 4000] {
    confirm(arena.checksum_of(frame) == checksum(arena.copy_of(frame)), "a copy has its checksum")
    spectator.apply_patch(arena.patch(watched, frame))
    watched = frame
  }

  confirm(spectator.bytes() == arena.bytes(), "the spectator has the present bytes")
}

fn main() {
  var asked_in_play = new_world(frames + 1), asked_later = new_world(frames + 1)
  var records = List<Record>()
  for frame in 1..=frames {
    play_frame(edit asked_in_play, i32(frame))
    play_frame(edit asked_later, i32(frame))
    records.push(record_of(edit asked_in_play, frame))
  }

  _ = asked_later.checksum_of(frames)

  oldest_first = List.filled_by(frames, index => index + 1)
  var shuffled = oldest_first, rng = random.new(1)
  rng.shuffle(edit shuffled)
  for order in [oldest_first, oldest_first.reversed(), shuffled] {
    save_replay(edit asked_in_play, order, records)
    save_replay(edit asked_later, order, records)
  }

  play_another_ending(edit asked_in_play)
  play_another_ending(edit asked_later)
}
