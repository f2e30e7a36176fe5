// Times a long online match, in which most of the work is reading and writing one field at a time,
// and checks that it ends as it always has.
import random
import rollback { Arena }
import ./checks { confirm }
import ./world { first_fighter, new_world, play_frame }

const frames = 400_000
const max_delay = 8
const frames_between_spectators = 2000

// This is from the package's first version, which saved whole pages.
const expected = "hash 2736315782591464771, with 85098 pages saved when the spectators joined"

fn mix(hash: u64, value: u64) -> u64 { (hash.rotate_left(23) ^ value) *% 0x9e37_79b9_7f4a_7c15 }

fn main() {
  start = Clock.monotonic()
  var arena = new_world(max_delay + 1), rng = random.new(1), played = 0, pages = 0, hash: u64 = 0
  for frame in 0..frames {
    if frame >= max_delay and rng.below(3) == 0 {
      delay = rng.between(1, max_delay)
      arena.roll_back(frame - delay)
      for _ in 0..delay { play_frame(edit arena, i32.wrap(rng.next())) }
      played += delay
    }

    play_frame(edit arena, i32.wrap(rng.next()))
    played += 1

    if (frame + 1) % frames_between_spectators == 0 {
      spectator = Arena.from_bytes(arena.bytes(), max_delay + 1, arena.next_frame())
      hash = mix(hash, spectator.get_u64(first_fighter(spectator), 0))
      pages += arena.saved_pages()
    }
  }

  Log.line("{frames} frames, or {played} with the replays, in {Clock.monotonic() - start}")
  for at in 0..arena.bytes().size by 8 { hash = mix(hash, arena.bytes().load_le64(at)) }
  answer = "hash {hash}, with {pages} pages saved when the spectators joined"
  Console.print(answer)
  confirm(answer == expected, "the match ends with {expected}")
}
