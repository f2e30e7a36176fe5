// Checks that a checksum or a patch costs no more anywhere in a long history than in an arena that
// has just those frames. The games, the first request's place and the frames are drawn at random.
import random
import rollback { Arena }
import ./online_match { new_world, play_frame }

const games = 8
const requests_in_each = 10
const max_ratio = 3
const allowance = 2us

// `inputs` has the input that led from each frame to the next.
data Game { arena: Arena, inputs: List<i32> }

fn random_game(edit rng: random.Rng) -> Game {
  var arena = new_world(rng.between(500, 2000)), inputs = List<i32>()
  turns = rng.between(1500, 3000)
  first_request = [0, rng.below(turns), turns - 1][rng.below(3)]
  for turn in 0..turns {
    if rng.below(100) == 0 {
      frame = max(arena.oldest_frame(), inputs.size - rng.below(50))
      arena.roll_back(frame)
      inputs.truncate(frame)
    }

    input = i32.wrap(rng.next())
    inputs.push(input)
    play_frame(edit arena, input)
    if turn == first_request { _ = arena.checksum_of(inputs.size) }
  }

  Game { arena, inputs }
}

// An arena that has only the frames in first..=last, and has been asked about all along.
fn Game.replay(self, first: Int, last: Int) -> Arena {
  var arena = Arena.from_bytes(@arena.copy_of(first), last - first + 1, first)
  _ = arena.checksum_of(arena.snapshot())
  for input in @inputs[first..last] { play_frame(edit arena, input) }
  arena
}

// A busy machine slows some of these turns, but not the best of them.
fn costs_no_more<E>(
  edit long: Arena,
  edit short: Arena,
  ask: fn(edit Arena) -> u64 fails E,
) -> Bool {
  var best_long = 1h, best_short = 1h
  for _ in 0..30 {
    start = Clock.monotonic()
    answer = ask(edit long)
    middle = Clock.monotonic()
    if ask(edit short) != answer { panic("the two arenas agree") }
    best_short = min(best_short, Clock.monotonic() - middle)
    best_long = min(best_long, middle - start)
  }

  if best_long <= best_short * max_ratio + allowance { return true }
  Log.line("a request took {best_long} in a long history, and {best_short} in a short one")
  false
}

fn main() -> u8 {
  var rng = random.new(1)
  for _ in 0..games {
    var game = random_game(edit rng)
    for _ in 0..requests_in_each {
      first = rng.between(game.arena.oldest_frame(), game.inputs.size)
      last = min(first + rng.below(4), game.inputs.size)
      (from, to) = if rng.below(2) == 0 { (first, last) } else { (last, first) }
      var short = game.replay(first, last)
      if not costs_no_more(edit game.arena, edit short, (edit arena) => arena.checksum_of(from))
          or not costs_no_more(edit game.arena, edit short, (edit arena) => {
            rollback.checksum(arena.patch(from, to))
          }) {
        Log.line("that was for frames {from} and {to} of {game.inputs.size}")
        return 1
      }
    }
  }

  0
}
