// Checks that a checksum or a patch costs no more anywhere in a long history than in an arena that
// has just those frames. The games, the first request's place and the frames are drawn at random.
import random
import rollback { Arena }
import ./checks { confirm }
import ./timing { best_times, timed }
import ./world { new_world, play_frame }

const games = 8
const requests_in_each = 10
const max_ratio = 3
const allowance = 2us

// `inputs` has the input that led from each frame to the next.
data Game { arena: Arena, inputs: List<i32> }

fn random_game(edit rng: random.Rng) -> Game {
  var arena = new_world(rng.between(500, 2000)), inputs = List<i32>()
  turns = rng.between(1500, 3000)
  first_request = [0, rng.below(turns), turns - 1][rng.below(3)]
  for turn in 0..turns {
    if rng.below(100) == 0 {
      frame = max(arena.oldest_frame(), inputs.size - rng.below(50))
      arena.roll_back(frame)
      inputs.truncate(frame)
    }

    input = i32.wrap(rng.next())
    inputs.push(input)
    play_frame(edit arena, input)
    if turn == first_request { _ = arena.checksum_of(inputs.size) }
  }

  Game { arena, inputs }
}

// An arena that has only the frames in first..=last, and has been asked about all along.
fn Game.replay(self, first: Int, last: Int) -> Arena {
  var arena = Arena.from_bytes(@arena.copy_of(first), last - first + 1, first)
  _ = arena.checksum_of(arena.snapshot())
  for input in @inputs[first..last] { play_frame(edit arena, input) }
  arena
}

fn check_cost<E>(
  what: Str,
  edit long: Arena,
  edit short: Arena,
  ask: fn(edit Arena) -> u64 fails E,
) {
  best = best_times(30, () => {
    (long_answer, long_time) = timed(() => ask(edit long))
    (short_answer, short_time) = timed(() => ask(edit short))
    confirm(long_answer == short_answer, "the two arenas agree on {what}")
    [long_time, short_time]
  })

  limit = best[1] * max_ratio + allowance
  confirm(best[0] <= limit, "{what} takes at most {limit} in a long history, and not {best[0]}")
}

fn main() {
  var rng = random.new(1)
  for _ in 0..games {
    var game = random_game(edit rng)
    for _ in 0..requests_in_each {
      first = rng.between(game.arena.oldest_frame(), game.inputs.size)
      last = min(first + rng.below(4), game.inputs.size)
      (from, to) = if rng.below(2) == 0 { (first, last) } else { (last, first) }
      var short = game.replay(first, last)
      check_cost("the checksum of {from}", edit game.arena, edit short, (edit arena) => {
        arena.checksum_of(from)
      })

      check_cost("the patch from {from} to {to}", edit game.arena, edit short, (edit arena) => {
        rollback.checksum(arena.patch(from, to))
      })
    }
  }
}
