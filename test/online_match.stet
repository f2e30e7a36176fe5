// Times a long online match, in which most of the work is reading and writing one field at a time,
// and checks that it ends as it always has.
import random
import rollback { Arena, Block, History, link_size }

const heap_size = 8 << 20
const frames = 400_000
const max_delay = 8
const frames_between_spectators = 2000

// This is from the package's first version, which saved whole pages.
const expected = "hash 2736315782591464771, with 85098 pages saved when the spectators joined"

const object_count = 20_000
const fighter_size = 2000
const fighter_fields = 100
const effect_count = 60
const effect_size = 64
const effect_fields = 8

// The root block has links to the table of objects, to the two fighters and to each effect.
const objects_at = 0
const fighters_at = link_size
const effects_at = 3 * link_size

// Other scripts play this match too.
pub fn new_world(history: History) -> Arena {
  var arena = Arena(heap_size, history), rng = random.new(0)
  game = arena.allocate(effects_at + effect_count * link_size)
  arena.set_root(game)
  for side in 0..2 {
    arena.set_link(game, fighters_at + side * link_size, arena.allocate(fighter_size))
  }

  for index in 0..effect_count {
    arena.set_link(game, effects_at + index * link_size, arena.allocate(effect_size))
  }

  objects = arena.allocate(object_count * link_size)
  arena.set_link(game, objects_at, objects)
  for index in 0..object_count { spawn(edit arena, objects, index, edit rng) }
  _ = arena.snapshot()
  arena
}

fn spawn(edit arena: Arena, objects: Block, index: Int, edit rng: random.Rng) {
  arena.set_link(objects, index * link_size, arena.allocate(rng.between(8, 600)))
}

fn follow(arena: Arena, block: Block, offset: Int) -> Block {
  arena.get_link(block, offset) else panic("every link is set")
}

fn stir(edit arena: Arena, block: Block, offset: Int, input: i32) {
  arena.set_i32(block, offset, arena.get_i32(block, offset) *% 31 +% input)
}

// The input decides what's written, and which objects are changed and replaced.
pub fn play_frame(edit arena: Arena, input: i32) {
  game = arena.root() else panic("the world has a root")
  for side in 0..2 {
    fighter = follow(arena, game, fighters_at + side * link_size)
    for field in 0..fighter_fields {
      stir(edit arena, fighter, field * (fighter_size / fighter_fields), input)
    }
  }

  for index in 0..effect_count {
    effect = follow(arena, game, effects_at + index * link_size)
    for field in 0..effect_fields {
      stir(edit arena, effect, field * (effect_size / effect_fields), input)
    }
  }

  objects = follow(arena, game, objects_at)
  var rng = random.new(input)
  for _ in 0..12 {
    object = follow(arena, objects, rng.below(object_count) * link_size)
    stir(edit arena, object, 4 * rng.below(arena.size_of(object) / 4), input)
  }

  for _ in 0..4 {
    index = rng.below(object_count)
    arena.free(follow(arena, objects, index * link_size))
    spawn(edit arena, objects, index, edit rng)
  }

  _ = arena.snapshot()
}

fn mix(hash: u64, value: u64) -> u64 { (hash.rotate_left(23) ^ value) *% 0x9e37_79b9_7f4a_7c15 }

fn main() -> u8 {
  start = Clock.monotonic()
  var arena = new_world(max_delay + 1), rng = random.new(1), played = 0, pages = 0, hash: u64 = 0
  for frame in 0..frames {
    if frame >= max_delay and rng.below(3) == 0 {
      delay = rng.between(1, max_delay)
      arena.roll_back(frame - delay)
      for _ in 0..delay { play_frame(edit arena, i32.wrap(rng.next())) }
      played += delay
    }

    play_frame(edit arena, i32.wrap(rng.next()))
    played += 1

    if (frame + 1) % frames_between_spectators == 0 {
      spectator = Arena.from_bytes(arena.bytes(), max_delay + 1, arena.next_frame())
      game = spectator.root() else panic("the copy has a root")
      hash = mix(hash, spectator.get_u64(follow(spectator, game, fighters_at), 0))
      pages += arena.saved_pages()
    }
  }

  Log.line("{frames} frames, or {played} with the replays, in {Clock.monotonic() - start}")
  for at in 0..heap_size by 8 { hash = mix(hash, arena.bytes().load_le64(at)) }
  answer = "hash {hash}, with {pages} pages saved when the spectators joined"
  Console.print(answer)
  if answer != expected {
    Log.line("that should be {expected}")
    return 1
  }

  0
}
