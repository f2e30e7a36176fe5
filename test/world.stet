// The game that the scripts play: two fighters, their effects and many other objects, on a heap of
// the size that SPEC.md speaks of. A frame writes a few dozen pages, mostly one field at a time.
import random
import rollback { Arena, Block, History, link_size }

const heap_size = 8 << 20
const object_count = 20_000
const fighter_size = 2000
const fighter_fields = 100
const effect_count = 60
const effect_size = 64
const effect_fields = 8

// The root block has links to the table of objects, to the two fighters and to each effect.
const objects_at = 0
const fighters_at = link_size
const effects_at = 3 * link_size

// The objects have mixed sizes, and fill three quarters of the heap. Frame 0 is saved.
pub fn new_world(history: History) -> Arena {
  var arena = Arena(heap_size, history), rng = random.new(0)
  game = arena.allocate(effects_at + effect_count * link_size)
  arena.set_root(game)
  for side in 0..2 {
    arena.set_link(game, fighters_at + side * link_size, arena.allocate(fighter_size))
  }

  for index in 0..effect_count {
    arena.set_link(game, effects_at + index * link_size, arena.allocate(effect_size))
  }

  objects = arena.allocate(object_count * link_size)
  arena.set_link(game, objects_at, objects)
  for index in 0..object_count { spawn(edit arena, objects, index, edit rng) }
  _ = arena.snapshot()
  arena
}

fn spawn(edit arena: Arena, objects: Block, index: Int, edit rng: random.Rng) {
  arena.set_link(objects, index * link_size, arena.allocate(rng.between(8, 600)))
}

fn follow(arena: Arena, block: Block, offset: Int) -> Block {
  arena.get_link(block, offset) else panic("every link is set")
}

pub fn first_fighter(arena: Arena) -> Block { follow(arena, game_of(arena), fighters_at) }

fn game_of(arena: Arena) -> Block { arena.root() else panic("the world has a root") }

fn stir(edit arena: Arena, block: Block, offset: Int, input: i32) {
  arena.set_i32(block, offset, arena.get_i32(block, offset) *% 31 +% input)
}

// Plays a frame and saves it. The input decides what's written, and which objects are changed and
// replaced.
pub fn play_frame(edit arena: Arena, input: i32) {
  game = game_of(arena)
  for side in 0..2 {
    fighter = follow(arena, game, fighters_at + side * link_size)
    for field in 0..fighter_fields {
      stir(edit arena, fighter, field * (fighter_size / fighter_fields), input)
    }
  }

  for index in 0..effect_count {
    effect = follow(arena, game, effects_at + index * link_size)
    for field in 0..effect_fields {
      stir(edit arena, effect, field * (effect_size / effect_fields), input)
    }
  }

  objects = follow(arena, game, objects_at)
  var rng = random.new(input)
  for _ in 0..12 {
    object = follow(arena, objects, rng.below(object_count) * link_size)
    stir(edit arena, object, 4 * rng.below(arena.size_of(object) / 4), input)
  }

  for _ in 0..4 {
    index = rng.below(object_count)
    arena.free(follow(arena, objects, index * link_size))
    spawn(edit arena, objects, index, edit rng)
  }

  _ = arena.snapshot()
}
