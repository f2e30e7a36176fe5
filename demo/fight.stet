// A small fight that keeps all of its state in an arena. It uses only integers, so the same buttons
// give the same bytes on every machine.
import rollback { Arena, Block }

// A fighter who is backing away blocks punches and fireballs, and loses just 1 health to each.
pub type Button = wait | forward | back | punch | fireball

const stage_width = 480
const units_per_column = 10
const body_width = 30
const punch_reach = 50
const full_health = 100

// Each record gives the offsets of one kind of block's fields, and the block's size.
data GameLayout { left: Int = 0, right: Int = 4, fireballs: Int = 8, size: Size = 12 }

data FighterLayout {
  opponent: Int = 0,
  x: Int = 4,
  facing: Int = 8,
  health: Int = 12,
  busy_frames: Int = 16,
  wins: Int = 20,
  action: Int = 24,
  size: Size = 25,
}

data FireballLayout { next: Int = 0, target: Int = 4, x: Int = 8, size: Size = 12 }

const game_at = GameLayout {}
const fighter_at = FighterLayout {}
const fireball_at = FireballLayout {}

pub fn start(edit arena: Arena) {
  game = arena.allocate(game_at.size)
  left = arena.allocate(fighter_at.size)
  right = arena.allocate(fighter_at.size)
  arena.set_root(game)
  arena.set_link(game, game_at.left, left)
  arena.set_link(game, game_at.right, right)
  arena.set_link(left, fighter_at.opponent, right)
  arena.set_link(right, fighter_at.opponent, left)
  arena.set_i32(left, fighter_at.facing, 1)
  arena.set_i32(right, fighter_at.facing, -1)
  start_round(edit arena)
}

// Plays one frame, given the buttons that the left and the right player hold.
pub fn advance(edit arena: Arena, buttons: [Button; 2]) {
  both = fighters(arena)
  for side, fighter in both { choose_action(edit arena, fighter, buttons[side]) }
  for fighter in both { walk(edit arena, fighter) }
  for fighter in both { attack(edit arena, fighter) }
  move_fireballs(edit arena)

  if both.all(fighter => arena.get_i32(fighter, fighter_at.health) > 0) { return }
  for fighter in both {
    if arena.get_i32(fighter, fighter_at.health) > 0 {
      add(edit arena, fighter, fighter_at.wins, 1)
    }
  }

  start_round(edit arena)
}

fn start_round(edit arena: Arena) {
  game = game_of(arena)
  while arena.get_link(game, game_at.fireballs) is some(fireball) {
    arena.set_link(game, game_at.fireballs, arena.get_link(fireball, fireball_at.next))
    arena.free(fireball)
  }

  for fighter in fighters(arena) {
    facing = arena.get_i32(fighter, fighter_at.facing)
    arena.set_i32(fighter, fighter_at.x, stage_width / 2 - facing * stage_width / 4)
    arena.set_i32(fighter, fighter_at.health, full_health)
    arena.set_i32(fighter, fighter_at.busy_frames, 0)
    arena.set_u8(fighter, fighter_at.action, u8(Int(Button.wait)))
  }
}

// An attack takes a while, and buttons do nothing until it's over.
table recovery_frames(action: Button) -> i32 {
  :punch    => 12
  :fireball => 40
  _         => 0
}

fn choose_action(edit arena: Arena, fighter: Block, button: Button) {
  if arena.get_i32(fighter, fighter_at.busy_frames) > 0 {
    add(edit arena, fighter, fighter_at.busy_frames, -1)
    return
  }

  arena.set_u8(fighter, fighter_at.action, u8(Int(button)))
  arena.set_i32(fighter, fighter_at.busy_frames, recovery_frames(button))
}

fn walk(edit arena: Arena, fighter: Block) {
  step: i32 = match action_of(arena, fighter) {
    :forward => min(5, distance_to_opponent(arena, fighter) - body_width)
    :back => -3
    :wait | :punch | :fireball => return
  }

  x = arena.get_i32(fighter, fighter_at.x) + step * arena.get_i32(fighter, fighter_at.facing)
  arena.set_i32(fighter, fighter_at.x, x.clamp(0, stage_width - 1))
}

fn attack(edit arena: Arena, fighter: Block) {
  action = action_of(arena, fighter)
  if arena.get_i32(fighter, fighter_at.busy_frames) != recovery_frames(action) { return }

  opponent = follow(arena, fighter, fighter_at.opponent)
  if action is :punch and distance_to_opponent(arena, fighter) <= punch_reach {
    hit(edit arena, opponent, 9)
  } else if action is :fireball {
    game = game_of(arena)
    fireball = arena.allocate(fireball_at.size)
    arena.set_i32(fireball, fireball_at.x, arena.get_i32(fighter, fighter_at.x))
    arena.set_link(fireball, fireball_at.target, opponent)
    arena.set_link(fireball, fireball_at.next, arena.get_link(game, game_at.fireballs))
    arena.set_link(game, game_at.fireballs, fireball)
  }
}

fn move_fireballs(edit arena: Arena) {
  // These name the link that leads to the current fireball, so that it can be taken off the list.
  var holder = game_of(arena), offset = game_at.fireballs
  while arena.get_link(holder, offset) is some(fireball) {
    target = follow(arena, fireball, fireball_at.target)
    direction = -arena.get_i32(target, fighter_at.facing)
    add(edit arena, fireball, fireball_at.x, 6 * direction)
    ahead = arena.get_i32(target, fighter_at.x) - arena.get_i32(fireball, fireball_at.x)
    if ahead * direction > 0 {
      (holder, offset) = (fireball, fireball_at.next)
    } else {
      hit(edit arena, target, 14)
      arena.set_link(holder, offset, arena.get_link(fireball, fireball_at.next))
      arena.free(fireball)
    }
  }
}

fn hit(edit arena: Arena, fighter: Block, damage: i32) {
  loss = if action_of(arena, fighter) is :back { 1 } else { damage }
  add(edit arena, fighter, fighter_at.health, -loss)
}

// Draws the stage on one line, between each fighter's wins and health.
pub fn draw(arena: Arena) -> Text {
  var stage = List.filled(stage_width / units_per_column, u8('_'))
  var next = arena.get_link(game_of(arena), game_at.fireballs)
  while next is some(fireball) {
    stage[arena.get_i32(fireball, fireball_at.x) / units_per_column] = '*'
    next = arena.get_link(fireball, fireball_at.next)
  }

  both = fighters(arena)
  for side, fighter in both {
    column = arena.get_i32(fighter, fighter_at.x) / units_per_column
    in_front = column + arena.get_i32(fighter, fighter_at.facing)
    stage[column] = "AB"[side]
    match action_of(arena, fighter) {
      :punch => stage[in_front] = '='
      :back => stage[in_front] = ")("[side]
      :wait | :forward | :fireball => {}
    }
  }

  "{score(arena, both[0])} {stage.utf8_lossy()} {score(arena, both[1])}"
}

fn score(arena: Arena, fighter: Block) -> Text {
  bar = "#".repeat(arena.get_i32(fighter, fighter_at.health).ceil_div(10)).pad_end(full_health / 10)
  "{arena.get_i32(fighter, fighter_at.wins)} [{bar}]"
}

fn game_of(arena: Arena) -> Block { arena.root() else panic("the fight has been started") }

fn fighters(arena: Arena) -> [Block; 2] {
  game = game_of(arena)
  [follow(arena, game, game_at.left), follow(arena, game, game_at.right)]
}

fn action_of(arena: Arena, fighter: Block) -> Button {
  Button.all[arena.get_u8(fighter, fighter_at.action)]
}

fn distance_to_opponent(arena: Arena, fighter: Block) -> i32 {
  opponent = follow(arena, fighter, fighter_at.opponent)
  to_the_right = arena.get_i32(opponent, fighter_at.x) - arena.get_i32(fighter, fighter_at.x)
  to_the_right * arena.get_i32(fighter, fighter_at.facing)
}

fn follow(arena: Arena, block: Block, offset: Int) -> Block {
  arena.get_link(block, offset) else panic("this link is set when its block is made")
}

fn add(edit arena: Arena, block: Block, offset: Int, amount: i32) {
  arena.set_i32(block, offset, arena.get_i32(block, offset) + amount)
}
