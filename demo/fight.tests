fn started() -> Arena {
  var arena = Arena(4096, 1)
  start(edit arena)
  arena
}

fn hold(edit arena: Arena, buttons: [Button; 2], frames: Size) {
  for _ in 0..frames { advance(edit arena, buttons) }
}

fn read_both(arena: Arena, offset: Int) -> List<i32> {
  fighters(arena).map(fighter => arena.get_i32(fighter, offset))
}

test "a fireball crosses the stage, hurts unless it's blocked, and is freed" {
  var arena = started()
  room = arena.free_bytes()
  (defense, health) = each((Button.wait, i32(86)), (Button.back, i32(99)))
  hold(edit arena, [:fireball, :wait], 10)
  expect draw(arena)
    == "0 [##########] ____________A_____*_________________B___________ 0 [##########]"

  hold(edit arena, [:wait, defense], 60)
  expect read_both(arena, fighter_at.health) == [100, health]
  expect arena.free_bytes() == room
}

test "a punch lands only from close by, and a knockout starts the next round" {
  var arena = started()
  hold(edit arena, [:wait, :punch], 13)
  expect read_both(arena, fighter_at.health) == [100, 100]

  hold(edit arena, [:wait, :forward], 60)
  hold(edit arena, [:wait, :punch], 11 * 13)
  expect read_both(arena, fighter_at.health) == [1, 100]

  hold(edit arena, [:wait, :punch], 1)
  expect read_both(arena, fighter_at.wins) == [0, 1]
  expect read_both(arena, fighter_at.health) == [100, 100]
}

test "the fighters never pass each other or leave the stage" (moves: List<([Button; 2], u8)>) {
  var arena = started()
  for (buttons, frames) in moves {
    hold(edit arena, buttons, frames)
    places = read_both(arena, fighter_at.x)
    expect 0 <= places[0] <= places[1] - body_width and places[1] < stage_width
    expect draw(arena).has('A') and draw(arena).has('B')
  }
}
