// Plays a match between two peers over a pretend network that's always late. They compare the
// checksum of each confirmed frame, and a spectator joins midway and follows by patches. All three
// have to end up with the same bytes as a match with no network at all.
import random
import rollback { Arena }
import ./fight { Button }
import ./netplay { Peer, max_delay }
import ./spectator { Spectator, join }

const match_frames = 900
const frames_per_line = 30

// What one player presses in each frame, and the frame in which the opponent hears of it.
data Script { buttons: List<Button> = [], arrivals: List<Int> = [] }

fn random_script(edit rng: random.Rng, frames: Size) -> Script {
  habits: [Button; 8] = [:forward, :forward, :forward, :punch, :punch, :fireball, :back, :wait]
  var script = Script {}, held = Button.wait
  for frame in 0..frames {
    if rng.below(10) == 0 { held = habits[rng.below(habits.size)] }
    script.buttons.push(held)
    script.arrivals.push(frame + 1 + rng.below(max_delay))
  }

  script
}

data Match { peers: [Peer; 2], spectator: Spectator }

// Calls `watch` with the left player's view after each frame.
fn play_online<E>(scripts: [Script; 2], watch: fn(Int, Arena) fails E) -> Match {
  frames = scripts[0].buttons.size
  var peers = [Peer(:left), Peer(:right)], delivered = [0, 0], spectator: Spectator? = none
  for now in 0..frames + max_delay {
    for side in 0..2 {
      opponent = scripts[1 - side]
      while delivered[side] < frames and opponent.arrivals[delivered[side]] <= now {
        peers[side].receive(opponent.buttons[delivered[side]])
        delivered[side] += 1
      }

      if now < frames {
        peers[side].tick(scripts[side].buttons[now])
      } else {
        peers[side].catch_up()
      }
    }

    for side in 0..2 { peers[side].compare(peers[1 - side].checksums) }
    if edit spectator is some(watching) and not watching.follow(edit peers[0]) { spectator = none }
    if spectator is none and now >= frames / 2 { spectator = join(edit peers[0]) }

    if now < frames { watch(now, peers[0].arena) }
  }

  Match { peers, spectator: spectator else panic("the spectator joins midway") }
}

// This never rolls back, and moves the heap to a new arena halfway through.
fn play_offline(scripts: [Script; 2]) -> Arena {
  frames = scripts[0].buttons.size
  var arena = Peer(:left).arena
  for frame in 0..frames {
    if frame == frames / 2 { arena = Arena.from_bytes(arena.bytes(), 1) }
    fight.advance(edit arena, [scripts[0].buttons[frame], scripts[1].buttons[frame]])
  }

  arena
}

fn main() -> u8 {
  var rng = random.new(1)
  scripts = [random_script(edit rng, match_frames), random_script(edit rng, match_frames)]
  Match { peers, spectator } = play_online(scripts, (frame, arena) => {
    if frame % frames_per_line == 0 { Console.print("{frame.zero_pad(3)}  {fight.draw(arena)}") }
  })

  for side, peer in peers {
    name = ["A", "B"][side]
    Console.print(
      "{name} rolled back {peer.rollbacks} times, and replayed {peer.replayed_frames} frames."
    )
  }

  Console.print("They agreed on the checksums of {peers[0].compared} confirmed frames.")
  Console.print(
    "A spectator followed by {spectator.patches} patches, of {spectator.patch_bytes} bytes in all."
  )

  offline = play_offline(scripts)
  if peers.any(peer => peer.arena.bytes() != offline.bytes())
      or spectator.arena.bytes() != offline.bytes() {
    Log.line("the heaps differ")
    return 1
  }

  Console.print("All three heaps match an offline game, byte for byte.")
  0
}
