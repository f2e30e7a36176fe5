// Checks that forgetting or undoing a knockout takes no longer with a long history.
import rollback { Arena, History }
import ./checks { confirm }
import ./timing { takes_no_longer, time }
import ./world { new_world, play_frame }

// Times each snapshot, until a few after the one that forgets the old round.
fn time_new_round(history: History) -> List<Duration> {
  var arena = Arena(64 << 20, history)
  arena.edit_bytes(arena.allocate(60 << 20), 0, 60 << 20).fill(1)
  _ = arena.snapshot()
  arena.clear()
  block = arena.allocate(40 << 10)
  List.filled_by(max(history, 3600) + 5, frame => {
    arena.edit_bytes(block, 0, 40 << 10).fill(u8.wrap(frame))
    time(() => { _ = arena.snapshot() })
  })
}

fn time_wrong_knockout(history: History) -> List<Duration> {
  var arena = new_world(history)
  for frame in 1..history { play_frame(edit arena, i32(frame)) }
  newest = copy arena.bytes()
  arena.clear()
  elapsed = time(() => arena.roll_back(history - 1))
  confirm(arena.bytes() == newest, "the newest frame is restored")
  [elapsed]
}

fn main() {
  takes_no_longer("a snapshot after a knockout", 3600, time_new_round)
  takes_no_longer("a snapshot after a knockout", 18_000, time_new_round)
  takes_no_longer("rolling back a knockout", 18_000, time_wrong_knockout)
}
