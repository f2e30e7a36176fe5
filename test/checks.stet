// What the scripts share.

// Ends the script, unless something holds.
pub fn confirm(holds: Bool, what: Str) {
  if holds { return }
  Log.line("it isn't so that {what}")
  panic("a check failed")
}

// Checks that the slowest of some calls takes at most a few times as long with this history as with
// one of 9. `time_calls` plays a game with a history, and times the calls.
pub fn takes_no_longer<E>(what: Str, history: Int, time_calls: fn(Int) -> List<Duration> fails E) {
  (short, long) = (slowest(() => time_calls(9)), slowest(() => time_calls(history)))
  Console.print("{what}: {short} with a history of 9, and {long} with {history}")

  // Freeing memory takes a millisecond or so, or no time if the runtime chooses to keep it.
  confirm(long <= short * 3 + 2ms, "{what} is as quick: {long}, against {short}")
}

// A busy machine slows some calls in each game, but not the same one in all of them.
fn slowest<E>(time_calls: fn() -> List<Duration> fails E) -> Duration {
  var best = time_calls()
  for _ in 0..4 {
    for index, time in time_calls() { best[index] = min(best[index], time) }
  }

  best.max() else panic("a call was timed")
}
