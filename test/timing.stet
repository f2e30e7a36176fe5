// How the scripts time things on a machine that may be busy.
import ./checks { confirm }

pub fn time<E>(call: fn() fails E) -> Duration {
  start = Clock.monotonic()
  call()
  Clock.monotonic() - start
}

// Returns the call's answer too.
pub fn timed<T: Owned, E>(call: fn() -> T fails E) -> (T, Duration) {
  start = Clock.monotonic()
  answer = call()
  (answer, Clock.monotonic() - start)
}

// Each turn times the same calls, and this returns each call's best time. A busy machine slows some
// calls in each turn, but not the same one in all of them.
pub fn best_times<E>(turns: Int, take_turn: fn() -> List<Duration> fails E) -> List<Duration> {
  best_times_until((turns_taken, _) => turns_taken == turns, take_turn)
}

// `is_enough` is given the number of turns so far, and their best times.
pub fn best_times_until<E>(
  is_enough: fn(Int, [Duration]) -> Bool,
  take_turn: fn() -> List<Duration> fails E,
) -> List<Duration> {
  var best = take_turn(), turns_taken = 1
  while not is_enough(turns_taken, best) {
    for index, elapsed in take_turn() { best[index] = min(best[index], elapsed) }
    turns_taken += 1
  }

  best
}

// Checks that the slowest of some calls takes at most a few times as long with this history as with
// one of 9. `time_calls` plays a game with a history, and times the calls.
pub fn takes_no_longer<E>(what: Str, history: Int, time_calls: fn(Int) -> List<Duration> fails E) {
  (short, long) = (slowest(() => time_calls(9)), slowest(() => time_calls(history)))
  Console.print("{what}: {short} with a history of 9, and {long} with {history}")

  // Freeing memory takes a millisecond or so, or no time if the runtime chooses to keep it.
  confirm(long <= short * 3 + 2ms, "{what} is as quick: {long}, against {short}")
}

fn slowest<E>(time_calls: fn() -> List<Duration> fails E) -> Duration {
  best_times(5, time_calls).max() else panic("a call was timed")
}
