import system { FakeLog, FakeStdout }

test "both peers and the spectator end with the bytes of an offline match" (seed: u32) {
  var rng = random.new(seed)
  scripts = [random_script(edit rng, 600), random_script(edit rng, 600)]
  offline = play_offline(scripts)
  Match { peers, spectator } = play_online(scripts, (_, _) => {})
  for peer in peers {
    expect peer.rollbacks > 0 and peer.arena.bytes() == offline.bytes() and peer.compared == 601
  }

  expect spectator.arena.bytes() == offline.bytes() and 300 <= spectator.patches <= 300 + max_delay
}

test "the demo runs, and reports that the heaps match" {
  var stdout = FakeStdout.new()
  code = with Console = edit stdout, Log = FakeLog.new() { main() }
  expect code == 0
  expect stdout.out.ends_with("All three heaps match an offline game, byte for byte.\n")
}
