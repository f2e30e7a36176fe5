import system { FakeLog, FakeStdout }

test "both peers end with the bytes of an offline match" (seed: u32) {
  var rng = random.new(seed)
  scripts = [random_script(edit rng, 600), random_script(edit rng, 600)]
  offline = play_offline(scripts)
  for peer in play_online(scripts, (_, _) => {}) {
    expect peer.rollbacks > 0 and peer.arena.bytes() == offline.bytes()
  }
}

test "the demo runs, and reports that the heaps match" {
  var stdout = FakeStdout.new()
  code = with Console = edit stdout, Log = FakeLog.new() { main() }
  expect code == 0
  expect stdout.out.ends_with("Both heaps match an offline game, byte for byte.\n")
}
