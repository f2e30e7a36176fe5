test "a wrong guess can be mended after the longest delay, and no later" {
  var peer = Peer(:left)
  delay = each(max_delay, max_delay + 1)
  for _ in 0..delay { peer.tick(:wait) }
  peer.receive(:fireball)
  if delay <= max_delay {
    peer.catch_up()
    expect peer.replayed_frames == delay and fight.draw(peer.arena).has('*')
  } else {
    expect peer.catch_up() fails :too_old
  }
}

test "a right guess needs no rollback" {
  var peer = Peer(:right)
  peer.tick(:forward)
  peer.receive(:wait)
  peer.tick(:forward)
  expect peer.rollbacks == 0
}
