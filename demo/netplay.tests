import ./spectator { Spectator, join }

test "a wrong guess can be mended after the longest delay, and no later" {
  var peer = Peer(:left)
  delay = each(max_delay, max_delay + 1)
  for _ in 0..delay { peer.tick(:wait) }
  peer.receive(:fireball)
  if delay <= max_delay {
    peer.catch_up()
    expect peer.replayed_frames == delay and fight.draw(peer.arena).has('*')
  } else {
    expect peer.catch_up() fails :too_old
  }
}

test "a match runs ahead until a button arrives too late, and then fails for good" {
  var peer = Peer(:left)
  for _ in 0..max_delay + each(2, 20) { peer.tick(:wait) }
  peer.receive(each(Button.wait, Button.fireball))
  expect peer.catch_up() fails :too_old
  expect peer.tick(:wait) fails :too_old
}

test "a right guess needs no rollback" {
  var peer = Peer(:right)
  peer.tick(:forward)
  peer.receive(:wait)
  peer.tick(:forward)
  expect peer.rollbacks == 0
}

test "peers that played different buttons find the first frame where they differ" {
  var left = Peer(:left), right = Peer(:right)
  for frame in 0..5 {
    left.receive(:wait)
    right.receive(if frame == 2 { :back } else { :wait })
    left.tick(:wait)
    right.tick(:wait)
  }

  expect left.compare(right.checksums) fails Desync { frame: 3 }
}

fn admitted(edit peer: Peer) -> Spectator { join(edit peer) else panic("no button is overdue") }

test "a spectator gets only confirmed frames, even when every button is as late as it can be" {
  var peer = Peer(:left), offline = Peer(:left).arena
  for _ in 0..max_delay { peer.tick(:forward) }
  var viewer = admitted(edit peer)
  for frame in 0..20 {
    button = if frame % 4 < 2 { Button.back } else { :wait }
    peer.receive(button)
    peer.tick(:forward)
    expect viewer.follow(edit peer)
    fight.advance(edit offline, [:forward, button])
    expect viewer.arena.bytes() == offline.bytes()
  }
}

fn play_on_time(edit peer: Peer, frames: Int) {
  for _ in 0..frames {
    peer.receive(:wait)
    peer.tick(:forward)
  }
}

test "admitting a second spectator keeps the first one's patches" {
  var peer = Peer(:left)
  var first = admitted(edit peer)
  play_on_time(edit peer, 3)
  var second = admitted(edit peer)
  play_on_time(edit peer, 3)
  expect first.follow(edit peer) and second.follow(edit peer)
  expect first.patches == 6 and second.patches == 3
  expect [first, second].all(viewer => viewer.arena.bytes() == peer.arena.copy_of(6))
}

test "nine late buttons that were guessed right don't fail a match that has a spectator" {
  var peer = Peer(:left)
  var viewer = admitted(edit peer)
  for _ in 0..9 { peer.tick(:forward) }
  for _ in 0..9 { peer.receive(:wait) }
  expect peer.catch_up() succeeds
  expect not viewer.follow(edit peer)
  viewer = admitted(edit peer)
  play_on_time(edit peer, 20)
  expect viewer.follow(edit peer) and viewer.arena.bytes() == peer.arena.copy_of(29)
}

test "right guesses can be confirmed after one more frame, which only a spectator notices" {
  var peer = Peer(:left)
  var viewer = if each(false, true) { some(admitted(edit peer)) } else { none }
  delay = each(8, 9, 10)
  for _ in 0..delay { peer.tick(:forward) }
  for _ in 0..delay { peer.receive(:wait) }
  if delay == 10 {
    expect peer.catch_up() fails :too_old
    return
  }

  expect peer.catch_up() succeeds
  if edit viewer is some(watching) {
    expect watching.follow(edit peer) == (delay == 8)
    expect watching.patches == if delay == 8 { 8 } else { 0 }
  }
}

test "a spectator who leaves gets no more patches, and the others still do" {
  var peer = Peer(:left)
  var first = admitted(edit peer), second = admitted(edit peer)
  play_on_time(edit peer, 2)
  peer.dismiss_spectator(first.seat)
  var third = admitted(edit peer)
  play_on_time(edit peer, 2)
  expect not first.follow(edit peer) and second.follow(edit peer) and third.follow(edit peer)
  expect second.patches == 4 and third.patches == 2
}

type Frames = Int where 1 <= it <= max_delay + 2
type Event = play(Frames) | arrive(Frames, Bool) | catch_up | admit | watch(u8)
type Events = List<Event> where it.size <= 24

// Takes the players' part in an event, and returns whether that succeeded.
fn players_take(edit peer: Peer, event: Event) -> Bool {
  {
    match event {
      :play(frames) => for _ in 0..frames { peer.tick(:forward) }
      :arrive(frames, is_waiting) => for _ in 0..frames {
        peer.receive(if is_waiting { :wait } else { :back })
      }
      :catch_up => peer.catch_up()
      :admit | :watch(_) => {}
    }
  } catch _ {
    return false
  }

  true
}

fn last_confirmed(peer: Peer) -> u64 { peer.checksums.last() else panic("frame 0 is confirmed") }

test "spectators never change the players' match, and each is led to its last confirmed frame" (
  events: Events,
) {
  var peer = Peer(:left), unwatched = Peer(:left), viewers = [admitted(edit peer)].list()
  var was_overdue = false
  for event in events + [Event.watch(0)] {
    expect players_take(edit peer, event) == players_take(edit unwatched, event)
    expect peer.checksums == unwatched.checksums

    // Nobody is turned away, or told to join again, unless the players ran too far ahead.
    is_overdue = peer.own.size - (peer.checksums.size - 1) > max_delay
    was_overdue = was_overdue or is_overdue
    if event is :admit {
      if is_overdue {
        expect peer.admit_spectator() is none
      } else {
        viewers.push(admitted(edit peer))
      }
    }

    if event is :watch(choice) {
      edit viewer = viewers[choice % viewers.size]
      if viewer.follow(edit peer) {
        expect rollback.checksum(viewer.arena.bytes()) == last_confirmed(peer)
      } else {
        expect was_overdue
      }
    }
  }

  expect peer.arena.bytes() == unwatched.arena.bytes()
}
