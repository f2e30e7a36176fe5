// One player's end of an online match. It never waits for the opponent's button: it guesses, and if
// the guess turns out wrong, rolls back and plays those frames again.
//
// Snapshot n is the state before frame n is played. It's confirmed once it rests on no guess.
import rollback { Arena }
import ./fight { Button }

// The most frames that can be played before the opponent's button for the first of them arrives.
pub const max_delay = 8

pub type Side = left | right

pub data Desync { frame: Int }

Desync is Shown {
  fn text(self) -> Text { "the players' heaps differ at frame {@frame}" }
}

pub type Peer {
  pub readonly arena: Arena,
  side: Side,

  // These have a button for each frame, as far as they go.
  own: List<Button> = [],
  received: List<Button> = [],
  assumed: List<Button> = [],

  // These have a checksum for each confirmed snapshot, as far as they go.
  pub readonly checksums: List<u64>,
  pub readonly compared: Size = 0,

  // For a spectator, if there is one: a patch to each snapshot that's been confirmed, until it's
  // sent.
  unsent_patches: List<List<u8>>? = none,

  first_wrong_frame: Int? = none,
  pub readonly rollbacks: Int = 0,
  pub readonly replayed_frames: Int = 0,
}

pub fn Peer.new(side: Side) -> Peer {
  var arena = Arena(1 << 20, max_delay + 1)
  fight.start(edit arena)
  checksum = arena.checksum_of(arena.snapshot())
  Peer { arena, side, checksums: [checksum] }
}

// Takes the opponent's next button. They have to arrive in order.
pub fn Peer.receive(edit self, button: Button) {
  frame = @received.size
  @received.push(button)
  if @first_wrong_frame is none and @assumed.get(frame) is some(guess) and guess != button {
    @first_wrong_frame = frame
  }
}

// Plays the next frame, with this player's button.
pub fn Peer.tick(edit self, button: Button) {
  @own.push(button)
  @catch_up()
}

// Undoes any frames that were played on a wrong guess, and then plays up to the present. It fails
// if the opponent's button came more than `max_delay` frames late.
pub fn Peer.catch_up(edit self) {
  if @first_wrong_frame is some(frame) {
    @arena.roll_back(frame)
    @rollbacks += 1
    @replayed_frames += @assumed.size - frame
    @assumed.truncate(frame)
    @first_wrong_frame = none
  }

  @confirm()
  for frame in @assumed.size..@own.size {
    // Players hold a button for many frames, so the best guess is the last one that's known.
    other = @received.get(frame) else @received.last() else Button.wait
    @assumed.push(other)
    buttons = if @side is :left { [@own[frame], other] } else { [other, @own[frame]] }
    fight.advance(edit @arena, buttons)
    _ = @arena.snapshot()
    @confirm()
  }
}

// This comes before each new snapshot, which may forget the one that the next patch starts from.
fn Peer.confirm(edit self) {
  for frame in @checksums.size..=min(@received.size, @assumed.size) {
    @checksums.push(@arena.checksum_of(frame))
    if edit @unsent_patches is some(patches) { patches.push(@arena.patch(frame - 1, frame)) }
  }
}

// Compares the checksums that the opponent has sent so far, and fails at the first that differs.
pub fn Peer.compare(edit self, theirs: [u64]) {
  while @compared < min(@checksums.size, theirs.size) {
    if @checksums[@compared] != theirs[@compared] { fail Desync { frame: @compared } }
    @compared += 1
  }
}

// Returns the last confirmed snapshot, for a spectator to open. Patches follow on from there.
pub fn Peer.admit_spectator(edit self) -> List<u8> {
  bytes = @arena.copy_of(@checksums.size - 1)
  @unsent_patches = some([])
  bytes
}

pub fn Peer.take_patches(edit self) -> List<List<u8>> {
  if edit @unsent_patches is some(patches) { patches.take() } else { [] }
}
