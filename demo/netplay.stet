// One player's end of an online match. It never waits for the opponent's button: it guesses, and if
// the guess turns out wrong, rolls back and plays those frames again.
//
// Snapshot n is the state before frame n is played. It's confirmed once it rests on no guess.
//
// A button is as late as the number of frames that were played without it, counting its own.
// Nothing here stops the match from running ahead, but once the button arrives, `catch_up` has to
// reach back to it:
// - Up to `max_delay` frames late, it always can.
// - One frame later, the snapshot before the button's frame is gone. If the guess was wrong, the
//   match fails. If it was right, the match goes on, but the spectators have to join again.
// - Any later, the snapshot after that frame is gone too, so its checksum can't be taken. The match
//   fails even if the guess was right.
import rollback { Arena }
import ./fight { Button }

// How many frames late a button can be, whatever was guessed and without losing the spectators.
pub const max_delay = 8

pub type Side = left | right

pub data Desync { frame: Int }

Desync is Shown {
  fn text(self) -> Text { "the players' heaps differ at frame {@frame}" }
}

// Stands for one spectator of one peer.
pub type Seat { number: Int }

// A spectator opens these bytes, and then follows by the patches for his seat.
pub data Admission { seat: Seat, bytes: List<u8> }

// A spectator's next patches, or word that he has no seat, since he missed one or was dismissed.
pub type Feed = patches(List<List<u8>>) | join_again

pub type Peer {
  pub readonly arena: Arena,
  side: Side,

  // These have a button for each frame, as far as they go.
  own: List<Button> = [],
  received: List<Button> = [],
  assumed: List<Button> = [],

  // These have a checksum for each confirmed snapshot, as far as they go.
  pub readonly checksums: List<u64>,
  pub readonly compared: Size = 0,

  // For each spectator, a patch to each snapshot that's been confirmed, until he takes it.
  unsent_patches: Map<Seat, List<List<u8>>> = Map(),
  seats_given: Int = 0,

  first_wrong_frame: Int? = none,
  pub readonly rollbacks: Int = 0,
  pub readonly replayed_frames: Int = 0,
}

pub fn Peer.new(side: Side) -> Peer {
  var arena = Arena(1 << 20, max_delay + 1)
  fight.start(edit arena)
  checksum = arena.checksum_of(arena.snapshot())
  Peer { arena, side, checksums: [checksum] }
}

// Takes the opponent's next button. They have to arrive in order.
pub fn Peer.receive(edit self, button: Button) {
  frame = @received.size
  @received.push(button)
  if @first_wrong_frame is none and @assumed.get(frame) is some(guess) and guess != button {
    @first_wrong_frame = frame
  }
}

// Plays the next frame, with this player's button. It catches up first, and fails if that does.
pub fn Peer.tick(edit self, button: Button) {
  @own.push(button)
  @catch_up()
}

// Undoes any frames that were played on a wrong guess, and then plays up to the present. It fails
// with `:too_old` if a button has arrived too late, as the top of this file says, and then so does
// every later call. Spectators make no difference to that.
pub fn Peer.catch_up(edit self) {
  if @first_wrong_frame is some(frame) {
    @arena.roll_back(frame)
    @rollbacks += 1
    @replayed_frames += @assumed.size - frame
    @assumed.truncate(frame)
    @first_wrong_frame = none
  }

  @confirm()
  for frame in @assumed.size..@own.size {
    // Players hold a button for many frames, so the best guess is the last one that's known.
    other = @received.get(frame) else @received.last() else Button.wait
    @assumed.push(other)
    buttons = if @side is :left { [@own[frame], other] } else { [other, @own[frame]] }
    fight.advance(edit @arena, buttons)
    _ = @arena.snapshot()
    @confirm()
  }
}

// Takes the checksum of each newly confirmed snapshot, and sends the patch to it. This comes before
// each new snapshot, which may forget one that's needed here.
fn Peer.confirm(edit self) {
  for frame in @checksums.size..=min(@received.size, @assumed.size) {
    @checksums.push(@arena.checksum_of(frame))
    @send_patch(frame)
  }
}

// Queues the patch to a snapshot that was just confirmed. Its start is gone only if the button was
// guessed right and came `max_delay + 1` frames late. The players don't need the patch, so they go
// on, and the spectators lose their seats.
fn Peer.send_patch(edit self, frame: Int) {
  if @unsent_patches.is_empty() { return }
  patch = @arena.patch(frame - 1, frame) catch _ {
    @unsent_patches.clear()
    return
  }

  for _, edit patches in @unsent_patches { patches.push(patch) }
}

// Compares the checksums that the opponent has sent so far, and fails at the first that differs.
pub fn Peer.compare(edit self, theirs: [u64]) {
  while @compared < min(@checksums.size, theirs.size) {
    if @checksums[@compared] != theirs[@compared] { fail Desync { frame: @compared } }
    @compared += 1
  }
}

// Gives a spectator a seat, and the last confirmed snapshot to open. That's gone from when a button
// is more than `max_delay` frames late until `catch_up` has confirmed it, so he then gets none, and
// has to ask again later.
pub fn Peer.admit_spectator(edit self) -> Admission? {
  bytes = @arena.copy_of(@checksums.size - 1) catch _ { return none }
  seat = Seat { number: @seats_given }
  @seats_given += 1
  @unsent_patches[seat] = []
  Admission { seat, bytes }
}

pub fn Peer.take_patches(edit self, seat: Seat) -> Feed {
  if edit @unsent_patches.get(seat) is some(patches) {
    :patches(patches.take())
  } else {
    :join_again
  }
}

// Stops keeping patches for a spectator who has left.
pub fn Peer.dismiss_spectator(edit self, seat: Seat) { @unsent_patches.swap_remove(seat) }
