// Copies, checksums and patches of past frames, in a fight between Ana and Bo.
import rollback { Arena, PatchError, checksum }
import ./fight { health, opponent, the_fight }
import ./forged { Forgery }
import ./plain

fn health_of_opponent(arena: Arena) -> i32 {
  ana = arena.root() else panic("Ana is the root")
  arena.get_i32(arena.get_link(ana, opponent) else panic("Ana has an opponent"), health)
}

test "asking about past frames keeps them, and the writes since the last snapshot" {
  var (fight, _, bo) = the_fight()
  fight.set_i32(bo, health, 50)
  pages = fight.saved_pages()
  expect health_of_opponent(Arena.from_bytes(fight.copy_of(1), 1)) == 91
  sums = [0, 1, 2].map(frame => fight.checksum_of(frame))
  expect Set.of(sums).size == 3 and sums == [0, 1, 2].map(frame => checksum(fight.copy_of(frame)))
  _ = fight.patch(0, 2)

  expect fight.get_i32(bo, health) == 50 and fight.saved_pages() == pages
  frame = each(0..3)
  fight.roll_back(frame)
  expect fight.get_i32(bo, health) == [100, 91, 99][frame]
}

test "checksums and patches don't depend on the history or on guesses that were undone" {
  var (fight, _, bo) = the_fight()
  var first = Arena.from_bytes(fight.copy_of(0), 2), second = Arena.from_bytes(fight.copy_of(0), 9)
  expect first.snapshot() == 0 and second.snapshot() == 0
  first.set_i32(bo, health, 91)
  _ = first.allocate(3000)
  _ = first.checksum_of(first.snapshot())
  first.roll_back(0)

  first.set_i32(bo, health, 99)
  second.set_i32(bo, health, 99)
  expect first.snapshot() == 1 and second.snapshot() == 1
  expect first.checksum_of(1) == fight.checksum_of(2)
  expect second.checksum_of(1) == fight.checksum_of(2)
  expect first.patch(0, 1) == second.patch(0, 1) and first.patch(0, 1).size <= 88
}

test "frames are refused as a rollback refuses them" {
  var arena = Arena(4096, 3)
  expect arena.copy_of(0) fails :not_saved
  expect arena.checksum_of(0) fails :not_saved
  for _ in 0..5 { _ = arena.snapshot() }
  for frame in 2..=4 {
    expect arena.copy_of(frame) == arena.bytes()
    expect arena.checksum_of(frame) == checksum(arena.bytes())
  }

  for frame in [Int.min_value(), 1] {
    expect arena.copy_of(frame) fails :too_old
    expect arena.checksum_of(frame) fails :too_old
  }

  for frame in [5, Int.max_value()] {
    expect arena.copy_of(frame) fails :not_saved
    expect arena.checksum_of(frame) fails :not_saved
  }

  expect arena.patch(1, 5) fails :too_old
  expect arena.patch(5, 1) fails :not_saved
  expect arena.patch(3, 1) fails :too_old
  expect arena.patch(3, 5) fails :not_saved

  arena.roll_back(3)
  expect arena.patch(3, 4) fails :not_saved
  expect arena.copy_of(4) fails :not_saved
  expect arena.checksum_of(4) fails :not_saved
}

test "a write that's put back changes nothing, but values that change places do" {
  var (fight, ana, bo) = the_fight()
  fight.set_i32(bo, health, 5)
  fight.set_i32(bo, health, 99)
  expect fight.snapshot() == 3 and fight.checksum_of(3) == fight.checksum_of(2)
  expect fight.patch(2, 3).size <= 64

  fight.set_i32(bo, health, fight.get_i32(ana, health))
  fight.set_i32(ana, health, 99)
  expect fight.snapshot() == 4 and fight.checksum_of(4) != fight.checksum_of(3)
}

test "a patch between frames with the same bytes is empty, whatever was written between them" {
  var (fight, _, bo) = the_fight()
  fight.set_i32(bo, health, 100)
  expect fight.snapshot() == 3 and fight.checksum_of(3) == fight.checksum_of(0)
  empty = fight.patch(0, 0)
  expect empty.size == 36 and fight.patch(0, 3) == empty and fight.patch(3, 0) == empty
  expect fight.patch(2, 3).size == 56 and fight.patch(3, 1).size == 56
}

// Frame 1 rewrites most of the heap, and each of the 600 after it writes one field.
fn long_game() -> Arena {
  var arena = Arena(64 << 10, 700)
  block = arena.allocate(61_440)
  for value in [u8(1), 2] {
    arena.edit_bytes(block, 0, 61_440).fill(value)
    _ = arena.snapshot()
  }

  for frame in 2..=601 {
    arena.set_i32(block, 0, i32(frame))
    _ = arena.snapshot()
  }

  arena
}

test "an arena's first request can be for a patch back through a long history" {
  var arena = long_game()
  (first, last) = (arena.copy_of(0), arena.copy_of(601))
  patch = arena.patch(601, 0)
  expect patch.size == 76_856 and patch == plain.patch(last, first)
  arena.roll_back(0)
  block_at = Arena(64 << 10, 1).allocate(61_440).position
  expect arena.bytes() == first and first[block_at..][..61_440].all(byte => byte == 1)
}

test "a spectator with a history of 1 has each frame's checksum, but no patch from the one before" {
  var (fight, _, _) = the_fight()
  var spectator = Arena.from_bytes(fight.copy_of(0), 1, 900)
  for frame in 0..3 {
    if frame > 0 { spectator.apply_patch(fight.patch(frame - 1, frame)) }
    expect spectator.snapshot() == 900 + frame
    expect spectator.checksum_of(900 + frame) == fight.checksum_of(frame)
  }

  expect spectator.patch(901, 902) fails :too_old
  expect spectator.patch(902, 902).size == 36
}

test "checksums stay right after a rollback to before the first that was asked for" {
  var (fight, ana, _) = the_fight()
  fight.set_i32(ana, health, 7)
  _ = fight.checksum_of(each(0..3))
  for _ in 0..each(0, 1, 12) { fight.set_i32(ana, health, i32(fight.snapshot())) }
  fight.roll_back(fight.oldest_frame() + each(0..3))
  fight.set_i32(ana, health, 8)
  _ = fight.snapshot()
  for frame in fight.oldest_frame()..fight.next_frame() {
    expect fight.checksum_of(frame) == checksum(fight.copy_of(frame))
  }
}

test "a patch fits only its start, and leads forward, back or nowhere" {
  var (fight, ana, _) = the_fight()
  var spectator = Arena.from_bytes(fight.copy_of(0), 9)
  expect spectator.apply_patch(fight.patch(1, 2)) fails :does_not_fit
  spectator.apply_patch(fight.patch(0, 1))
  expect health_of_opponent(spectator) == 91
  expect spectator.apply_patch(fight.patch(0, 1)) fails :does_not_fit
  spectator.apply_patch(fight.patch(1, 2))
  expect health_of_opponent(spectator) == 99
  spectator.apply_patch(fight.patch(2, 2))
  expect spectator.bytes() == fight.copy_of(2)
  spectator.apply_patch(fight.patch(2, 0))
  expect spectator.bytes() == fight.copy_of(0) and spectator.next_frame() == 0

  spectator.set_u8(ana, 0, 1)
  expect spectator.apply_patch(fight.patch(0, 1)) fails :does_not_fit
  var other = Arena(each(1 << 10, 128 << 10), 9)
  expect other.apply_patch(fight.patch(0, 1)) fails :does_not_fit
}

test "a patch frees and allocates, even the block that was just written, and can be rolled back" {
  var (fight, ana, bo) = the_fight()
  fight.roll_back(0)
  large = fight.allocate(3000)
  fight.set_link(ana, opponent, large)
  fight.free(bo)
  expect fight.snapshot() == 1

  var spectator = Arena.from_bytes(fight.copy_of(0), 9)
  frame = spectator.snapshot()
  for _ in 0..10 { spectator.set_i32(bo, health, 100) }
  spectator.apply_patch(fight.patch(0, 1))
  expect spectator.set_i32(bo, health, 1) fails :not_live
  expect spectator.get_link(ana, opponent) == large
  expect spectator.allocate(8) == bo and fight.allocate(8) == bo
  spectator.roll_back(frame)
  expect spectator.bytes() == fight.copy_of(0)
}

fn expect_refused(edit arena: Arena, patch: [u8], refusal: PatchError) {
  (bytes, pages) = (copy arena.bytes(), arena.saved_pages())
  expect arena.apply_patch(patch) fails refusal
  expect arena.bytes() == bytes and arena.saved_pages() == pages
}

fn expect_damaged(edit arena: Arena, patch: [u8]) { expect_refused(edit arena, patch, :damaged) }

test "a patch that's cut, lengthened or corrupted is damaged, wherever it's applied" {
  var (fight, _, _) = the_fight()
  patch = fight.patch(0, 1)
  var spectator = Arena.from_bytes(fight.copy_of(0), 9), stranger = Arena(4096, 1)
  _ = spectator.snapshot()
  var damaged = List.filled_by(patch.size, size => copy patch[..size])
  for byte in 0..256 { damaged.push(patch + [u8(byte)]) }
  for bit in 0..8 * patch.size {
    var flipped = patch
    flipped[bit / 8] ^= u8(1) << (bit % 8)
    damaged.push(flipped)
  }

  for bytes in damaged {
    expect_damaged(edit spectator, bytes)
    expect_damaged(edit stranger, bytes)
  }

  spectator.apply_patch(patch)
  expect spectator.bytes() == fight.copy_of(1)
}

test "a patch with the right checksums is damaged if it would break the bookkeeping" {
  var (fight, ana, _) = the_fight()
  var spectator = Arena.from_bytes(fight.copy_of(0), 9), broken = fight.copy_of(0)
  _ = spectator.snapshot()

  // These are Ana's size, which then covers Bo, and the heap's signature and size.
  (at, value) = each((ana.position - 8, 24), (0, 0), (4, 128 << 10))
  broken.store_le32(at, u32(value))
  crafted = plain.patch(spectator.bytes(), broken)
  expect_damaged(edit spectator, crafted)
  expect fight.apply_patch(crafted) fails :does_not_fit
  spectator.apply_patch(fight.patch(0, 1))
  expect spectator.bytes() == fight.copy_of(1)
}

test "a patch that's sealed again is still damaged if it breaks the format or misses its end" {
  var (fight, ana, _) = the_fight()
  fight.set_i32(ana, health, 1)
  patch = fight.patch(0, fight.snapshot())
  expect patch.size == 76

  var spectator = Arena.from_bytes(fight.copy_of(0), 9), forgery = Forgery(patch)
  match each(0..7) {
    0 => forgery.signature = copy "RBP2".bytes
    1 => forgery.end ^= 1
    2 => forgery.count = each(0, 1, 3, u32.max_value())
    3 => forgery.pieces[1].number = each(4096, 1 << 28, u32.max_value())
    4 => forgery.pieces.reverse()
    5 => {
      forgery.pieces.push(forgery.pieces[1])
      forgery.count += 1
    }
    else => forgery.pieces[1].contents[15] ^= 1
  }

  expect_damaged(edit spectator, forgery.sealed())
}

test "a patch that lists a piece twice is damaged, even if its end counts that piece twice" {
  var (fight, _, _) = the_fight()
  patch = fight.patch(0, 1)
  var spectator = Arena.from_bytes(fight.copy_of(0), 9), forgery = Forgery(patch)
  _ = spectator.snapshot()
  expect patch.size == 56 and forgery.pieces[0].number == 87

  forgery.pieces.push(forgery.pieces[0])
  forgery.count = 2
  forgery.end = forgery.end *% 2 -% forgery.start
  expect forgery.sealed().size == 76
  expect_damaged(edit spectator, forgery.sealed())
  spectator.apply_patch(patch)
  expect spectator.bytes() == fight.copy_of(1)
}

test "a large patch that misses its end is damaged at its start, and doesn't fit elsewhere" {
  var arena = long_game()
  var forgery = Forgery(arena.patch(0, 1))
  forgery.end = forgery.end +% 1
  expect forgery.sealed().size == 76_856

  (frame, refusal) = each((0, PatchError.damaged), (1, PatchError.does_not_fit))
  var spectator = Arena.from_bytes(arena.copy_of(frame), 9)
  _ = spectator.snapshot()
  expect_refused(edit spectator, forgery.sealed(), refusal)
}

test "a patch of any size is damaged if it misses its end or would break the bookkeeping" {
  var arena = Arena(64 << 10, 9)
  block = arena.allocate(60 << 10)
  var spectator = Arena.from_bytes(arena.copy_of(arena.snapshot()), 9)
  _ = spectator.snapshot()

  // A patch to more than an eighth of the heap is checked in another way.
  pieces = each(1, 512, 513, 3000)
  arena.edit_bytes(block, 8, 16 * pieces).fill(1)
  patch = arena.patch(0, arena.snapshot())
  expect patch.size == 36 + 20 * pieces

  var forgery = Forgery(patch), broken = arena.copy_of(1)
  if each(false, true) { forgery.end ^= 1 } else { forgery.pieces[pieces - 1].contents[15] ^= 1 }
  expect_damaged(edit spectator, forgery.sealed())
  broken.store_le32(block.position - 8, 8)
  expect_damaged(edit spectator, plain.patch(spectator.bytes(), broken))

  spectator.apply_patch(patch)
  expect spectator.bytes() == arena.bytes() and spectator.saved_pages() == arena.saved_pages()
  spectator.roll_back(0)
  expect spectator.bytes() == arena.copy_of(0)
}
