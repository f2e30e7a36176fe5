# rollback

This package is for online fighting games. When an opponent's button arrives late, such a game has
to rewind a few frames and play them again before it draws the next one. Keep all of your game's state
in an `Arena`, which is a heap of blocks that link to each other. Take a snapshot after every frame,
and roll back to one whenever a guess turns out wrong.

- **Snapshots are cheap.** Writes go through the arena, which marks each 1 KiB page that a frame
  changes. It saves just the 16-byte pieces that were written, or the whole page if it's busy. The
  size of the heap doesn't matter.
- **Rollbacks are exact.** The allocator's bookkeeping is inside the heap, so allocations and frees
  are undone with everything else, and a replay puts each block in the same place.
- **The heap can move.** Each link is a distance from its own position, so a copy of the bytes works
  as it is, in a save state or on a spectator's machine.
- **Confirmed frames are at hand.** Any frame that can be restored gives a copy, a checksum or a
  patch, without rolling back.

## Using it

Add this folder to your project with `stet add PATH/TO/THIS/FOLDER games/rollback`. This program
plays a frame on a wrong guess, mends it, and brings a spectator up to date. Save it as src/main.stet,
and run it with `stet run`.

```stet
import games/rollback { Arena }

// A fighter is a block of 8 bytes, with these fields.
const health = 0
const opponent = 4

fn main() {
  var arena = Arena(size: 4 << 20, history: 9)
  ana = arena.allocate(8)
  bo = arena.allocate(8)
  arena.set_i32(bo, health, 100)
  arena.set_link(ana, opponent, bo)
  arena.set_root(ana)
  frame = arena.snapshot()

  // We guess that Bo stood still, so the punch lands.
  arena.set_i32(bo, health, 91)
  _ = arena.snapshot()

  // Bo's button arrives: he blocked. Go back, and play that frame again.
  arena.roll_back(frame)
  arena.set_i32(bo, health, arena.get_i32(bo, health) - 1)
  confirmed = arena.snapshot()

  // The other player should have the same number.
  Console.print("Frame {confirmed} has the checksum {arena.checksum_of(confirmed)}")

  // A spectator opens one frame, follows by patches, and finds Bo from the root.
  var spectator = Arena.from_bytes(arena.copy_of(frame), history: 9)
  spectator.apply_patch(arena.patch(frame, confirmed))
  if spectator.root() is some(first) and spectator.get_link(first, opponent) is some(second) {
    Console.print("Bo has {spectator.get_i32(second, health)} health")
  }
}
```

It prints:

```text
Frame 1 has the checksum 2719843023632192312
Bo has 99 health
```

For a whole game loop, start from [the demo](#the-demo).

## The calls

| Call | What it does |
|-|-|
| `Arena(size, history)` | Makes a heap of up to 2 GiB, which never grows, and keeps its last `history` snapshots. To go back 8 frames from the newest, keep 9. |
| `snapshot()` | Saves the heap, and returns the frame's number. |
| `roll_back(frame)` | Restores a frame in `oldest_frame()..next_frame()`, keeps it, and forgets later ones. Otherwise it fails with `:too_old` or `:not_saved`. |
| `allocate(size)`, `free(block)` | Gives a zeroed `Block` or fails with `OutOfSpace`, and takes one back. |
| `clear()` | Empties the heap for a new round, which leaves exactly the bytes of a new arena of its size. That takes no snapshot, so frame numbers go on, and it can be rolled back. |
| `get_u8`, `get_i32`, `get_u64`, and `set_` for each | Reads or writes a number at an offset in a block. |
| `get_bytes`, `edit_bytes` | Lends part of a block, to read or to change in place. |
| `get_link`, `set_link`, `root`, `set_root` | Follows or sets a 4-byte link, which may be none. |
| `is_live`, `size_of`, `free_bytes`, `saved_pages` | Reports on a block, the heap or the snapshots. |
| `bytes()`, `Arena.from_bytes(bytes, history, next_frame)` | Lends the whole heap, and opens a copy of it. Bookkeeping that doesn't add up is refused, but a damaged root or block size may go unnoticed, so send a `checksum` with it. |
| `follow_link(buffer, at)` | Follows a link in place, in any buffer that a heap was copied into. To start from the root, open a copy with `from_bytes`, since the root can't be followed in place. |
| `copy_of(frame)`, `checksum_of(frame)` | Gives a frame's bytes, or their 64-bit checksum. A frame is refused as `roll_back` refuses it. |
| `checksum(bytes)` | Gives the same checksum from a heap's plain bytes. |
| `patch(from, to)` | Gives the bytes that turn one frame into another, which may be later, earlier or the same. If both are refused, the reason is `from`'s. |
| `apply_patch(patch)` | Turns the present heap from a patch's start into its end. That takes no snapshot, and can be rolled back. It fails with `:damaged` if the patch is, or if it would leave bookkeeping that `from_bytes` refuses, and with `:does_not_fit` if the heap's size or checksum isn't the start's. |

A block that isn't live, a field outside its block and a link to no live block all fail with an
`AccessError`. There are two mistakes that the arena can't catch:

- A `Block` or a link is like a pointer. If its block is freed, cleared or rolled back, and
  another is then allocated at the same place, it refers to the new one. So clear links before you
  free their target, and after a rollback, find your objects from `root()`.
- Copying a link's bytes to another field changes where it leads. Use `get_link` and `set_link`.

## Formats

Later versions must keep these. Numbers are little-endian, and a *piece* is an aligned 16 bytes.

**The checksum.** Pad the bytes with zeros to a whole number of pieces, which a heap already is.
Piece `i`, counting from 0, is two 64-bit numbers, `low` and then `high`. All arithmetic is unsigned,
and modulo 2^64.

```text
mix(z):   z = (z xor (z >> 30)) * 0xbf58476d1ce4e5b9
          z = (z xor (z >> 27)) * 0x94d049bb133111eb
          return z xor (z >> 31)

key(i)    = (i + 1) * 0x9e3779b97f4a7c15
term(i)   = mix((mix(low xor key(i)) + key(i)) xor high)
checksum  = the number of bytes before padding + the sum of every term(i)
```

The 8 bytes of `rollback` give 0xc17bc41a30af4807. The checksum catches accidents, but not forgery.

**A patch** takes 36 bytes, plus 20 for each piece in which its start and its end differ.

| At | Bytes | What |
|-|-|-|
| 0 | 4 | The letters `RBP1` |
| 4 | 4 | The heap's size |
| 8 | 8 | The start's checksum |
| 16 | 8 | The end's checksum |
| 24 | 4 | `n`, the number of pieces that differ |
| 28 | 20 × `n` | For each of those, in ascending order: its number `i` in 4 bytes, and the end's 16 bytes |
| 28 + 20 × `n` | 8 | The checksum of all the patch's bytes before this |

A patch that breaks this format, lists a piece outside its heap, or fits but doesn't lead to the end's
checksum is damaged.

## The demo

demo/ plays a small fight between two peers whose buttons arrive up to 8 frames late. They compare
the checksum of each confirmed frame, and a spectator joins midway and follows by patches. All three
have to end with the same bytes as an offline game. demo/netplay.stet is the rollback loop to start
your own from. It admits any number of spectators, and keeps each one's patches until he takes them
or is dismissed.

The loop never waits for a button, so make your game wait before it runs more than 8 frames ahead.
Otherwise, this is what happens when the button arrives:

| Frames played without it | If it was guessed right | If it was guessed wrong |
|-|-|-|
| Up to 8 | The match goes on. | The match rolls back, and goes on. |
| 9 | The match goes on, but spectators are told to join again. | The match fails as too old. |
| 10 or more | The match fails as too old. | The match fails as too old. |

From the ninth of those frames, no spectator can join until the match has caught up. Spectators never
make it fail.

    stet build demo/main.stet -o tmp/demo && tmp/demo

```text
450  0 [##########] ____________A___*______________*____B___________ 1 [##########]
...
A rolled back 64 times, and replayed 393 frames.
B rolled back 68 times, and replayed 380 frames.
They agreed on the checksums of 901 confirmed frames.
A spectator followed by 457 patches, of 36872 bytes in all.
All three heaps match an offline game, byte for byte.
```

## Speed and memory

An ordinary frame takes a few microseconds, however large the heap is. These are the things that a
game should plan for.

- **Write one block's fields together where you can.** The arena remembers the block that it last
  wrote, and its fields then take one comparison each. Changing blocks on every write costs about
  8 ns a field.
- **Leave the heap some room.** Once no gap is an eighth larger than a block, `allocate` may look at
  every gap of about that size. With 15,000 of them, that takes 0.1 to 0.4 ms a call.
- **The snapshots hold what their frames wrote,** and up to a quarter more. Once no frame that can be
  restored needs the room that a burst of writes took, it's kept briefly for the next burst, and given
  back within 300 snapshots. It goes back to Stet's runtime, which may keep it for reuse, so the
  process doesn't always shrink.
- **A long history can stall a frame a little while it fills,** since the system has to supply new
  pages and the list of frames doubles.
- **Ask for your first checksum before the match starts.** An arena's first checksum or patch goes
  through its heap and its history once. From then on, each snapshot records its checksum and the
  pieces that changed, which take 20 bytes each while the frame before can be restored. A game that
  never asks pays nothing.
- **Later checksums and patches are cheap, however old their frames are.** A checksum is just looked
  up, and a patch costs only what was written between its frames. These calls briefly take up to a few
  times the size of the pages written. `copy_of` does cost more for an older frame, since it undoes
  every later one in its copy.
- **`apply_patch` reads the whole heap each time.** On 8 MiB or more it takes up to twice as long as
  `from_bytes`, plus up to 2 ms for each MB of the patch, and usually about 1.

### A knockout

Emptying the heap for a new round is the largest burst, though a game that never does so pays nothing
for it. `clear` reads the whole heap once, and writes only the pages that are in use. Those stay saved
while a frame of the old round can be restored, so a full heap takes twice its size for the next
`history` snapshots. If you take a snapshot of the empty heap and then fill it again, that frame can be
restored too, so the peak is about three times the filled size. Checksums about double that. The memory
is given back once those frames are forgotten.

| On a heap of 8 MiB | Time |
|-|-|
| `clear`, if the heap is nearly empty | 1 ms |
| `clear`, if it's full | 5 ms |
| The next snapshot after that, if you use checksums | 18 ms |
| Applying the 9 MB patch that empties a nearly full heap | 8 to 15 ms |

This is what the process holds when a 256 MiB heap, with 224 MiB filled and a history of 9, is emptied,
saved and filled again:

| | Before | At the peak | After 600 quiet frames |
|-|-|-|-|
| With no checksums | 237 MB | 742 MB | 242 MB |
| With checksums | 237 MB | 1,580 MB | 245 MB |

### Other measurements

All of these times are for `stet build`, on one core of a busy shared server. "The match" is this one:

    stet build test/online_match.stet -o tmp/online_match && tmp/online_match

It plays 400,000 frames on an 8 MiB heap of 20,000 objects. Each frame rewrites about 700 fields one at
a time, and replaces 4 objects. One frame in three rolls back, which makes a million frames played, and
200 spectators get a copy. bench/odd_loads.stet times loads that are unlike a match.

| What | Cost |
|-|-|
| The whole match | 3 to 4 s, and about 16 MB, which is nearly all the two heaps |
| Its slowest frame while a history of 18,000 fills, and of 140,000 | 0.6 ms, and 1.3 ms |
| The first checksum or patch, on 8 MiB | 1 ms, plus 0.1 s for each minute of the match that's kept |
| What each of the match's frames adds after that | 20 microseconds and 11 KB |
| A minute's 3,600 checksums and patches, in any order | 20 ms |
| `from_bytes`, on 64 KiB and on 8 MiB | 3 microseconds, and 1 ms |
| Applying a small patch, on 64 KiB | 10 microseconds |
| Giving back 60 MiB of room, with any history | 1 ms |
| Rewriting all of a 2 GiB heap, patching it and having a spectator apply that | 17 GB at the peak |

## What's proved

These hold of every arena that comes from `Arena(…)` or `from_bytes`, after any calls. The claims are
in rollback.stet and proved.stet. Unless a rule says so, it doesn't rule out a panic or a hang.
Nothing is proved about how much time or memory a call takes.

- **A rollback restores every byte** of its frame, free space included. It's accepted for exactly
  the frames in `oldest_frame()..next_frame()`. A snapshot forgets a frame only when the history is
  full, and giving memory back never does.
- **Live blocks never overlap** each other or the bookkeeping. `allocate` gives a new block of zeros,
  of the size that was asked for. Neither it nor `free` changes another block or the root.
- **Freed space is never lost.** An allocation is refused only if no run of unused bytes is long
  enough for its size plus 8, rounded up to 16. `free_bytes` counts every byte that the blocks and
  the bookkeeping don't take.
- **Every access stays inside a live block.** A field is accepted exactly when it lies in one. A link
  also has to be none or lead to a live block.
- **A write changes only its own field,** and so does anything that's done with the bytes from
  `edit_bytes`. A number reads back as it was written.
- **Links survive a move.** `get_link`, `root` and `follow_link` lead to the block that `set_link`
  or `set_root` stored, both in the heap and in a copy of it. `follow_link` follows a block's links
  wherever in a buffer the copy starts.
- **A frame's copy has the bytes that a rollback to it gives.**
- **Frames with the same bytes have the same checksum,** whatever led to them, and `checksum` gives
  that number from the plain bytes too.
- **A patch turns its start into its end,** byte for byte, if `apply_patch` accepts it. That it accepts
  the right patches, and refuses a heap that isn't the start, is only tested.
- **Asking for a copy, a checksum or a patch changes no byte, frame or saved-page count.** It's
  refused for exactly the frames that a rollback is, and for the same reason.
- **No patch can damage the bookkeeping or the snapshots.** Every rule here still holds after any
  bytes are given to `apply_patch`. None can make it panic or hang while it reads and checks them.
- **An emptied heap has exactly the bytes of a new one of its size,** whatever was in it, so no block
  is live and the root is none. `clear` keeps every frame, the next frame's number and the history.
- **A call that fails changes nothing.**
- A new arena has the history that was asked for, and its size is rounded up by less than a page.
- `from_bytes` changes no byte, and no bytes can make it panic or hang.

## What's only tested

- `from_bytes` accepts the bytes of a real arena. The proofs say only that the rules above hold of
  what it accepts.
- `apply_patch` accepts a real patch that fits, and gives the right refusal for one that's cut,
  lengthened, corrupted or crafted, or that doesn't fit. It accepts the same damaged heaps as
  `from_bytes` does. Once a patch has passed its checks, its writes are like any others, and are only
  tested not to panic.
- `apply_patch` keeps to the time above: test/patch_time.sh times patches of many sizes.
- A patch has exactly the format above, as compared with a plain version that has both frames whole.
  So it depends only on their bytes, and is no larger than that says.
- The checksum is the number that the formula above gives. The proofs cover its sum for a whole heap,
  but not the steps of `mix`, or bytes of other lengths.
- Different bytes have different checksums, in samples where bits are set or values change places.
- Checksums and patches after the first don't cost more on a larger heap: test/heap_size.stet times
  them on 64 KiB and 512 MiB, when every frame asks and when every 100th does. Nor do they cost
  more for old frames: test/asking_age.stet times them in long histories and short ones, and
  test/replay.stet saves a minute's replay.
- Using checksums takes memory for the pieces that changed, and not for their whole pages:
  test/journal_memory.stet measures the process.
- Only pages that were written are dirty, as compared with a plain version, and the snapshots hold
  at most twice their size. A frame's cost doesn't grow with the heap: test/heap_size.stet times the
  same frames on 64 KiB and 512 MiB, and test/first_snapshot.stet times an arena's first snapshot.
- `clear` doesn't panic, saves only the pages that were in use, and gives back their memory once its
  frame is forgotten or undone.
- Any burst's room is given back within 300 snapshots: tests/room.tests draws bursts of each kind, and
  test/knockout_memory.stet measures the process. A long history doesn't slow that, as timed by
  test/knockout_time.stet and test/giving_back.stet.
- Reads, writes, allocations and frees, including mistaken ones, give the same answers, failures and
  bytes as a plain version that checks every access from scratch. `from_bytes` accepts the same
  damaged heaps as that does.
- Contents and links survive any mix of allocations, frees, rollbacks and moves, as compared with a
  Map of objects. A replay or a copy ends with the same bytes as the original.
- A sample heap with any one bit flipped is either refused or still allocates correctly. A change to
  a block's contents or to the root isn't noticed, and a small one to a block's size may not be. So
  send its `checksum` with a heap that might be damaged.
- In the demo's loop, the players' match goes the same with spectators as without, and each spectator
  gets patches that fit or is told to join again. A late button does what the table above says.
- A 2 GiB heap works, with links and patches from one end to the other, and can be emptied.

The remaining indexes and sums in the allocator and the snapshots are checked at run time.
