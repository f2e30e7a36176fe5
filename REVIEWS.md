# Reviews

## 2027-01-07, of 6ed3dc8

I found no wrong byte, lost data or panic. There are two bugs in speed, and both need a long history.

### What I tried
All of it was from a separate project, with the package added as README.md says, in optimized builds.
- README.md's example, the demo, and README.md's checksum formula written again in Python.
- 8,000 random games of 1,500 steps, against whole copies of each frame. They mixed every kind of
  write, frees, `clear`, rollbacks, copies, checksums and patches, on heaps of 1 to 150 KiB, with
  histories from 1 to the largest Int and frame numbers from 2^56.
- 300,000 crafted patches to the bookkeeping, with right checksums, each followed by allocations,
  frees and a rollback.
- The most extreme offsets, sizes and frames, and a 2 GiB heap that's patched, emptied and rolled back.
- Time and memory, as the history, the heap and the order of calls change.

### Bugs

**1. A patch or a checksum of an old frame costs other frames' writes too, so saving a replay takes minutes.**
- Input: test/online_match.stet's world with a history of 3,601. Play 3,600 frames, which is a minute
  at 60 Hz, by `play_frame(edit arena, i32(f))` with no rollback. Ask for `checksum_of(3600)`, so
  that the first request is over. Then ask for `patch(f - 1, f)` for each `f` in `1..=3600`.
- Right answer: well under a second. By NOTES.md's rule 12, later requests "cost only the pages that
  were written, however large the heap is and however seldom I ask". Playing those frames and asking
  for the same 40 MB of patches after each one takes 0.16 s in all.
- What it did: it took 86 s, and 103 s in another run. Half as many frames took 23 s, so twice the
  match takes four times as long. `patch(0, 1)` takes 50 ms and `patch(3599, 3600)` takes 0.06 ms,
  though both are about 11 KB. Asking for each frame's `checksum_of` instead takes 36 s.
- If the first request comes before the match, the checksums take 1 ms, but the patches still take 12 s.

**2. Forgetting or undoing a `clear` takes time in proportion to the whole history.**
- Input: `Arena(64 << 20, 3600)`. Allocate and fill 60 MiB, take a snapshot and `clear`. Allocate
  40 KiB, and for 3,605 frames fill that block and take a snapshot.
- Right answer: each snapshot takes about as long as the next, since each frame writes the same 41
  pages. By rule 7, "a snapshot costs only the pages that were written". Giving back the old round's
  memory explains about 1 ms, which is what that snapshot takes with a history of 9.
- What it did: the 3,600th snapshot after the `clear` took 38 ms, or over two frames at 60 Hz, a minute
  into the new round. Every other took under 0.3 ms. With a history of 18,000, it was 183 ms.
- A rollback does the same. In test/online_match.stet's world, `clear` and then a rollback to the newest
  frame takes 1 ms to roll back with a full history of 9, 12 ms with 3,600 and 60 ms with 18,000.

### For the owner to decide
The ticket says that memory is tight. README.md, NOTES.md or the last closing note allows for each of
these, but they could hurt. All have a full heap and a history of 9, and give the process's resident size.
- **Should a snapshot between `clear` and setting up the new round cost a heap's worth for good?** That's
  the order of the ticket's cases 4 and 5. If the new round fills the heap in one frame, a 256 MiB arena
  peaks at 1,073 MB and stays at 534 MB. Without that snapshot, it peaks at 534 MB and goes back to
  270 MB. README.md leads one to expect twice the heap, and not four times.
- **Should a spectator get an emptied round's memory back?** One that takes snapshots, and follows a
  `clear` by `apply_patch`, doesn't. A 256 MiB arena and its spectator went from 526 MB to a peak of
  1,972 MB, and stayed at 1,057 MB.
- **Is it enough that the memory goes back to the runtime?** On 8 MiB, the process returned to 9 MB after
  the first round, but held 18 MB after later ones, and up to 39 MB with checksums in use. On 256 MiB it
  returned every time.
- **Should a block from the old round be refused for longer?** After `clear`, the first allocation always
  has the place of the old round's first, so a `Block` that was kept writes to the new one with no
  failure. The ticket allows that, but where it took a chance reuse before, it's now the usual case.
- **Should `from_bytes` notice a damaged root or block size?** It opened a heap whose root had been moved
  to another live block, and one in which a block's size had changed from 8 to 0. README.md says that
  "damaged bookkeeping is refused", and warned only of damage to a block's contents.

The other gaps that README.md names were settled by the ticket on checksums, so I don't list them again.

## 2027-01-07, a second review, of f2a1942

The code is the same as above, so that review's bugs and questions are still open. I found no wrong
byte, lost data or panic in the package, and one more bug in speed, which is small.

### What I tried
All of it was in copies of the project, and where the first review hadn't looked.
- Earlier versions, for rule 5. 6,000 random games of 3,000 steps, on heaps of 1 KiB to 3 MB, gave the
  same answers, saved-page counts and bytes in c024033, 1e7a0b0, 3371a36, 372df02 and this version.
- Their speed, for rule 15. The online match and bench/odd_loads.stet are as fast as they were before
  checksums and before `clear`, within this machine's noise.
- Other builds. 1,500 games that copy an `Arena` in mid-frame, and then empty, patch and roll back the
  copy, gave the same checksums and patches in a plain build, with `--no-avx512` and with `--dev`. I
  didn't try JavaScript, Wasm or another processor.
- A user's project. It passes `stet release` and `stet prove deps`. One with 1,600 reads and writes
  builds in 5 s, which is in proportion to smaller ones.
- demo/netplay.stet, in 400 matches of 3,000 frames, with buttons that come early, late and in bursts,
  and a spectator who joins at any frame. Each ended with an offline game's bytes.
- The slowest single frames, large patches, written pages that lie a power of two apart, and stepping
  back through a long history one frame at a time.

### Bugs

**1. Applying a large patch, such as the one for a `clear`, takes over ten times as long as opening a copy.**
- Input: `Arena(8 << 20, 9)`. Allocate 7 MiB, fill it with 1s and take a snapshot. Then `clear`, and take
  another. Open `copy_of(0)` with `from_bytes`, and apply `patch(0, 1)` to that.
- Right answer: under 2 ms. README.md says of `apply_patch` that "on 8 MiB or more it takes up to twice
  as long as `from_bytes`", with no exception for a large patch, and the ticket on patches allowed "about
  as much as opening a copy". A patch of 5 KB does keep to that.
- What it did: it took 11 to 13 ms, where `from_bytes` took 0.9 ms. Those are medians of 21 calls, in each
  of two runs. So a spectator spends most of a 60 Hz frame on a knockout that ends a full round. On
  256 MiB, with 224 MiB filled, it took 660 to 950 ms against 50 to 60 ms.
- It doesn't need a `clear`. A patch that rewrites 1 MiB of the 8 takes four times as long as `from_bytes`.

### For the owner to decide
- **May an ordinary frame stall when the history is long?** This needs no `clear` and no checksum. Take
  test/online_match.stet's world with a history of 18,000, which is five minutes, and play that many
  frames. From then on, also fill a 16 KiB block in each frame. In the next 18,000 frames, the same eight
  took 11 to 63 ms in each of three runs, where the median frame took 6 microseconds. With a history of
  3,600 the worst took 4 to 12 ms, and with 9 there's no stall. The total is small, and NOTES.md says that
  memory grows as the history fills, but nothing warns of a dropped frame.
- **Should the demo's loop be safer for spectators?** README.md offers it as the one to start from. Both of
  these go beyond what its comments allow, but each leaves a spectator's stream with a hole in it.
  - Call `admit_spectator`, play 9 frames, and only then receive 9 `:wait`s, which were guessed right.
    `catch_up` fails as too old, but a second call succeeds and the match goes on. The spectator then
    refused all 28 patches. With no spectator, the first call succeeds.
  - A second `admit_spectator` drops any patches that haven't been taken yet. The first spectator then
    refuses the next one as not fitting.
