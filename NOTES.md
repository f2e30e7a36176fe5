# Notes

## Open questions
None.

## Rules that must always hold
1. Rolling back gives me the heap of that frame byte for byte, free space included.
2. A frame that's too old, or was never saved, is refused, and the refusal changes nothing. Every
   other frame can be restored.
3. Live blocks never overlap, and nothing that I write to one can reach another block or the
   allocator's bookkeeping.
4. After the heap's bytes are copied elsewhere, every link leads to the same object as before.
5. The same calls on the same bytes give the same bytes, so a replay, a copy and the other player's
   machine all agree, even if that has an earlier version of this package.
6. Freed space is never lost: an allocation is refused only when no gap is large enough.
7. A snapshot costs only the pages that were written, however large the heap is.
8. Frames with the same bytes have the same checksum, whatever guesses, rollbacks, patches or copies
   led to them.
9. A frame's copy, and a spectator who applies the patch to that frame, have exactly the bytes that
   rolling back to it would give.
10. No patch, however it was made, can damage my arena's bookkeeping or its snapshots, and a refused
    one changes nothing. No bytes given as a patch cause a crash or a hang.
11. Asking for a copy, a checksum or a patch changes no byte, frame or saved-page count.
12. After an arena's first checksum or patch, the rest cost no more for the heap's being large, a
    frame's being old, the history's being long or my seldom asking. A patch costs only what was
    written between its two frames.
13. The checksum's formula and the patch's format, which README.md gives, never change.
14. An emptied heap has exactly the bytes of a new one of its size, whatever was in it.
15. A game that never empties its heap pays nothing for being able to, in speed or in its bytes.
16. Room that a burst of writes took, whatever made them, is given back within 300 snapshots once no
    restorable frame needs it. It's enough that it goes back to the runtime.
17. Giving memory back never loses a frame that can be restored, and takes no longer with a long
    history.
18. In the demo's loop, each spectator gets every patch from the frame that he opened, or is plainly
    told to join again. Having spectators never makes the players' match fail.

## Other rules
- A new arena has no snapshot, and its first is frame 0.
- A rollback keeps the frame that it restores, but doesn't bring back frames that were forgotten.
- A heap's size is rounded up to whole pages, and never grows. Bookkeeping takes 864 bytes and 1/128
  of the heap, and each block takes its size plus 8 bytes, rounded up to 16.
- A block may have a size of 0.
- Freeing a block doesn't erase it, so `bytes()` may still hold its old contents.
- A page counts as changed once it's written, even with the value that it already had.
- A large `history` costs memory only as it fills. A page can take up to twice its size in one frame,
  if pieces of it were saved before the whole was.
- Quiet frames share their room, in lots of 64 KiB or an eighth of a smaller heap, which are given
  back whole. So up to that much of forgotten frames' pages, and of their pieces, may outlast rule 16.
- Emptying the heap can be rolled back, by rule 2, so the old round's pages stay saved while a frame
  from before can be restored. Their memory is given back once the last such frame is forgotten, or
  the emptying is rolled back.
- Blocks never move within a heap, so there's no compaction.
- A patch's own damage is looked for first, then whether it fits, and then what it would leave. So a
  crafted patch that would break the bookkeeping just doesn't fit a heap other than its start.
- Applying a patch counts as writing only the pages that it lists.
- Emptying the heap counts as writing only the pages that weren't all zeros, and the one or two that
  aren't all zeros in a new heap.
