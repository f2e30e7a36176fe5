# Notes

## Open questions
None.

## Rules that must always hold
1. Rolling back gives me the heap of that frame byte for byte, free space included. A frame that's
   too old, or was never saved, is refused, and the refusal changes nothing. Every other frame can
   be restored.
2. Live blocks never overlap, and nothing that I write to one can reach another block or the
   allocator's bookkeeping.
3. Freed space is never lost: an allocation is refused only when no gap is large enough.
4. After the heap's bytes are copied elsewhere, every link leads to the same object as before.
5. The same calls on the same bytes give the same bytes, and the same bytes have the same checksum,
   whatever led to them. So a replay, a copy and the other player's machine all agree, even if that
   has an earlier version of this package. The checksum's formula and the patch's format, which
   README.md gives, never change.
6. A frame's copy, and a spectator who applies the patch to that frame, have exactly the bytes that
   rolling back to it would give. Asking for a copy, a checksum or a patch changes no byte, frame or
   saved-page count.
7. No patch, however it was made, can damage my arena's bookkeeping or its snapshots, and a refused
   one changes nothing. No bytes given as a patch cause a crash or a hang.
8. An emptied heap has exactly the bytes of a new one of its size, whatever was in it.
9. A snapshot costs only the pages that were written, however large the heap is.
10. After an arena's first checksum or patch, the rest cost no more for the heap's being large, a
    frame's being old, the history's being long or my seldom asking. A patch costs only what was
    written between its two frames.
11. Once no restorable frame needs the room that a burst of writes took, it goes back to the runtime
    within 300 snapshots. An emptying's room goes back as soon as the last frame from before it is
    forgotten, or it's rolled back. That never loses a frame that can be restored, and takes no
    longer with a long history. Quiet frames share their room in lots of 64 KiB, or an eighth of a
    smaller heap, so up to that much of forgotten pages, and of pieces, may stay longer.
12. In the demo's loop, each spectator gets every patch from the frame that he opened, or is plainly
    told to join again. Having spectators never makes the players' match fail.

## Other rules
- A new arena has no snapshot, and its first is frame 0.
- A rollback doesn't bring back frames that were forgotten.
- A heap's size is rounded up to whole pages, and never grows. Its bookkeeping takes 864 bytes and
  1/128 of the heap.
- A block may have a size of 0.
- Blocks never move within a heap, so there's no compaction.
- Freeing a block doesn't erase it, so `bytes()` may still hold its old contents.
- A page counts as changed once it's written, even with the value that it already had. Applying a
  patch writes only the pages that it lists. Emptying the heap writes only those that weren't all
  zeros, and the one or two that aren't all zeros in a new heap.
- A large `history` costs memory only as it fills. A page can take up to twice its size in one frame,
  if pieces of it were saved before the whole was.
- A patch's own damage is looked for first, then whether it fits, and then what it would leave. So a
  crafted patch that would break the bookkeeping just doesn't fit a heap other than its start.
