# Notes

## Open questions
- Does SPEC.md's speed have to hold on a heap that has only small gaps left? There `allocate` may
  look at every gap of about the block's size (see Speed in README.md). Giving up early would break
  rule 6, and sorting the gaps would change the heap's bytes, against rule 5. An index outside the
  heap would keep both, but every rollback would have to undo it too. For now, the search is slow.
- SPEC.md asks that the heap work "wherever its bytes are copied". Stet has no raw addresses, so
  this is taken to mean two things: a copy of the bytes opens as a working arena with no link
  rewritten, and links can be followed in place at any offset of any buffer. Blocks never move
  within a heap, so there's no compaction.
- SPEC.md has the ring "save only the pages that changed". That's taken to allow saving less than
  the whole of a changed page. `saved_pages()` counts a page whether all or part of it was saved.
- Should a stale Block or link always be refused? Once another block is allocated at its place, it
  leads to that one. Catching this needs a generation number in each link, which changes the format.
- Should the root be followed in place too? `follow_link` needs a link's position, and the root's
  isn't public, so a reader has to start from a Block that it already knows.

## Rules that must always hold
1. Rolling back gives me the heap of that frame byte for byte, free space included.
2. A frame that's too old, or was never saved, is refused, and the refusal changes nothing. Every
   other frame can be restored.
3. Live blocks never overlap, and nothing that I write to one can reach another block or the
   allocator's bookkeeping.
4. After the heap's bytes are copied elsewhere, every link leads to the same object as before.
5. The same calls on the same bytes give the same bytes, so a replay, a copy and the other player's
   machine all agree, even if that has an earlier version of this package.
6. Freed space is never lost: an allocation is refused only when no gap is large enough.
7. A snapshot costs only the pages that were written, however large the heap is.

## Other rules
- A new arena has no snapshot, and its first is frame 0.
- A rollback keeps the frame that it restores, but doesn't bring back frames that were forgotten.
- A heap's size is rounded up to whole pages, and never grows. Bookkeeping takes 864 bytes and 1/128
  of the heap, and each block takes its size plus 8 bytes, rounded up to 16.
- A block may have a size of 0.
- Freeing a block doesn't erase it, so `bytes()` may still hold its old contents.
- A page counts as changed once it's written, even with the value that it already had.
- A large `history` costs memory only as it fills. Memory for saved pages and pieces grows to about
  the most of each that the ring has held at once, and is then reused. A page can take up to twice
  its size in one frame, if pieces of it were saved before the whole was.
