// Changes to pieces of the heap, and writing many of them at once, or none.
part of pages

// New contents for one piece.
pub data Change { piece: u32, contents: [u8; piece_size] }

// What turns one frame into another: a change for each piece in which they differ, in ascending
// order. The journal keeps one between each frame and the next, and a patch carries one.
pub type Delta = List<Change>

// The contents are copied in place, since building a whole Change first takes twice as long.
pub inline fn add_change(edit delta: Delta, piece: u32, contents: [u8]) {
  delta.push(Change { piece, contents: [0; piece_size] })
  delta[delta.size - 1].contents.copy_from(contents)
}

pub spec fn are_inside(changes: [Change], size: Int) -> Bool {
  every change in changes { change.piece < size / piece_size }
}

// What the changes put at a byte, if anything.
pub spec fn written(changes: [Change], at: Int) -> u8? {
  last = changes.last() else return none
  if at >= 0 and at / piece_size == last.piece { return last.contents[at % piece_size] }
  written(changes[..changes.size - 1], at)
}

pub spec fn leads_to(changes: [Change], before: [u8], after: [u8]) -> Bool {
  after.size == before.size
    and every at in 0..before.size { after[at] == (written(changes, at) else before[at]) }
}

// Makes the changes if the bytes that they'd leave pass a test, and returns whether they did.
pub fn Pages.write_if(edit self, changes: [Change], passes: pure fn([u8]) -> Bool) -> Bool {
  proved require are_inside(changes, @bytes.size)
  claim result or identical(self, old self)
  claim if result {
    passes(@bytes) and leads_to(changes, old @bytes, @bytes) and @has_no_window()
  }

  claim @can_undo(old self)

  // Trying them in place saves copying the heap. It mustn't count as a write, so nothing is saved.
  spec before = self
  if not would_pass(edit @bytes[..], changes, passes) { return false }

  @close_window()  // Its region may be gone, or have another size.
  for index, change in changes {
    invariant @can_undo(before) and leads_to(changes[..index], before.bytes, @bytes)

    // If its pieces would wear a page out, it's saved whole straight away.
    page = change.piece / pieces_per_page
    if @wear[page] != saved_whole
        and changes.get(index + max_wear) is some(later)
        and later.piece / pieces_per_page == page {
      @save_page(page)
    }

    @writable_piece(Int(change.piece) * piece_size).copy_from(change.contents)
  }

  true
}

fn would_pass(edit bytes: [u8], changes: [Change], passes: pure fn([u8]) -> Bool) -> Bool {
  proved require are_inside(changes, bytes.size)
  claim never panics
  claim terminates
  claim bytes == old bytes
  claim every after: List<u8> {
    if leads_to(changes, bytes, after) { result == passes(after) }
  }

  spec before = bytes
  var originals = List.filled(changes.size, [u8(0); piece_size])
  for index, change in changes {
    // These are all read before any is written, so they undo even a piece that comes twice.
    invariant every done in 0..index {
      originals[done][..] == bytes.chunk(changes[done].piece, piece_size)
    }

    originals[index].copy_from(bytes.chunk(change.piece, piece_size))
  }

  for index, change in changes {
    invariant leads_to(changes[..index], before, bytes)

    bytes.chunk(change.piece, piece_size).copy_from(change.contents)
  }

  passed = passes(bytes)
  for index, change in reverse changes {
    invariant every at in 0..bytes.size {
      bytes[at] == before[at] or written(changes[..index], at) is not none
    }

    bytes.chunk(change.piece, piece_size).copy_from(originals[index])
  }

  passed
}
