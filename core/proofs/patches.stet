// What a patch's bytes say, by README.md's format.
part of patches

// Writing the pieces that the patch lists turns `start` into `end`.
pub spec fn turns(patch: [u8], start: [u8], end: [u8]) -> Bool {
  end.size == start.size and every at in 0..start.size {
    end[at] == (listed(patch, count_in(patch), at) else start[at])
  }
}

spec fn count_in(patch: [u8]) -> Int { (patch.size - 36) / 20 }

// What the patch's first `count` pieces put at a byte, if anything.
spec fn listed(patch: [u8], count: Int, at: Int) -> u8? {
  if count <= 0 { return none }
  if at >= 0 and piece_in(patch, count - 1) == at / 16 { return byte_in(patch, count - 1, at % 16) }
  listed(patch, count - 1, at)
}

spec fn piece_in(patch: [u8], index: Int) -> Int {
  at = 28 + 20 * index
  if 0 <= at <= patch.size - 4 { patch.load_le32(at) } else { -1 }
}

spec fn byte_in(patch: [u8], index: Int, offset: Int) -> u8 {
  patch.get(32 + 20 * index + offset) else 0
}

spec fn lists(patch: [u8], changes: [Change]) -> Bool {
  every index in 0..changes.size {
    piece_in(patch, index) == changes[index].piece and every offset in 0..16 {
      byte_in(patch, index, offset) == changes[index].contents[offset]
    }
  }
}

proof fn listing_is_exact(patch: [u8], changes: [Change]) {
  require lists(patch, changes)
  claim every at: Int { listed(patch, changes.size, at) == written(changes, at) }

  if not changes.is_empty() { listing_is_exact(patch, changes[..changes.size - 1]) }
}
