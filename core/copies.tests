type Step = push(u8) | push_run(u8, u8) | drop_oldest(u8) | pop_newest(u8) | shrink

test "it agrees with a plain list as it wraps around and grows" (steps: List<Step>) {
  var copies = Copies<2>(), held = List<(u32, List<u8>)>(), most_held = 0
  for stamp, step in steps + [Step.push(3), :pop_newest(0)] {
    heap = List.filled_by(600, at => u8.wrap(at + stamp))
    match step {
      :push(count) => for piece in 0..u32(count % 20) {
        copies.push(heap, piece)
        held.push((piece, heap.chunk(piece, 2)))
      }
      :push_run(from, count) => {
        copies.push_run(heap, from, u32(from) + count % 20)
        for piece in u32(from)..u32(from) + count % 20 { held.push((piece, heap.chunk(piece, 2))) }
      }
      :drop_oldest(count) => {
        held.remove_range(0, count % (held.size + 1))
        copies.drop_before(copies.end() - held.size)
      }
      :shrink => {
        copies.shrink()
        most_held = held.size
      }
      :pop_newest(kept) => {
        left = kept % (held.size + 1)
        var restored = copy heap, expected = copy heap, seen = List.filled(300, u8(0))
        number = copies.end() - held.size + left
        if stamp % 2 == 0 { copies.cancel_repeats(number, edit seen) }
        copies.restore_from(number, edit restored)
        for (piece, contents) in reverse held.split_off(left) {
          expected.chunk(piece, 2).copy_from(contents)
        }

        expect restored == expected and seen.all(flag => flag == 0)
      }
    }

    most_held = max(most_held, held.size)
    expect copies.capacity() <= most_held + most_held / 8
    expect copies.end() - copies.first == held.size
    for index, (piece, contents) in held {
      slot = copies.slot_of(copies.first + index)
      expect copies.origins[slot] == piece and copies.contents[slot].list() == contents
    }
  }
}

test "only the earliest copy of each piece is left to restore" {
  var copies = Copies<2>(), seen = [u8(0); 3]
  for piece in [u32(1), 1, 2, 1, 2, 0] { copies.push([0; 6], piece) }
  copies.cancel_repeats(1, edit seen)
  expect copies.origins == [1, 1, 2, unneeded, unneeded, 0]
}
