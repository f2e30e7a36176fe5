type Step = push(u8) | push_run(u8, u8) | drop_oldest(u8) | pop_newest(u8) | end_frame | shrink

test "it agrees with a plain list as segments are ended, reused and given back" (
  steps: List<Step>,
) {
  var copies = Copies<2>(), held = List<(u32, List<u8>)>()
  for stamp, step in steps + [Step.push(3), :pop_newest(0)] {
    heap = List.filled_by(600, at => u8.wrap(at + stamp))
    match step {
      :push(count) => for piece in 0..u32(count % 20) {
        copies.push(heap, piece)
        held.push((piece, heap.chunk(piece, 2)))
      }
      :push_run(from, count) => {
        copies.push_run(heap, from, u32(from) + count % 20)
        for piece in u32(from)..u32(from) + count % 20 { held.push((piece, heap.chunk(piece, 2))) }
      }
      :drop_oldest(count) => {
        held.remove_range(0, count % (held.size + 1))
        copies.drop_before(copies.end() - held.size)
      }
      :end_frame => {
        copies.end_frame(stamp % 3 * 100)
        copies.drop_before(copies.first)  // A snapshot does both.
      }
      :shrink => {
        copies.shrink()

        // Only a segment that's still needed can have copies that were dropped.
        var used = held.size
        if copies.ended.first() is some(oldest) {
          expect copies.first < oldest.end()
          used += copies.first - oldest.first
        }

        expect copies.capacity() <= used + used / 4
      }
      :pop_newest(kept) => {
        left = kept % (held.size + 1)
        var restored = copy heap, expected = copy heap, seen = List.filled(300, u8(0))
        number = copies.end() - held.size + left
        if stamp % 2 == 0 { copies.cancel_repeats(number, edit seen) }
        copies.restore_from(number, edit restored)
        for (piece, contents) in reverse held.split_off(left) {
          expected.chunk(piece, 2).copy_from(contents)
        }

        expect restored == expected and seen.all(flag => flag == 0)
      }
    }

    expect copies.end() - copies.first == held.size
    for index, (piece, contents) in held {
      number = copies.first + index
      expect copies.position_of(number) == piece * 2 and copies.contents_of(number) == contents
    }
  }
}

test "only the earliest copy of each piece is left to restore" {
  var copies = Copies<2>(), seen = [u8(0); 3]
  are_apart = each(false, true)
  for piece in [u32(1), 1, 2, 1, 2, 0] {
    copies.push([0; 6], piece)
    if are_apart { copies.end_frame(6) }
  }

  copies.cancel_repeats(1, edit seen)
  expect List.filled_by(6, number => copies.origin_of(number)) == [1, 1, 2, unneeded, unneeded, 0]
}
