type Step = push(u8) | push_run(u8, u8) | drop_oldest(u8) | pop_newest(u8)

test "it agrees with a plain list as it wraps around and grows" (steps: List<Step>) {
  var copies = Copies<2>(), held = List<(u32, List<u8>)>(), most_held = 0
  for stamp, step in steps + [Step.push(3), :pop_newest(0)] {
    heap = List.filled_by(600, at => u8.wrap(at + stamp))
    match step {
      :push(count) => for piece in 0..u32(count % 20) {
        copies.push(heap, piece)
        held.push((piece, heap.chunk(piece, 2)))
      }
      :push_run(from, count) => {
        copies.push_run(heap, from, u32(from) + count % 20)
        for piece in u32(from)..u32(from) + count % 20 { held.push((piece, heap.chunk(piece, 2))) }
      }
      :drop_oldest(count) => {
        held.remove_range(0, count % (held.size + 1))
        copies.drop_before(copies.end() - held.size)
      }
      :pop_newest(kept) => {
        left = kept % (held.size + 1)
        copies.pop_from(copies.end() - held.size + left, (origin, contents) => {
          expect held.pop() == (origin, contents.list())
        })

        expect held.size == left
      }
    }

    most_held = max(most_held, held.size)
    expect copies.capacity() <= most_held + most_held / 8
    var origins = List<u32>()
    copies.each_origin_from(copies.end() - held.size, (edit origin) => origins.push(origin))
    expect origins == held.map(((origin, _)) => origin)
  }
}
