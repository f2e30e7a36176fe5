type Step = push(u8) | drop_oldest(u8) | drop_newest(u8)

test "it agrees with a plain list as it wraps around and grows" (steps: List<Step>) {
  var copies = Copies<2>(), held = List<(Int, u8)>(), most_held = 0, stamp: u8 = 0
  for step in steps {
    match step {
      :push(count) => for at in 0..Int(count % 20) {
        stamp +%= 1
        copies.push(List.filled(at + 2, stamp), at)
        held.push((at, stamp))
      }
      :drop_oldest(count) => {
        dropped = count % (held.size + 1)
        copies.drop_before(copies.first + dropped)
        held.remove_range(0, dropped)
      }
      :drop_newest(count) => {
        dropped = count % (held.size + 1)
        copies.drop_from(copies.end - dropped)
        held.truncate(held.size - dropped)
      }
    }

    most_held = max(most_held, held.size)
    expect copies.end - copies.first == held.size
    expect copies.capacity() <= most_held + most_held / 8
    for index, (at, value) in held {
      var heap = List.filled(at + 2, value +% 1)
      copies.restore(copies.first + index, edit heap)
      expect heap == List.filled(at, value +% 1) + [value, value]
    }
  }
}
