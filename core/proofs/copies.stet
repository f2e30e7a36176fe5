// What a queue of copies holds, by the copies' numbers, whichever segments they're in.
part of copies

// The same as `end()`, in a proof's exact arithmetic.
pub spec fn Copies.next<size>(self) -> Int { @open.first + @open.count }

// Each segment starts where the one before ends, and the last ends at `end`.
spec fn are_in_order<size>(segments: [Segment<size>], end: Int) -> Bool {
  (every index in 0..segments.size {
    segments[index].first + segments[index].count
      == if index + 1 < segments.size { segments[index + 1].first } else { end }
  })
    and (every index in 0..segments.size { segments[index].first + segments[index].count <= end })
    and every later in 0..segments.size {
      every index in 0..later {
        segments[index].first + segments[index].count <= segments[later].first
      }
    }
}

// The first of the segments that ends after a copy, or their number if none does.
spec fn index_in<size>(segments: [Segment<size>], number: Int) -> Int {
  segments.find_where(segment => number < segment.first + segment.count) else segments.size
}

spec fn Copies.holder<size>(self, number: Int) -> Segment<size> {
  if number >= @open.first { return @open }
  @ended.items().get(index_in(@ended.items(), number)) else @open
}

spec fn Copies.origin<size>(self, number: Int) -> Int {
  @holder(number).origins.get(number - @holder(number).first) else unneeded
}

spec fn Copies.saved<size>(self, number: Int) -> [u8; size] {
  @holder(number).contents.get(number - @holder(number).first) else [0; size]
}

// What a copy has for the heap's byte `at`, if it covers that.
spec fn Copies.byte<size>(self, number: Int, at: Int) -> u8? {
  if 0 <= at < max_heap_size and @origin(number) == at / size {
    @saved(number)[at % size]
  } else {
    none
  }
}

// What the earliest of the copies in from..to that covers the heap's byte `at` has for it.
pub spec fn Copies.earliest<size>(self, from: Int, to: Int, at: Int) -> u8? {
  decreases to - from

  if from >= to { none } else { @byte(from, at) else @earliest(from + 1, to, at) }
}

// Whether one of the copies in from..to is of this piece.
spec fn Copies.has<size>(self, from: Int, to: Int, piece: Int) -> Bool {
  any n in from..to { @origin(n) == piece }
}

spec fn Copies.same_copies<size>(self, other: Copies<size>, from: Int, to: Int) -> Bool {
  (every n in from..to { @origin(n) == other.origin(n) })
    and every n in from..to { @saved(n) == other.saved(n) }
}

spec fn Copies.keeps<size>(self, before: Copies<size>) -> Bool {
  @first == before.first and @same_copies(before, @first, before.next())
}

spec fn is_copy(saved: [u8], heap: [u8], at: Int) -> Bool {
  0 <= at and at + saved.size <= heap.size and saved == heap[at..at + saved.size]
}

// It's `before`, with a copy added of each of the heap's pieces in from..to.
pub spec fn Copies.adds<size>(self, before: Copies<size>, heap: [u8], from: Int, to: Int) -> Bool {
  from <= to
    and @next() == before.next() + to - from
    and @keeps(before)
    and every n in before.next()..@next() {
      @origin(n) == from + n - before.next() and is_copy(@saved(n), heap, @origin(n) * size)
    }
}

// Any run of the copies in low..high restores the same bytes in both.
pub spec fn Copies.agrees_with<size>(self, other: Copies<size>, low: Int, high: Int) -> Bool {
  every from in low..=high {
    every to in from..=high {
      every at in 0..max_heap_size { @earliest(from, to, at) == other.earliest(from, to, at) }
    }
  }
}

// The same, from `low` on, except for bytes that a copy between `low` and the run covers too.
pub spec fn Copies.has_earliest_of<size>(self, other: Copies<size>, low: Int) -> Bool {
  every from in low..=@next() {
    every to in from..=@next() {
      every at in 0..max_heap_size {
        other.earliest(low, from, at) is not none
          or @earliest(from, to, at) == other.earliest(from, to, at)
      }
    }
  }
}

// It's `whole` without the copies from `end` on.
pub spec fn Copies.is_start_of<size>(self, whole: Copies<size>, end: Int) -> Bool {
  @first == whole.first and @next() == end and @agrees_with(whole, @first, end)
}

// It's `whole` without the copies before `first`.
pub spec fn Copies.is_end_of<size>(self, whole: Copies<size>, first: Int) -> Bool {
  @first == first and @next() == whole.next() and @agrees_with(whole, first, @next())
}

pub proof fn runs_join<size>(copies: Copies<size>, from: Int, middle: Int, to: Int, at: Int) {
  require from <= middle <= to
  decreases middle - from
  claim copies.earliest(from, to, at)
    == (copies.earliest(from, middle, at) else copies.earliest(middle, to, at))

  if from < middle { runs_join(copies, from + 1, middle, to, at) }
}

// A copy covers all the bytes of its piece, so a run covers both of these or neither.
pub proof fn covers_both<size>(copies: Copies<size>, from: Int, to: Int, at: Int, other: Int) {
  require 0 <= at < max_heap_size, 0 <= other < max_heap_size, at / size == other / size
  decreases to - from
  claim (copies.earliest(from, to, at) is none) == (copies.earliest(from, to, other) is none)

  if from < to { covers_both(copies, from + 1, to, at, other) }
}

proof fn same_copies_agree<size>(a: Copies<size>, b: Copies<size>, low: Int, high: Int) {
  require a.same_copies(b, low, high)
  claim a.agrees_with(b, low, high)
}

// New copies cover just their own pieces, and only count where no earlier copy does.
pub proof fn adding<size>(
  after: Copies<size>,
  before: Copies<size>,
  heap: [u8],
  from: Int,
  to: Int,
) {
  require after.adds(before, heap, from, to), heap.size <= max_heap_size
  claim after.first == before.first and after.next() >= before.next()
  claim after.agrees_with(before, before.first, before.next())
  claim every start in before.first..=before.next() {
    every at in 0..heap.size {
      after.earliest(start, after.next(), at)
        == (before.earliest(start, before.next(), at)
          else if from <= at / size < to { some(heap[at]) } else { none })
    }
  } by {
    runs_join(after, start, before.next(), after.next(), at)
    added_run(after, before, heap, from, to, before.next(), at)
  }
}

proof fn added_run<size>(
  after: Copies<size>,
  before: Copies<size>,
  heap: [u8],
  from: Int,
  to: Int,
  n: Int,
  at: Int,
) {
  require after.adds(before, heap, from, to), 0 <= at < heap.size <= max_heap_size
  require before.next() <= n <= after.next()
  decreases after.next() - n
  claim after.earliest(n, after.next(), at)
    == if from + n - before.next() <= at / size < to { some(heap[at]) } else { none }

  if n < after.next() { added_run(after, before, heap, from, to, n + 1, at) }
}

// Each copy from `low` on is as it was, or else was canceled and has an earlier one like it.
spec fn Copies.cancels<size>(self, before: Copies<size>, low: Int) -> Bool {
  every n in low..@next() {
    @saved(n) == before.saved(n)
      and (@origin(n) == before.origin(n)
        or @origin(n) == unneeded and before.has(low, n, before.origin(n)))
  }
}

proof fn only_repeats_canceled<size>(after: Copies<size>, before: Copies<size>, low: Int) {
  require after.cancels(before, low)
  claim after.has_earliest_of(before, low)

  prove every from in low..=after.next() {
    every to in from..=after.next() {
      every at in 0..max_heap_size {
        before.earliest(low, from, at) is not none
          or after.earliest(from, to, at) == before.earliest(from, to, at)
      }
    }
  } by {
    canceled_run(after, before, low, from, to, at)
  }
}

proof fn canceled_run<size>(
  after: Copies<size>,
  before: Copies<size>,
  low: Int,
  from: Int,
  to: Int,
  at: Int,
) {
  require after.cancels(before, low), low <= from <= to <= after.next(), 0 <= at < max_heap_size
  require before.earliest(low, from, at) is none
  decreases to - from
  claim after.earliest(from, to, at) == before.earliest(from, to, at)

  if from < to {
    if before.byte(from, at) is none { canceled_run(after, before, low, from + 1, to, at) }
  }
}
