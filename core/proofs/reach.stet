// Every gap can be reached from its bin, so a search that finds nothing has missed nothing.
//
// Each gap links back to another, or is first in its bin. So the only way to be out of reach is to
// be in a cycle of gaps that link back only to each other.
part of allocator

spec fn is_cycle(bytes: [u8], gaps: SpecSet<Int>, cycle: SpecSet<Int>) -> Bool {
  opaque

  every gap: Int {
    not cycle.has(gap) or gaps.has(gap) and links_back_into(bytes, cycle, gap)
  }
}

spec fn links_back_into(bytes: [u8], cycle: SpecSet<Int>, gap: Int) -> Bool {
  link_at(bytes, gap + previous_gap) is some(previous) and cycle.has(previous)
}

spec fn has_no_cycle(bytes: [u8], gaps: SpecSet<Int>) -> Bool {
  opaque

  every cycle: SpecSet<Int> {
    if is_cycle(bytes, gaps, cycle) { cycle.is_empty() }
  }
}

proof fn cycle_is_empty(bytes: [u8], gaps: SpecSet<Int>, cycle: SpecSet<Int>) {
  require has_no_cycle(bytes, gaps), is_cycle(bytes, gaps, cycle)
  claim cycle.is_empty()
}

// The gaps link back as they did, except that any may now link to a new one that's first.
proof fn no_cycle_is_made(before: [u8], after: [u8], gaps: SpecSet<Int>, more: SpecSet<Int>) {
  require has_no_cycle(before, gaps)
  require every gap: Int {
    if more.has(gap) and link_at(after, gap + previous_gap) is some(previous) {
      link_at(after, previous + previous_gap) is none
        or gaps.has(gap) and link_at(before, gap + previous_gap) == previous
    }
  }

  claim has_no_cycle(after, more)
}

proof fn removing_makes_no_cycle(before: [u8], after: [u8], gaps: SpecSet<Int>, gone: Position) {
  require has_no_cycle(before, gaps), gaps.has(gone)
  require every gap: Int {
    if gaps.has(gap) and gap != gone {
      link_at(after, gap + previous_gap) == link_at(before, gap + previous_gap)
        or link_at(before, gap + previous_gap) == gone
          and link_at(after, gap + previous_gap) == link_at(before, gone + previous_gap)
    }
  }

  claim has_no_cycle(after, gaps.without(gone))

  prove every cycle: SpecSet<Int> {
    if is_cycle(after, gaps.without(gone), cycle) { cycle.is_empty() }
  } by {
    if links_back_into(before, cycle, gone) {
      cycle_is_empty(before, gaps, cycle.with_key(gone))
    } else {
      cycle_is_empty(before, gaps, cycle)
    }
  }
}

// A walk along this span's bin has passed the gaps in `seen`, all too small, and has come to
// `next`.
spec fn has_passed(bytes: [u8], span: Int, seen: SpecSet<Int>, next: Int?) -> Bool {
  opaque

  is_reached(seen, next, first_gap(bytes, bin_for(span))) and every gap: Int {
    not seen.has(gap)
      or word_at(bytes, gap) < span and is_reached(seen, next, link_at(bytes, gap + next_gap))
  }
}

spec fn is_reached(seen: SpecSet<Int>, next: Int?, link: Int?) -> Bool {
  link == next or link is some(gap) and seen.has(gap)
}

spec fn are_smaller(bytes: [u8], gaps: SpecSet<Int>, span: Int) -> Bool {
  opaque

  every gap: Int {
    not gaps.has(gap) or not span <= word_at(bytes, gap) <= max_heap_size
  }
}

proof fn search_misses_nothing(bytes: [u8], gaps: SpecSet<Int>, span: Span, seen: SpecSet<Int>) {
  require are_listed(bytes, gaps), has_passed(bytes, span, seen, none)
  require every higher in bin_for(span) + 1..bin_count { not has_bin_bit(bytes, higher) }
  claim are_smaller(bytes, gaps, span)

  missed = gaps.filter(gap => bin_for(word_at(bytes, gap)) >= bin_for(span) and not seen.has(gap))
  prove every gap: Int {
    if missed.has(gap) { links_back_into(bytes, missed, gap) }
  } by {
    unfold is_linked(bytes, gaps, gap)
    prove starts_well(bytes, gaps, bin_for(word_at(bytes, gap)))
    if link_at(bytes, gap + previous_gap) is some(previous) {
      prove gaps.has(previous) and is_linked(bytes, gaps, previous)
      prove bin_for(word_at(bytes, previous)) == bin_for(word_at(bytes, gap))
      prove not seen.has(previous)
    }
  }

  cycle_is_empty(bytes, gaps, missed)
  prove every gap: Int {
    if gaps.has(gap) and span <= word_at(bytes, gap) <= max_heap_size { missed.has(gap) }
  } by {
    if bin_for(word_at(bytes, gap)) < bin_for(span) { higher_bin_fits(word_at(bytes, gap), span) }
  }
}
