// The bins' lists lead only to real gaps, so following them never leads into a live block.
part of allocator

spec fn are_listed(bytes: [u8], gaps: SpecSet<Int>) -> Bool {
  is_whole_pages(bytes)
    and has_no_cycle(bytes, gaps)
    and (every gap: Int {
      not gaps.has(gap) or is_slot(bytes, gap) and is_linked(bytes, gaps, gap)
    })
    and every bin in 0..bin_count { starts_well(bytes, gaps, bin) }
}

// A gap's neighbors in its list are gaps of the same bin, which link back to it.
spec fn is_linked(bytes: [u8], gaps: SpecSet<Int>, gap: Int) -> Bool {
  opaque

  bin = bin_for(word_at(bytes, gap))
  leads_well(bytes, gaps, bin, gap, link_at(bytes, gap + next_gap))
    and if link_at(bytes, gap + previous_gap) is some(previous) {
      gaps.has(previous) and link_at(bytes, previous + next_gap) == gap
    } else {
      first_gap(bytes, bin) == gap
    }
}

spec fn starts_well(bytes: [u8], gaps: SpecSet<Int>, bin: Int) -> Bool {
  opaque

  leads_well(bytes, gaps, bin, none, first_gap(bytes, bin))
    and has_bin_bit(bytes, bin) == (first_gap(bytes, bin) is not none)
}

spec fn leads_well(bytes: [u8], gaps: SpecSet<Int>, bin: Int, from: Int?, to: Int?) -> Bool {
  gap = to else return true
  gaps.has(gap)
    and link_at(bytes, gap + previous_gap) == from
    and bin_for(word_at(bytes, gap)) == bin
}

// Nothing has changed but the lists.
spec fn only_relinks(before: [u8], after: [u8], gaps: SpecSet<Int>) -> Bool {
  same_sizes_root_and_bits(before, after)
    and (every at in 0..before.size {
      not is_slot(before, at)
        or word_at(after, at) == word_at(before, at)
          and word_at(after, at + gap_before) == word_at(before, at + gap_before)
    })
    and every at in top_size(before)..before.size {
      after[at] == before[at] or gaps.has(at - at % granule)
    }
}

proof fn first_gap_is_real(bytes: [u8], gaps: SpecSet<Int>, bin: Int) {
  require are_listed(bytes, gaps), 0 <= bin < bin_count
  claim leads_well(bytes, gaps, bin, none, first_gap(bytes, bin))
}

proof fn higher_bin_fits(span: Span, larger: Int) {
  require bin_of(span) < bin_for(larger)
  claim span < larger

  bins.higher_bins_hold_larger_gaps(span, larger)
}

proof fn lists_are_untouched(before: [u8], after: [u8], gaps: SpecSet<Int>, from: Int, to: Int) {
  require are_listed(before, gaps), changes_only(before, after, from, to)
  require to <= bin_bits_at or from >= live_bits_at
  require every gap: Int {
    if gaps.has(gap) { gap + granule <= from or to <= gap }
  }

  claim are_listed(after, gaps)

  prove every gap: Int {
    if gaps.has(gap) { is_linked(after, gaps, gap) }
  }

  no_cycle_is_made(before, after, gaps, gaps)
}

proof fn gap_removed(before: [u8], after: [u8], gaps: SpecSet<Int>, gone: Position) {
  spec rest = gaps.without(gone)

  require are_listed(before, gaps), gaps.has(gone), unlists(before, after, gone)

  claim are_listed(after, rest) and only_relinks(before, after, gaps)

  next = link_at(before, gone + next_gap)
  previous = link_at(before, gone + previous_gap)
  prove is_slot_or_none(before, next) and is_slot_or_none(before, previous)
  prove if previous is some(gap) {
    bin_for(word_at(before, gap)) == bin_for(word_at(before, gone))
  }

  prove every gap: Int {
    if rest.has(gap) { is_linked(after, rest, gap) }
  } by {
    prove gaps.has(gap) and is_slot(before, gap)
  }

  removing_makes_no_cycle(before, after, gaps, gone)
}

proof fn gap_added(before: [u8], after: [u8], gaps: SpecSet<Int>, added: Position, span: Int) {
  spec more = gaps.with_key(added)

  require are_listed(before, gaps), not gaps.has(added), lists(before, after, added, span)
  require is_slot(before, added), span % granule == 0

  claim are_listed(after, more) and same_sizes_root_and_bits(before, after)
  claim every at in 0..before.size {
    if is_slot(before, at) {
      word_at(after, at) == (if at == added { span } else { word_at(before, at) })
        and word_at(after, at + gap_before)
          == (if at == added + span { span } else { word_at(before, at + gap_before) })
    }
  }

  claim every at in top_size(before)..before.size {
    after.get(at) == before[at]
      or more.has(at - at % granule)
      or added + span <= at < added + span + header_size
  }

  unfold lists(before, after, added, span)
  first_gap_is_real(before, gaps, bin_for(span))
  next = first_gap(before, bin_for(span))
  prove is_slot_or_none(before, next) and next != added
  prove every gap: Int {
    if more.has(gap) { is_linked(after, more, gap) }
  } by {
    prove is_slot(before, gap)
  }

  no_cycle_is_made(before, after, gaps, more)
}
