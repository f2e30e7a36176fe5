test bin_of {
  16            => 1
  240           => 15
  256           => 16
  272           => 16
  288           => 17
  512           => 24
  max_heap_size => 200
}

test "sizes that share a bin are within an eighth of each other" (span: Span) {
  larger = span + max(span / 8, granule)
  if larger <= max_heap_size { expect bin_of(larger) > bin_of(span) }
}
