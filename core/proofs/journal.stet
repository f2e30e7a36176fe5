// What it means for the journal to be right.
part of journal

// It's empty, or else has these frames' checksums and deltas.
pub spec fn Journal.is_of(self, frames: [List<u8>]) -> Bool {
  if @checksums.is_empty() { return @deltas.is_empty() }
  @checksums.size == frames.size
    and (every index in 0..frames.size { @checksums.items()[index] == formula(frames[index]) })
    and are_deltas_of(@deltas.items(), frames)
}
