// Free gaps are sorted into bins by size, as in the TLSF allocator. Each power of two is cut into
// eight bins, so sizes up to 15 granules have a bin each, and larger ones share with sizes that are
// within an eighth of their own.
import ./links { max_heap_size }

// Every block and gap starts at a multiple of this, and is a multiple of it long.
pub const granule = 16

pub const bin_count = 201

// The length of a gap, or of a block with its header and padding.
pub type Span = Int where granule <= it <= max_heap_size
pub type Bin = Int where 0 <= it < bin_count

pub fn bin_of(span: Span) -> Bin {
  claim never panics

  granules = span / granule
  shift = max(granules.bit_width() - 4, 0)
  shift * 8 + (granules >> shift)
}

// The allocator relies on this twice: any gap in a higher bin is large enough, and no gap in a
// lower one is.
pub proof fn higher_bins_hold_larger_gaps(a: Span, b: Span) {
  require bin_of(a) < bin_of(b)

  claim a < b
}
