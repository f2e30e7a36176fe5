// The plain version of the arena. It has the first version's allocator, copies the whole heap at
// every snapshot, and checks each access from scratch. It shares no code with the package.
//
// Two players may run different versions of the package, so a faster one has to put every byte
// where this does. Don't tune it.
import rollback { AccessError, RollbackError }

const free_bytes_at = 12
const bin_bits_at = 16
const first_gaps_at = 48
const live_bits_at = 864

data Frame { number: Int, bytes: List<u8>, pages_written_since: Set<Int> = Set() }

// A block is known by where its contents start, which is 8 bytes after its header.
pub type Plain {
  pub readonly bytes: List<u8>,
  history: Int,
  kept: List<Frame> = [],
  next_frame: Int = 0,
}

pub fn Plain.new(size: Size, history: Int) -> Plain {
  var plain = Plain { bytes: List.filled(size, u8(0)), history }
  start = (live_bits_at + size / 128).round_up(16)
  plain.write(0, "RBK1")
  plain.set_word(4, size)
  plain.set_word(free_bytes_at, size - start)
  plain.add_gap(start, size - start)
  plain
}

pub fn Plain.snapshot(edit self) -> Int {
  @kept.push(Frame { number: @next_frame, bytes: @bytes })
  if @kept.size > @history { @kept.remove(0) }
  @next_frame += 1
  @next_frame - 1
}

pub fn Plain.roll_back(edit self, frame: Int) {
  index = @index_of(frame)
  @kept.truncate(index + 1)
  @kept[index].pages_written_since = Set()
  @bytes = @kept[index].bytes
  @next_frame = frame + 1
}

fn Plain.index_of(self, frame: Int) -> Int {
  if frame >= @next_frame { fail RollbackError.not_saved }
  @kept.find_where(kept => kept.number == frame) else fail RollbackError.too_old
}

pub fn Plain.copy_of(self, frame: Int) -> List<u8> { @kept[@index_of(frame)].bytes }

// What applying a patch to `end` does: it writes just the pieces that differ.
pub fn Plain.become(edit self, end: [u8]) {
  for at in 0..end.size by 16 {
    if @bytes[at..at + 16] != end[at..at + 16] { @write(at, end[at..at + 16]) }
  }
}

// Leaves the bytes of a new heap. A page isn't written if it's all zeros both before and after.
pub fn Plain.clear(edit self) {
  new = Plain(@bytes.size, @history).bytes
  for at in 0..new.size by 1024 {
    if @bytes[at..at + 1024].any(byte => byte != 0) or new[at..at + 1024].any(byte => byte != 0) {
      @write(at, new[at..at + 1024])
    }
  }
}

pub fn Plain.forget_snapshots(edit self) { @kept.clear() }

pub fn Plain.saved_pages(self) -> Int { @kept.sum(kept => kept.pages_written_since.size) }

pub fn Plain.write(edit self, at: Int, data: [u8]) {
  for index, byte in data {
    @bytes[at + index] = byte
    if edit @kept.last() is some(newest) { newest.pages_written_since.add((at + index) / 1024) }
  }
}

// Returns a field's position in the heap.
pub fn Plain.locate(self, block: Int, offset: Int, size: Size) -> Int {
  if not @is_live(block) { fail AccessError.not_live }
  if offset < 0 or offset > @word(block - 8) - size { fail AccessError.out_of_bounds }
  block + offset
}

pub fn Plain.is_live(self, block: Int) -> Bool {
  header = block - 8
  0 <= header < @bytes.size and header % 16 == 0 and @has_bit(live_bits_at, header / 16)
}

pub fn Plain.get_link(self, block: Int, offset: Int) -> Int? {
  target = (try @follow(@locate(block, offset, 4))) + 8
  if not @is_live(target) { fail AccessError.broken_link }
  target
}

pub fn Plain.set_link(edit self, block: Int, offset: Int, target: Int?) {
  at = @locate(block, offset, 4)
  if target is some(other) and not @is_live(other) { fail AccessError.not_live }
  @link(at, target.map(other => other - 8))
}

pub fn Plain.allocate(edit self, size: Size) -> Int? {
  span = (size + 8).round_up(16)
  at = try @find_gap(span)
  left_over = @remove_gap(at) - span
  if left_over > 0 { @add_gap(at + span, left_over) } else { @set_gap_before(at + span, 0) }
  @write(at, List.filled(8 + size, u8(0)))
  @set_word(at, size)
  @flip_bit(live_bits_at, at / 16)
  @set_word(free_bytes_at, @word(free_bytes_at) - span)
  at + 8
}

pub fn Plain.free(edit self, block: Int) {
  if not @is_live(block) { fail AccessError.not_live }
  at = block - 8
  span = (@word(at) + 8).round_up(16)
  start = at - @word(at + 4)
  if start < at { _ = @remove_gap(start) }

  var end = at + span
  if end < @bytes.size and not @is_live(end + 8) { end += @remove_gap(end) }
  @flip_bit(live_bits_at, at / 16)
  @add_gap(start, end - start)
  @set_word(free_bytes_at, @word(free_bytes_at) + span)
}

// Whether the bookkeeping is sound, in a heap whose signature and size are right.
pub fn is_sound(bytes: [u8]) -> Bool {
  plain = Plain { bytes, history: 1 }
  var unlisted = plain.checked_gaps() else return false
  for bin in 0..256 {
    var previous: Int? = none
    var current = if bin <= 200 { plain.follow(first_gap_at(bin)) } else { none }
    if plain.has_bit(bin_bits_at, bin) != (current is not none) { return false }
    while current is some(gap) {
      if not unlisted.swap_remove(gap) or bin_of(plain.word(gap)) != bin { return false }
      if plain.follow(gap + 12) != previous { return false }
      (previous, current) = (gap, plain.follow(gap + 8))
    }
  }

  unlisted.is_empty()
}

// Walks the blocks and gaps from end to end, and returns where the gaps are.
fn Plain.checked_gaps(self) -> Set<Int>? {
  var gaps = Set<Int>(), last_gap = 0, gap_total = 0, live_count = 0
  var at = (live_bits_at + @bytes.size / 128).round_up(16)
  while at < @bytes.size {
    if @is_live(at + 8) {
      if @word(at + 4) != last_gap { return none }
      (last_gap, live_count) = (0, live_count + 1)
      at += (@word(at) + 8).round_up(16)
    } else {
      if last_gap != 0 or @word(at) % 16 != 0 or @word(at) == 0 { return none }
      gaps.add(at)
      (last_gap, gap_total) = (@word(at), gap_total + @word(at))
      at += last_gap
    }
  }

  live_bits = @bytes[live_bits_at..][..@bytes.size / 128].sum(byte => byte.count_ones())
  if at != @bytes.size or live_bits != live_count or gap_total != @word(free_bytes_at) {
    return none
  }

  gaps
}

fn bin_of(span: Int) -> Int {
  var granules = span / 16, bin = 0
  while granules >= 16 { (granules, bin) = (granules / 2, bin + 8) }
  bin + granules
}

fn first_gap_at(bin: Int) -> Int { first_gaps_at + 4 * bin }

fn Plain.find_gap(self, span: Int) -> Int? {
  var candidate = @follow(first_gap_at(bin_of(span)))
  if candidate is some(gap) and @word(gap) >= span { return gap }
  for bin in bin_of(span) + 1..=200 {
    if @follow(first_gap_at(bin)) is some(gap) { return gap }
  }

  while candidate is some(gap) and @word(gap) < span { candidate = @follow(gap + 8) }
  candidate
}

fn Plain.add_gap(edit self, at: Int, span: Int) {
  bin = bin_of(span)
  next = @follow(first_gap_at(bin))
  @set_word(at, span)
  @link(at + 8, next)
  @link(at + 12, none)
  @link(first_gap_at(bin), at)
  if next is some(gap) { @link(gap + 12, at) } else { @flip_bit(bin_bits_at, bin) }
  @set_gap_before(at + span, span)
}

fn Plain.remove_gap(edit self, at: Int) -> Int {
  (span, next, previous) = (@word(at), @follow(at + 8), @follow(at + 12))
  if next is some(gap) { @link(gap + 12, previous) }
  if previous is some(gap) {
    @link(gap + 8, next)
  } else {
    @link(first_gap_at(bin_of(span)), next)
    if next is none { @flip_bit(bin_bits_at, bin_of(span)) }
  }

  span
}

fn Plain.set_gap_before(edit self, at: Int, span: Int) {
  if at < @bytes.size { @set_word(at + 4, span) }
}

fn Plain.word(self, at: Int) -> Int { @bytes.load_le32(at) }

fn Plain.set_word(edit self, at: Int, value: Int) { @write(at, u32.wrap(value).le_bytes()) }

fn Plain.follow(self, at: Int) -> Int? {
  distance = i32.wrap(@word(at))
  if distance == 0 { none } else { at + distance }
}

fn Plain.link(edit self, at: Int, target: Int?) { @set_word(at, (target else at) - at) }

fn Plain.has_bit(self, bits_at: Int, index: Int) -> Bool {
  (@bytes[bits_at + index / 8] >> (index % 8)) % 2 == 1
}

fn Plain.flip_bit(edit self, bits_at: Int, index: Int) {
  at = bits_at + index / 8
  @write(at, [@bytes[at] ^ (u8(1) << (index % 8))])
}

// README.md's formula, worked out from all the bytes each time.
pub fn checksum(bytes: [u8]) -> u64 {
  padded = concat([bytes, [u8(0); 15]])
  var sum = u64(bytes.size)
  for i in 0..bytes.size.ceil_div(16) {
    key = u64(i + 1) *% 0x9e37_79b9_7f4a_7c15
    sum = sum +% mix((mix(padded.load_le64(16 * i) ^ key) +% key) ^ padded.load_le64(16 * i + 8))
  }

  sum
}

// README.md's format, for any two heaps of one size.
pub fn patch(start: [u8], end: [u8]) -> List<u8> {
  var changes = List<List<u8>>()
  for at in 0..start.size by 16 {
    if start[at..at + 16] != end[at..at + 16] {
      changes.push(concat([u32(at / 16).le_bytes(), end[at..at + 16]]))
    }
  }

  sealed(concat([
    "RBP1",
    u32(start.size).le_bytes(),
    checksum(start).le_bytes(),
    checksum(end).le_bytes(),
    u32(changes.size).le_bytes(),
    changes.join([]),
  ]))
}

// Ends a patch with its own checksum.
pub fn sealed(body: [u8]) -> List<u8> { concat([body, checksum(body).le_bytes()]) }

fn mix(n: u64) -> u64 {
  var z = (n ^ (n >> 30)) *% 0xbf58_476d_1ce4_e5b9
  z = (z ^ (z >> 27)) *% 0x94d0_49bb_1331_11eb
  z ^ (z >> 31)
}
