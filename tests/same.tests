// Makes the same calls on an arena and on the plain version, mistaken ones too, and expects the
// same answers, the same failures and the same bytes.
import random
import rollback { Arena, Block }
import ./plain { Plain }

// `blocks` has the last few that were allocated, whether or not they're still live.
type Twins { arena: Arena, plain: Plain, blocks: List<Block> = [], current: Size = 0 }

type BlockSize = Int where 0 <= it <= 5000
type History = Int where 1 <= it <= 5
type Distance = Int where -1 <= it <= 6
type Field = byte | int32 | int64 | bytes(u8) | long_bytes(BlockSize) | link(u8?)

// A place is measured from the block's start or end, or from the last place that was used.
type Place = start(i16) | end(i8) | onward(i8) | far(Int)

// Most steps stay with one block, as a game does.
type Step =
  | allocate(BlockSize)
  | choose(u8)
  | free
  | clear
  | read(Field, Place)
  | write(Field, Place, u8)
  | snapshot
  | back(Distance)
  | relocate
  | copy_frame(Distance)
  | checksum(Distance)
  | patch(Distance, Distance)
  | apply(Distance, Distance)

type Outcome<T: Owned, Refusal: Owned> = answer(T) | refused(Refusal)

fn outcome<T: Owned, Refusal: Owned>(call: fn() -> T fails Refusal) -> Outcome<T, Refusal> {
  :answer(call() catch refusal { return :refused(refusal) })
}

fn run(heap_size: Size, history: History, steps: [Step]) -> Twins {
  var twins = Twins { arena: Arena(heap_size, history), plain: Plain(heap_size, history) }
  var offset = 0
  for step in steps {
    match step {
      :allocate(size) => twins.allocate(size)
      :choose(choice) => twins.current = choice % max(twins.blocks.size, 1)
      :free => if twins.block() is some(block) {
        expect outcome(() => twins.arena.free(block))
          == outcome(() => twins.plain.free(block.position))
      }
      :clear => {
        twins.arena.clear()
        twins.plain.clear()
      }
      :read(field, place) => if twins.block() is some(block) {
        offset = twins.offset_of(place, block, offset)
        twins.read(block, offset, field)
      }
      :write(field, place, value) => if twins.block() is some(block) {
        offset = twins.offset_of(place, block, offset)
        twins.write(block, offset, field, value)
      }
      :snapshot => expect twins.arena.snapshot() == twins.plain.snapshot()
      :back(distance) => twins.roll_back(twins.frame(distance))
      :relocate => {
        twins.arena = Arena.from_bytes(twins.arena.bytes(), history, twins.arena.next_frame())
        twins.plain.forget_snapshots()
      }
      :copy_frame(distance) => twins.copy_frame(twins.frame(distance))
      :checksum(distance) => twins.checksum(twins.frame(distance))
      :patch(from, to) => twins.patch(twins.frame(from), twins.frame(to))
      :apply(from, to) => twins.apply(twins.frame(from), twins.frame(to))
    }

    expect twins.arena.bytes() == twins.plain.bytes
    expect twins.arena.saved_pages() == twins.plain.saved_pages()
    if twins.block() is some(block) {
      expect twins.arena.is_live(block) == twins.plain.is_live(block.position)
    }
  }

  twins
}

fn Twins.block(self) -> Block? { try @blocks.get(@current) }

fn Twins.frame(self, distance: Distance) -> Int { @arena.next_frame() - 1 - distance }

fn Twins.offset_of(self, place: Place, block: Block, last: Int) -> Int {
  match place {
    :start(distance) => distance
    :end(distance) => Int(@plain.bytes.load_le32(block.position - 8)) + distance
    :onward(distance) => last.checked_add(distance) else 0
    :far(offset) => offset
  }
}

fn Twins.allocate(edit self, size: Size) {
  expected = @plain.allocate(size)
  block = @arena.allocate(size) catch _ {
    expect expected is none
    return
  }

  expect expected == block.position
  if @blocks.size == 40 { @blocks.remove(0) }
  @blocks.push(block)
  @current = @blocks.size - 1
}

fn Twins.roll_back(edit self, frame: Int) {
  expect outcome(() => @arena.roll_back(frame)) == outcome(() => @plain.roll_back(frame))
}

fn Twins.copy_frame(self, frame: Int) {
  expect outcome(() => @arena.copy_of(frame)) == outcome(() => @plain.copy_of(frame))
}

fn Twins.checksum(edit self, frame: Int) {
  expect outcome(() => @arena.checksum_of(frame))
    == outcome(() => plain.checksum(@plain.copy_of(frame)))
}

fn Twins.patch(edit self, from: Int, to: Int) {
  expect outcome(() => @arena.patch(from, to))
    == outcome(() => plain.patch(@plain.copy_of(from), @plain.copy_of(to)))
}

// If the patch doesn't fit, the same end is reached by one that does.
fn Twins.apply(edit self, from: Int, to: Int) {
  patch = @arena.patch(from, to) catch _ { return }
  end = @plain.copy_of(to)
  if @plain.bytes == @plain.copy_of(from) {
    @arena.apply_patch(patch)
  } else {
    expect @arena.apply_patch(patch) fails :does_not_fit
    @arena.apply_patch(plain.patch(@plain.bytes, end))
  }

  @plain.become(end)
}

fn Field.size(self) -> Size {
  match self {
    :byte => 1
    :int32 | :link(_) => 4
    :int64 => 8
    :bytes(size) => size
    :long_bytes(size) => size
  }
}

fn Twins.read(self, block: Block, offset: Int, field: Field) {
  if field is :link(_) {
    expect outcome(() => @arena.get_link(block, offset).map(target => Int(target.position)))
      == outcome(() => @plain.get_link(block.position, offset))
    return
  }

  size = field.size()
  expected = outcome(() => copy @plain.bytes[@plain.locate(block.position, offset, size)..][..size])
  expect expected == outcome(() => match field {
    :byte => [@arena.get_u8(block, offset)].list()
    :int32 => u32.wrap(@arena.get_i32(block, offset)).le_bytes().list()
    :int64 => @arena.get_u64(block, offset).le_bytes().list()
    else => copy @arena.get_bytes(block, offset, size)
  })
}

fn Twins.write(edit self, block: Block, offset: Int, field: Field, value: u8) {
  if field is :link(choice) {
    target = choice.map(index => @blocks[index % @blocks.size])
    expect outcome(() => @arena.set_link(block, offset, target))
      == outcome(() => @plain.set_link(block.position, offset, target?.position))
    return
  }

  data = List.filled_by(field.size(), index => u8.wrap(value + index))
  expected = outcome(() => @plain.write(@plain.locate(block.position, offset, data.size), data))
  expect expected == outcome(() => match field {
    :byte => @arena.set_u8(block, offset, data[0])
    :int32 => @arena.set_i32(block, offset, i32.wrap(data.load_le32(0)))
    :int64 => @arena.set_u64(block, offset, data.load_le64(0))
    else => @arena.edit_bytes(block, offset, data.size).copy_from(data)
  })
}

fn random_steps(seed: u32, count: Size) -> List<Step> {
  var rng = random.new(seed)
  List.filled_by(count, _ => {
    field = match rng.below(16) {
      0..=2 => Field.byte
      3..=8 => :int32
      9..=10 => :int64
      11..=12 => :bytes(u8(rng.below(256) >> rng.below(8)))
      13 => :long_bytes(rng.below(3000))
      else => :link(u8.of(rng.below(300)))
    }

    place = match rng.below(16) {
      0..=4 => Place.start(i16(rng.between(-4, 1 << rng.below(13))))
      5..=7 => :end(i8(rng.between(-12, 2)))
      8 => :far(Int.wrap(rng.next()) >> (8 * rng.below(6)))
      else => :onward(i8(rng.between(-30, 70)))
    }

    match rng.below(36) {
      0..=2 => Step.allocate(rng.below(5001) >> rng.below(8))
      3..=6 => :choose(u8(rng.below(256)))
      7..=8 => :free
      9..=13 => :read(field, place)
      14..=27 => :write(field, place, u8(rng.below(256)))
      28..=30 => :snapshot
      31 => :copy_frame(rng.below(8) - 1)
      32 => :checksum(rng.below(8) - 1)
      33 => :patch(rng.below(6) - 1, rng.below(6) - 1)
      34 => :apply(rng.below(2), rng.below(4))
      else => if rng.below(8) == 0 { :relocate } else { :back(rng.below(8) - 1) }
    }
  })
}

test "every call does what it does in the plain version" (history: History, steps: List<Step>) {
  expect run(8 * 1024, history, [Step.allocate(2100), :snapshot] + steps).arena.history() == history
}

test "the same holds in a long run, on a crowded heap or a roomy one" (
  history: History,
  seed: u32,
) {
  heap_size = if seed % 2 == 0 { 13 * 1024 } else { 70 * 1024 }
  expect run(heap_size, history, random_steps(seed, 1500)).arena.next_frame() > 0
}

// The long run above never empties the heap, which lets it get crowded.
test "the same holds in a match of many rounds" (history: History, seed: u32) {
  var rng = random.new(seed), steps = random_steps(seed, 600)
  for _ in 0..12 { steps.insert(rng.below(steps.size), :clear) }
  expect run(if seed % 2 == 0 { 13 * 1024 } else { 70 * 1024 }, history, steps).arena.next_frame()
    > 0
}

test "a damaged heap opens, or is patched to, exactly when the plain version finds it sound" (
  seed: u32,
) {
  var rng = random.new(seed), arena = Arena(4096, 1)
  blocks = List.filled_by(40, _ => arena.allocate(rng.below(60)))
  for block in rng.sample(blocks, 15) { arena.free(block) }

  // Bookkeeping is rarely 0, and damage that moves it by whole granules is the hardest to notice.
  targets =
    List.filled_by(1020, index => index + 2).filter(word => arena.bytes().load_le32(4 * word) != 0)
  for _ in 0..200 {
    var bytes = copy arena.bytes()
    for _ in 0..=rng.below(2) {
      at = 4 * (targets[rng.below(targets.size)] + rng.below(2))
      change = if rng.below(4) == 0 { 1 << rng.below(32) } else { 16 * rng.between(-8, 8) }
      bytes.store_le32(
        at,
        if rng.below(8) == 0 { 0 } else { bytes.load_le32(at) +% u32.wrap(change) },
      )
    }

    var patched = copy arena
    frame = patched.snapshot()
    if plain.is_sound(bytes) {
      expect Arena.from_bytes(bytes, 1).bytes() == bytes
      patched.apply_patch(plain.patch(arena.bytes(), bytes))
      expect patched.bytes() == bytes
      patched.roll_back(frame)
    } else {
      expect Arena.from_bytes(bytes, 1) fails :damaged
      expect patched.apply_patch(plain.patch(arena.bytes(), bytes)) fails :damaged
    }

    expect patched.bytes() == arena.bytes() and patched.saved_pages() == 0
  }
}
