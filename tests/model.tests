// Runs the package, as a user sees it, beside a plain version: a Map of objects that's copied whole
// at every snapshot.
import random
import rollback { Arena, Block, link_size }

const link_count = 2
const data_at = link_count * link_size

data Object { links: [Block?; link_count], data: List<u8> }
data World { objects: Map<Block, Object> = Map(), root: Block? = none }
data Saved { frame: Int, world: World, bytes: List<u8> }

type Pair { arena: Arena, world: World = World {}, saved: List<Saved> = [], next_frame: Int = 0 }

type DataSize = Int where 0 <= it <= 3000
type History = Int where 1 <= it <= 5
type Distance = Int where -1 <= it <= 6

// A u8 before any other number picks one of the live objects.
type Step =
  | allocate(DataSize)
  | free(u8)
  | write(u8, u16, u16, u8)
  | link(u8, Bool, u8?)
  | root(u8?)
  | snapshot
  | back(Distance)
  | relocate(u8)

fn World.pick(self, choice: u8?) -> Block? {
  if @objects.is_empty() { none } else { @objects.keys()[Int(try choice) % @objects.size] }
}

fn Pair.step(edit self, step: Step) {
  match step {
    :allocate(size) => {
      block = @arena.allocate(data_at + size) catch _ { return }
      expect not @world.objects.has(block)
      @world.objects[block] = Object { links: [none, none], data: List.filled(size, u8(0)) }
    }
    :free(choice) => if @world.pick(choice) is some(block) { @free(block) }
    :write(choice, a, b, value) => if @world.pick(choice) is some(block) {
      edit data = @world.objects[block].data
      from = a % (data.size + 1)
      size = b % (data.size - from + 1)
      data[from..from + size].fill(value)
      @arena.edit_bytes(block, data_at + from, size).fill(value)
    }
    :link(choice, is_second, target) => if @world.pick(choice) is some(block) {
      @link(block, Int(is_second), @world.pick(target))
    }
    :root(choice) => @set_root(@world.pick(choice))
    :snapshot => {
      expect @arena.snapshot() == @next_frame
      @saved.push(Saved { frame: @next_frame, world: @world, bytes: @arena.bytes() })
      if @saved.size > @arena.history() { @saved.remove(0) }
      @next_frame += 1
    }
    :back(distance) => @roll_back(@next_frame - 1 - distance)
    :relocate(start) => @relocate(start)
  }
}

// Copies the heap into the middle of other bytes, follows every link there, and carries on with
// the copy.
fn Pair.relocate(edit self, start: Size) {
  buffer = concat([List.filled(start, u8(0xff)), @arena.bytes(), "more"])
  for block, object in @world.objects {
    for index, target in object.links {
      found = rollback.follow_link(buffer, start + block.position + index * link_size)
      expect found == target.map(other => start + other.position)
    }
  }

  @arena = Arena.from_bytes(buffer[start..buffer.size - 4], @arena.history(), @next_frame)
  @saved.clear()
}

fn Pair.link(edit self, block: Block, index: Int, target: Block?) {
  @arena.set_link(block, index * link_size, target)
  @world.objects[block].links[index] = target
}

fn Pair.set_root(edit self, target: Block?) {
  @arena.set_root(target)
  @world.root = target
}

// Clears the links to a block first, as a game would.
fn Pair.free(edit self, block: Block) {
  for other in @world.objects.keys() {
    for index in 0..link_count {
      if @world.objects[other].links[index] == block { @link(other, index, none) }
    }
  }

  if @world.root == block { @set_root(none) }
  @arena.free(block)
  _ = @world.objects.swap_remove(block)
  expect @arena.free(block) fails :not_live
}

fn Pair.roll_back(edit self, frame: Int) {
  index = @saved.find_where(saved => saved.frame == frame) else {
    before = copy @arena.bytes()
    if frame < @next_frame {
      expect @arena.roll_back(frame) fails :too_old
    } else {
      expect @arena.roll_back(frame) fails :not_saved
    }

    expect @arena.bytes() == before
    return
  }

  @arena.roll_back(frame)
  expect @arena.bytes() == @saved[index].bytes
  @world = @saved[index].world
  @saved.truncate(index + 1)
  @next_frame = frame + 1
}

fn Pair.compare(self) {
  expect @arena.root() == @world.root
  var end_of_last = 0
  for block in @world.objects.keys().sorted_by(block => block.position) {
    object = @world.objects[block]
    expect block.position >= end_of_last
    end_of_last = block.position + @arena.size_of(block)
    expect @arena.size_of(block) == data_at + object.data.size
    expect @arena.get_bytes(block, data_at, object.data.size) == object.data
    for index, target in object.links { expect @arena.get_link(block, index * link_size) == target }
  }
}

fn run(history: History, steps: [Step]) -> Pair {
  var pair = Pair { arena: Arena(12 * 1024, history) }
  for step in steps {
    pair.step(step)
    pair.compare()
  }

  pair
}

fn random_steps(seed: u32, count: Size) -> List<Step> {
  var rng = random.new(seed)
  List.filled_by(count, _ => {
    noise = rng.bytes(7)
    target: u8? = if noise[6] < 32 { none } else { noise[1] }
    match rng.below(16) {
      0..=3 => Step.allocate(rng.below(3001) >> rng.below(8))
      4..=5 => :free(noise[0])
      6..=8 => :write(noise[0], noise.load_le16(1), noise.load_le16(3), noise[5])
      9..=10 => :link(noise[0], noise[2] < 128, target)
      11 => if noise[0] < 64 { :relocate(noise[2]) } else { :root(target) }
      12..=14 => :snapshot
      else => :back(rng.below(8) - 1)
    }
  })
}

test "the arena agrees with a Map of objects" (history: History, steps: List<Step>) {
  expect run(history, steps).arena.history() == history
}

test "it still agrees after a long run" (history: History, seed: u32) {
  pair = run(history, random_steps(seed, 600))
  expect pair.arena.next_frame() == pair.next_frame
}

test "a mistaken guess that's rolled back leaves no trace in later frames" (seed: u32, other: u32) {
  start = random_steps(seed, 200) + [Step.snapshot]
  guess = random_steps(other, 50).filter(step => step is not :snapshot | :back(_) | :relocate(_))
  rest = random_steps(seed ^ 1, 100)
  corrected = run(4, start + guess + [Step.back(0)] + rest)
  expect corrected.arena.bytes() == run(4, start + rest).arena.bytes()
}

test "a copy goes on exactly as the original does" (seed: u32, start: u8) {
  before = random_steps(seed, 200)
  after = [Step.snapshot] + random_steps(seed ^ 1, 100)
  moved = run(1, before + [Step.relocate(start)] + after)
  expect moved.arena.bytes() == run(1, before + after).arena.bytes()
}
