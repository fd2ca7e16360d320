// Keeps every object's links side by side in one list, so that a trace reads them without following
// a pointer, and an object needs no allocation of its own.

// An object's position in the collector's tables.
pub type ObjectId = u32

// What an empty slot holds. No object has this id.
pub const no_object: ObjectId = 0xffff_ffff

// Positions in the pool are 32 bits wide.
const max_slots = 0xffff_ffff

// Up to this many slots, a block has no spare room.
const largest_exact_block = 16

// Where one object's links are.
pub type Block { start: u32, pub readonly size: u32 }

pub type LinkPool {
  slots: List<ObjectId> = [],
  // The starts of the blocks that were given back, by their size class.
  vacant: List<List<u32>> = [],
}

pub fn LinkPool.new() -> LinkPool { LinkPool {} }

// Returns a block of empty slots, or none if the pool has no room for it.
pub fn LinkPool.allocate(edit self, size: Size) -> Block? {
  claim if result is some(block) { block.size == size } else { identical(self, old self) }

  count = try u32.of(size)
  if count == 0 { return Block { start: 0, size: 0 } }
  if edit @vacant.get(size_class(count)) is some(starts) and starts.pop() is some(start) {
    @slots[start..Int(start) + size].fill(no_object)
    return Block { start, size: count }
  }

  end = @slots.size
  if capacity(count) > max_slots - end { return none }
  @slots.grow_by(capacity(count), no_object)
  Block { start: u32(end), size: count }
}

pub fn LinkPool.release(edit self, block: Block) {
  if block.size == 0 { return }
  class = size_class(block.size)
  while @vacant.size <= class { @vacant.push([]) }
  @vacant[class].push(block.start)
}

pub fn LinkPool.links(self, block: Block) -> edit [ObjectId] {
  @slots[block.start..Int(block.start) + block.size]
}

// Large blocks are rounded up to a power of two. Otherwise a list that's replaced again and again
// by a slightly longer one would never reuse a block.
fn capacity(size: u32) -> Int {
  claim size <= result <= 2 * size

  if size <= largest_exact_block { Int(size) } else { 1 << (size - 1).bit_width() }
}

fn size_class(size: u32) -> Int {
  if size <= largest_exact_block { Int(size) } else { largest_exact_block + (size - 1).bit_width() }
}

// A reused block is always large enough for its new owner.
pub proof fn one_capacity_for_each_class(a: u32, b: u32) {
  claim if size_class(a) == size_class(b) { capacity(a) == capacity(b) }
}
