// Keeps every object's links in one list, so that an object needs no allocation of its own.

import ./pages { ObjectId, no_object, page_size }

// Positions in the pool are 32 bits wide.
const max_slots = 0xffff_ffff

// Objects with up to this many slots share a block with the rest of their page.
pub const most_in_small_object = 16

// Where the links of one large object are, or those of a page of small ones.
pub data Block { start: u32 = 0, size: u32 = 0 }

pub type LinkPool {
  pub slots: List<ObjectId> = [],
  // The starts of the blocks that were given back, by their size class.
  vacant: List<List<u32>> = [],
}

pub fn LinkPool.new() -> LinkPool { LinkPool {} }

// Returns a block of empty slots, or none if the pool has no room for it.
pub fn LinkPool.allocate(edit self, size: Size) -> Block? {
  claim if result is some(block) { block.size == size } else { identical(self, old self) }

  count = try u32.of(size)
  @take_block(count, size_class(count), capacity(count))
}

pub fn LinkPool.release(edit self, block: Block) { @give_back(block, size_class(block.size)) }

// The same for a page of small objects. Its size class is their number of slots.
pub fn LinkPool.allocate_page(edit self, slot_count: u8) -> Block? {
  claim if result is none { identical(self, old self) }

  size = u32(slot_count) * page_size
  @take_block(size, slot_count, size)
}

pub fn LinkPool.release_page(edit self, start: u32, slot_count: u8) {
  @give_back(Block { start, size: u32(slot_count) * page_size }, slot_count)
}

pub inline fn LinkPool.links(self, block: Block) -> edit [ObjectId] {
  @slots[block.start..Int(block.start) + block.size]
}

fn LinkPool.take_block(edit self, size: u32, class: Int, room: Int) -> Block? {
  claim if result is some(block) { block.size == size } else { identical(self, old self) }

  if size == 0 { return Block {} }
  if edit @vacant.get(class) is some(starts) and starts.pop() is some(start) {
    @slots[start..Int(start) + size].fill(no_object)
    return Block { start, size }
  }

  end = @slots.size
  if room > max_slots - end { return none }
  @slots.grow_by(room, no_object)
  Block { start: u32(end), size }
}

fn LinkPool.give_back(edit self, block: Block, class: Int) {
  if block.size == 0 { return }
  while @vacant.size <= class { @vacant.push([]) }
  @vacant[class].push(block.start)
}

// A large object's block is rounded up to a power of two. Otherwise a list that's replaced again
// and again by a slightly longer one would never reuse a block.
fn capacity(size: u32) -> Int {
  claim size <= result <= 2 * size

  if size == 0 { 0 } else { 1 << (size - 1).bit_width() }
}

// These come after the pages' classes.
fn size_class(size: u32) -> Int {
  claim size == 0 or result > most_in_small_object

  if size == 0 { 0 } else { most_in_small_object + 1 + (size - 1).bit_width() }
}

// A reused block is always large enough for its new owner.
pub proof fn one_capacity_for_each_class(a: u32, b: u32) {
  claim if size_class(a) == size_class(b) { capacity(a) == capacity(b) }
}
