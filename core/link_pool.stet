// Keeps every object's links in one list, so that an object needs no allocation of its own.

import ./pages { ObjectId, no_object, page_size }

// Positions in the pool are 32 bits wide.
const max_slots = 0xffff_ffff

// Objects with up to this many slots share a block with the rest of their page.
pub const most_in_small_object = 16

// Where the links of one large object are, or those of a page of small ones.
pub data Block { start: u32 = 0, size: u32 = 0 }

pub type LinkPool {
  pub slots: List<ObjectId> = [],
  // The starts of the blocks that were given back, by their size class.
  vacant: List<List<u32>> = [],
}

// Emptying could stop a task if this counted more than the tables take. See spare_memory.stet.
pub fn LinkPool.least_bytes(self) -> Size { pages.bytes_per_id * @slots.size }

pub fn LinkPool.new() -> LinkPool {
  claim result.is_valid()

  LinkPool {}
}

// Returns a block of empty slots, or none if the pool has no room for it.
pub fn LinkPool.allocate(edit self, size: Size) -> Block? {
  proved require @is_valid()
  claim if result is some(block) { block.size == size } else { identical(self, old self) }
  claim if result is some(block) { @has_lent(old self, large_region(block), block.size) }

  count = try u32.of(size)
  @take_block(count, size_class(count), capacity(count))
}

pub fn LinkPool.release(edit self, block: Block) {
  proved require @is_valid() and @holds(large_region(block))
  claim @has_taken_back(old self, large_region(block))

  @give_back(block, size_class(block.size))
}

// The same for a page of small objects. Its size class is their number of slots.
pub fn LinkPool.allocate_page(edit self, slot_count: u8) -> Block? {
  proved require @is_valid() and slot_count <= most_in_small_object
  claim if result is none { identical(self, old self) }
  claim if result is some(block) {
    @has_lent(old self, page_region(block.start, slot_count), slot_count * page_size)
  }

  size = u32(slot_count) * page_size
  @take_block(size, slot_count, size)
}

pub fn LinkPool.release_page(edit self, start: u32, slot_count: u8) {
  proved require @is_valid() and slot_count <= most_in_small_object
  proved require @holds(page_region(start, slot_count))
  claim @has_taken_back(old self, page_region(start, slot_count))

  @give_back(Block { start, size: u32(slot_count) * page_size }, slot_count)
}

pub inline fn LinkPool.links(self, block: Block) -> edit [ObjectId] {
  @slots[block.start..Int(block.start) + block.size]
}

fn LinkPool.take_block(edit self, size: u32, class: Int, room: Int) -> Block? {
  proved require @is_valid() and size <= room and room == room_of(class)
  proved require size > 0 or room == 0
  claim if result is some(block) { block.size == size } else { identical(self, old self) }
  claim if result is some(block) {
    @has_lent(old self, Region { start: block.start, size: room }, size)
  }

  if size == 0 { return Block {} }
  if edit @vacant.get(class) is some(starts) and starts.pop() is some(start) {
    @slots[start..Int(start) + size].fill(no_object)
    return Block { start, size }
  }

  end = @slots.size
  if room > max_slots - end { return none }
  @slots.grow_by(room, no_object)
  Block { start: u32(end), size }
}

fn LinkPool.give_back(edit self, block: Block, class: Int) {
  spec region = Region { start: block.start, size: room_of(class) }

  proved require @is_valid() and @holds(region) and (block.size == 0) == (region.size == 0)
  claim @has_taken_back(old self, region)

  if block.size == 0 { return }
  while @vacant.size <= class { @vacant.push([]) }
  @vacant[class].push(block.start)
}

// A large object's block is rounded up to a power of two. Otherwise a list that's replaced again
// and again by a slightly longer one would never reuse a block.
fn capacity(size: u32) -> Int {
  claim size <= result <= 2 * size

  if size == 0 { 0 } else { 1 << (size - 1).bit_width() }
}

// These come after the pages' classes.
fn size_class(size: u32) -> Int {
  claim size == 0 or result > most_in_small_object
  claim room_of(result) == capacity(size)

  if size == 0 { 0 } else { most_in_small_object + 1 + (size - 1).bit_width() }
}

// A reused block is always large enough for its new owner.
pub proof fn one_capacity_for_each_class(a: u32, b: u32) {
  claim if size_class(a) == size_class(b) { capacity(a) == capacity(b) }
}

// The rest is only for claims, and is never compiled into a program.

// The slots that are set aside for a block, which may be more than it uses.
pub spec data Region { start: Int, size: Int }

spec fn room_of(class: Int) -> Int {
  if class <= most_in_small_object {
    class * page_size
  } else {
    1 << (class - most_in_small_object - 1)
  }
}

pub spec fn page_region(start: u32, slot_count: u8) -> Region {
  Region { start, size: slot_count * page_size }
}

pub spec fn large_region(block: Block) -> Region {
  Region { start: block.start, size: large_room(block.size) }
}

pub spec fn large_room(size: u32) -> Int {
  opaque

  claim size <= result <= 2 * size and result == capacity(size)

  if size == 0 { 0 } else { 1 << (size - 1).bit_width() }
}

pub spec fn are_disjoint(a: Region, b: Region) -> Bool {
  a.size <= 0 or b.size <= 0 or a.start + a.size <= b.start or b.start + b.size <= a.start
}

// What a slot holds.
pub spec fn LinkPool.at(self, position: Int) -> ObjectId {
  if 0 <= position < @slots.size { @slots[position] } else { no_object }
}

spec fn vacant_region(vacant: [List<u32>], class: Int, at: Int) -> Region {
  require 0 <= class < vacant.size and 0 <= at < vacant[class].size

  Region { start: vacant[class][at], size: room_of(class) }
}

// The vacant blocks are in the pool, and don't overlap.
pub spec fn LinkPool.is_valid(self) -> Bool {
  every class in 0..@vacant.size {
    every at in 0..@vacant[class].size {
      region = vacant_region(@vacant, class, at)
      region.start + region.size <= @slots.size and every other_class in 0..@vacant.size {
        every other in 0..@vacant[other_class].size {
          (other_class == class and other == at)
            or are_disjoint(region, vacant_region(@vacant, other_class, other))
        }
      }
    }
  }
}

// The region is in the pool, and no vacant block overlaps it.
pub spec fn LinkPool.holds(self, region: Region) -> Bool { is_lent(@vacant, @slots.size, region) }

spec fn is_lent(vacant: [List<u32>], pool_size: Int, region: Region) -> Bool {
  region.size <= 0
    or (0 <= region.start
      and region.start + region.size <= pool_size
      and every class in 0..vacant.size {
        every at in 0..vacant[class].size { are_disjoint(region, vacant_region(vacant, class, at)) }
      })
}

// The region overlaps none that was lent before, and its first `size` slots have been emptied.
pub spec fn LinkPool.has_lent(self, before: LinkPool, region: Region, size: Int) -> Bool {
  @is_valid()
    and (before.slots.size > max_slots or @slots.size <= max_slots)
    and @holds(region)
    and (every other: Region {
      if before.holds(other) { @holds(other) and are_disjoint(other, region) }
    })
    and every position: Int {
      @at(position)
        == if region.start <= position < region.start + size {
          no_object
        } else {
          before.at(position)
        }
    }
}

pub spec fn LinkPool.has_taken_back(self, before: LinkPool, region: Region) -> Bool {
  @is_valid() and identical(@slots, before.slots) and every other: Region {
    if before.holds(other) and are_disjoint(other, region) { @holds(other) }
  }
}
