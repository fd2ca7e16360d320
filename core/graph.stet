// The graph that the collector traces: which objects exist, and what they link to.

import ./link_pool { Block, LinkPool, ObjectId }

pub type Graph {
  blocks: List<Block> = [],
  // An id's generation is odd while an object has it, and even while it's vacant.
  generations: List<u32> = [],
  vacant: List<ObjectId> = [],
  pool: LinkPool = LinkPool.new(),
  pub readonly count: Size = 0,
}

pub fn Graph.new() -> Graph { Graph {} }

// Adds an object whose slots are empty, or returns none if ids or slots have run out.
pub fn Graph.add(edit self, slot_count: Size) -> ObjectId? {
  claim if result is none { identical(self, old self) }

  if @vacant.is_empty() and @blocks.size >= link_pool.no_object { return none }
  block = try @pool.allocate(slot_count)
  @count += 1
  if @vacant.pop() is some(object) {
    @blocks[object] = block
    @generations[object] += 1
    return object
  }

  @blocks.push(block)
  @generations.push(1)
  u32(@blocks.size - 1)
}

pub fn Graph.free(edit self, object: ObjectId) {
  @pool.release(@blocks[object])
  @count -= 1

  // An id whose generations have run out is retired, since reusing it would revive old handles.
  @generations[object] = @generations[object] +% 1
  if @generations[object] != 0 { @vacant.push(object) }
}

pub fn Graph.generation(self, object: ObjectId) -> u32 { @generations[object] }

pub fn Graph.has(self, object: ObjectId, generation: u32) -> Bool {
  @generations.get(object) == generation and generation % 2 == 1
}

// An empty slot holds no_object.
pub fn Graph.links(self, object: ObjectId) -> [ObjectId] { @pool.links(@blocks[object]) }

pub fn Graph.set_link(edit self, object: ObjectId, slot: Int, target: ObjectId) {
  @pool.links(@blocks[object])[slot] = target
}

// The rest is only for claims, and is never compiled into a program.

pub spec fn Graph.objects(self) -> Set<Int> {
  Set.of(range_list(0, @generations.size).filter(object => @generations[object] % 2 == 1))
}

// An ordinary trace.
pub fn Graph.reachable_from(self, roots: [ObjectId]) -> Set<Int> {
  var found = Set<Int>(), pending = copy roots
  while pending.pop() is some(object) {
    if object == link_pool.no_object or found.has(Int(object)) { continue }
    found.add(Int(object))
    pending.extend(@links(object))
  }

  found
}
