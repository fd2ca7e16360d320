// The graph that the collector traces: which objects exist, and what they link to.
//
// The objects in a page all have the same number of slots, and usually the same generation. So one
// small record says where all their links are and which handles are good, and the records of
// millions of objects fit in a cache.

import hint
import ./column { Column, Rows }
import ./link_pool { Block, LinkPool, most_in_small_object }
import ./pages {
  Lanes, ObjectId, PageId, all_lanes, each_lane, first_of, has_lane, lane_of, max_pages, no_object,
  page_of, page_size,
}

// How many objects have had an id before. A page is retired once one of its ids reaches this, since
// starting over would revive old handles.
const last_generation = column.max_number

pub type Generation = u32 where it <= last_generation

// The number of slots that a page's objects have, or `large` if each has a block of its own.
type Class = u8 where it <= large

const large = most_in_small_object + 1

data Page {
  live: Lanes = 0,
  generations: Column = Column.of(0),
  // The position of its first slot in the pool, or of its first block in large_blocks.
  start: u32 = 0,
  class: Class = 0,
  // Its position in with_room, while it's there.
  position: u32 = 0,
}

pub type Graph {
  pages: List<Page> = [Page {}],
  generations: Rows = Rows.new(),
  pool: LinkPool = LinkPool.new(),
  large_blocks: List<Block> = [],
  // For each class, the page that new objects go in, or 0 if another has to be opened.
  open: [PageId; large + 1] = [0; large + 1],
  // For each class, the other pages that have vacant ids.
  with_room: List<List<PageId>> = List.filled(large + 1, List<PageId>()),
  // Pages that any class can have.
  empty: List<PageId> = [],
  pub readonly count: Size = 0,
}

pub fn Graph.new() -> Graph { Graph {} }

pub fn Graph.page_count(self) -> Size { @pages.size }

// Adds an object whose slots are empty, or returns none if ids or slots have run out. If it opens a
// page, it passes on_open the page, and the lanes that new objects will go in until it's closed.
pub inline fn Graph.add(edit self, slot_count: Size, on_open: fn(PageId, Lanes)) -> ObjectId? {
  tested claim if result is none { identical(self, old self) }

  class = min(slot_count, large)
  if class == large or @open[class] == 0 {
    hint.cold_path()
    was_open = @open[class] != 0
    if not @make_room(slot_count) { return none }
    if not was_open { on_open(@open[class], ~@pages[@open[class]].live) }
  }

  id = @open[class]
  edit page = @pages[id]
  lane = (~page.live).trailing_zeros()
  page.live |= page.live + 1
  if page.live == all_lanes { @open[class] = 0 }
  @count += 1
  u32(first_of(id) + lane)
}

// Sees that a page is open for the object, and gives a large one its block.
fn Graph.make_room(edit self, slot_count: Size) -> Bool {
  tested claim result or identical(self, old self)

  class: Class = u8(min(slot_count, large))
  needs_page = @open[class] == 0 and @with_room[class].is_empty()
  if needs_page and @empty.is_empty() and @pages.size == max_pages { return false }

  if class < large {
    if needs_page {
      @add_page(class, (@pool.allocate_page(class) else return false).start)
    }

    @open_page(class)
    return true
  }

  block = @pool.allocate(slot_count) else return false
  if needs_page {
    @add_page(class, u32(@large_blocks.size))
    @large_blocks.grow_by(page_size, Block {})
  }

  @open_page(class)
  page = @pages[@open[class]]
  @large_blocks[Int(page.start) + (~page.live).trailing_zeros()] = block
  true
}

fn Graph.add_page(edit self, class: Class, start: u32) {
  id = @empty.pop() else u32(@pages.size)
  if id == @pages.size { @pages.push(Page {}) }
  @pages[id].class = class
  @pages[id].start = start
  @offer_page(id)
}

fn Graph.open_page(edit self, class: Class) {
  if @open[class] == 0 {
    @open[class] = @with_room[class].pop() else panic("a page has room")
  }
}

fn Graph.offer_page(edit self, id: PageId) {
  edit page = @pages[id]
  page.position = u32(@with_room[page.class].size)
  @with_room[page.class].push(id)
}

// Takes a page out of with_room, if it's there.
fn Graph.withdraw_page(edit self, id: PageId) {
  Page { class, position, .. } = @pages[id]
  edit offered = @with_room[class]
  if offered.get(position) != id { return }
  offered.swap_remove(position)
  if offered.get(position) is some(moved) { @pages[moved].position = position }
}

// This has to come before any object is freed.
pub fn Graph.close_pages(edit self) {
  for class in 0..=large {
    id = replace(edit @open[class], 0)
    if id != 0 { @offer_page(id) }
  }
}

pub fn Graph.free(edit self, id: PageId, dead: Lanes) {
  @withdraw_page(id)
  edit page = @pages[id]
  page.live &= ~dead
  @count -= dead.count_ones()
  @generations.update(edit page.generations, dead, kept: page.live, generation => generation + 1)
  newest = @generations.largest(page.generations)
  if page.live == 0 { @generations.reset(edit page.generations, newest) }

  // A page of large objects keeps its class, and so its place in large_blocks.
  is_given_up = page.live == 0 and page.class < large
  if is_given_up {
    @pool.release_page(page.start, page.class)
  } else if page.class == large {
    each_lane(dead, lane => @pool.release(@large_blocks[Int(page.start) + lane]))
  } else {
    each_lane(dead, lane => @pool.links(page.small_block(lane)).fill(no_object))
  }

  if newest == last_generation { return }
  if is_given_up { @empty.push(id) } else { @offer_page(id) }
}

pub inline fn Graph.live(self, page: PageId) -> Lanes { @pages[page].live }

pub inline fn Graph.generation(self, object: ObjectId) -> Generation {
  @generations.get(@pages[page_of(object)].generations, lane_of(object))
}

pub inline fn Graph.has(self, object: ObjectId, generation: Generation) -> Bool {
  page = @pages.get(page_of(object)) else return false
  has_lane(page.live, lane_of(object))
    and @generations.has(page.generations, lane_of(object), generation)
}

inline fn Page.small_block(self, lane: pages.Lane) -> Block {
  Block { start: @start + u32(lane) * @class, size: @class }
}

inline fn Graph.block(self, object: ObjectId) -> Block {
  page = @pages[page_of(object)]
  if page.class < large {
    page.small_block(lane_of(object))
  } else {
    @large_blocks[Int(page.start) + lane_of(object)]
  }
}

pub inline fn Graph.slot_count(self, object: ObjectId) -> Size { @block(object).size }

// An empty slot holds no_object.
pub inline fn Graph.links(self, object: ObjectId) -> [ObjectId] { @pool.links(@block(object)) }

// Returns the link that was there. The object has to have that slot.
pub inline fn Graph.set_link(edit self, object: ObjectId, slot: Int, target: ObjectId) -> ObjectId {
  replace(edit @pool.slots[Int(@block(object).start) + slot], target)
}

// The rest is only for claims, and is never compiled into a program.

pub spec fn Graph.objects(self) -> Set<Int> {
  Set.of(
    range_list(0, @pages.size * page_size)
      .filter(object => has_lane(@pages[object / page_size].live, object % page_size))
  )
}

// An ordinary trace.
pub fn Graph.reachable_from(self, roots: [ObjectId]) -> Set<Int> {
  var found = Set<Int>(), pending = copy roots
  while pending.pop() is some(object) {
    if object == no_object or found.has(Int(object)) { continue }
    found.add(Int(object))
    pending.extend(@links(object))
  }

  found
}
