// The graph that the collector traces: which objects exist, and what they link to.
//
// The objects in a page all have the same number of slots, and usually the same generation. So
// twelve bytes say where all their links are and which handles are good, and those of millions of
// objects fit in a cache.

import ./column { Column, Rows }
import ./link_pool { Block, LinkPool, most_in_small_object }
import ./pages {
  Lane, Lanes, ObjectId, PageId, all_lanes, each_lane, first_of, has_lane, lane_of, max_pages,
  no_object, page_of, page_size,
}

// How many objects may have had an id before. A page is retired once one of its ids reaches this,
// since starting over would revive old handles.
const last_generation = (1 << 25) - 1

// Tells an object from the others that have had its id. It's 128 times the generation, plus the
// lane, so one subtraction compares both with a page's stamp.
pub type Version = u32

inline fn version_of(generation: u32, lane: Lane) -> Version { generation * 128 + u32(lane) }

// The stamp of a page that has lost some of its objects. No version is less than 64 below it.
const no_stamp: Version = 127

// The number of slots that a page's objects have, or `large` if each has a block of its own.
type Class = u8 where it <= large

const large = most_in_small_object + 1

// Where a page's links are.
data Layout {
  // The position of its first slot in the pool, or of its first block in large_blocks.
  start: u32 = 0,
  class: Class = 0,
  // Its class if its objects are small and all were added since the last collection, and else 0.
  new_slots: u16 = 0,
} where new_slots == 0 or (new_slots == class and class < large)

data Page {
  // These include any ids that are left in a run.
  live: Lanes = 0,
  generations: Column = Column.of(0),
  // Its position in with_room, while it's there.
  position: u32 = 0,
}

// Vacant ids that follow each other in one page, and go to the next objects of a class.
data Run {
  next: ObjectId = no_object,
  end: ObjectId = no_object,
  // An object's version less its id, modulo 2^32.
  offset: u32 = 0,
  // The page whose stamp each new object moves on. Page 0 stands in for one that has no stamp.
  stamped: PageId = 0,
  // The page, or 0 if another has to be opened.
  page: PageId = 0,
}

pub type Graph {
  // These three are indexed by PageId. A stamp is the version of the page's last object, as long as
  // all the lanes up to that one are live and have the same generation.
  stamps: List<Version> = [no_stamp],
  layouts: List<Layout> = [Layout {}],
  pages: List<Page> = [Page {}],
  generations: Rows = Rows.new(),
  pool: LinkPool = LinkPool.new(),
  large_blocks: List<Block> = [],
  runs: [Run; large + 1] = [Run {}; large + 1],
  // For each class, the pages that have vacant ids and aren't open.
  with_room: List<List<PageId>> = [],
  // Pages that any class can have.
  empty: List<PageId> = [],
  // The pages that were opened since the last collection.
  opened: List<PageId> = [],
  // The number of objects, and of ids that are left in runs.
  taken: Size = 0,
}

pub fn Graph.new() -> Graph { Graph {} }

pub fn Graph.count(self) -> Size {
  if @opened.is_empty() { @taken } else { @taken - @runs.sum(run => run.left()) }
}

// Whether an object can be added without a call of make_room.
pub inline fn Graph.has_room(self, slot_count: Size) -> Bool {
  slot_count < large and @runs[slot_count].next < @runs[slot_count].end
}

// Adds an object whose slots are empty, after has_room or make_room has found room for it.
pub inline fn Graph.add(edit self, slot_count: Size) -> (ObjectId, Version) {
  edit run = @runs[min(slot_count, large)]
  (next, version) = (run.next, run.next +% run.offset)
  run.next += 1
  @stamps[run.stamped] = version
  (next, version)
}

// A page that has just been opened comes with the lanes that new objects will go in until it's
// closed.
pub type Room = full | in_open_page | opened(PageId, Lanes)

// Prepares for one object, unless ids or slots have run out.
pub fn Graph.make_room(edit self, slot_count: Size) -> Room {
  claim if result is :full { identical(self, old self) }

  class: Class = u8(min(slot_count, large))
  run = @runs[class]
  must_open = run.left() == 0 and (run.page == 0 or @pages[run.page].live == all_lanes)
  must_add = must_open and not @should_fill_holes(class)
  if must_add and not @has_spare_page() { return :full }

  var block = Block {}
  if class == large {
    block = @pool.allocate(slot_count) else return :full
  } else if must_add {
    block = @pool.allocate_page(class) else return :full
  }

  var room = Room.in_open_page
  if must_open {
    id = if must_add {
      @add_page(class, block)
    } else {
      @with_room[class].pop() else panic("it has one")
    }

    @open_page(id)
    room = :opened(id, ~@pages[id].live)
  }

  if run.left() == 0 { @start_run(class) }
  if class == large {
    next = @runs[large].next
    @large_blocks[Int(@layouts[page_of(next)].start) + lane_of(next)] = block
  }

  room
}

// Every object's id is less than this.
pub fn Graph.id_limit(self) -> Int { @pages.size * page_size }

fn Graph.has_spare_page(self) -> Bool { not @empty.is_empty() or @pages.size < max_pages }

// A few pages are left with their holes. If all were filled at once, each frame's short-lived
// objects would share pages with the last frame's, and none would ever be empty or have a stamp
// again.
fn Graph.should_fill_holes(self, class: Class) -> Bool {
  offered = @with_room.get(class)?.size else 0
  offered > if class < large and @has_spare_page() { 2 + @pages.size / 256 } else { 0 }
}

// The block is for the whole page, unless its objects are large.
fn Graph.add_page(edit self, class: Class, block: Block) -> PageId {
  id = @empty.pop() else u32(@pages.size)
  if id == @pages.size {
    @pages.push(Page {})
    @layouts.push(Layout {})
    @stamps.push(no_stamp)
  }

  if class == large {
    @layouts[id] = Layout { start: u32(@large_blocks.size), class }
    @large_blocks.grow_by(page_size, Block {})
  } else {
    @layouts[id] = Layout { start: block.start, class }
  }

  id
}

fn Graph.open_page(edit self, id: PageId) {
  edit layout = @layouts[id]
  is_empty = @pages[id].live == 0
  if is_empty and layout.class < large { layout.new_slots = layout.class }
  @runs[layout.class] = Run {
    page: id,
    stamped: if is_empty or @stamps[id] != no_stamp { id } else { 0 },
  }

  @opened.push(id)

  // The ids in a run have to share a generation.
  edit page = @pages[id]
  newest = @generations.largest(page.generations)
  @generations.update(edit page.generations, ~page.live, kept: page.live, _ => newest)
}

fn Graph.start_run(edit self, class: Class) {
  edit run = @runs[class]
  edit page = @pages[run.page]
  lane = (~page.live).trailing_zeros()
  length = min((page.live >> lane).trailing_zeros(), page_size - lane)
  run.next = u32(first_of(run.page) + lane)
  run.end = run.next + u32(length)
  run.offset = version_of(@generations.get(page.generations, lane), lane) -% run.next
  page.live |= run.lanes()
  @taken += length
}

fn Run.left(self) -> Int { Int(@end) - @next }

fn Run.lanes(self) -> Lanes {
  if @left() == 0 { 0 } else { (all_lanes >> (page_size - @left())) << lane_of(@next) }
}

fn Graph.offer_page(edit self, id: PageId) {
  class = @layouts[id].class
  while @with_room.size <= class { @with_room.push([]) }
  @pages[id].position = u32(@with_room[class].size)
  @with_room[class].push(id)
}

// Takes a page out of with_room, if it's there.
fn Graph.withdraw_page(edit self, id: PageId) {
  position = @pages[id].position
  edit offered = @with_room.get(@layouts[id].class) else return
  if offered.get(position) != id { return }
  offered.swap_remove(position)
  if offered.get(position) is some(moved) { @pages[moved].position = position }
}

// A collection starts with this.
pub fn Graph.close_pages(edit self) {
  for at in 0..@opened.size {
    id = @opened[at]
    @layouts[id].new_slots = 0
    edit run = @runs[@layouts[id].class]
    if run.page != id { continue }
    @pages[id].live &= ~run.lanes()
    @taken -= run.left()
    run = Run {}
    if @pages[id].live != all_lanes { @offer_page(id) }
  }

  @opened.clear()
}

// No page may be open.
pub fn Graph.free(edit self, id: PageId, dead: Lanes) {
  @withdraw_page(id)
  layout = @layouts[id]
  edit page = @pages[id]
  page.live &= ~dead
  @taken -= dead.count_ones()
  @stamps[id] = no_stamp
  @generations.update(edit page.generations, dead, kept: page.live, generation => generation + 1)
  newest = @generations.largest(page.generations)
  if page.live == 0 { @generations.reset(edit page.generations, newest) }

  // A page of large objects keeps its class, and so its place in large_blocks.
  is_given_up = page.live == 0 and layout.class < large
  if is_given_up {
    @pool.release_page(layout.start, layout.class)
  } else if layout.class == large {
    each_lane(dead, lane => @pool.release(@large_blocks[Int(layout.start) + lane]))
  } else {
    each_lane(dead, lane => @pool.links(layout.small_block(lane)).fill(no_object))
  }

  if newest == last_generation { return }
  if is_given_up { @empty.push(id) } else { @offer_page(id) }
}

// No page may be open.
pub inline fn Graph.live(self, page: PageId) -> Lanes { @pages[page].live }

pub inline fn Graph.version(self, object: ObjectId) -> Version {
  lane = lane_of(object)
  version_of(@generations.get(@pages[page_of(object)].generations, lane), lane)
}

pub inline fn Graph.has(self, object: ObjectId, version: Version) -> Bool {
  @is_stamped(object, version) or @has_without_stamp(object, version)
}

// A quick test, which is true of most objects that exist and of none that don't.
pub inline fn Graph.is_stamped(self, object: ObjectId, version: Version) -> Bool {
  page_of(object) < @stamps.size and @stamps[page_of(object)] -% version < page_size
}

fn Graph.has_without_stamp(self, object: ObjectId, version: Version) -> Bool {
  page = @pages.get(page_of(object)) else return false
  run = @runs[(@layouts.get(page_of(object)) else return false).class]
  has_lane(page.live, lane_of(object))
    and @generations.has(page.generations, lane_of(object), version / 128)
    and not run.next <= object < run.end
}

inline fn Layout.small_block(self, lane: Lane) -> Block {
  Block { start: @start + u32(lane) * @class, size: @class }
}

pub inline fn Graph.block(self, object: ObjectId) -> Block {
  layout = @layouts[page_of(object)]
  if layout.class < large {
    layout.small_block(lane_of(object))
  } else {
    @large_blocks[Int(layout.start) + lane_of(object)]
  }
}

pub inline fn Graph.slot_count(self, object: ObjectId) -> Size { @block(object).size }

// An empty slot holds no_object.
pub inline fn Graph.links(self, object: ObjectId) -> [ObjectId] { @pool.links(@block(object)) }

// All the slots of a page of small objects, or none if they're large.
pub inline fn Graph.page_links(self, page: PageId) -> [ObjectId]? {
  Layout { start, class, .. } = @layouts[page]
  if class == large { none } else { @pool.links(Block { start, size: u32(class) * page_size }) }
}

// A walk takes this many objects at a time, and first asks for the links of the next batch.
pub const batch_size = 32

// Objects whose ids are this close together on average have their links in one stretch.
const near = 16

// How many objects ahead such a stretch is asked for.
const lookahead = 128

const slots_per_cache_line = 16

pub inline fn is_scattered(batch: [ObjectId]) -> Bool {
  (Int(batch[batch.size - 1]) - batch[0]).abs() >= near * batch.size
}

// `pending` has the objects that a walk will come to after its current batch.
pub inline fn Graph.prefetch_links(self, pending: [ObjectId]) {
  if pending.size >= batch_size { @prefetch_batch(pending) }
}

fn Graph.prefetch_batch(self, pending: [ObjectId]) {
  if is_scattered(pending[..batch_size]) {
    for object in pending[..batch_size] {
      block = @block(object)
      @pool.slots.prefetch(block.start)
      @pool.slots.prefetch(Int(block.start) + block.size - 1)
    }
  } else if pending.size > lookahead + batch_size {
    start = Int(@block(pending[lookahead]).start)
    end = min(Int(@block(pending[lookahead + batch_size]).start), start + 2 * near * batch_size)
    for at in start..end by slots_per_cache_line { @pool.slots.prefetch(at) }
  }
}

// The same as links, but none for a large object, so that a hot loop has less to keep track of.
pub inline fn Graph.small_links(self, object: ObjectId) -> [ObjectId]? {
  layout = @layouts[page_of(object)]
  if layout.class == large { return none }
  start = Int(layout.start) + lane_of(object) * layout.class
  @pool.slots[start..start + layout.class]
}

// Stores a link in one of a block's slots, and returns the link that was there.
pub inline fn Graph.set_link(edit self, block: Block, slot: Int, target: ObjectId) -> ObjectId {
  replace(edit @pool.slots[Int(block.start) + slot], target)
}

// Stores a link if the object is small, has that slot, and is in a page of new objects.
pub inline fn Graph.set_new_link(edit self, object: ObjectId, slot: Int, target: ObjectId) -> Bool {
  layout = @layouts[page_of(object)]
  if not 0 <= slot < layout.new_slots { return false }
  @pool.slots[Int(layout.start) + lane_of(object) * layout.new_slots + slot] = target
  true
}
