// The graph that the collector traces: which objects exist, and what they link to.
//
// The objects in a page all have the same number of slots, and usually the same generation. So
// twelve bytes say where all their links are and which handles are good, and those of millions of
// objects fit in a cache.

part proofs/graph

import masks
import ./column { Column, Rows }
import ./link_pool {
  Block, LinkPool, Region, are_disjoint, large_region, most_in_small_object, page_region,
}
import ./pages {
  Lane, Lanes, ObjectId, PageId, all_lanes, each_lane, first_of, has_lane, lane_of, max_pages,
  no_object, object_at, page_of, page_size,
}
import ./scene { Scene, link_in, slots_in, with_link, with_object, without_lanes }

// How many objects may have had an id before. A page is retired once one of its ids reaches this,
// since starting over would revive old handles.
const last_generation = (1 << 25) - 1

// Tells an object from the others that have had its id. It's 128 times the generation, plus the
// lane, so one subtraction compares both with a page's stamp.
pub type Version = u32

inline fn version_of(generation: u32, lane: Lane) -> Version { generation * 128 + u32(lane) }

// The stamp of a page that has lost some of its objects. No version is less than 64 below it.
const no_stamp: Version = 127

// The number of slots that a page's objects have, or `large` if each has a block of its own.
type Class = u8 where it <= large

const large = most_in_small_object + 1

// Where a page's links are.
data Layout {
  // The position of its first slot in the pool, or of its first block in large_blocks.
  start: u32 = 0,
  class: Class = 0,
  // Its class if its objects are small and all were added since the last collection, and else 0.
  new_slots: u16 = 0,
} where new_slots == 0 or (new_slots == class and class < large)

const bytes_per_layout = 8

data Page {
  // These include any ids that are left in a run.
  live: Lanes = 0,
  generations: Column = Column.of(0),
  // Its position in with_room, while it's there.
  position: u32 = 0,
  // It has given its slots back to the pool.
  is_spare: ProofOnly<Bool> = proof_only(false),
}

// Vacant ids that follow each other in one page, and go to the next objects of a class.
data Run {
  next: ObjectId = no_object,
  end: ObjectId = no_object,
  // An object's version less its id, modulo 2^32.
  offset: u32 = 0,
  // The page whose stamp each new object moves on. Page 0 stands in for one that has no stamp.
  stamped: PageId = 0,
  // The page, or 0 if another has to be opened.
  page: PageId = 0,
}

pub type Graph {
  // These three are indexed by PageId. A stamp is the version of the page's last object, as long as
  // all the lanes up to that one are live and have the same generation.
  stamps: List<Version> = [no_stamp],
  layouts: List<Layout> = [Layout {}],
  pages: List<Page> = [Page {}],
  generations: Rows = Rows.new(),
  // The generation that each page starts at when it's added, if that's not 0. This is all that
  // outlasts a clear, so that no old handle finds a new object.
  first_generations: List<u32> = [],
  pool: LinkPool = LinkPool.new(),
  large_blocks: List<Block> = [],
  runs: [Run; large + 1] = [Run {}; large + 1],
  // For each class, the pages that have vacant ids and aren't open.
  with_room: List<List<PageId>> = [],
  // Pages that any class can have.
  empty: List<PageId> = [],
  // The pages that were opened since the last collection.
  opened: List<PageId> = [],
  // The number of objects, and of ids that are left in runs.
  taken: Size = 0,
  // What the tables stand for, and the version of the last object that each id went to.
  pub readonly scene: ProofOnly<Scene> = proof_only(SpecMap()),
  pub readonly versions: ProofOnly<SpecMap<ObjectId, Version>> = proof_only(SpecMap()),
}

// Emptying could stop a task if this counted more than the tables take. See spare_memory.stet.
// The pages' other tables are left out, which more than makes up for first_generations.
pub fn Graph.least_bytes(self) -> Size { @pool.least_bytes() + bytes_per_layout * @layouts.size }

pub fn Graph.new() -> Graph {
  claim result.is_valid() and result.is_closed() and result.is_as_new()
  claim every object: ObjectId { not result.scene.has(object) }

  Graph {}
}

// Frees every object, and the tables too. Ids are then given out as in a new graph, but with later
// versions. Each page goes on from its own generation, so that a busy one doesn't use up the
// rest's.
pub fn Graph.clear(edit self) {
  proved require @is_valid()
  claim @is_valid() and @is_closed() and @is_as_new() and identical(@versions, old @versions)

  var first_generations = replace(edit @first_generations, [])
  first_generations.grow_to(@pages.size, 0)
  for id, page in @pages {
    invariant every object: ObjectId {
      first = first_generations.get(page_of(object)) else 0
      if page_of(object) < id {
        first >= (old self).generation(page_of(object), lane_of(object)) + Int(@scene.has(object))
      } else {
        first == (old self).first_generation(page_of(object))
      }
    }

    first_generations[id] = @generations.largest(page.generations) + u32(page.live != 0)
  }

  self = Graph { first_generations, versions: @versions }
  @skip_retired_pages()
}

pub fn Graph.count(self) -> Size {
  claim if @is_valid() { result == @scene.size() }

  if @opened.is_empty() { @taken } else { @taken - @runs.sum(run => run.left()) }
}

// Whether an object can be added without a call of make_room.
pub inline fn Graph.has_room(self, slot_count: Size) -> Bool {
  claim if result { @is_ready_for(slot_count) }

  slot_count < large and @runs[slot_count].next < @runs[slot_count].end
}

// Adds an object whose slots are empty, after has_room or make_room has found room for it.
pub inline fn Graph.add(edit self, slot_count: Size) -> (ObjectId, Version) {
  proved require @is_valid() and @is_ready_for(slot_count)
  claim @is_valid()
  claim @has_added(old self, result.0, result.1, slot_count) and @was_opened(page_of(result.0))

  edit run = @runs[min(slot_count, large)]
  (next, version) = (run.next, run.next +% run.offset)
  run.next += 1
  @stamps[run.stamped] = version
  @scene = proof_only(with_object(@scene, next, slot_count))
  @versions = proof_only(@versions.with_entry(next, version))
  (next, version)
}

// A page that has just been opened comes with the lanes that new objects will go in until it's
// closed.
pub type Room = full | in_open_page | opened(PageId, Lanes)

// Prepares for one object, unless ids or slots have run out.
pub fn Graph.make_room(edit self, slot_count: Size) -> Room {
  proved require @is_valid()
  claim if result is :full { identical(self, old self) } else { @is_ready_for(slot_count) }
  claim @is_valid() and @keeps_blocks(old self)
  claim every id: PageId {
    is_this = result is :opened(page, _) and page == id
    @was_opened(id) == ((old self).was_opened(id) or is_this)
  }

  // A page only counts as new if it had no objects.
  claim every object: ObjectId {
    if @scene.has(object) and @is_new(page_of(object)) { (old self).is_new(page_of(object)) }
  }

  claim if result is :opened(page, vacant) {
    every object: ObjectId {
      if @scene.has(object) { not scene.is_among(object, page, vacant) }
    }
  }

  class: Class = u8(min(slot_count, large))
  run = @runs[class]
  must_open = run.left() == 0 and (run.page == 0 or @pages[run.page].live == all_lanes)
  must_add = must_open and not @should_fill_holes(class)
  if must_add and not @has_spare_page() { return :full }

  var block = Block {}
  if class == large {
    block = @pool.allocate(slot_count) else return :full
  } else if must_add {
    block = @pool.allocate_page(class) else return :full
  }

  var room = Room.in_open_page
  if must_open {
    id = if must_add {
      @add_page(class, block)
    } else {
      @with_room[class].pop() else panic("it has one")
    }

    @open_page(id)
    room = :opened(id, ~@pages[id].live)
  }

  if run.left() == 0 { @start_run(class) }
  if class == large { @give_block_to_next(block) }
  room
}

inline fn Graph.give_block_to_next(edit self, block: Block) {
  proved require @is_valid() and @runs[large].next < @runs[large].end
  proved require @is_unused(large_region(block), block.size) and block.size >= large
  claim @is_valid() and @is_ready_for(block.size) and @keeps_blocks(old self)

  next = @runs[large].next
  @large_blocks[Int(@layouts[page_of(next)].start) + lane_of(next)] = block
  prove not @scene.has(next) and @layout(page_of(next)).class == large
}

// Every object's id is less than this.
pub fn Graph.id_limit(self) -> Int { @pages.size * page_size }

fn Graph.has_spare_page(self) -> Bool { not @empty.is_empty() or @pages.size < max_pages }

// A few pages are left with their holes. If all were filled at once, each frame's short-lived
// objects would share pages with the last frame's, and none would ever be empty or have a stamp
// again.
fn Graph.should_fill_holes(self, class: Class) -> Bool {
  offered = @with_room.get(class)?.size else 0
  offered > if class < large and @has_spare_page() { 2 + @pages.size / 256 } else { 0 }
}

// The block is for the whole page, unless its objects are large.
fn Graph.add_page(edit self, class: Class, block: Block) -> PageId {
  proved require @is_valid() and @has_spare_page()
  proved require class == large or @is_unused(page_region(block.start, class), class * page_size)
  proved require class < large or @is_unused(large_region(block), block.size)
  claim @is_valid() and @keeps_blocks(old self) and @is_idle(result, class)
  claim class < large or @is_unused(large_region(block), block.size)
  claim every id: PageId {
    if @is_new(id) { (old self).is_new(id) }
  }

  id = @empty.pop() else u32(@pages.size)
  if id == @pages.size {
    @push_page()
    @skip_retired_pages()
  }

  @pages[id].is_spare = proof_only(false)
  if class == large {
    @layouts[id] = Layout { start: u32(@large_blocks.size), class }
    @large_blocks.grow_by(page_size, Block {})
  } else {
    @layouts[id] = Layout { start: block.start, class }
  }

  id
}

inline fn Graph.first_generation(self, id: Int) -> u32 { @first_generations.get(id) else 0 }

// Adds a page that has no slots yet.
inline fn Graph.push_page(edit self) {
  proved require @is_valid() and @pages.size < max_pages
  claim @is_valid() and @has_only_added_spares(old self) and @pages.size == old @pages.size + 1

  generations = Column.of(@first_generation(@pages.size))
  @pages.push(Page { generations, is_spare: proof_only(true) })
  @layouts.push(Layout {})
  @stamps.push(no_stamp)
}

// A page that was retired before a clear stays so. It's put in the tables as soon as it's next, but
// is never offered.
inline fn Graph.skip_retired_pages(edit self) {
  proved require @is_valid()
  claim @is_valid() and @has_only_added_spares(old self)
  claim @first_generation(old @pages.size) >= last_generation or identical(self, old self)

  while @first_generation(@pages.size) >= last_generation {
    invariant @is_valid() and @has_only_added_spares(old self)

    @push_page()
  }
}

fn Graph.open_page(edit self, id: PageId) {
  spec class = (old self).layout(id).class

  proved require @is_valid() and @is_idle(id, class) and @runs[class].next == @runs[class].end
  claim @is_valid() and @has_same_places(old self)
  claim @runs[class].page == id and @runs[class].next == @runs[class].end
  claim @opened == old @opened + [id]
  claim every object: ObjectId {
    if @scene.has(object) and @is_new(page_of(object)) { (old self).is_new(page_of(object)) }
  }

  claim every object: ObjectId {
    if @scene.has(object) { has_bit(@page(page_of(object)).live, lane_of(object)) }
  }

  prove @stamps[id] == no_stamp
      or every lane in 0..page_size { @generation(id, lane) == @stamps[id] / 128 } by {
    prove page_of(object_at(id, 0)) == id
  }

  edit layout = @layouts[id]
  is_empty = @pages[id].live == 0
  if is_empty and layout.class < large { layout.new_slots = layout.class }
  @runs[layout.class] = Run {
    page: id,
    stamped: if is_empty or @stamps[id] != no_stamp { id } else { 0 },
  }

  @opened.push(id)

  // The ids in a run have to share a generation.
  edit page = @pages[id]
  newest = @generations.largest(page.generations)
  @generations.update(edit page.generations, ~page.live, kept: page.live, _ => newest)
  prove every lane in 0..page_size {
    @generation(id, lane)
      == if has_bit(page.live, lane) { (old self).generation(id, lane) } else { newest }
  }

  prove every other: PageId {
    other == id or every lane in 0..page_size {
      @generation(other, lane) == (old self).generation(other, lane)
    }
  }
}

fn Graph.start_run(edit self, class: Class) {
  proved require @is_valid() and @runs[class].page != 0 and @runs[class].next == @runs[class].end
  claim @is_valid() and @has_same_places(old self) and @runs[class].next < @runs[class].end

  edit run = @runs[class]
  edit page = @pages[run.page]
  (lane, length) = first_gap(page.live)
  run.next = u32(first_of(run.page) + lane)
  run.end = run.next + u32(length)
  run.offset = version_of(@generations.get(page.generations, lane), lane) -% run.next
  page.live |= run.lanes()
  prove every other in 0..page_size {
    has_bit(page.live, other)
      == (other < lane + length or has_bit((old self).page(run.page).live, other))
  }

  @taken += length
}

// Returns the first vacant lane, and how many in a row are vacant from there.
inline fn first_gap(live: Lanes) -> (Lane, Int) {
  claim 1 <= result.1 <= page_size - result.0
  claim every lane in 0..page_size {
    if lane < result.0 + result.1 { has_bit(live, lane) == (lane < result.0) }
  }

  lane = (~live).trailing_zeros()
  (lane, min((live >> lane).trailing_zeros(), page_size - lane))
}

fn Run.left(self) -> Int { Int(@end) - @next }

fn Run.lanes(self) -> Lanes {
  proved require @next <= @end and (@next == @end or lane_of(@next) + @left() <= page_size)
  claim every lane in 0..page_size {
    has_bit(result, lane) == (lane_of(@next) <= lane < lane_of(@next) + @left())
  }

  if @left() == 0 { 0 } else { (all_lanes >> (page_size - @left())) << lane_of(@next) }
}

fn Graph.offer_page(edit self, id: PageId) {
  proved require @is_valid() and @is_idle(id, @layout(id).class)
  claim @is_valid()

  class = @layouts[id].class
  while @with_room.size <= class { @with_room.push([]) }
  @pages[id].position = u32(@with_room[class].size)
  @with_room[class].push(id)
}

// Takes a page out of with_room, if it's there.
fn Graph.withdraw_page(edit self, id: PageId) {
  proved require @is_valid()
  claim @is_valid() and not @is_offered(id)
  claim @pages.size == old @pages.size and @page(id).live == (old self).page(id).live

  position = @pages[id].position
  edit offered = @with_room.get(@layouts[id].class) else return
  if offered.get(position) != id { return }
  offered.swap_remove(position)
  if offered.get(position) is some(moved) { @pages[moved].position = position }
}

// A collection starts with this.
pub fn Graph.close_pages(edit self) {
  proved require @is_valid()
  claim @is_valid() and @is_closed()

  for at in 0..@opened.size {
    invariant @is_valid()
    invariant every done in 0..at {
      not @is_new(@opened[done]) and @runs[@layout(@opened[done]).class].page != @opened[done]
    }

    id = @opened[at]
    @layouts[id].new_slots = 0
    edit run = @runs[@layouts[id].class]
    if run.page != id { continue }
    @pages[id].live &= ~run.lanes()
    @taken -= run.left()
    run = Run {}
    if @pages[id].live != all_lanes { @offer_page(id) }
  }

  @opened.clear()
}

pub fn Graph.free(edit self, id: PageId, dead: Lanes) {
  proved require @is_valid() and @is_closed() and dead != 0
  proved require id < max_pages and every object: ObjectId {
    if scene.is_among(object, id, dead) { @scene.has(object) }
  }

  claim @is_valid()
  claim identical(@scene, without_lanes(old @scene, id, dead, page_size))

  prove every lane in 0..page_size {
    if has_bit(dead, lane) { @is_object(object_at(id, lane)) }
  }

  @withdraw_page(id)
  newest = @remove_objects(id, dead)

  // A page of large objects keeps its class, and so its place in large_blocks.
  layout = @layouts[id]
  is_given_up = @pages[id].live == 0 and layout.class < large
  if is_given_up {
    @give_up_page(id, proof_only(dead))
  } else if layout.class == large {
    @release_blocks(id, dead)
  } else {
    @empty_slots(id, dead)
  }

  if newest == last_generation { return }
  if is_given_up { @empty.push(id) } else { @offer_page(id) }
}

// Leaves their slots to be dealt with, and returns the page's newest generation.
inline fn Graph.remove_objects(edit self, id: PageId, dead: Lanes) -> u32 {
  proved require @is_valid() and @is_closed() and not @is_offered(id) and dead != 0
  proved require every lane in 0..page_size {
    if has_bit(dead, lane) { has_bit(@page(id).live, lane) }
  }

  claim @is_valid_but_for(id, dead) and @is_idle(id, @layout(id).class)
  claim identical(@scene, without_lanes(old @scene, id, dead, page_size))
  claim if @layout(id).class == large { @has_unused_blocks(id, dead) }

  prove every class in 0..=large { @runs[class].page == 0 }
  prove has_bit(dead, masks.first_set_bit(dead))
  edit page = @pages[id]
  page.live &= ~dead
  @scene = proof_only(without_lanes(@scene, id, dead, page_size))
  @taken -= dead.count_ones()
  proof scene.size_without_lanes(old @scene, id, dead, page_size)
  @stamps[id] = no_stamp
  @generations.update(edit page.generations, dead, kept: page.live, generation => generation + 1)
  newest = @generations.largest(page.generations)
  if page.live == 0 { @generations.reset(edit page.generations, newest) }
  prove every lane in 0..page_size {
    before = (old self).generation(id, lane)
    if has_bit(page.live, lane) {
      @generation(id, lane) == before
    } else {
      @generation(id, lane) >= before + Int(has_bit(dead, lane))
    }
  }

  prove every other: PageId {
    other == id or every lane in 0..page_size {
      @generation(other, lane) == (old self).generation(other, lane)
    }
  }

  prove every lane in 0..page_size {
    if has_bit(dead, lane) {
      (old self).has_region(object_at(id, lane)) or @layout(id).class < large
    }
  }

  prove if @layout(id).class == large {
    every lane in 0..page_size {
      (old self).region(object_at(id, lane))
        == large_region(@large_blocks[@layout(id).start + lane])
    }
  }

  prove every object: ObjectId {
    if @has_region(object) and @layout(id).class == large {
      (old self).has_region(object)
        and not scene.is_among(object, id, dead)
        and @region(object) == (old self).region(object)
    }
  }

  newest
}

inline fn Graph.give_up_page(edit self, id: PageId, dead: ProofOnly<Lanes>) {
  proved require @is_valid_but_for(id, dead) and @is_idle(id, @layout(id).class)
  proved require @layout(id).class < large and @page(id).live == 0
  claim @is_valid() and 1 <= id < @pages.size and @page(id).is_spare and not @empty.has(id)

  prove @has_region(object_at(id, 0))
  @pool.release_page(@layouts[id].start, @layouts[id].class)
  @pages[id].is_spare = proof_only(true)
}

inline fn Graph.release_blocks(edit self, id: PageId, dead: Lanes) {
  proved require @is_valid_but_for(id, dead) and @layout(id).class == large
  proved require @has_unused_blocks(id, dead)
  claim @is_valid()

  start = Int(@layouts[id].start)
  var left = dead
  while left != 0 {
    invariant @has_good_regions() and identical(@pool.slots, old @pool.slots)
    invariant every lane in 0..page_size {
      if has_bit(left, lane) {
        has_bit(dead, lane) and @pool.holds(large_region(@large_blocks[start + lane]))
      }
    }

    @pool.release(@large_blocks[start + masks.first_set_bit(left)])
    left = masks.clear_first_set_bit(left)
  }
}

inline fn Graph.empty_slots(edit self, id: PageId, dead: Lanes) {
  proved require @is_valid_but_for(id, dead)
    and @is_held(id, @layout(id).class)
    and @layout(id).class < large
  claim @is_valid()

  layout = @layouts[id]
  each_lane(dead, lane => {
    invariant @pool.slots.size == old @pool.slots.size
    invariant every object: ObjectId {
      if @has_region(object)
          and not (scene.is_among(object, id, dead) and lane_of(object) >= lane) {
        @has_right_slots(object)
      }
    }

    spec gone = object_at(id, lane)
    prove @has_region(gone) and not @scene.has(gone) and @block_of(gone) == layout.small_block(lane)
    prove every object: ObjectId {
      if @has_region(object) and object != gone { @are_apart(object, gone) }
    } by {
      blocks_are_apart(old self, object, gone)
    }

    spec before = self
    @pool.links(layout.small_block(lane)).fill(no_object)
    prove @has_right_slots(gone)
    prove every object: ObjectId {
      if @has_region(object) and object != gone and before.has_right_slots(object) {
        @has_right_slots(object)
      }
    }
  })
}

pub inline fn Graph.live(self, page: PageId) -> Lanes {
  proved require @is_valid() and @is_closed()
  claim page < max_pages
  claim every object: ObjectId {
    if page_of(object) == page { has_bit(result, lane_of(object)) == @scene.has(object) }
  }

  @pages[page].live
}

pub inline fn Graph.version(self, object: ObjectId) -> Version {
  proved require @is_valid() and @scene.has(object)
  claim is_well_formed(object, result) and @names(object, result)

  lane = lane_of(object)
  version_of(@generations.get(@pages[page_of(object)].generations, lane), lane)
}

pub inline fn Graph.has(self, object: ObjectId, version: Version) -> Bool {
  claim if @is_valid() and is_well_formed(object, version) { result == @names(object, version) }

  @is_stamped(object, version) or @has_without_stamp(object, version)
}

// A quick test, which is true of most objects that exist and of none that don't.
pub inline fn Graph.is_stamped(self, object: ObjectId, version: Version) -> Bool {
  claim if @is_valid() and is_well_formed(object, version) and result { @names(object, version) }

  page_of(object) < @stamps.size and @stamps[page_of(object)] -% version < page_size
}

fn Graph.has_without_stamp(self, object: ObjectId, version: Version) -> Bool {
  page = @pages.get(page_of(object)) else return false
  run = @runs[(@layouts.get(page_of(object)) else return false).class]
  has_lane(page.live, lane_of(object))
    and @generations.has(page.generations, lane_of(object), version / 128)
    and not run.next <= object < run.end
}

inline fn Layout.small_block(self, lane: Lane) -> Block {
  Block { start: @start + u32(lane) * @class, size: @class }
}

pub inline fn Graph.block(self, object: ObjectId) -> Block {
  claim result == @block_of(object)
  claim if @is_valid() and @scene.has(object) { result.size == slots_in(@scene, object) }

  layout = @layouts[page_of(object)]
  if layout.class < large {
    layout.small_block(lane_of(object))
  } else {
    @large_blocks[Int(layout.start) + lane_of(object)]
  }
}

pub inline fn Graph.slot_count(self, object: ObjectId) -> Size { @block(object).size }

// An empty slot holds no_object.
pub inline fn Graph.links(self, object: ObjectId) -> [ObjectId] {
  claim if @is_valid() and @scene.has(object) { result == @scene[object] }

  @pool.links(@block(object))
}

// All the slots of a page of small objects, or none if they're large.
pub inline fn Graph.page_links(self, page: PageId) -> [ObjectId]? {
  claim if @is_valid() and result is some(targets) {
    every object: ObjectId {
      if page_of(object) == page {
        every target: ObjectId {
          if scene.links_to(@scene, object, target) { targets.has(target) }
        }
      }
    }
  }

  Layout { start, class, .. } = @layouts[page]
  if class == large { none } else { @pool.links(Block { start, size: u32(class) * page_size }) }
}

// A walk takes this many objects at a time, and first asks for the links of the next batch.
pub const batch_size = 32

// Objects whose ids are this close together on average have their links in one stretch.
const near = 16

// How many objects ahead such a stretch is asked for.
const lookahead = 128

const slots_per_cache_line = 16

pub inline fn is_scattered(batch: [ObjectId]) -> Bool {
  (Int(batch[batch.size - 1]) - batch[0]).abs() >= near * batch.size
}

// `pending` has the objects that a walk will come to after its current batch.
pub inline fn Graph.prefetch_links(self, pending: [ObjectId]) {
  if pending.size >= batch_size { @prefetch_batch(pending) }
}

fn Graph.prefetch_batch(self, pending: [ObjectId]) {
  if is_scattered(pending[..batch_size]) {
    for object in pending[..batch_size] {
      block = @block(object)
      @pool.slots.prefetch(block.start)
      @pool.slots.prefetch(Int(block.start) + block.size - 1)
    }
  } else if pending.size > lookahead + batch_size {
    start = Int(@block(pending[lookahead]).start)
    end = min(Int(@block(pending[lookahead + batch_size]).start), start + 2 * near * batch_size)
    for at in start..end by slots_per_cache_line { @pool.slots.prefetch(at) }
  }
}

// The same as links, but none for a large object, so that a hot loop has less to keep track of.
pub inline fn Graph.small_links(self, object: ObjectId) -> [ObjectId]? {
  claim if @is_valid() and @scene.has(object) and result is some(targets) {
    targets == @scene[object]
  }

  layout = @layouts[page_of(object)]
  if layout.class == large { return none }
  start = Int(layout.start) + lane_of(object) * layout.class
  @pool.slots[start..start + layout.class]
}

// Stores a link in one of the slots in an object's block, and returns the link that was there.
pub inline fn Graph.set_link(
  edit self,
  object: ObjectId,
  block: Block,
  slot: Int,
  target: ObjectId,
) -> ObjectId {
  proved require @is_valid() and @scene.has(object)
  proved require block == @block_of(object) and 0 <= slot < block.size
  claim @is_valid() and result == link_in(old @scene, object, slot)
  claim identical(@scene, with_link(old @scene, object, slot, target))

  @scene = proof_only(with_link(@scene, object, slot, target))
  replace(edit @pool.slots[Int(block.start) + slot], target)
}

// Stores a link if the object is small, has that slot, and is in a page of new objects.
pub inline fn Graph.set_new_link(edit self, object: ObjectId, slot: Int, target: ObjectId) -> Bool {
  proved require @is_valid() and @scene.has(object)
  claim if result {
    @is_valid()
      and @is_new(page_of(object))
      and 0 <= slot < slots_in(old @scene, object)
      and identical(@scene, with_link(old @scene, object, slot, target))
  } else {
    identical(self, old self)
  }

  layout = @layouts[page_of(object)]
  if not 0 <= slot < layout.new_slots { return false }
  @pool.slots[Int(layout.start) + lane_of(object) * layout.new_slots + slot] = target
  @scene = proof_only(with_link(@scene, object, slot, target))
  true
}
