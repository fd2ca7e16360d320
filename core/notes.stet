// What the collector notes about each object. Its state is in a byte of its own. The rest is kept
// by page, so that sweeping or dissolving mostly deals with 64 objects at a time.

part proofs/notes

import masks
import ./backoff { Strikes }
import ./column { Column, Rows }
import ./graph { Graph }
import ./options { Options }
import ./pages {
  Lanes, ObjectId, PageId, all_lanes, bit_of, each_lane, first_of, lane_of, object_at, page_of,
  page_size,
}
import ./scene { Scene, agree_on, are_distinct, is_among }
import ./states {
  Flags, entry, flags_of, fresh, is_loose, is_marked, is_state, listed, marked, member, ready,
  waiting,
}
import ./timer

// A cluster's position in the table of clusters.
pub type ClusterId = u32

// A cluster's members.
pub data Members { whole_pages: List<PageId> = [], others: List<ObjectId> = [] }

pub fn Members.size(self) -> Size { @whole_pages.size * page_size + @others.size }

data PageNotes {
  // Only the members' lanes mean anything.
  clusters: Column = Column.of(0),
  timers: Column = Column.of(0),
  // The survivors whose waits began with the last collection, and the objects that are newer.
  changed: Lanes = 0,
  // The ready objects that had become so since the last search began, as of the last sweep.
  untried: Lanes = 0,
  // The members that a trace has visited from the side since they joined their clusters.
  walked: Lanes = 0,
  // Scratch space for join, which leaves it empty.
  joining: Lanes = 0,
}

const bytes_per_page_notes = 40

pub type Notes {
  pub flags: List<Flags> = [marked | listed],
  by_page: List<PageNotes> = [PageNotes {}],
  cluster_rows: Rows = Rows.new(),
  timer_rows: Rows = Rows.new(),
  // These include every page that has a loose object. A sweep looks at them alone.
  to_sweep: List<PageId> = [],
  is_to_sweep: List<Bool> = [],
  joining_pages: List<PageId> = [],
  // A search has begun since the last sweep, which makes every page's `untried` out of date.
  has_searched: Bool = false,
}

// Emptying could stop a task if this counted more than the tables take. See spare_memory.stet.
pub fn Notes.least_bytes(self) -> Size { @flags.size + bytes_per_page_notes * @by_page.size }

pub fn Notes.new() -> Notes {
  claim result.is_valid()
  claim every object: ObjectId {
    result.flag(object) == if object == 0 { marked | listed } else { fresh }
  }

  Notes {}
}

// Prepares a page's vacant ids for new objects.
pub fn Notes.open_page(edit self, page: PageId, vacant: Lanes, options: Options) {
  proved require @is_valid() and page != 0
  claim @is_valid()
  claim every other: PageId {
    @will_sweep(other) == (other == page or (old self).will_sweep(other))
  }

  claim every object: ObjectId { @flag(object) == (old self).flag(object) }
  claim every object: ObjectId {
    if is_among(object, page, vacant) {
      @timer_of(object) == timer.start(options, 0)
    } else {
      @timer_of(object) == (old self).timer_of(object)
        and @cluster_number(object) == (old self).cluster_number(object)
    }
  }

  // The graph may have skipped some retired pages.
  if page >= @by_page.size {
    @by_page.grow_to(page + 1, PageNotes {})
    @flags.grow_to(first_of(page + 1), fresh)
    @is_to_sweep.grow_to(@by_page.size, false)
  }

  edit noted = @by_page[page]
  noted.changed |= vacant
  if vacant == all_lanes {
    @cluster_rows.reset(edit noted.clusters, 0)
    @timer_rows.reset(edit noted.timers, timer.start(options, 0))
  } else {
    @timer_rows.update(edit noted.timers, vacant, kept: ~vacant, _ => timer.start(options, 0))
  }

  @sweep_later(page)
}

inline fn Notes.sweep_later(edit self, page: PageId) {
  proved require @is_valid() and page != 0
  claim @is_valid()
  claim every other: PageId {
    @will_sweep(other) == (other == page or (old self).will_sweep(other))
  }

  if not replace(edit @is_to_sweep[page], true) { @to_sweep.push(page) }
}

// The object has to be a member.
pub inline fn Notes.cluster_of(self, object: ObjectId) -> ClusterId {
  claim result == @cluster_number(object)

  @cluster_rows.get(@by_page[page_of(object)].clusters, lane_of(object))
}

pub fn Notes.is_in(self, object: ObjectId, id: ClusterId) -> Bool {
  not is_loose(@flags[object]) and @cluster_of(object) == id
}

pub fn Notes.strikes(self, object: ObjectId) -> Strikes {
  timer.strikes(@timer_rows.get(@by_page[page_of(object)].timers, lane_of(object)))
}

// Whether the last collection found the object new, written to or just out of a dissolved cluster,
// or came before it.
pub inline fn Notes.has_changed(self, object: ObjectId) -> Bool {
  @by_page[page_of(object)].changed & bit_of(object) != 0
}

// Whether no search has begun since the object became ready, which it has to be.
pub inline fn Notes.is_untried(self, object: ObjectId) -> Bool {
  not @has_searched and @by_page[page_of(object)].untried & bit_of(object) != 0
}

// Whether the object is ready, and has been since the last search began.
pub inline fn Notes.is_in_search(self, object: ObjectId) -> Bool {
  @flags[object] == ready and not @is_untried(object)
}

pub inline fn Notes.note_search(edit self) { @has_searched = true }

pub inline fn Notes.was_walked(self, object: ObjectId) -> Bool {
  @by_page[page_of(object)].walked & bit_of(object) != 0
}

pub inline fn Notes.note_walk(edit self, object: ObjectId) {
  @by_page[page_of(object)].walked |= bit_of(object)
}

pub fn Notes.restart_wait(edit self, object: ObjectId, options: Options) {
  proved require @is_valid()
  claim @is_valid() and @keeps_cluster_numbers(old self)
  claim @flag(object) == fresh
  claim timer.is_restarted((old self).timer_of(object), @timer_of(object), options)
  claim every other: ObjectId {
    other == object
      or (@flag(other) == (old self).flag(other) and @timer_of(other) == (old self).timer_of(other))
  }

  @flags[object] = fresh
  bit = bit_of(object)
  @timer_rows.update(edit @by_page[page_of(object)].timers, bit, kept: ~bit, before => {
    timer.start(options, timer.strikes(before))
  })
}

// Puts claimed objects in a cluster. They're left listed, and with no other mark.
pub fn Notes.join(edit self, objects: [ObjectId], id: ClusterId, edit members: Members) {
  proved require @is_valid() and members.is_valid()
  proved require every object in objects { object >= page_size and not members.has(object) }
  claim @is_valid() and members.is_valid() and @keeps_timers(old self)
  claim every object: ObjectId {
    @has_joined(old self, object, id, members, old members, objects.has(object))
  }

  note_joining(objects, edit @by_page, edit @joining_pages)
  if objects.size < page_size { members.others.reserve(objects.size) }
  for at in 0..@joining_pages.size {
    invariant every page: PageId { @page(page).joining == 0 or @joining_pages[at..].has(page) }
    invariant every object: ObjectId {
      is_done = @joining_pages[..at].has(page_of(object))
      has_bit(@page(page_of(object)).joining, lane_of(object))
          == (objects.has(object) and not is_done)
        and @has_joined(old self, object, id, members, old members, objects.has(object) and is_done)
    }

    @join_page(@joining_pages[at], id, edit members)
  }

  @joining_pages.clear()
}

inline fn Notes.join_page(edit self, page: PageId, id: ClusterId, edit members: Members) {
  spec lanes = (old self).page(page).joining

  proved require @has_own_rows() and members.is_valid() and 0 < page < 1 << 26
  proved require every object: ObjectId {
    not (is_among(object, page, lanes) and members.has(object))
  }

  claim @has_own_rows() and members.is_valid() and @keeps_timers(old self)
  claim every other: PageId {
    @page(other).joining == if other == page { 0 } else { (old self).page(other).joining }
  }

  claim every object: ObjectId {
    @has_joined(old self, object, id, members, old members, is_among(object, page, lanes))
  }

  edit noted = @by_page[page]
  joining = replace(edit noted.joining, 0)
  if joining == all_lanes {
    prove not members.has(object_at(page, 0))
    prove every object in members.others { members.has(object) and page_of(object) != page }
    @cluster_rows.reset(edit noted.clusters, id)
    @flags.chunk(page, page_size).fill(member | listed)
    members.whole_pages.push(page)
  } else {
    @cluster_rows.update(edit noted.clusters, joining, kept: ~joining, _ => id)
    each_lane(joining, lane => {
      invariant members.is_valid()
      invariant every object: ObjectId {
        is_done = is_among(object, page, joining) and lane_of(object) < lane
        members.has(object) == (is_done or (old members).has(object))
          and flags_of(@flags, object)
            == if is_done { member | listed } else { (old self).flag(object) }
      }

      prove not members.has(object_at(page, lane))
      @flags[first_of(page) + lane] = member | listed
      members.others.push(u32(first_of(page) + lane))
    })
  }
}

fn note_joining(objects: [ObjectId], edit by_page: [PageNotes], edit touched: List<PageId>) {
  proved require touched.size == 0
    and every page: PageId { page >= by_page.size or by_page[page].joining == 0 }
  proved require every object in objects { object >= page_size }
  claim has_noted_joining(objects, old by_page, by_page, touched)

  for object in objects {
    edit joining = by_page[page_of(object)].joining
    if joining == 0 { touched.push(page_of(object)) }
    joining |= bit_of(object)
  }
}

pub fn Notes.unlist(edit self, members: Members) {
  claim every object: ObjectId {
    before = (old self).flag(object)
    @flag(object) == if members.has(object) { before & ~listed } else { before }
  }

  for at, page in members.whole_pages {
    invariant every object: ObjectId {
      before = (old self).flag(object)
      @flag(object) == if members.had(object, at, 0) { before & ~listed } else { before }
    }

    keep_in_page(edit @flags, page, ~listed)
  }

  @clear(listed, members.others)
}

// Clears all but the given flags.
inline fn keep_in_page(edit flags: [Flags], page: PageId, kept: Flags) {
  claim every object: ObjectId {
    before = flags_of(old flags, object)
    flags_of(flags, object) == if page_of(object) == page { before & kept } else { before }
  }

  for edit flag in flags.chunk(page, page_size) { flag &= kept }
}

// Makes the members loose, as their cluster is dissolved at the given age. They keep their marks.
// After a trace, those with no mark are about to be freed, so their waits don't matter.
pub fn Notes.release(
  edit self,
  members: Members,
  options: Options,
  age: Int,
  is_after_trace: Bool,
) {
  proved require @is_valid() and members.is_valid()
  claim @is_valid() and @keeps_cluster_numbers(old self)
  claim @keeps_sweeping(old self)

  claim every object: ObjectId {
    if members.has(object) {
      @has_released(old self, object, options, age, is_after_trace)
    } else {
      @leaves_alone(old self, object)
    }
  }

  for at, page in members.whole_pages {
    invariant every object: ObjectId {
      if members.had(object, at, 0) {
        @has_released(old self, object, options, age, is_after_trace)
      } else {
        @leaves_alone(old self, object)
      }
    }

    keep_in_page(edit @flags, page, marked)
    @strike(page, all_lanes, options, age)
    @sweep_later(page)
  }

  for at, object in members.others {
    invariant every other: ObjectId {
      if members.had(other, members.whole_pages.size, at) {
        @has_released(old self, other, options, age, is_after_trace)
      } else {
        @leaves_alone(old self, other)
      }
    }

    prove every other: ObjectId {
      is_among(other, page_of(object), bit_of(object)) == (other == object)
    }

    @flags[object] &= marked
    if @flags[object] == marked or not is_after_trace {
      @strike(page_of(object), bit_of(object), options, age)
    }

    @sweep_later(page_of(object))
  }
}

inline fn Notes.strike(edit self, page: PageId, lanes: Lanes, options: Options, age: Int) {
  proved require @is_valid()
  claim @is_valid() and @keeps_cluster_numbers(old self)
  claim every object: ObjectId {
    if is_among(object, page, lanes) {
      timer.is_struck((old self).timer_of(object), @timer_of(object), options, age)
    } else {
      @timer_of(object) == (old self).timer_of(object)
    }
  }

  @timer_rows.update(edit @by_page[page].timers, lanes, kept: ~lanes, before => {
    timer.after_dissolving(before, options, age)
  })
}

// How many loose objects are stable after a sweep, and how many of those have just become so.
pub data Stable {
  all: Size = 0,
  newly: Size = 0,
  // Those that have become stable since the last search began.
  untried: Size = 0,
  // The most that any of the newly stable has.
  strikes: Strikes = 0,
}

pub data Freed { page: PageId, lanes: Lanes }

// Frees the loose objects that aren't marked, and counts down the waits of the rest.
pub simd fn Notes.sweep(edit self, edit graph: Graph, edit freed: List<Freed>) -> Stable {
  proved require @is_valid() and graph.is_valid() and graph.is_closed()
  proved require every object: ObjectId { @can_sweep(graph.scene, object) }
  claim @is_valid() and graph.is_valid() and @keeps_cluster_numbers(old self)
  claim every object: ObjectId {
    @has_swept(old self, graph.scene, (old graph).scene, object)
      and is_freed(freed, object) == ((old graph).scene.has(object) and not graph.scene.has(object))
      and (not graph.scene.has(object) or @is_member(object) or @will_sweep(page_of(object)))
  }

  freed.clear()
  var stable = Stable {}, kept = 0
  spec pages = @to_sweep
  for at in 0..@to_sweep.size {
    invariant @has_own_rows() and @keeps_cluster_numbers(old self)
    invariant every page: PageId { @page(page).joining == 0 }
    invariant graph.is_valid() and graph.is_closed()
    invariant 0 <= kept <= at and @to_sweep.size == pages.size
    invariant every later in at..pages.size { @to_sweep[later] == pages[later] }
    invariant are_distinct(@to_sweep[..kept])
    invariant every page in @to_sweep[..kept] { pages[..at].has(page) }
    invariant every page: PageId {
      @will_sweep(page) == (@to_sweep[..kept].has(page) or pages[at..].has(page))
    }

    invariant every object: ObjectId {
      if pages[..at].has(page_of(object)) {
        @has_swept(old self, graph.scene, (old graph).scene, object)
          and (not graph.scene.has(object) or @is_member(object) or @will_sweep(page_of(object)))
      } else {
        @leaves_alone(old self, object) and agree_on(graph.scene, (old graph).scene, object)
      }
    }

    invariant every object: ObjectId {
      is_freed(freed, object) == ((old graph).scene.has(object) and not graph.scene.has(object))
    }

    page = @to_sweep[at]
    prove not pages[..at].has(page) and not pages[at + 1..].has(page) and page != 0
    if @sweep_page(page, edit graph, edit freed, edit stable) {
      @to_sweep[kept] = page
      kept += 1
    } else {
      @is_to_sweep[page] = false
    }
  }

  @to_sweep.truncate(kept)
  @has_searched = false
  stable
}

// Returns whether any loose object is left in the page.
inline fn Notes.sweep_page(
  edit self,
  page: PageId,
  edit graph: Graph,
  edit freed: List<Freed>,
  edit stable: Stable,
) -> Bool {
  proved require @has_own_rows() and graph.is_valid() and graph.is_closed() and page != 0
  proved require every object: ObjectId {
    if page_of(object) == page { @can_sweep(graph.scene, object) }
  }

  claim @has_own_rows() and @keeps_cluster_numbers(old self)
  claim every other: PageId { @page(other).joining == (old self).page(other).joining }
  claim graph.is_valid() and graph.is_closed()
  claim every object: ObjectId {
    if page_of(object) == page {
      @has_swept(old self, graph.scene, (old graph).scene, object)
        and (result or not graph.scene.has(object) or @is_member(object))
    } else {
      @leaves_alone(old self, object) and agree_on(graph.scene, (old graph).scene, object)
    }
  }

  claim every object: ObjectId {
    is_freed(freed, object)
      == (is_freed(old freed, object)
        or ((old graph).scene.has(object) and not graph.scene.has(object)))
  }

  Found { members, survivors, was_fresh, was_ready } = clear_marks(edit @flags, page)
  @by_page[page].changed = was_fresh
  @by_page[page].walked &= members
  dead = graph.live(page) & ~members & ~survivors

  if dead != 0 {
    graph.free(page, dead)
    freed.push(Freed { page, lanes: dead })
  }

  finished = @count_down(page, survivors & ~was_ready, kept: members | was_ready)
  untried = finished | if @has_searched { 0 } else { @by_page[page].untried & was_ready }
  @by_page[page].untried = untried
  stable.untried += untried.count_ones()
  stable.newly += finished.count_ones()
  stable.strikes = max(stable.strikes, @most_strikes(page, finished))
  stable.all += (finished | was_ready).count_ones()
  survivors != 0
}

inline fn Notes.most_strikes(self, page: PageId, lanes: Lanes) -> Strikes {
  timers = @by_page[page].timers
  struck = @timer_rows.lanes_where(timers, lanes, each => timer.strikes(each) > 0)
  var most: Strikes = 0
  each_lane(struck, lane => {
    most = max(most, timer.strikes(@timer_rows.get(timers, lane)))
  })

  most
}

data Found { members: Lanes, survivors: Lanes, was_fresh: Lanes, was_ready: Lanes }

// Returns what the page's flags said.
inline fn clear_marks(edit all_flags: [Flags], page: PageId) -> Found {
  claim every object: ObjectId {
    before = flags_of(old all_flags, object)
    if page_of(object) == page {
      flags_of(all_flags, object) == after_sweep(before)
        and has_bit(result.members, lane_of(object)) == not is_loose(before)
        and has_bit(result.survivors, lane_of(object)) == is_marked(before)
        and has_bit(result.was_ready, lane_of(object)) == (before == ready | marked)
    } else {
      flags_of(all_flags, object) == before
    }
  }

  edit flags = all_flags.chunk(page, page_size)
  members = masks.bitmask_x64(lane => not is_loose(flags[lane]))
  survivors = masks.bitmask_x64(lane => flags[lane] & marked != 0)
  was_fresh = masks.bitmask_x64(lane => flags[lane] == fresh | marked)
  was_ready = masks.bitmask_x64(lane => flags[lane] == ready | marked)
  for edit state in flags { state = after_sweep(state) }
  Found { members, survivors, was_fresh, was_ready }
}

// Makes those whose waits are over ready, and returns them. The timers in `kept` stay as they are.
inline fn Notes.count_down(edit self, page: PageId, counting: Lanes, kept: Lanes) -> Lanes {
  proved require @has_own_rows()
  claim @has_own_rows() and @keeps_cluster_numbers(old self)
  claim every other: PageId { @page(other).joining == (old self).page(other).joining }
  claim every object: ObjectId {
    if is_among(object, page, counting) {
      timer.is_counted_down((old self).timer_of(object), @timer_of(object))
        and @flag(object)
          == if timer.is_over(@timer_of(object)) { ready } else { (old self).flag(object) }
    } else {
      @flag(object) == (old self).flag(object)
        and (@timer_of(object) == (old self).timer_of(object)
          or (page_of(object) == page and kept == 0))
    }
  }

  edit timers = @by_page[page].timers
  @timer_rows.update(edit timers, counting, kept, left => timer.count_down(left))
  finished = @timer_rows.lanes_where(timers, counting, left => timer.is_over(left))
  make_ready(edit @flags, page, finished)
  finished
}

inline fn make_ready(edit all_flags: [Flags], page: PageId, lanes: Lanes) {
  claim every object: ObjectId {
    flags_of(all_flags, object)
      == if is_among(object, page, lanes) { ready } else { flags_of(old all_flags, object) }
  }

  edit flags = all_flags.chunk(page, page_size)
  if lanes == all_lanes {
    flags.fill(ready)
  } else {
    spec before = flags
    each_lane(lanes, lane => {
      invariant every other in 0..page_size {
        flags[other] == if other < lane and has_bit(lanes, other) { ready } else { before[other] }
      }

      flags[lane] = ready
    })
  }
}

inline fn after_sweep(flags: Flags) -> Flags {
  if not is_loose(flags) {
    flags
  } else if flags == ready | marked {
    ready
  } else if flags & marked != 0 {
    waiting
  } else {
    fresh
  }
}

pub fn Notes.clear(edit self, mark: Flags, objects: [ObjectId]) {
  claim every object: ObjectId {
    before = (old self).flag(object)
    @flag(object) == if objects.has(object) { before & ~mark } else { before }
  }

  for at, cleared in objects {
    invariant every object: ObjectId {
      before = (old self).flag(object)
      @flag(object) == if objects[..at].has(object) { before & ~mark } else { before }
    }

    @flags[cleared] &= ~mark
  }
}
