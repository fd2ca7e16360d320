// What the collector notes about each object. A trace reads only a byte of flags. The rest is kept
// by page, so that sweeping or dissolving mostly deals with 64 objects at a time.

import masks
import ./backoff { Strikes }
import ./column { Column, Rows }
import ./graph { Graph }
import ./options { Options }
import ./pages {
  Lanes, ObjectId, PageId, all_lanes, bit_of, each_lane, first_of, lane_of, page_of, page_size,
}
import ./timer

// A cluster's position in the table of clusters.
pub type ClusterId = u32

// One of the five states below, plus any marks. An object is loose if no summary covers it.
pub type Flags = u8

// Each phase that sets marks has them cleared again. But no_object's is always set, so that an
// empty slot needs no test of its own.
pub const marked: Flags = 1

// A second mark, for the members and the exits of the cluster that's being summarized.
pub const listed: Flags = 32

// Loose, and allocated or written since the last collection. A vacant id has this state too.
pub const fresh: Flags = 0

// Loose, and part of the way through its wait.
const waiting: Flags = 2

// Loose and stable, so it may be put in a cluster.
pub const ready: Flags = 4

pub const member: Flags = 8

// The member that leads to all the others.
pub const entry: Flags = 16

pub inline fn is_loose(flags: Flags) -> Bool { flags < member }

// A cluster's members.
pub data Members { whole_pages: List<PageId> = [], others: List<ObjectId> = [] }

pub fn Members.size(self) -> Size { @whole_pages.size * page_size + @others.size }

data PageNotes {
  // Only the members' lanes mean anything.
  clusters: Column = Column.of(0),
  timers: Column = Column.of(0),
  // Scratch space for join, which leaves it empty.
  joining: Lanes = 0,
}

pub type States {
  pub flags: List<Flags> = [marked | listed],
  notes: List<PageNotes> = [PageNotes {}],
  cluster_rows: Rows = Rows.new(),
  timer_rows: Rows = Rows.new(),
  // These include every page that has a loose object. A sweep looks at them alone.
  to_sweep: List<PageId> = [],
  is_to_sweep: List<Bool> = [],
  joining_pages: List<PageId> = [],
}

pub fn States.new() -> States { States {} }

// Prepares a page's vacant ids for new objects.
pub fn States.open_page(edit self, page: PageId, vacant: Lanes, options: Options) {
  if page == @notes.size {
    @notes.push(PageNotes {})
    @flags.grow_to(first_of(page + 1), fresh)
    @is_to_sweep.grow_to(@notes.size, false)
  }

  edit notes = @notes[page]
  if vacant == all_lanes {
    @cluster_rows.reset(edit notes.clusters, 0)
    @timer_rows.reset(edit notes.timers, timer.start(options, 0))
  } else {
    @timer_rows.update(edit notes.timers, vacant, kept: ~vacant, _ => timer.start(options, 0))
  }

  @sweep_later(page)
}

inline fn States.sweep_later(edit self, page: PageId) {
  if not replace(edit @is_to_sweep[page], true) { @to_sweep.push(page) }
}

// The object has to be a member.
pub inline fn States.cluster_of(self, object: ObjectId) -> ClusterId {
  @cluster_rows.get(@notes[page_of(object)].clusters, lane_of(object))
}

pub fn States.is_in(self, object: ObjectId, id: ClusterId) -> Bool {
  not is_loose(@flags[object]) and @cluster_of(object) == id
}

pub fn States.strikes(self, object: ObjectId) -> Strikes {
  timer.strikes(@timer_rows.get(@notes[page_of(object)].timers, lane_of(object)))
}

pub fn States.restart_wait(edit self, object: ObjectId, options: Options) {
  @flags[object] = fresh
  bit = bit_of(object)
  @timer_rows.update(edit @notes[page_of(object)].timers, bit, kept: ~bit, before => {
    timer.start(options, timer.strikes(before))
  })
}

// Puts claimed objects in a cluster. They're left listed, and with no other mark.
pub fn States.join(edit self, objects: [ObjectId], id: ClusterId, edit members: Members) {
  gather(objects, edit @notes, edit @joining_pages)
  if objects.size < page_size { members.others.reserve(objects.size) }
  for page in @joining_pages {
    edit notes = @notes[page]
    lanes = replace(edit notes.joining, 0)
    if lanes == all_lanes {
      @cluster_rows.reset(edit notes.clusters, id)
      @flags.chunk(page, page_size).fill(member | listed)
      members.whole_pages.push(page)
    } else {
      @cluster_rows.update(edit notes.clusters, lanes, kept: ~lanes, _ => id)
      each_lane(lanes, lane => {
        @flags[first_of(page) + lane] = member | listed
        members.others.push(u32(first_of(page) + lane))
      })
    }
  }

  @joining_pages.clear()
}

fn gather(objects: [ObjectId], edit notes: [PageNotes], edit touched: List<PageId>) {
  for object in objects {
    edit joining = notes[page_of(object)].joining
    if joining == 0 { touched.push(page_of(object)) }
    joining |= bit_of(object)
  }
}

pub fn States.unlist(edit self, members: Members) {
  for page in members.whole_pages {
    for edit flags in @flags.chunk(page, page_size) { flags &= ~listed }
  }

  @clear(listed, members.others)
}

// Makes the members loose, as their cluster is dissolved at the given age. They keep their marks.
// After a trace, those with no mark are about to be freed, so their waits don't matter.
pub fn States.release(
  edit self,
  members: Members,
  options: Options,
  age: Int,
  is_after_trace: Bool,
) {
  for page in members.whole_pages {
    for edit flags in @flags.chunk(page, page_size) { flags &= marked }
    @strike(page, all_lanes, options, age)
    @sweep_later(page)
  }

  for object in members.others {
    @flags[object] &= marked
    if @flags[object] == marked or not is_after_trace {
      @strike(page_of(object), bit_of(object), options, age)
    }

    @sweep_later(page_of(object))
  }
}

inline fn States.strike(edit self, page: PageId, lanes: Lanes, options: Options, age: Int) {
  @timer_rows.update(edit @notes[page].timers, lanes, kept: ~lanes, before => {
    timer.after_dissolving(before, options, age)
  })
}

// How many loose objects are stable after a sweep, and how many of those have just become so.
pub data Stable { all: Size = 0, newly: Size = 0 }

pub data Freed { page: PageId, lanes: Lanes }

// Frees the loose objects that aren't marked, and counts down the waits of the rest.
pub simd fn States.sweep(edit self, edit graph: Graph, edit freed: List<Freed>) -> Stable {
  freed.clear()
  var stable = Stable {}, kept = 0
  for at in 0..@to_sweep.size {
    page = @to_sweep[at]
    edit flags = @flags.chunk(page, page_size)
    members = masks.bitmask_x64(lane => not is_loose(flags[lane]))
    survivors = masks.bitmask_x64(lane => flags[lane] & marked != 0)
    was_ready = masks.bitmask_x64(lane => flags[lane] == ready | marked)
    for edit state in flags { state = after_sweep(state) }

    dead = graph.live(page) & ~members & ~survivors
    if dead != 0 {
      graph.free(page, dead)
      freed.push(Freed { page, lanes: dead })
    }

    edit timers = @notes[page].timers
    counting = survivors & ~was_ready
    @timer_rows.update(
      edit timers,
      counting,
      kept: members | was_ready,
      left => timer.count_down(left),
    )
    finished = @timer_rows.lanes_where(timers, counting, left => timer.wait(left) == 0)
    if finished == all_lanes {
      flags.fill(ready)
    } else {
      each_lane(finished, lane => { flags[lane] = ready })
    }

    stable.newly += finished.count_ones()
    stable.all += (finished | was_ready).count_ones()
    if survivors == 0 {
      @is_to_sweep[page] = false
    } else {
      @to_sweep[kept] = page
      kept += 1
    }
  }

  @to_sweep.truncate(kept)
  stable
}

inline fn after_sweep(flags: Flags) -> Flags {
  if not is_loose(flags) {
    flags
  } else if flags == ready | marked {
    ready
  } else if flags & marked != 0 {
    waiting
  } else {
    fresh
  }
}

pub fn States.clear(edit self, mark: Flags, objects: [ObjectId]) {
  for object in objects { @flags[object] &= ~mark }
}
