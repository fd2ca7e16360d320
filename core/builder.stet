// The cluster that a search under a budget is working on. It proposes the tasks that start and grow
// it, and gives it up if a write or a collection takes its top away meanwhile.

import ./allowance { Allowance }
import ./backoff { Strikes }
import ./clusters { Clusters, Growth }
import ./holds { Holds }
import ./notes { ClusterId, Notes }
import ./object_set { ObjectSet }
import ./options { Options }
import ./pages { ObjectId }
import ./plan { Part }
import ./states
import ./tree { smallest_branch }

pub type Task =
  // Make a cluster with this entry, of a few wanted objects.
  | start(ObjectId)
  // Add more to the cluster, which has this many settled exits.
  | grow(ClusterId, Size)
  // Bring the cluster's borders up to date.
  | tidy(ClusterId)

// A cluster that's taking in the rest of its part, or strays.
data Growing {
  entry: ObjectId,
  // How many of its part's objects it still lacks.
  missing: Int = 0,
  settled: Size = 0,
  // It has all its members, and one more look at its exits will drop the repeats.
  is_full: Bool = false,
}

type Work = idle | planned(Part) | growing(Growing)

pub type Builder {
  work: Work = :idle,
  // How long the latest part has to be held if it loses its top, or none if it needn't be.
  hold_for: Int? = none,
  // Some part's objects didn't all get into its cluster.
  pub readonly has_missed: Bool = false,
}

pub fn Builder.new() -> Builder { Builder {} }

pub inline fn Builder.is_busy(self) -> Bool { @work is not :idle }

pub inline fn Builder.is_growing(self) -> Bool { @work is :growing(_) }

// How many objects are in the part whose cluster has yet to be started.
pub inline fn Builder.planned_size(self) -> Size {
  if @work is :planned(part) { part.size } else { 0 }
}

pub inline fn Builder.take_part(edit self, part: Part, notes: Notes, options: Options) {
  @work = :planned(part)
  @hold_for = time_to_hold(part.size, notes.strikes(part.top), options)
}

// A part is only over the target size if it's a container with many small branches. Those are no
// better off with it once it's restless, since they'd be cut off anyway.
inline fn time_to_hold(size: Size, strikes: Strikes, options: Options) -> Int? {
  if size <= options.target_size or smallest_branch(strikes, options) == options.min_size {
    return none
  }

  backoff.wait_for(options, backoff.strikes_after_dissolving(options, strikes, age: 0))
}

// The cluster with this entry is to take in strays.
pub inline fn Builder.take_adopter(edit self, entry: ObjectId) {
  @work = :growing(Growing { entry })
}

// `members` are the latest part's. Returns none if the allowance is too small, or if the top has
// been lost, in which case it's no longer busy.
pub inline fn Builder.next_task(
  edit self,
  members: ObjectSet,
  edit holds: Holds,
  notes: Notes,
  clusters: Clusters,
  options: Options,
  now: Int,
  edit allowance: Allowance,
) -> Task? {
  match @work {
    :idle => none
    :planned(part) => @start(part, members, edit holds, notes, options, now, allowance)
    :growing(growing) => @grow(growing, members, edit holds, notes, clusters, now, edit allowance)
  }
}

inline fn Builder.start(
  edit self,
  part: Part,
  members: ObjectSet,
  edit holds: Holds,
  notes: Notes,
  options: Options,
  now: Int,
  allowance: Allowance,
) -> Task? {
  if notes.flags[part.top] != states.ready or not members.has(part.top) {
    if @hold_for is not none and not holds.note_false_start() { @hold_for = none }
    @lose_top(part.size, members, edit holds, now)
    return none
  }

  if allowance.objects < options.min_size { return none }
  if @hold_for is not none { holds.note_start() }
  :start(part.top)
}

inline fn Builder.grow(
  edit self,
  growing: Growing,
  members: ObjectSet,
  edit holds: Holds,
  notes: Notes,
  clusters: Clusters,
  now: Int,
  edit allowance: Allowance,
) -> Task? {
  id = notes.cluster_of(growing.entry)
  if notes.flags[growing.entry] != states.entry or not clusters.stands(id) {
    @lose_top(growing.missing, members, edit holds, now)
    return none
  }

  if growing.is_full {
    allowance.steps = max(allowance.steps, clusters.table[id].exits.size)
  } else if allowance.objects == 0 {
    return none
  }

  :grow(id, growing.settled)
}

// The caller has done a :start, and found this many members. Too few make no cluster.
pub inline fn Builder.note_start(edit self, size: Size, options: Options) {
  :planned(part) = @work else panic("the task was to start it")
  if size < options.min_size {
    @finish(missing: part.size)
  } else if size < part.size {
    @work = :growing(Growing { entry: part.top, missing: part.size - size })
  } else {
    @finish(missing: 0)
  }
}

// The caller has done a :grow, and the cluster has this many exits now.
pub inline fn Builder.note_growth(edit self, growth: Growth, exits: Size) {
  :growing(before) = @work else panic("the task was to grow it")
  (entry, missing) = (before.entry, before.missing - growth.added.size)
  if growth.settled < exits {
    @work = :growing(Growing { entry, missing, settled: growth.settled })
  } else if before.settled > 0 {
    @work = :growing(Growing { entry, missing, is_full: true })
  } else {
    @finish(missing)
  }
}

// The part's top has been written to or freed, or its half-built cluster has been dissolved.
fn Builder.lose_top(edit self, missing: Int, members: ObjectSet, edit holds: Holds, now: Int) {
  if missing > 0 and @hold_for is some(wait) {
    holds.add(members, until: now + wait)
    @finish(missing: 0)
  } else {
    @finish(missing)
  }
}

fn Builder.finish(edit self, missing: Int) {
  @work = :idle
  if missing > 0 { @has_missed = true }
}
