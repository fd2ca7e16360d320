// One search for clusters, done in steps. It goes through the same stages as summarizer.stet, but
// only proposes tasks, and has no say in whether a summary is sound.
//
// It's only of the objects that were ready when it began, and it carries on whatever changes, so
// that edits to some can't hold up the rest. What a change cuts off is left for the next search.

import ./allowance { Allowance }
import ./backoff { Strikes }
import ./clusters { Clusters, Growth }
import ./graph { Graph }
import ./holds { Holds }
import ./notes { ClusterId, Freed, Notes }
import ./object_set { ObjectSet }
import ./options { Options }
import ./pages { ObjectId }
import ./plan { Part, Plan }
import ./probe { Probe }
import ./seeds { Seeds }
import ./states
import ./strays { StrayOrder }
import ./summarizer { should_adopt }
import ./tree { smallest_branch }

pub type Task =
  // Make a cluster with this entry, of a few wanted objects.
  | start(ObjectId)
  // Add more to the cluster, which has this many settled exits.
  | grow(ClusterId, Size)
  // Bring the cluster's borders up to date.
  | tidy(ClusterId)

// Choosing what to do next takes about as long as so many steps, and so does setting up a part.
const steps_per_choice = 3
const steps_per_part = 8

// If regrouping makes a cluster, adopting is done again after it.
type Stage = forward | backward | adopting | regrouping | finishing | done

// A cluster that's taking in the rest of its part, or strays.
data Growing {
  entry: ObjectId,
  // How many of its part's objects it still lacks.
  missing: Int = 0,
  settled: Size = 0,
  // It has all its members, and one more look at its exits will drop the repeats.
  is_full: Bool = false,
}

pub type Planner {
  options: Options,
  pub readonly started_at: Int,
  stage: Stage = :forward,
  plan: Plan,
  unclaimed: Int,
  // What's left to guess from an earlier trace. Until there is one, the guesses are the latest's.
  guesses: List<ObjectId>? = none,
  next_guess: Size = 0,
  has_guessed: Bool = false,
  next_part: Part? = none,
  // How long the latest part has to be held if it loses its top, or none if it needn't be.
  hold_for: Int? = none,
  growing: Growing? = none,
  // The objects whose groups were too small.
  strays: ObjectSet = ObjectSet.new(),
  stray_order: StrayOrder = StrayOrder {},
  // How many of them the current stage has tried.
  tried: Size = 0,
  next_adopter: Size = 0,
  probe: Probe,
  has_regrouped: Bool = false,
  // The clusters with lower ids than this have yet to be tidied.
  untidy: Size = 0,
  // Some part's objects didn't all get into its cluster.
  pub readonly has_missed: Bool = false,
}

pub fn Planner.new(stable: Size, holds: Holds, options: Options, now: Int) -> Planner {
  var planner = Planner {
    options,
    started_at: now,
    plan: Plan.new(stable),
    unclaimed: stable,
    probe: Probe.new(options.min_size),
  }

  holds.add_to(edit planner.plan.claimed)

  // No step should have to move a huge list to make room.
  planner.stray_order.found.reserve(stable)
  planner
}

pub fn Planner.is_done(self) -> Bool { @stage is :done }

// Whether its entries may be poor for the scene as it is now, which last changed in that
// collection.
pub fn Planner.is_out_of_date(self, last_change: Int) -> Bool {
  @started_at < last_change or @has_guessed
}

// Ends the search early, unless it has chosen all its entries. Returns whether it did.
pub fn Planner.give_up(edit self) -> Bool {
  if @stage is not :forward { return false }
  @stage = :finishing
  @has_missed = true
  true
}

// A new object may be given a freed one's id.
pub fn Planner.forget(edit self, freed: [Freed]) {
  for each_page in freed {
    @plan.forget(each_page)
    @strays.remove_lanes(each_page.page, each_page.lanes)
  }
}

// The next trace is about to replace this one, and will come to its objects at other positions.
pub fn Planner.keep_guesses(edit self, traced: [ObjectId], notes: Notes) {
  if @stage is not :forward or @next_guess == 0 or @guesses is not none { return }
  rest = traced[@next_guess..]
  @guesses = rest.filter(object => notes.is_in_search(object) and not @plan.claimed.has(object))
  @next_guess = 0
}

// The objects that the current task may put in its cluster.
pub inline fn Planner.wanted(self) -> read ObjectSet {
  if @stage is :adopting { @strays } else { @plan.members }
}

// Returns none once the search is done, or the allowance is too small to go on. `left` is how many
// of the search's objects are still ready, and `traced` is what the last trace came to, in order.
pub fn Planner.next_task(
  edit self,
  edit seeds: Seeds,
  edit holds: Holds,
  graph: Graph,
  notes: Notes,
  clusters: Clusters,
  traced: [ObjectId],
  left: Size,
  now: Int,
  edit allowance: Allowance,
) -> Task? {
  claim allowance.objects == old allowance.objects
  claim if result is some(:start(entry)) {
    notes.flag(entry) == states.ready and allowance.objects >= 2
  }

  claim if result is some(:grow(id, _)) {
    clusters.is_in_use(id) and not clusters.status(id).is_dissolved
  }

  claim if result is some(:tidy(id)) { clusters.is_in_use(id) }

  while allowance.steps > 0 and not @is_done() {
    allowance.steps -= steps_per_choice
    if @growing is some(growing) {
      id = notes.cluster_of(growing.entry)
      if notes.flags[growing.entry] != states.entry or not clusters.stands(id) {
        @lose_top(growing.missing, edit holds, now)
        continue
      }

      if growing.is_full {
        allowance.steps = max(allowance.steps, clusters.table[id].exits.size)
      } else if allowance.objects == 0 {
        return none
      }

      return :grow(id, growing.settled)
    } else if @untidy > 0 and @should_tidy(left) {
      @untidy -= 1
      id = u32(@untidy)
      if clusters.statuses[id].has_exits and clusters.stands(id) { return :tidy(id) }
    } else if left == 0 or @stage is :finishing {
      @stage = :done
    } else if @next_part is some(part) {
      if notes.flags[part.top] != states.ready or not @plan.members.has(part.top) {
        if @hold_for is not none and not holds.note_false_start() { @hold_for = none }
        @lose_top(part.size, edit holds, now)
        continue
      }

      if allowance.objects < @options.min_size { return none }
      if @hold_for is not none { holds.note_start() }
      return :start(part.top)
    } else if not @plan.is_done() {
      part = @plan.next_part(graph, notes, @options, edit allowance.steps) else continue
      allowance.steps -= steps_per_part
      @take_part(part, seeds, notes)
    } else if @stage is :forward {
      @walk(edit seeds, graph, notes, clusters, traced, edit allowance.steps)
    } else if @stage is :backward {
      @try_next_stray(notes)
    } else if @stage is :regrouping {
      @probe_next_stray(graph, notes, edit allowance.steps)
    } else {
      @try_next_adopter(notes, clusters, edit allowance.steps)
    }
  }

  none
}

// Borders are best made once every neighbor is known. But the caller may stop once no object is
// left, so they're also made before the last part, and before the strays are taken in.
inline fn Planner.should_tidy(self, left: Size) -> Bool {
  left <= (@next_part?.size else 0)
    or (@stage is :adopting and @next_adopter == 0)
    or @stage is :finishing
}

inline fn Planner.walk(
  edit self,
  edit seeds: Seeds,
  graph: Graph,
  notes: Notes,
  clusters: Clusters,
  traced: [ObjectId],
  edit steps: Int,
) {
  if @unclaimed == 0 {
    @plan.claimed.remove_all(@strays)
    @strays.clear()
    @stage = :backward
  } else if seeds.next_found() is some(seed) {
    if notes.is_in_search(seed) { @plan.start(seed) }
  } else if not seeds.has_overrun(notes)
      and seeds.advance(graph, notes, clusters, has_budget: true) is some(links) {
    steps -= links
  } else {
    @guess(traced, notes)
  }
}

// Links or roots have changed, and the walk has missed some objects, as it does behind a long list
// that's replaced before it has all been read. A trace is never cut short, so they're tried in the
// order that it came to them, which puts a real way into each molecule first.
fn Planner.guess(edit self, traced: [ObjectId], notes: Notes) {
  order = if @guesses is some(kept) { kept[..] } else { traced }
  if order.get(@next_guess) is some(seed) {
    if notes.is_in_search(seed) { @plan.start(seed) }
    if not @plan.is_done() { @has_guessed = true }
    @next_guess += 1
  } else {
    @unclaimed = 0
  }
}

inline fn Planner.take_part(edit self, part: Part, seeds: Seeds, notes: Notes) {
  @unclaimed -= part.size
  if part.size >= @options.min_size {
    @next_part = part
    @hold_for = time_to_hold(part.size, notes.strikes(part.top), @options)
    return
  }

  @strays.add_all(@plan.members)
  if @stage is :forward {
    // The top leads to the rest for now, but may be gone by its turn.
    @plan.members.for_each(member => if member != part.top { @stray_order.found.push(member) })
    @stray_order.found.push(part.top)
    if seeds.are_steady() { @stray_order.steady = @stray_order.found.size }
  } else if @stage is :regrouping {
    @plan.claimed.remove_all(@plan.members)
  }
}

// A part is only over the target size if it's a container with many small branches. Those are no
// better off with it once it's restless, since they'd be cut off anyway.
inline fn time_to_hold(size: Size, strikes: Strikes, options: Options) -> Int? {
  if size <= options.target_size or smallest_branch(strikes, options) == options.min_size {
    return none
  }

  backoff.wait_for(options, backoff.strikes_after_dissolving(options, strikes, age: 0))
}

inline fn Planner.try_next_stray(edit self, notes: Notes) {
  if @stray_order.get(@tried) is some(seed) {
    @tried += 1
    if notes.is_in_search(seed) { @plan.start(seed) }
  } else {
    @stage = :adopting
  }
}

inline fn Planner.probe_next_stray(edit self, graph: Graph, notes: Notes, edit steps: Int) {
  if @stray_order.get(@tried) is some(seed) {
    is_top = @probe.leads_to_enough_within(edit steps, seed, graph, notes, object => {
      notes.is_in_search(object) and not @plan.claimed.has(object)
    }) else return

    @tried += 1
    if is_top and notes.is_in_search(seed) {
      @plan.start(seed)
      @has_regrouped = true
    }
  } else {
    @next_adopter = 0
    @stage = if @has_regrouped { :adopting } else { :finishing }
  }
}

inline fn Planner.try_next_adopter(edit self, notes: Notes, clusters: Clusters, edit steps: Int) {
  if @next_adopter == clusters.table.size {
    @plan.claimed.remove_all(@strays)
    @tried = 0
    @stage = if @has_regrouped { :finishing } else { :regrouping }
    return
  }

  id = u32(@next_adopter)
  @next_adopter += 1
  if not (clusters.statuses[id].has_exits and clusters.stands(id)) { return }
  steps -= clusters.exits_to_check(id)
  if should_adopt(clusters, id, exit => notes.flags[exit] == states.ready and @strays.has(exit)) {
    @growing = Growing { entry: clusters.statuses[id].entry }
  }
}

// The caller has done a :start, and found this many members. Too few make no cluster.
pub fn Planner.note_start(edit self, size: Size, clusters: Clusters) {
  part = @next_part.take() else panic("the task was to start it")
  if size < @options.min_size {
    @end_part(part.size)
    return
  }

  @untidy = clusters.table.size
  if size < part.size {
    @growing = Growing { entry: part.top, missing: part.size - size }
  }
}

// The caller has done a :grow, and the cluster has this many exits now.
pub fn Planner.note_growth(edit self, growth: Growth, exits: Size, clusters: Clusters) {
  before = @growing else panic("the task was to grow it")
  (entry, missing) = (before.entry, before.missing - growth.added.size)
  @untidy = clusters.table.size
  if growth.settled < exits {
    @growing = Growing { entry, missing, settled: growth.settled }
  } else if before.settled > 0 {
    @growing = Growing { entry, missing, is_full: true }
  } else {
    @end_part(missing)
  }
}

// The part's top has been written to or freed, or its half-built cluster has been dissolved.
fn Planner.lose_top(edit self, missing: Int, edit holds: Holds, now: Int) {
  if missing > 0 and @hold_for is some(wait) {
    holds.add(@plan.members, until: now + wait)
    @end_part(missing: 0)
  } else {
    @end_part(missing)
  }
}

fn Planner.end_part(edit self, missing: Int) {
  @next_part = none
  @growing = none
  if missing > 0 { @has_missed = true }
}
