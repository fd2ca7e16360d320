// One search for clusters, done in steps. It goes through the same stages as summarizer.stet, in
// the order that stages.stet gives, but only proposes tasks, and has no say in whether a summary is
// sound.
//
// It's only of the objects that were ready when it began, and it carries on whatever changes, so
// that edits to some can't hold up the rest. What a change cuts off is left for the next search.

import ./allowance { Allowance }
import ./builder { Builder, Task }
import ./clusters { Clusters, Growth }
import ./graph { Graph }
import ./guesses { Guesses }
import ./holds { Holds }
import ./notes { ClusterId, Freed, Notes }
import ./object_set { ObjectSet }
import ./options { Options }
import ./pages { ObjectId }
import ./plan { Plan }
import ./probe { Probe }
import ./seeds { Seeds }
import ./stages { Stages }
import ./states
import ./strays { StrayOrder }
import ./summarizer { should_adopt }

// Choosing what to do next takes about as long as so many steps, and so does setting up a part.
const steps_per_choice = 3
const steps_per_part = 8

pub type Planner {
  options: Options,
  pub readonly started_at: Int,
  stages: Stages = Stages.new(),
  // A stage's seed is grown into a tree, whose parts go to the builder or become strays.
  plan: Plan,
  builder: Builder = Builder.new(),
  strays: ObjectSet = ObjectSet.new(),
  stray_order: StrayOrder = StrayOrder {},
  // How many objects the forward stage has yet to find.
  unclaimed: Int,
  guesses: Guesses = Guesses.new(),
  probe: Probe,
  // The clusters with lower ids than this have yet to be tidied.
  untidy: Size = 0,
}

pub fn Planner.new(stable: Size, holds: Holds, options: Options, now: Int) -> Planner {
  var planner = Planner {
    options,
    started_at: now,
    plan: Plan.new(stable),
    unclaimed: stable,
    probe: Probe.new(options.min_size),
  }

  holds.add_to(edit planner.plan.claimed)

  // No step should have to move a huge list to make room.
  planner.stray_order.found.reserve(stable)
  planner
}

pub fn Planner.is_done(self) -> Bool { @stages.current is :done }

// Whether it has left objects that another search should try.
pub fn Planner.has_missed(self) -> Bool { @builder.has_missed or @stages.was_given_up }

// Whether its entries may be poor for the scene as it is now, which last changed in that
// collection.
pub fn Planner.is_out_of_date(self, last_change: Int) -> Bool {
  @started_at < last_change or @guesses.were_used
}

// Ends the search early, unless it has chosen all its entries. Returns whether it did.
pub fn Planner.give_up(edit self) -> Bool { @stages.give_up() }

// A new object may be given a freed one's id.
pub fn Planner.forget(edit self, freed: [Freed]) {
  for each_page in freed {
    @plan.forget(each_page)
    @strays.remove_lanes(each_page.page, each_page.lanes)
  }
}

// The next trace is about to replace this one.
pub fn Planner.keep_guesses(edit self, traced: [ObjectId], notes: Notes) {
  if @stages.current is :forward { @guesses.keep(traced, @plan.claimed, notes) }
}

// The objects that the current task may put in its cluster.
pub inline fn Planner.wanted(self) -> read ObjectSet {
  if @stages.is_adopting() { @strays } else { @plan.members }
}

// Returns none once the search is done, or the allowance is too small to go on. `left` is how many
// of the search's objects are still ready, and `traced` is what the last trace came to, in order.
pub fn Planner.next_task(
  edit self,
  edit seeds: Seeds,
  edit holds: Holds,
  graph: Graph,
  notes: Notes,
  clusters: Clusters,
  traced: [ObjectId],
  left: Size,
  now: Int,
  edit allowance: Allowance,
) -> Task? {
  claim allowance.objects == old allowance.objects
  claim if result is some(:start(entry)) {
    notes.flag(entry) == states.ready and allowance.objects >= 2
  }

  claim if result is some(:grow(id, _)) {
    clusters.is_in_use(id) and not clusters.status(id).is_dissolved
  }

  claim if result is some(:tidy(id)) { clusters.is_in_use(id) }

  while allowance.steps > 0 and not @is_done() {
    allowance.steps -= steps_per_choice
    match @next_job(left) {
      :build => {
        task = @builder.next_task(
          @plan.members,
          edit holds,
          notes,
          clusters,
          @options,
          now,
          edit allowance,
        )
        if @builder.is_busy() { return task }
      }
      :tidy => if @tidy(clusters) is some(id) { return :tidy(id) }
      :end => @stages.end()
      :plan => @plan_part(seeds, graph, notes, edit allowance.steps)
      :search => @search(edit seeds, graph, notes, clusters, traced, edit allowance.steps)
    }
  }

  none
}

// The stage only goes on once all that it has found so far has been planned and built.
type Job = build | tidy | end | plan | search

inline fn Planner.next_job(self, left: Size) -> Job {
  if @builder.is_growing() { return :build }
  if @untidy > 0 and @should_tidy(left) { return :tidy }
  if left == 0 or @stages.current is :finishing { return :end }
  if @builder.is_busy() { return :build }
  if @plan.is_done() { :search } else { :plan }
}

// Moves on by one cluster, and returns it if it may have borders.
inline fn Planner.tidy(edit self, clusters: Clusters) -> ClusterId? {
  @untidy -= 1
  id = u32(@untidy)
  if clusters.statuses[id].has_exits and clusters.stands(id) { id } else { none }
}

// Borders are best made once every neighbor is known. But the caller may stop once no object is
// left, so they're also made before the last part, and before the strays are taken in.
inline fn Planner.should_tidy(self, left: Size) -> Bool {
  left <= @builder.planned_size()
    or (@stages.is_adopting() and @stages.turn == 0)
    or @stages.current is :finishing
}

// Works on the current tree, until it has a part for the builder or a group of strays.
inline fn Planner.plan_part(edit self, seeds: Seeds, graph: Graph, notes: Notes, edit steps: Int) {
  part = @plan.next_part(graph, notes, @options, edit steps) else return
  steps -= steps_per_part
  @unclaimed -= part.size
  if part.size >= @options.min_size {
    @builder.take_part(part, notes, @options)
    return
  }

  @strays.add_all(@plan.members)
  if @stages.current is :forward {
    // The top leads to the rest for now, but may be gone by its turn.
    @plan.members.for_each(member => if member != part.top { @stray_order.found.push(member) })
    @stray_order.found.push(part.top)
    if seeds.are_steady() { @stray_order.steady = @stray_order.found.size }
  } else if @stages.current is :regrouping {
    @plan.claimed.remove_all(@plan.members)
  }
}

// Takes one step of the current stage.
inline fn Planner.search(
  edit self,
  edit seeds: Seeds,
  graph: Graph,
  notes: Notes,
  clusters: Clusters,
  traced: [ObjectId],
  edit steps: Int,
) {
  match @stages.current {
    :forward => @try_forward(edit seeds, graph, notes, clusters, traced, edit steps)
    :backward => @try_backward(notes)
    :adopting | :adopting_again => @adopt(notes, clusters, edit steps)
    :regrouping => @regroup(graph, notes, edit steps)
    :finishing | :done => {}
  }
}

inline fn Planner.try_forward(
  edit self,
  edit seeds: Seeds,
  graph: Graph,
  notes: Notes,
  clusters: Clusters,
  traced: [ObjectId],
  edit steps: Int,
) {
  if @unclaimed == 0 {
    @plan.claimed.remove_all(@strays)
    @strays.clear()
    @stages.move_on()
  } else if seeds.next_found() is some(seed) {
    if notes.is_in_search(seed) { @plan.start(seed) }
  } else if not seeds.has_overrun(notes) and seeds.advance(graph, notes, clusters) is some(links) {
    steps -= links
  } else if @guesses.next(traced) is some(seed) {
    if notes.is_in_search(seed) { @plan.start(seed) }
    if not @plan.is_done() { @guesses.were_used = true }
  } else {
    @unclaimed = 0
  }
}

inline fn Planner.try_backward(edit self, notes: Notes) {
  if @stray_order.get(@stages.turn) is some(seed) {
    @stages.turn += 1
    if notes.is_in_search(seed) { @plan.start(seed) }
  } else {
    @stages.move_on()
  }
}

inline fn Planner.adopt(edit self, notes: Notes, clusters: Clusters, edit steps: Int) {
  if @stages.turn == clusters.table.size {
    @plan.claimed.remove_all(@strays)
    @stages.move_on()
    return
  }

  id = u32(@stages.turn)
  @stages.turn += 1
  if not (clusters.statuses[id].has_exits and clusters.stands(id)) { return }
  steps -= clusters.exits_to_check(id)
  if should_adopt(clusters, id, exit => notes.flags[exit] == states.ready and @strays.has(exit)) {
    @builder.take_adopter(clusters.statuses[id].entry)
  }
}

inline fn Planner.regroup(edit self, graph: Graph, notes: Notes, edit steps: Int) {
  if @stray_order.get(@stages.turn) is some(seed) {
    is_top = @probe.leads_to_enough_within(edit steps, seed, graph, notes, object => {
      notes.is_in_search(object) and not @plan.claimed.has(object)
    }) else return

    @stages.turn += 1
    if is_top and notes.is_in_search(seed) {
      @plan.start(seed)
      @stages.has_regrouped = true
    }
  } else {
    @stages.move_on()
  }
}

// The caller has done a :start, and found this many members. Too few make no cluster.
pub fn Planner.note_start(edit self, size: Size, clusters: Clusters) {
  @builder.note_start(size, @options)
  if size >= @options.min_size { @untidy = clusters.table.size }
}

// The caller has done a :grow, and the cluster has this many exits now.
pub fn Planner.note_growth(edit self, growth: Growth, exits: Size, clusters: Clusters) {
  @builder.note_growth(growth, exits)
  @untidy = clusters.table.size
}
