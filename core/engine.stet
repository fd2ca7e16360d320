// The collector without its users' values or handles: allocation, writes and a collection's phases.

part proofs/engine

import ./allowance { Allowance }
import ./backlog { Backlog }
import ./backoff
import ./clusters { Clusters }
import ./graph { Graph, Version, is_well_formed }
import ./link_pool { Block, most_in_small_object }
import ./notes { ClusterId, Freed, Notes, Stable, is_freed }
import ./pages { ObjectId, PageId }
import ./options { Options }
import ./pacer { Pacer }
import ./report { Progress, Report }
import ./roots { Roots }
import ./scene {
  Scene, agree_on, has_only_reachable, is_reachable, is_whole, link_in, links_to, slots_in,
  targets_are_reachable, with_link,
}
import ./seeds { Seeds }
import ./states
import ./summarizer
import ./trace { Trace }

// The large object that was last written to since the last collection. The barrier has seen it.
data Container { object: ObjectId = pages.no_object, version: Version = 0, block: Block = Block {} }

pub type Engine {
  pub readonly options: Options,
  pub readonly graph: Graph = Graph.new(),
  notes: Notes = Notes.new(),
  clusters: Clusters = Clusters.new(),
  container: Container = Container {},
  tracer: Trace = Trace.new(),
  pacer: Pacer = Pacer.new(),
  seeds: Seeds = Seeds.new(),
  backlog: Backlog = Backlog.new(),
  collections: Int = 0,
  last_roots: Roots = Roots.new(),
  // A root has lasted, for all the objects that have become stable since the last search, if it has
  // been listed since this collection. It's none until one has.
  lasting_since: Int? = none,
  // The latest collection that has other roots than the one before, or a survivor's changed link.
  last_change: Int = 0,
  // What the last collection freed.
  pub readonly freed: List<Freed> = [],
  // What the last call with a budget put in clusters.
  joined: ProofOnly<List<ObjectId>> = proof_only([]),
}

pub fn Engine.new(options: Options) -> Engine {
  claim result.is_valid() and every object: ObjectId { not result.graph.scene.has(object) }
  claim result.options == options and result.is_as_new()

  Engine { options }
}

// Frees every object, and starts again with nothing but the options and the ids' generations.
pub fn Engine.clear(edit self) {
  proved require @is_valid()
  claim @is_valid() and @is_as_new() and @options == old @options
  claim identical(@graph.versions, old @graph.versions)

  @graph.clear()
  self = Engine { options: @options, graph: @graph }
}

// Clearing frees at least this much memory. spare_memory.stet says why it must never be more.
pub fn Engine.least_bytes(self) -> Size {
  @graph.least_bytes() + @notes.least_bytes() + @clusters.least_bytes() + @tracer.least_bytes()
}

// Prepares for one object, or returns false if there's no room.
pub fn Engine.make_room(edit self, slot_count: Size) -> Bool {
  proved require @is_valid()
  claim if result { @graph.is_ready_for(slot_count) } else { identical(self, old self) }
  claim @is_valid() and @keeps_entries(old self)

  room = @graph.make_room(slot_count)
  if room is :opened(page, vacant) { @notes.open_page(page, vacant, @options) }
  room is not :full
}

pub inline fn Engine.add(edit self, slot_count: Size) -> (ObjectId, Version) {
  proved require @is_valid() and @graph.is_ready_for(slot_count)
  claim @is_valid() and @keeps_entries(old self)
  claim @graph.has_added(old @graph, result.0, result.1, slot_count)

  added = @graph.add(slot_count)
  proof summaries_stay_sound(@clusters, @clusters, (old @graph).scene, @graph.scene)
  added
}

// Stores a link if that's quick and the write barrier would have nothing to do, which is so for
// most writes while a scene is being built.
pub inline fn Engine.set_link_quickly(
  edit self,
  object: ObjectId,
  version: Version,
  slot: Int,
  target: ObjectId,
) -> Bool {
  proved require @is_valid() and is_well_formed(object, version)
  proved require target == pages.no_object or @graph.scene.has(target)
  claim if result {
    (old @graph).names(object, version)
      and 0 <= slot < slots_in((old @graph).scene, object)
      and @is_valid()
      and @has_written(old self, object, slot, target)
  } else {
    identical(self, old self)
  }

  if object == @container.object and version == @container.version {
    if not 0 <= slot < @container.block.size { return false }
    _ = @graph.set_link(object, @container.block, slot, target)
  } else if not (@graph.is_stamped(object, version) and @graph.set_new_link(object, slot, target)) {
    return false
  }

  proof write_keeps_whole((old @graph).scene, object, slot, target)
  proof summaries_stay_sound(@clusters, @clusters, (old @graph).scene, @graph.scene)
  true
}

// This is the write barrier.
pub inline fn Engine.set_link(
  edit self,
  object: ObjectId,
  version: Version,
  slot: Int,
  target: ObjectId,
) {
  proved require @is_valid() and @graph.names(object, version)
  proved require 0 <= slot < slots_in(@graph.scene, object)
  proved require target == pages.no_object or @graph.scene.has(target)
  claim @is_valid() and @has_written(old self, object, slot, target)

  block = @graph.block(object)
  proof write_keeps_whole(@graph.scene, object, slot, target)
  if @graph.set_link(object, block, slot, target) != target {
    if @notes.flags[object] != states.fresh { @note_write(object) }
    if block.size > most_in_small_object { @container = Container { object, version, block } }
  }

  proof summaries_stay_sound(old @clusters, @clusters, (old @graph).scene, @graph.scene)
}

fn Engine.note_write(edit self, object: ObjectId) {
  proved require @is_consistent() and @graph.scene.has(object)
  claim @is_consistent() and @has_noted_write(object)
  claim every id: ClusterId {
    is_its_cluster = (old @notes).is_member(object) and id == (old @notes).cluster_number(object)
    @clusters.status(id).is_dissolved == (is_its_cluster or (old @clusters).status(id).is_dissolved)
  }

  claim every other: ObjectId {
    entry = (old self).entry_for(other)
    @entry_for(other) == if entry == (old self).entry_for(object) { none } else { entry }
  }

  @last_change = @collections + 1
  if states.is_loose(@notes.flags[object]) {
    if @notes.flags[object] == states.ready { @backlog.note_write(object, @notes) }
    @notes.restart_wait(object, @options)
  } else {
    @clusters.dissolve(@notes.cluster_of(object))
  }
}

// Returns the entry of the cluster whose summary covers the object, if there is one.
pub fn Engine.entry_of(self, object: ObjectId) -> ObjectId? {
  proved require @is_valid() and @graph.scene.has(object)
  claim result == @entry_for(object)
  claim if result is some(entry) { @graph.scene.has(entry) }

  if states.is_loose(@notes.flags[object]) { return none }
  status = @clusters.statuses[@notes.cluster_of(object)]
  if status.is_dissolved { none } else { status.entry }
}

// Frees all that the roots don't lead to, and lists those objects in `freed`.
pub fn Engine.collect(edit self, roots: List<ObjectId>) -> Report {
  spec before = (old @graph).scene

  proved require @is_valid() and every root in roots { @graph.scene.has(root) }
  claim @is_valid() and has_only_reachable(before, roots, @graph.scene)
  claim result.survivors == @graph.scene.size()
    and result.freed == before.size() - @graph.scene.size()
  claim every object: ObjectId {
    is_freed(@freed, object) == (before.has(object) and not @graph.scene.has(object))
  }

  claim if @options.summary_budget is some(budget) {
    result.newly_summarized <= budget and @has_added_at_most(old self, result.newly_summarized)
  }

  objects_before = @graph.count()
  clusters_before = @clusters.in_use.size

  @backlog.note_collection(@tracer.order(), @notes)
  @prepare()
  visits = @tracer.run(@graph, edit @notes, edit @clusters, roots)
  has_new_roots = @last_roots.replace(roots, @collections)
  if has_new_roots { @last_change = @collections }
  stable = @sweep(proof_only(roots))
  if stable.newly > 0 {
    since = @collections - backoff.collections_to_last(@options, stable.strikes) + 1
    @lasting_since = min(since, @lasting_since else since)
  }

  clusters_dissolved = clusters_before - @clusters.in_use.size
  should_search = @pacer.should_search(stable.newly, stable.all, @collections)
  @backlog.note_sweep(stable, @freed, should_search, @collections)
  if @backlog.is_searching() {
    @seeds.forget(@freed)
    if has_new_roots and @seeds.note_roots(roots) { @backlog.note_lost_root() }
  }

  newly_summarized = match @options.summary_budget {
    some(budget) => @summarize_within(budget)
    none if @backlog.is_unfinished() => @summarize_within(allowance.no_limit)
    none => if should_search { @summarize(stable.all) } else { 0 }
  }

  Report {
    survivors: @graph.count(),
    freed: objects_before - @graph.count(),
    visits,
    clusters_accepted: @tracer.accepted.size,
    clusters_dissolved,
    newly_summarized,
    has_work_left: @backlog.has_work(),
  }
}

// Works on summaries between collections, by the last one's roots.
pub fn Engine.summarize_while_idle(edit self, budget: Size) -> Progress {
  proved require @is_valid()
  claim @is_valid() and result.summarized <= budget and @has_added(old self, result.summarized)

  @joined = proof_only([])
  if @collections == 0 { return Progress { summarized: 0, has_work_left: false } }
  if budget > 0 { @backlog.request() }
  summarized = @summarize_within(budget)
  Progress { summarized, has_work_left: @backlog.has_work() }
}

// Ends the shortcuts for writes, and gets rid of the summaries that writes have dissolved.
inline fn Engine.prepare(edit self) {
  proved require @is_valid()
  claim @is_collecting() and @notes.has_no_marks() and @clusters.are_at_rest()
  claim every object: ObjectId {
    if @notes.is_member(object) { (old self).entry_for(object) is not none }
  }

  @collections += 1
  @container = Container {}
  @graph.close_pages()
  @clusters.release_dissolved(edit @notes, @options, @collections)
}

// Frees what the trace didn't keep.
inline fn Engine.sweep(edit self, roots: ProofOnly<List<ObjectId>>) -> Stable {
  spec before = (old @graph).scene

  proved require @is_collecting()
  proved require trace.has_kept_reachable(@graph.scene, roots, @notes, @clusters)
  claim @can_summarize() and has_only_reachable(before, roots, @graph.scene)
  claim every object: ObjectId {
    if @notes.is_member(object) { (old @notes).is_member(object) }
  }

  claim every object: ObjectId {
    is_freed(@freed, object) == (before.has(object) and not @graph.scene.has(object))
  }

  @clusters.sweep(edit @notes, @options, @collections, max(@last_change, @backlog.last_doubt))
  prove every object: ObjectId {
    if before.has(object) {
      @notes.survives(object) == is_reachable(before, roots, object)
    }
  }

  spec released = @notes
  stable = @notes.sweep(edit @graph, edit @freed)
  prove has_only_reachable(before, roots, @graph.scene)
  prove every object: ObjectId {
    if released.is_member(object) {
      @notes.flag(object) == released.flag(object)
    } else {
      not @notes.is_member(object)
    }
  }

  proof collection_keeps_whole(before, roots, @graph.scene)
  proof summaries_stay_sound(old @clusters, @clusters, before, @graph.scene)
  stable
}

fn Engine.summarize(edit self, stable: Size) -> Size {
  proved require @can_summarize()
  claim @can_summarize()

  @start_walk(has_budget: false)

  // No guess will miss the trace's order. No search under a budget is unfinished, and this one
  // tries every stable object, so the next only begins after another collection has traced again.
  var scratch = @tracer.lend_queue()
  joined = summarizer.summarize(
    @graph,
    edit @notes,
    edit @clusters,
    edit @seeds,
    edit scratch,
    stable,
    @options,
    @collections,
  )
  @tracer.return_queue(scratch)
  @backlog.note_whole_search(joined)
  joined
}

// Carries on with the search that's under way, and with any that's due after it.
fn Engine.summarize_within(edit self, budget: Size) -> Size {
  proved require @graph.is_valid() and @clusters.can_grow(@notes, @graph.scene, @collections)
  proved require @notes.has_no_marks()
  claim @clusters.can_grow(@notes, @graph.scene, @collections) and @notes.has_no_marks()
  claim result <= budget and @joined.size == result
  claim @notes.has_only_joined(old @notes, @joined) and @clusters.keeps_statuses(old @clusters)

  var left = Allowance(budget)
  @joined = proof_only([])
  while left.steps > 0 {
    if not @backlog.is_searching() {
      if not @backlog.is_due() { break }

      @start_walk(has_budget: true)
      @seeds.reserve(@graph.count())
      @backlog.start(@options, @collections)
    }

    more = @backlog.work(
      @graph,
      edit @notes,
      edit @clusters,
      edit @seeds,
      @tracer.order(),
      edit left,
      @options,
      @collections,
      @last_change,
    )
    @joined = proof_only(@joined + more)
    if @backlog.is_searching() { break }
  }

  budget - left.objects
}

// Every search begins with this.
inline fn Engine.start_walk(edit self, has_budget: Bool) {
  // Only the newly stable objects ask a root to be older than this collection.
  var since = @collections
  if not @backlog.wants_only_missed() {
    @notes.note_search()
    @pacer.note_search(@collections)
    since = @lasting_since.take() else since
  }

  since = @backlog.take_since(since, @options, @collections)

  // A budget spreads the cost of a thorough walk, and no trace may have seen the latest clusters.
  // Any walk is thorough once some objects have been dissolved so often that their wait can't grow.
  is_thorough = has_budget or @collections - since > @options.longest_wait
  @seeds.start(@last_roots.rank(since), is_thorough, has_budget)
}
