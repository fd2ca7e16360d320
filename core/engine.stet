// The collector without its users' values or handles: allocation, writes and a collection's phases.

import ./clusters { Clusters }
import ./graph { Graph, Version }
import ./link_pool { Block, most_in_small_object }
import ./pages { ObjectId }
import ./options { Options }
import ./pacer { Pacer }
import ./report { Report }
import ./states { Freed, States }
import ./summarizer
import ./trace { Trace }

// The large object that was last written to since the last collection. The barrier has seen it.
data Container { object: ObjectId = pages.no_object, version: Version = 0, block: Block = Block {} }

pub type Engine {
  options: Options,
  pub readonly graph: Graph = Graph.new(),
  notes: States = States.new(),
  clusters: Clusters = Clusters.new(),
  container: Container = Container {},
  tracer: Trace = Trace.new(),
  pacer: Pacer = Pacer.new(),
  collections: Int = 0,
  last_roots: List<ObjectId> = [],
  // The latest collection that has other roots than the one before, or a survivor's changed link.
  last_change: Int = 0,
  // What the last collection freed.
  pub readonly freed: List<Freed> = [],
}

// Only a collection frees an object, and it forgets the container, so this is always true.
pub spec fn Engine.is_container_current(self) -> Bool {
  @container.block.size == 0
    or (@graph.has(@container.object, @container.version)
      and @graph.slot_count(@container.object) == @container.block.size)
}

pub fn Engine.new(options: Options) -> Engine { Engine { options } }

// Prepares for one object, or returns false if there's no room.
pub fn Engine.make_room(edit self, slot_count: Size) -> Bool {
  claim result or identical(self, old self)

  room = @graph.make_room(slot_count)
  if room is :opened(page, vacant) { @notes.open_page(page, vacant, @options) }
  room is not :full
}

pub inline fn Engine.add(edit self, slot_count: Size) -> (ObjectId, Version) {
  @graph.add(slot_count)
}

// Stores a link if that's quick and the write barrier would have nothing to do, which is so for
// most writes while a scene is being built. The target has to exist.
pub inline fn Engine.set_link_quickly(
  edit self,
  object: ObjectId,
  version: Version,
  slot: Int,
  target: ObjectId,
) -> Bool {
  if object == @container.object and version == @container.version {
    if not 0 <= slot < @container.block.size { return false }
    _ = @graph.set_link(object, @container.block, slot, target)
    return true
  }

  @graph.is_stamped(object, version) and @graph.set_new_link(object, slot, target)
}

// This is the write barrier. The object has to have the slot.
pub inline fn Engine.set_link(
  edit self,
  object: ObjectId,
  version: Version,
  slot: Int,
  target: ObjectId,
) {
  block = @graph.block(object)
  if @graph.set_link(object, block, slot, target) == target { return }
  if block.size > most_in_small_object { @container = Container { object, version, block } }
  if @notes.flags[object] != states.fresh { @note_write(object) }
}

fn Engine.note_write(edit self, object: ObjectId) {
  @last_change = @collections + 1
  if states.is_loose(@notes.flags[object]) {
    @notes.restart_wait(object, @options)
  } else {
    @clusters.dissolve(@notes.cluster_of(object))
  }
}

// Returns the entry of the cluster whose summary covers the object, if there is one.
pub fn Engine.entry_of(self, object: ObjectId) -> ObjectId? {
  if states.is_loose(@notes.flags[object]) { return none }
  status = @clusters.statuses[@notes.cluster_of(object)]
  if status.is_dissolved { none } else { status.entry }
}

// Frees all that the roots don't lead to, and lists those objects in `freed`.
pub fn Engine.collect(edit self, take roots: List<ObjectId>) -> Report {
  @collections += 1
  objects_before = @graph.count()
  clusters_before = @clusters.in_use.size

  @container = Container {}
  @graph.close_pages()
  @clusters.release_dissolved(edit @notes, @options, @collections)
  visits = @tracer.run(@graph, edit @notes, edit @clusters, roots)
  if roots != @last_roots { @last_change = @collections }
  @last_roots = roots
  @clusters.sweep(edit @notes, @options, @collections, @last_change)
  clusters_dissolved = clusters_before - @clusters.in_use.size
  stable = @notes.sweep(edit @graph, edit @freed)
  should_search = @pacer.should_search(stable.newly, stable.all, @collections)
  newly_summarized = if should_search { @summarize(stable.all) } else { 0 }

  Report {
    survivors: @graph.count(),
    freed: objects_before - @graph.count(),
    visits,
    clusters_accepted: @tracer.accepted.size,
    clusters_dissolved,
    newly_summarized,
  }
}

fn Engine.summarize(edit self, stable: Size) -> Size {
  joined = summarizer.summarize(
    @graph,
    edit @notes,
    edit @clusters,
    edit @tracer.reached(),
    stable,
    @options,
    @collections,
  )
  if joined > 0 {
    @clusters.replace_neighbors(@notes, @graph.scene, proof_only(@collections))
  }

  joined
}
